// Takes a made-up game through the same steps in the package and in the model, and expects the two
// to agree after each.
import random { Rng }
import reloading { Definitions, Place, Preview, Refusal, Rename, World }
import ./generate
import ./helpers { preview_of }
import ./model { Game, Outcome, Part, Types }

pub data Trial {
  world: World,
  game: Game,
  rng: Rng,
  // The names of the things that have happened, such as "link_empty" or "rounded".
  events: List<Text> = [],
}

pub fn Trial.new(take game: Game, take rng: Rng = random.new(0)) -> Trial {
  world = World.adopt(Definitions.parse(game.types.text()), noisy_bytes(game))
  var trial = Trial { world, game, rng }
  trial.set_roots(Map())
  trial
}

pub fn Trial.plain(seed: Int, extra_objects: Int) -> Trial {
  var rng = random.new(seed)
  game = generate.new_game(edit rng, extra_objects)
  Trial(game, rng)
}

// Its game has many nested records, for notes to reach into.
pub fn Trial.nested(seed: Int) -> Trial {
  var rng = random.new(seed)
  game = generate.new_nested_game(edit rng, 1)
  Trial(game, rng)
}

fn place_of(world: World, part: Part) -> Place { world.place_at(part.address, part.type.text()) }

// Padding and freed objects are filled with noise, which mustn't leak into any field.
fn noisy_bytes(game: Game) -> List<u8> {
  var bytes = game.encode().map(byte => byte else 0xaa)
  bytes[..8].copy_from(World(Definitions.parse(game.types.text())).bytes())
  bytes
}

// The roots that are the same as before aren't set again, so they stay as the last commit left
// them.
fn Trial.set_roots(edit self, before: Map<Text, Bool>) {
  for path, _ in before {
    if not @game.roots.has(path) { @world.remove_root(path) }
  }

  layout = @game.layout()
  for path, is_required in @game.roots {
    if before.get(path) == is_required { continue }
    @world.set_root(path, place_of(@world, layout.target(path)), is_required)
  }
}

// Plays a turn in the model, and then does the same to the world, as a game would.
pub fn Trial.play(edit self) {
  next = generate.played(edit @rng, @game, 1)
  before = replace(edit @game, next)
  addresses = @game.layout().addresses
  for i, object in @game.objects {
    if i >= before.objects.size {
      expect @world.create(object.record).address == addresses[object.id]
    }

    was_live = before.objects.get(i)?.is_live else true
    if was_live and not object.is_live {
      @world.free([@world.place_at(addresses[object.id], object.record)])
    }
  }

  @world.bytes().copy_from(noisy_bytes(@game))
  @set_roots(before.roots)
}

pub fn Trial.plain_edit(edit self) -> Types { generate.edited(edit @rng, @game.types) }
pub fn Trial.edit_with_notes(edit self) -> Types { generate.regrouped(edit @rng, @game.types) }

// Migrates both the world and the model. Returns false if they refuse.
pub fn Trial.migrate(edit self, types: Types, is_undoable: Bool = false) -> ignorable Bool {
  expected = @game.migrate(types)
  preview = preview_of(@world, types.text()) catch Refusal(refusal) {
    expect expected is none
    @events.push(refusal_event(refusal))
    return false
  }

  outcome = expected else panic("the model refused a migration that the package allowed")
  expect @world.commit(preview, is_undoable: is_undoable) == preview.losses
  expect preview.new_size == @world.bytes().size
  expect_bytes(@world, outcome.game)
  expect_lists(preview, outcome)
  @expect_moved_roots(outcome)

  @events.append(commit_events(@game, preview, outcome))
  @go_on_from(outcome)
  true
}

pub fn expect_bytes(world: World, game: Game) {
  bytes = game.encode()
  expect world.bytes().size == bytes.size
  for at, byte in bytes {
    if byte is some(value) { expect world.bytes()[at] == value }
  }
}

// The preview has the model's renames and losses, once each.
fn expect_lists(preview: Preview, outcome: Outcome) {
  renames = Set.of(preview.renames.map(rename => "{rename}"))
  expect renames.size == preview.renames.size and renames.has_all(outcome.renames)
  expect renames.is_empty() or not outcome.game.types.notes.is_empty()

  expect Map.of(preview.losses, loss => ((loss.subject, loss.cause), loss.count)) == outcome.losses
  expect preview.losses.size == outcome.losses.size
}

fn Trial.expect_moved_roots(self, outcome: Outcome) {
  parts = outcome.game.layout().parts
  for path, _ in @game.roots {
    expect @world.root(path) == outcome.homes.get(path).map(home => place_of(@world, parts[home]))
  }
}

// Of these roots, the world has just those that the model has, and in the same places.
pub fn Trial.expect_roots(self, paths: [Text]) {
  layout = @game.layout()
  for path in paths {
    if @game.roots.has(path) {
      expect @world.root(path) == place_of(@world, layout.target(path))
    } else {
      expect @world.root(path) is none
    }
  }
}

// A root is named by its path, so one that has moved is set again under its new name.
fn Trial.go_on_from(edit self, take outcome: Outcome) {
  unmoved = @game.roots.filter((path, _) => outcome.homes.get(path) == path)
  for path, _ in @game.roots {
    if not unmoved.has(path) { @world.remove_root(path) }
  }

  @game = take outcome.game
  @set_roots(unmoved)
}

fn refusal_event(refusal: Refusal) -> Text {
  is_root = "{refusal}".starts_with("root ")
  if is_root { refusal.name.replace("target", "root") } else { refusal.name }
}

fn commit_events(before: Game, preview: Preview, outcome: Outcome) -> List<Text> {
  var events: List<Text> = preview.losses.map(loss => loss.cause.name) + ["committed"]
  events.append(preview.renames.map(rename => rename_event(rename, outcome.game.types)))
  if before.roots.any((path, _) => (outcome.homes.get(path) else path) != path) {
    events.push("root_moved")
  }

  if before.objects.any(object => not object.is_live) { events.push("reclaimed") }
  freed = before.layout().freed
  if before.roots.any((path, _) => freed.has(path)) { events.push("freed_root_cleared") }
  if before.values.any((_, value) => value is :link(some(target)) and freed.has(target)) {
    events.push("freed_link_cleared")
  }

  events
}

pub fn rename_event(rename: Rename, types: Types) -> Text {
  match (rename.old_name.count("."), rename.new_name.count(".")) {
    (0, _) => "record_renamed"
    _ if types.enums.has(rename.new_name.cut('.').0) => "choice_renamed"
    (1, 1) => "field_renamed"
    (_, 1) => "moved_out"
    else => "moved_in"
  }
}
