import random
import reloading { Damage, Definitions, Misuse, Place, Refusal, Rename, Value, World }
import ./generate
import ./helpers { preview_of }
import ./model { Field, Game, History, Object, Part, Types }

fn place_of(world: World, part: Part) -> Place { world.place_at(part.address, part.type.text()) }

// Padding and freed objects are filled with noise, which mustn't leak into any field.
fn noisy_bytes(game: Game) -> List<u8> {
  var bytes = game.encode().map(byte => byte else 0xaa)
  bytes[..8].copy_from(World(Definitions.parse(game.types.text())).bytes())
  bytes
}

fn world_for(game: Game) -> World {
  var world = World.adopt(Definitions.parse(game.types.text()), noisy_bytes(game))
  set_roots(edit world, Map(), game)
  world
}

// The roots that are the same as before aren't set again, so they stay as the last commit left
// them.
fn set_roots(edit world: World, before: Map<Text, Bool>, game: Game) {
  for path, _ in before {
    if not game.roots.has(path) { world.remove_root(path) }
  }

  layout = game.layout()
  for path, is_required in game.roots {
    if before.get(path) == is_required { continue }
    world.set_root(path, place_of(world, layout.target(path)), is_required)
  }
}

// Does to a world what was done to its model, as a game would.
fn catch_up(edit world: World, before: Game, game: Game) {
  addresses = game.layout().addresses
  for i, object in game.objects {
    if i >= before.objects.size {
      expect world.create(object.record).address == addresses[object.id]
    }

    was_live = before.objects.get(i)?.is_live else true
    if was_live and not object.is_live {
      world.free([world.place_at(addresses[object.id], object.record)])
    }
  }

  world.bytes().copy_from(noisy_bytes(game))
  set_roots(edit world, before.roots, game)
}

// Plays a made-up game, and tries to migrate it after each of several edits.
fn compare(seed: Int, extra_objects: Int, edit_count: Int) -> List<Text> {
  var rng = random.new(seed)
  var game = generate.new_game(edit rng, extra_objects)
  var world = world_for(game), names = List<Text>()
  for _ in 0..edit_count {
    names.append(compare_edit(edit world, edit game, generate.edited(edit rng, game.types)))
    if rng.chance(0.5) {
      next = generate.played(edit rng, game, 1)
      catch_up(edit world, game, next)
      game = next
    }
  }

  names
}

fn expect_bytes(world: World, game: Game) {
  bytes = game.encode()
  expect world.bytes().size == bytes.size
  for at, byte in bytes {
    if byte is some(value) { expect world.bytes()[at] == value }
  }
}

fn kind_of(rename: Rename, types: Types) -> Text {
  match (rename.old_name.count("."), rename.new_name.count(".")) {
    (0, _) => "record_renamed"
    _ if types.enums.has(rename.new_name.cut('.').0) => "choice_renamed"
    (1, 1) => "field_renamed"
    (_, 1) => "moved_out"
    else => "moved_in"
  }
}

// Migrates a game with both the package and the model, and returns the names of the things that
// happened, such as "link_empty" or "rounded".
fn compare_edit(
  edit world: World,
  edit game: Game,
  types: Types,
  is_undoable: Bool = false,
) -> List<Text> {
  expected = game.migrate(types)
  preview = preview_of(world, types.text()) catch Refusal(refusal) {
    expect expected is none
    is_root = "{refusal}".starts_with("root ")
    return [if is_root { refusal.name.replace("target", "root") } else { refusal.name }]
  }

  outcome = expected else panic("the model refused a migration that the package allowed")
  expect world.commit(preview, is_undoable: is_undoable) == preview.losses

  expect_bytes(world, outcome.game)
  expect preview.new_size == world.bytes().size

  parts = outcome.game.layout().parts
  for path, _ in game.roots {
    expect world.root(path) == outcome.homes.get(path).map(home => place_of(world, parts[home]))
  }

  // A root is named by its path, so one that has moved is set again.
  for path, _ in game.roots {
    if outcome.homes.get(path) != path { world.remove_root(path) }
  }

  unmoved = game.roots.filter((path, _) => outcome.homes.get(path) == path)
  set_roots(edit world, unmoved, outcome.game)
  renames = Set.of(preview.renames.map(rename => "{rename}"))
  expect renames.size == preview.renames.size and renames.has_all(outcome.renames)
  expect renames.is_empty() or not types.notes.is_empty()

  expect Map.of(preview.losses, loss => ((loss.subject, loss.cause), loss.count)) == outcome.losses
  expect preview.losses.size == outcome.losses.size

  var names: List<Text> = preview.losses.map(loss => loss.cause.name) + ["committed"]
  names.append(preview.renames.map(rename => kind_of(rename, types)))
  if game.roots.any((path, _) => (outcome.homes.get(path) else path) != path) {
    names.push("root_moved")
  }

  if game.objects.any(object => not object.is_live) { names.push("reclaimed") }
  freed = game.layout().freed
  if game.roots.any((path, _) => freed.has(path)) { names.push("freed_root_cleared") }
  if game.values.any((_, value) => value is :link(some(target)) and freed.has(target)) {
    names.push("freed_link_cleared")
  }

  game = outcome.game
  names
}

test "each of a game's migrations gives the model's bytes, roots, losses and refusals" (seed: Int) {
  expect compare(seed, 3, 4).size >= 4
}

test "the made-up games meet every kind of loss and of refused link" {
  set_time_limit(120s)
  var seen = Map<Text, Int>()
  for seed in 0..300 {
    for name in compare(seed, 3, 4) { seen.increment(name) }
  }

  expect seen["committed"] >= 400
  for name in [
    "record_removed", "field_removed", "field_retyped", "elements_removed", "choice_removed",
    "out_of_range", "rounded", "link_cleared", "target_removed", "target_retyped", "link_empty",
    "root_removed", "reclaimed", "target_freed", "root_freed", "freed_link_cleared",
    "freed_root_cleared",
  ] {
    expect (seen.get(name) else 0) >= 3
  }
}

// Like `compare`, but the edits have notes, and each is reloaded once more when it's been made.
fn compare_with_notes(seed: Int) -> List<Text> {
  var rng = random.new(seed)
  var game = generate.new_nested_game(edit rng, 1)
  var world = world_for(game), names = List<Text>()
  for _ in 0..4 {
    events = compare_edit(edit world, edit game, generate.regrouped(edit rng, game.types))
    names.extend(events)

    // After a refusal there may still be freed objects, which a reload would reclaim.
    if not events.has("committed") { continue }
    reload = preview_of(world, game.types.text())
    expect reload.renames.is_empty() and world.commit(reload).is_empty()
    expect_bytes(world, game)
  }

  names
}

test "migrations with notes agree with the model, and a note acts only once" (seed: Int) {
  set_time_limit(120s)
  expect compare_with_notes(seed).size >= 4
}

test "the made-up notes meet every kind of rename, loss and refused link" {
  set_time_limit(120s)
  var seen = Map<Text, Int>()
  for seed in 0..200 {
    for name in compare_with_notes(seed) { seen.increment(name) }
  }

  expect seen["committed"] >= 250
  for name in [
    "record_renamed", "choice_renamed", "field_renamed", "moved_out", "moved_in", "root_moved",
    "record_removed", "field_removed", "field_retyped", "elements_removed", "choice_removed",
    "out_of_range", "rounded", "link_cleared", "target_removed", "target_retyped", "link_empty",
    "root_removed",
  ] {
    expect (seen.get(name) else 0) >= 3
  }
}

// Makes edits with notes, and after each renames some of the fields and choices that have those.
// Returns the kind of each rename that took other notes along.
fn rename_after_notes(seed: Int) -> List<Text> {
  var rng = random.new(seed)
  var game = generate.new_nested_game(edit rng, 1)
  var world = world_for(game), kinds = List<Text>()
  for _ in 0..3 {
    edited = generate.regrouped(edit rng, game.types)
    if not compare_edit(edit world, edit game, edited).has("committed") { continue }

    // This much doesn't rely on the model's rule for spent notes.
    rename = generate.new_rename(edit rng, game.types) else continue
    (types, bytes) = (generate.renamed(game.types, rename), game.encode())
    renames = preview_of(world, types.text()).renames
    expect renames.map(each => "{each}")
      == ["{rename.owner}.{rename.was} -> {rename.owner}.{rename.now}"]
    expect compare_edit(edit world, edit game, types)[0] == "committed" and game.encode() == bytes
    if types.notes.count(note => note.now.starts_with(rename.now)) > 1 {
      kinds.push(kind_of(renames[0], types))
    }

    // The next rename comes with other edits.
    next = generate.renamed(types, generate.new_rename(edit rng, types) else panic("it has a note"))
    _ = compare_edit(edit world, edit game, generate.regrouped(edit rng, next))
  }

  kinds
}

test "renaming a field or a choice changes no value, whatever notes were left in" (seed: Int) {
  set_time_limit(120s)
  _ = rename_after_notes(seed)
}

test "the made-up renames often take notes along, for both fields and choices" {
  set_time_limit(120s)
  kinds = List.filled_by(150, rename_after_notes).flat_map(each => each)
  for kind in ["field_renamed", "choice_renamed"] { expect kinds.count(each => each == kind) >= 5 }
}

// Plays, edits, reloads and undoes in any order. The edits that follow an undo show whether it put
// back the notes, and which roots are required.
fn compare_with_undos(seed: Int) -> List<Text> {
  var rng = random.new(seed)
  var game = generate.new_nested_game(edit rng, 1), history = History {}
  var world = world_for(game), names = List<Text>()

  // The model has no padding, so these are the real bytes from before the step's commit.
  var committed_bytes = List<u8>()
  for _ in 0..14 {
    (before, bytes) = (copy game, copy world.bytes())
    match rng.below(7) {
      0 => {
        game = generate.played(edit rng, before, 1)
        catch_up(edit world, before, game)
      }
      1..=4 => {
        types = if rng.chance(0.5) {
          generate.regrouped(edit rng, game.types)
        } else {
          copy game.types
        }

        is_undoable = rng.chance(0.75)
        if not compare_edit(edit world, edit game, types, is_undoable).has("committed") { continue }
        if history.add_commit(before, types, is_undoable) {
          committed_bytes = bytes
        } else {
          names.push("step_kept")
        }
      }
      else => {
        restored = history.undo()
        expect world.undo() == (restored is not none)
        expect world.bytes() == if restored is none { bytes } else { committed_bytes }
        if restored is some(earlier) { game = copy earlier }
        expect_bytes(world, game)
        expect_roots(world, game, before.roots.keys() + game.roots.keys())
        names.push(if restored is none { "nothing_undone" } else { "undone" })
      }
    }
  }

  names
}

fn expect_roots(world: World, game: Game, paths: [Text]) {
  layout = game.layout()
  for path in paths {
    if game.roots.has(path) {
      expect world.root(path) == place_of(world, layout.target(path))
    } else {
      expect world.root(path) is none
    }
  }
}

test "undos agree with the model, and so does all that follows them" (seed: Int) {
  set_time_limit(120s)
  _ = compare_with_undos(seed)
}

test "the made-up undos often have something to undo, and often don't" {
  set_time_limit(120s)
  names = List.filled_by(60, compare_with_undos).flat_map(each => each)
  for name in ["undone", "nothing_undone", "step_kept"] {
    expect names.count(each => each == name) >= 20
  }
}

fn array_of(number: Str, length: Int) -> Types {
  field = Field { name: "x", type: :array(:number(number), length), default: 2 }
  Types { records: Map.of_pairs([("A", [field].list())]), enums: Map() }
}

test "every edge number goes from each type to each other as the model says" {
  (from, to) = (each(generate.number_names), each(generate.number_names))
  numbers = generate.edge_numbers.filter_map(number => model.nearest(from, number))
  var game = Game { types: array_of(from, numbers.size), objects: [Object { id: 0, record: "A" }] }

  for i, number in numbers { game.values["0.x[{i}]"] = :number(number) }
  var world = world_for(game)
  expect compare_edit(edit world, edit game, array_of(to, numbers.size)).has("committed")
}

test "an integer of any size is set as the model says" (high: Int, low: u64, shift: u8) {
  int = (i128(high) * (i128(1) << 63) + i128(low >> 1)) >> (Int(shift) % 127)
  for type in generate.number_names {
    var world = World(Definitions.parse("record A \{ x: {type} }"))
    a = world.create("A")
    expected: Value = match model.nearest(type, :int(int)) {
      some(:int(held)) => :int(held)
      some(:float(held)) => :float(held)
      none => {
        expect world.set(a, "x", :int(int)) fails Misuse.wrong_type(type)
        continue
      }
    }

    world.set(a, "x", :int(int))
    expect world.get(a, "x") == expected
  }
}

test "games with several batches of each record agree with the model too" {
  set_time_limit(120s)
  expect List.filled_by(24, seed => compare(seed, 900, 1)).count(names => names.has("committed"))
    >= 6
}

test "a damaged buffer is migrated or refused, and a refusal changes nothing" (
  seed: Int,
  scribbles: List<(u16, u8)>,
) {
  var rng = random.new(seed)
  game = generate.new_game(edit rng, 3)
  var world = world_for(game)
  preview = preview_of(world, generate.edited(edit rng, game.types).text()) catch Refusal(_) {
    return
  }

  for (at, byte) in scribbles.first_items(3) { world.bytes()[Int(at) % preview.old_size] = byte }

  before = copy world.bytes()
  world.commit(preview) catch _ {
    expect world.bytes() == before
    return
  }

  expect world.bytes().size <= preview.extra_memory
}

// Random bytes are nearly always refused at once, so this favors damage that looks plausible.
fn damage(edit rng: random.Rng, edit bytes: [u8]) {
  at = 8 * rng.between(1, bytes.size / 8 - 1)
  match rng.below(6) {
    0 => bytes[at + rng.below(8)] ^= u8(1 << rng.below(8))
    1 => bytes.store_le64(at, u64(rng.below(bytes.size + 16)))
    2 => bytes.store_le64(at, bytes.load_le64(8 * rng.below(bytes.size / 8)))
    3 => bytes.store_le64(at, bytes.load_le64(at) +% u64.wrap(rng.between(-16, 16)))
    4 => bytes.store_le64(at, u64(rng.below(4) + (rng.between(1, 2) << 32)))
    else => bytes.store_le64(at, u64.max_value() >> rng.below(64))
  }
}

// Returns "committed", or what was wrong with the bytes. A commit has to leave a sound buffer,
// whose every link and root can be followed, whatever it was given.
fn migrate_damaged(edit world: World, definitions: Definitions) -> Text {
  preview = world.preview(definitions) catch e {
    return match e {
      Damage(found) => found.fault.name
      Refusal(refusal) => refusal.name
    }
  }

  expect world.commit(preview) == preview.losses
  expect world.preview(definitions).losses.is_empty()
  "committed"
}

fn try_damage(seed: Int) -> List<Text> {
  var rng = random.new(seed)
  game = generate.new_game(edit rng, 3)
  damage_before(edit rng, game, generate.edited(edit rng, game.types))
}

fn damage_before(edit rng: random.Rng, game: Game, types: Types) -> List<Text> {
  definitions = Definitions.parse(types.text())
  sound = world_for(game)
  List.filled_by(100, _ => {
    var world = copy sound
    for _ in 0..rng.between(1, 4) { damage(edit rng, edit world.bytes()) }
    migrate_damaged(edit world, definitions)
  })
}

test "damage before a preview is reported, or else the commit leaves a sound buffer" (seed: Int) {
  expect try_damage(seed).size == 100
}

test "the same goes for damage before an edit with notes" (seed: Int) {
  var rng = random.new(seed)
  game = generate.new_nested_game(edit rng, 1)
  expect damage_before(edit rng, game, generate.regrouped(edit rng, game.types)).size == 100
}

test "the made-up damage meets every fault behind the fingerprint" {
  set_time_limit(120s)
  seen = Set.of(List.filled_by(100, try_damage).flat_map(names => names))
  for name in ["committed", "bad_header", "cut_short", "bad_choice", "bad_link", "bad_root"] {
    expect seen.has(name)
  }
}
