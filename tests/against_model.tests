import random
import reloading { Cause, Definitions, Refusal, World }
import ./generate
import ./model { Field, Game, Object, Types }

// Padding is filled with noise, which mustn't leak into any field.
fn world_for(game: Game) -> World {
  definitions = Definitions.parse(game.types.text())
  var bytes = game.encode().map(byte => byte else 0xaa)
  bytes[..8].copy_from(World(definitions).bytes())
  World.adopt(definitions, bytes)
}

// Migrates a made-up game with both the package and the model, and returns the names of the things
// that happened, such as "refused" or "rounded".
fn compare(seed: Int, extra_objects: Int) -> List<Text> {
  var rng = random.new(seed)
  game = generate.new_game(edit rng, extra_objects)
  compare_edit(edit rng, game, generate.edited(edit rng, game.types))
}

fn compare_edit(edit rng: random.Rng, game: Game, types: Types) -> List<Text> {
  var world = world_for(game)
  parts = game.layout().0
  root_paths = rng.sample(parts.keys(), 3)
  for path in root_paths {
    place = world.place_at(parts[path].address, parts[path].type.text())
    world.set_root(path, place, is_required: false)
  }

  expected = game.migrate(types)
  preview = world.preview(Definitions.parse(types.text())) catch Refusal(refusal) {
    expect expected is none
    return [refusal.name]
  }

  outcome = expected else panic("the model refused a migration that the package allowed")
  expect world.commit(preview) == preview.losses

  bytes = outcome.game.encode()
  expect world.bytes().size == bytes.size and preview.new_size == bytes.size
  for at, byte in bytes {
    if byte is some(value) { expect world.bytes()[at] == value }
  }

  var losses = copy outcome.losses
  for path in root_paths {
    if outcome.layouts.survives(path) {
      part = outcome.layouts.after[path]
      expect world.root(path) == world.place_at(part.address, part.type.text())
    } else {
      expect world.root(path) is none
      losses[("root {path}", Cause.link_cleared)] = 1
    }
  }

  expect Map.of(preview.losses, loss => ((loss.subject, loss.cause), loss.count)) == losses
  expect preview.losses.size == losses.size
  preview.losses.map(loss => loss.cause.name) + ["committed"]
}

test "a migration gives the model's bytes, roots, losses and refusals" (seed: Int) {
  expect not compare(seed, 3).is_empty()
}

test "the made-up games meet every kind of loss and of refused link" {
  set_time_limit(120s)
  var seen = Map<Text, Int>()
  for seed in 0..400 {
    for name in compare(seed, 3) { seen.increment(name) }
  }

  expect seen["committed"] >= 200
  for name in [
    "record_removed", "field_removed", "field_retyped", "elements_removed", "choice_removed",
    "out_of_range", "rounded", "link_cleared", "target_removed", "target_retyped", "link_empty",
  ] {
    expect seen.has(name)
  }
}

fn array_of(number: Str, length: Int) -> Types {
  field = Field { name: "x", type: :array(:number(number), length), default: 2 }
  Types { records: Map.of_pairs([("A", [field].list())]), enums: Map() }
}

test "every edge number goes from each type to each other as the model says" {
  (from, to) = (each(generate.number_names), each(generate.number_names))
  numbers = generate.edge_numbers.filter_map(number => model.nearest(from, number))
  var game = Game {
    types: array_of(from, numbers.size),
    objects: [Object { id: 0, record: "A" }],
    values: Map(),
  }

  for i, number in numbers { game.values["0.x[{i}]"] = :number(number) }
  var rng = random.new(0)
  expect compare_edit(edit rng, game, array_of(to, numbers.size)).has("committed")
}

test "games with several batches of each record agree with the model too" {
  set_time_limit(120s)
  expect List.filled_by(12, seed => compare(seed, 900)).count(names => names.has("committed")) >= 6
}

test "a damaged buffer is migrated or refused, and a refusal changes nothing" (
  seed: Int,
  scribbles: List<(u16, u8)>,
) {
  var rng = random.new(seed)
  game = generate.new_game(edit rng, 3)
  var world = world_for(game)
  preview = world.preview(
    Definitions.parse(generate.edited(edit rng, game.types).text())
  ) catch Refusal(_) {
    return
  }

  for (at, byte) in scribbles.first_items(3) { world.bytes()[Int(at) % preview.old_size] = byte }

  before = copy world.bytes()
  world.commit(preview) catch _ {
    expect world.bytes() == before
    return
  }

  expect world.bytes().size <= preview.extra_memory
}
