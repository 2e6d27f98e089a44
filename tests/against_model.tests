import random
import reloading { Definitions, Place, Refusal, World }
import ./generate
import ./model { Field, Game, Object, Part, Types }

fn place_of(world: World, part: Part) -> Place { world.place_at(part.address, part.type.text()) }

// Padding and freed objects are filled with noise, which mustn't leak into any field.
fn world_for(game: Game) -> World {
  definitions = Definitions.parse(game.types.text())
  var bytes = game.encode().map(byte => byte else 0xaa)
  bytes[..8].copy_from(World(definitions).bytes())

  var world = World.adopt(definitions, bytes)
  parts = game.layout().parts
  for path, is_required in game.roots {
    world.set_root(path, place_of(world, parts[path]), is_required)
  }

  world
}

fn compare(seed: Int, extra_objects: Int) -> List<Text> {
  var rng = random.new(seed)
  game = generate.new_game(edit rng, extra_objects)
  compare_edit(game, generate.edited(edit rng, game.types))
}

// Migrates a game with both the package and the model, and returns the names of the things that
// happened, such as "link_empty" or "rounded".
fn compare_edit(game: Game, types: Types) -> List<Text> {
  var world = world_for(game)
  expected = game.migrate(types)
  preview = world.preview(Definitions.parse(types.text())) catch Refusal(refusal) {
    expect expected is none
    is_root = refusal is :target_removed(link, _) and link.starts_with("root ")
    return [if is_root { "root_removed" } else { refusal.name }]
  }

  outcome = expected else panic("the model refused a migration that the package allowed")
  expect world.commit(preview) == preview.losses

  bytes = outcome.game.encode()
  expect world.bytes().size == bytes.size and preview.new_size == bytes.size
  for at, byte in bytes {
    if byte is some(value) { expect world.bytes()[at] == value }
  }

  parts = outcome.game.layout().parts
  for path, _ in game.roots {
    place = if outcome.game.roots.has(path) { some(place_of(world, parts[path])) } else { none }
    expect world.root(path) == place
  }

  expect Map.of(preview.losses, loss => ((loss.subject, loss.cause), loss.count)) == outcome.losses
  expect preview.losses.size == outcome.losses.size

  var names: List<Text> = preview.losses.map(loss => loss.cause.name) + ["committed"]
  if game.objects.any(object => not object.is_live) { names.push("reclaimed") }
  names
}

test "a migration gives the model's bytes, roots, losses and refusals" (seed: Int) {
  expect not compare(seed, 3).is_empty()
}

test "the made-up games meet every kind of loss and of refused link" {
  set_time_limit(120s)
  var seen = Map<Text, Int>()
  for seed in 0..800 {
    for name in compare(seed, 3) { seen.increment(name) }
  }

  expect seen["committed"] >= 400
  for name in [
    "record_removed", "field_removed", "field_retyped", "elements_removed", "choice_removed",
    "out_of_range", "rounded", "link_cleared", "target_removed", "target_retyped", "link_empty",
    "root_removed", "reclaimed",
  ] {
    expect (seen.get(name) else 0) >= 3
  }
}

fn array_of(number: Str, length: Int) -> Types {
  field = Field { name: "x", type: :array(:number(number), length), default: 2 }
  Types { records: Map.of_pairs([("A", [field].list())]), enums: Map() }
}

test "every edge number goes from each type to each other as the model says" {
  (from, to) = (each(generate.number_names), each(generate.number_names))
  numbers = generate.edge_numbers.filter_map(number => model.nearest(from, number))
  var game = Game { types: array_of(from, numbers.size), objects: [Object { id: 0, record: "A" }] }

  for i, number in numbers { game.values["0.x[{i}]"] = :number(number) }
  expect compare_edit(game, array_of(to, numbers.size)).has("committed")
}

test "games with several batches of each record agree with the model too" {
  set_time_limit(120s)
  expect List.filled_by(24, seed => compare(seed, 900)).count(names => names.has("committed")) >= 6
}

test "a damaged buffer is migrated or refused, and a refusal changes nothing" (
  seed: Int,
  scribbles: List<(u16, u8)>,
) {
  var rng = random.new(seed)
  game = generate.new_game(edit rng, 3)
  var world = world_for(game)
  preview = world.preview(
    Definitions.parse(generate.edited(edit rng, game.types).text())
  ) catch Refusal(_) {
    return
  }

  for (at, byte) in scribbles.first_items(3) { world.bytes()[Int(at) % preview.old_size] = byte }

  before = copy world.bytes()
  world.commit(preview) catch _ {
    expect world.bytes() == before
    return
  }

  expect world.bytes().size <= preview.extra_memory
}
