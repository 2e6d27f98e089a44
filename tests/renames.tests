import reloading { Definitions, Refusal, World }
import ./helpers { migrate, preview_of, renames, root, world_with_a }

test "a renamed record keeps its objects, and the links and roots that lead into them" {
  var (world, a) = world_with_a(`record A { x: u8, me: link A, mark: link u8 }`)
  world.set(a, "x", :int(5))
  world.set(a, "me", :link(a))
  world.set(a, "mark", :link(world.at(a, "x")))
  expect migrate(edit world, `record B (was A) { me: link B, mark: link u8, x: u8 }`).is_empty()

  b = root(world, "a")
  expect world.objects("B") == [b] and world.follow(b, "me") == b
  expect world.follow(b, "mark") == world.at(b, "x") and world.get(b, "x") == :int(5)
}

test "a preview lists the renames before the losses, which use the old names" {
  world = world_with_a(`record A { x: u8, y: u8 } record Unused { x: u8 }`).0
  edited = `record Spare (was Unused) { x: u8 } record B (was A) { x: u8 }`
  expect "{preview_of(world, edited)}".lines()[2..] == [
    "Renamed:",
    "  Unused -> Spare",
    "  A -> B",
    "Lost:",
    "  A.y: 1 value dropped with the field",
  ]
}

test "a preview lists the records' renames before the enumerations'" {
  world = World(Definitions.parse(`enum E { a } record A { x: E }`))
  expect renames(world, `enum E { b (was a) } record B (was A) { y (was x): E }`)
    == ["A -> B", "A.x -> B.y", "E.a -> E.b"]
}

// An A whose x is 1, and a B whose x is 2. Each is a root.
fn a_and_b() -> World {
  var world = world_with_a(`record A { x: u8 = 1 } record B { x: u8 = 2 } enum E { x }`).0
  world.set_root("b", world.create("B"), is_required: false)
  world
}

test "two records swap names once, however often their notes are reloaded" {
  var world = a_and_b()
  swapped = `record A (was B) { x: u8 } record B (was A) { x: u8 }`
  expect renames(world, swapped) == ["B -> A", "A -> B"]
  for _ in 0..3 {
    expect migrate(edit world, swapped).is_empty() and renames(world, swapped).is_empty()
    expect world.objects("B") == [root(world, "a")] and world.objects("A") == [root(world, "b")]
  }
}

test "a record that a note fills loses its own objects, and one that's taken starts empty" {
  var world = a_and_b()
  expect migrate(edit world, `record A { x: u8 } record B (was A) { x: u8 }`) == [
    "B: 1 object dropped with the record",
    "root b: 1 link cleared, as the target is gone or retyped",
  ]

  expect world.objects("A").is_empty() and world.objects("B") == [root(world, "a")]
  expect world.get(root(world, "a"), "x") == :int(1)
}

test "a record's note is ignored unless there was such a record" {
  var world = a_and_b()
  edited = "record A (was {each("Z", "E", "u8")}) \{ x: u8 } record B \{ x: u8 }"
  expect renames(world, edited).is_empty() and migrate(edit world, edited).is_empty()
  expect world.objects("A") == [root(world, "a")]
}

test "a link has to follow its target's new name" {
  var (world, a) = world_with_a(`record A { me: link A }`)
  world.set(a, "me", :link(a))
  edited = `record B (was A) { me: link A } record A { x: u8 }`
  expect preview_of(world, edited) fails Refusal.target_retyped("A@16.me", "A@16")
}

fn gem_text(choices: Str, count: Int) -> Text {
  "enum Gem \{ {choices} } record A \{ g: [Gem; {count}] }"
}

// A world whose A has the gems that are `held`, in order.
fn with_gems(choices: Str, held: Str) -> World {
  names = held.words().list()
  var (world, a) = world_with_a(gem_text(choices, names.size))
  for i, name in names { world.set(a, "g[{i}]", :choice(name)) }
  world
}

fn gems(world: World, count: Int) -> Text {
  List
    .filled_by(count, i => {
      :choice(name) = world.get(root(world, "a"), "g[{i}]") else panic("it's a Gem")
      name
    })
    .join(" ")
}

test "choices are renamed and merged, which loses nothing" {
  var world = with_gems("empty ruby garnet rose jade", held: "empty ruby garnet rose jade")
  edited = gem_text("empty, emerald (was jade), ruby (was garnet, rose)", 5)
  expect renames(world, edited)
    == ["Gem.jade -> Gem.emerald", "Gem.garnet -> Gem.ruby", "Gem.rose -> Gem.ruby"]
  expect migrate(edit world, edited).is_empty()
  expect gems(world, 5) == "empty ruby ruby ruby emerald"
}

test "two choices swap once, though the enumeration looks the same" {
  var world = with_gems("a b c", held: "a b c")
  for _ in 0..2 {
    expect migrate(edit world, gem_text("a (was b), b (was a), c", 3)).is_empty()
    expect gems(world, 3) == "b a c"
  }
}

test "each old name in a choice's note is judged separately" {
  var world = with_gems("a b c", held: "a b c")
  _ = migrate(edit world, gem_text("a (was b), b (was c), c", 3))
  edited = gem_text("a (was b, z), b (was c, a), c", 3)
  expect gems(world, 3) == "a a b" and renames(world, edited) == ["Gem.a -> Gem.b"]
  expect migrate(edit world, edited).is_empty() and gems(world, 3) == "b b b"
}

test "a choice's note stays spent when the choice is renamed" {
  var world = with_gems("ruby (was garnet), garnet", held: "ruby garnet")
  edited = gem_text("red (was ruby, garnet), garnet", 2)
  expect renames(world, edited) == ["Gem.ruby -> Gem.red"]
  for _ in 0..2 {
    expect migrate(edit world, edited).is_empty() and gems(world, 2) == "red garnet"
  }
}

test "a renamed choice still merges if its note is new, or names a choice that's gone" {
  (before, after) = each(
    ("ruby, garnet", "red (was ruby, garnet), garnet"),
    ("ruby (was garnet), garnet", "red (was ruby, garnet)"),
    ("ruby, garnet, jade (was garnet)", "red (was ruby, garnet), garnet"),
  )

  var world = with_gems(before, held: "ruby garnet")
  expect renames(world, gem_text(after, 2)) == ["Gem.ruby -> Gem.red", "Gem.garnet -> Gem.red"]
  expect migrate(edit world, gem_text(after, 2)).is_empty() and gems(world, 2) == "red red"
}

test "a renamed choice's note acts again if its former name is still a choice" {
  var world = with_gems("ruby (was garnet), garnet", held: "ruby garnet")
  expect migrate(edit world, gem_text("red (was ruby, garnet), garnet, ruby", 2)).is_empty()
  expect gems(world, 2) == "red red"
}

test "a note that's handed to another choice acts, if that one's rename is itself spent" {
  var world = with_gems("ruby (was garnet), garnet, red (was ruby)", held: "ruby garnet")
  expect migrate(edit world, gem_text("empty, garnet, red (was ruby, garnet)", 2))
    == ["A.g[]: 1 value reset, as ruby is no longer a choice"]
  expect gems(world, 2) == "empty red"
}

test "a choice's note holds for a value that comes from another enumeration" {
  var world = with_gems("a b", held: "a b")
  edited = `enum Stone { c, d (was a) } record A { g: [Stone; 2] }`
  expect renames(world, edited) == ["Gem.a -> Stone.d"]
  expect migrate(edit world, edited) == ["A.g[]: 1 value reset, as b is no longer a choice"]
  expect gems(world, 2) == "d c"
}

test "a choice's rename is listed once, however many fields have it" {
  record = each("", `record A { x: E, y: [E; 2] }`)
  world = World(Definitions.parse("enum E \{ a } {record}"))
  expect renames(world, "enum E \{ b (was a) } {record}") == ["E.a -> E.b"]
}

test "was is still a name" {
  expect gems(with_gems("is was will", held: "is was will"), 3) == "is was will"
}
