import reloading { Definitions, Refusal, World }
import ./helpers { migrate, renames, root, world_with_a }

test "a renamed record keeps its objects, and the links and roots that lead into them" {
  var (world, a) = world_with_a(`record A { x: u8, me: link A, mark: link u8 }`)
  world.set(a, "x", :int(5))
  world.set(a, "me", :link(a))
  world.set(a, "mark", :link(world.at(a, "x")))
  expect migrate(edit world, `record B (was A) { me: link B, mark: link u8, x: u8 }`).is_empty()

  b = root(world, "a")
  expect world.objects("B") == [b] and world.follow(b, "me") == b
  expect world.follow(b, "mark") == world.at(b, "x") and world.get(b, "x") == :int(5)
}

test "a preview lists the renames before the losses, which use the old names" {
  world = world_with_a(`record A { x: u8, y: u8 } record Unused { x: u8 }`).0
  edited = `record Spare (was Unused) { x: u8 } record B (was A) { x: u8 }`
  expect "{world.preview(Definitions.parse(edited))}".lines()[2..] == [
    "Renamed:",
    "  Unused -> Spare",
    "  A -> B",
    "Lost:",
    "  A.y: 1 value dropped with the field",
  ]
}

// An A whose x is 1, and a B whose x is 2. Each is a root.
fn a_and_b() -> World {
  var world = world_with_a(`record A { x: u8 = 1 } record B { x: u8 = 2 } enum E { x }`).0
  world.set_root("b", world.create("B"), is_required: false)
  world
}

test "two records swap names once, however often their notes are reloaded" {
  var world = a_and_b()
  swapped = `record A (was B) { x: u8 } record B (was A) { x: u8 }`
  expect renames(world, swapped) == ["B -> A", "A -> B"]
  for _ in 0..3 {
    expect migrate(edit world, swapped).is_empty() and renames(world, swapped).is_empty()
    expect world.objects("B") == [root(world, "a")] and world.objects("A") == [root(world, "b")]
  }
}

test "a record that a note fills loses its own objects, and one that's taken starts empty" {
  var world = a_and_b()
  expect migrate(edit world, `record A { x: u8 } record B (was A) { x: u8 }`) == [
    "B: 1 object dropped with the record",
    "root b: 1 link cleared, as the target is gone or retyped",
  ]

  expect world.objects("A").is_empty() and world.objects("B") == [root(world, "a")]
  expect world.get(root(world, "a"), "x") == :int(1)
}

test "a record's note is ignored unless there was such a record" {
  var world = a_and_b()
  edited = "record A (was {each("Z", "E", "u8")}) \{ x: u8 } record B \{ x: u8 }"
  expect renames(world, edited).is_empty() and migrate(edit world, edited).is_empty()
  expect world.objects("A") == [root(world, "a")]
}

test "a link has to follow its target's new name" {
  var (world, a) = world_with_a(`record A { me: link A }`)
  world.set(a, "me", :link(a))
  edited = Definitions.parse(`record B (was A) { me: link A } record A { x: u8 }`)
  expect world.preview(edited) fails Refusal.target_retyped("A@16.me", "A@16")
}

fn mistake(text: Str) -> Text {
  _ = Definitions.parse(text) catch e { return "{e.column}: {e.message}" }
  "none"
}

test mistake {
  `record B (was A) { n: u8 } record C (was A) { n: u8 }` => "42: A is in two notes"
  `record C (was A, B) { n: u8 }`                         => "18: C has two notes"
  `record B (A) { n: u8 }`                                => "11: expected `was`"
  `record B (was) { n: u8 }`                              => "14: expected a name"
  `enum F (was E) { a }`                                  => "8: an enumeration's name takes no note"
}
