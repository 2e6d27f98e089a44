// The benchmark grows the buffer. These grow everything else that a game can have many of, so far
// that work which is quadratic in it passes the limit on a test's steps.
import reloading { Definitions, World }
import ./helpers { migrate_undoably, numbered, preview_of }

const many = 250_000

// Each of the edits that are tried either keeps all of them, or makes each a loss of its own.
fn loss_count(edit world: World, edited: Str) -> Int {
  world.commit(preview_of(world, edited)).size
}

test "a migration keeps any number of roots, or loses them with their field or their record" {
  set_time_limit(120s)
  root_count = 300_000
  (path, without_target) = each(("x", `record A { y: u16 }`), ("", ""))
  var world = World(Definitions.parse(`record A { x: u8 }`))
  for i in 0..root_count {
    world.set_root("{i}", world.at(world.create("A"), path), is_required: false)
  }

  expect loss_count(edit world, `record A { x: u16 }`) == 0
  expect loss_count(edit world, without_target) == root_count + 1
}

test "a migration keeps or loses any number of fields" {
  text = "record A \{ {numbered(many, i => "x{i}: u8")} }"
  var world = World(Definitions.parse(text))
  _ = world.create("A")
  expect loss_count(edit world, text.replace("u8", "u16")) == 0
  expect loss_count(edit world, text.replace("x", "y")) == many
}

test "a migration keeps or loses any number of records" {
  text = numbered(many, i => "record A{i} \{ x: u8 }")
  var world = World(Definitions.parse(text))
  for i in 0..many { _ = world.create("A{i}") }
  expect loss_count(edit world, text.replace("u8", "u16")) == 0
  expect loss_count(edit world, "") == many
}

test "a migration keeps or loses any number of choices" {
  text = "record A \{ e: E } enum E \{ {numbered(many, i => "x{i}")} }"
  var world = World(Definitions.parse(text))
  for i in 0..many { world.set(world.create("A"), "e", :choice("x{i}")) }
  expect loss_count(edit world, text.replace("x0", "y x0")) == 0
  expect loss_count(edit world, text.replace("x", "y")) == many
}

test "notes rename any number of records" {
  var world = World(Definitions.parse(numbered(many, i => "record A{i} \{ x: u8 }")))
  for i in 0..many { _ = world.create("A{i}") }
  expect loss_count(edit world, numbered(many, i => "record B{i} (was A{i}) \{ x: u8 }")) == 0
}

test "a note merges any number of choices" {
  names = List.filled_by(many, i => "x{i}")
  var world = World(Definitions.parse("record A \{ e: E } enum E \{ {names.join(" ")} }"))
  for name in names { world.set(world.create("A"), "e", :choice(name)) }
  expect loss_count(edit world, "record A \{ e: E } enum E \{ y (was {names.join(", ")}) }") == 0
}

test "notes move any number of fields into a nested record, and out again with their roots" {
  set_time_limit(120s)
  fields = numbered(many, i => "x{i}: u8")
  var world = World(Definitions.parse("record A \{ {fields} }"))
  a = world.create("A")
  for i in 0..many { world.set_root("{i}", world.place_at(a.address + i, "u8")) }
  gathered = List.filled_by(many, i => "x{i} was x{i}").join(", ")
  expect loss_count(edit world, "record A \{ b ({gathered}): B } record B \{ {fields} }") == 0
  expect loss_count(edit world, "record A \{ {numbered(many, i => "y{i} (was b.x{i}): u8")} }") == 0
}

test "any number of merged choices can stay in a note, whatever number of fields have that type" {
  names = List.filled_by(many, i => "x{i}").join(", ")
  text = "enum E \{ y (was {names}) } record A \{ {numbered(many, i => "e{i}: E")} }"
  var world = World(Definitions.parse(text))
  _ = world.create("A")
  expect loss_count(edit world, text) == 0
}

test "any number of notes stay spent when their field or choice is renamed" {
  set_time_limit(120s)
  names = List.filled_by(many, i => "x{i}")
  (merged, gathered) = (names.join(", "), names.map(name => "{name} was {name}").join(", "))
  fields = numbered(many, i => "x{i}: u8")
  (text, edited) = each(
    ("enum E \{ a (was {merged}) {merged} }", "enum E \{ b (was a, {merged}) {merged} }"),
    ("record E \{ a ({gathered}): B {fields} }", "record E \{ b (was a, {gathered}): B {fields} }"),
  )

  rest = " record A \{ e: E } record B \{ {fields} }"
  var world = World(Definitions.parse(text + rest))
  preview = preview_of(world, edited + rest)
  expect preview.renames.size == 1 and world.commit(preview).is_empty()
}

test "definitions with any number of fields, choices and notes are seen to be unchanged" {
  set_time_limit(120s)
  choices = numbered(many, i => "c{i} (was d{i})")
  text = "enum E \{ {choices} } record A \{ {numbered(many, i => "x{i} (was y{i}): u8")} }"
  var world = World(Definitions.parse(`record B { n: u8 }`))
  for _ in 0..2 { migrate_undoably(edit world, text) }
  expect world.undo()
  expect world.create("B") succeeds
}
