// One tally's caution can hide another's mistake from a test of a whole commit, so these try the
// parts alone, with no margin.
import sim
import ./planner { make_plan }

fn size_of<T: Owned>() -> Int {
  sim.bytes_allocated(() => {
    var items = List<T>()
    items.reserve_exact(1000)
  }) / 1000
}

fn tallied(add: fn(edit Tally)) -> Int {
  var tally = Tally {}
  add(edit tally)
  tally.bytes
}

test "each type has the size that's counted for it" {
  expect size_of<Text>() == text_size and size_of<List<Int>>() == list_size
  expect size_of<schema.Shape>() == shape_size and size_of<Field>() == field_size
  expect size_of<plan.Mapping>() == mapping_size and size_of<plan.Fate>() == fate_size
  expect size_of<plan.Risk>() == risk_size and size_of<plan.NewChoice>() == new_choice_size
  expect size_of<plan.FieldChange>() == field_change_size
  expect size_of<plan.Addition>() == addition_size
  expect size_of<Loss>() == loss_size and size_of<survey.Destination>() == root_size
  expect size_of<Map<Text, Text>>() == map_size and size_of<scope.Piece>() == piece_size
  expect size_of<matching.FieldNote>() == field_note_size
}

fn table_of(count: Int, room: Int) -> Map<Int, Int> {
  var table = Map<Int, Int>()
  table.reserve(room)
  for i in 0..count { table[i] = i }
  table
}

test "a table takes no more than is counted, on either side of each doubling" {
  count = (1 << each(1..15)) + each(-1, 0, 1)
  expect sim.bytes_allocated(() => { _ = table_of(count, count) })
    <= tallied((edit tally) => tally.add_table(count, 16))
  expect sim.bytes_allocated(() => { _ = table_of(count, 0) })
    <= tallied((edit tally) => tally.add_grown_table(count, 16))
}

// Each name is padded, and some of them are in very many subjects.
fn padded(text: Str, padding: Int) -> Schema {
  Schema.parse(text.replace("_", "_".repeat(padding)))
}

const versions: List<Text> = [
  `enum E_ { p_, q_, r_ } record A_ { x_: [[E_; 2]; 2], y_: u8, z_: B_ } record B_ { w_: link u8 }`,
  `enum E_ { r_, s_ } record A_ { x_: [[E_; 3]; 3], y_: f32, z_: C_ } record C_ { w_: link u8 }`,
  `record A_ { x_: [[bool; 2]; 2], a_: u8, b_: u8, c_: u8 } record B_ { v_: u8 }`,
  "",
  `enum E_ { s_ (was p_, q_) } record D_ (was A_) { u_ (was x_): [[E_; 2]; 2] }`,
  `record A_ { z_ (k_.y_ was y_): B_ } record B_ { k_ (x_ was w_): C_ } record C_ { x_: u8 y_: u8 }`,
  `record A_ { a_ (was z_.k_.y_): u8, b_ (was z_.k_): bool, c_ (was z_.w_): link u8 }`,
]

test "a plan and a copy of the definitions take no more than is counted" {
  padding = each(1, 10_000)
  (before, after) = (padded(each(versions), padding), padded(each(versions), padding))
  bytes = buffer.empty(before)
  surveyed = Survey(Schemas { before, after }, bytes)
  expect sim.bytes_allocated(() => { _ = make_plan(Schemas { before, after }) })
    <= tallied((edit tally) => tally.add_plan(surveyed))
      + tallied((edit tally) => tally.add_noted_fields(surveyed))

  var kept: Schema? = none
  expect sim.bytes_allocated(() => { kept = copy after })
    <= tallied((edit tally) => tally.add_schema_copy(after))
  expect kept is not none
}

// `count` fields, each of which is `depth` records down.
fn nested(count: Int, depth: Int, top: Str) -> Schema {
  levels = List.filled_by(depth - 1, i => "record N{i} \{ n: N{i + 1}, spare: u8 }").join(" ")
  fields = List.filled_by(count, i => "x{i}: u8").join(" ")
  Schema.parse("record A \{ {top} } {levels} record N{depth - 1} \{ {fields} }")
}

test "many notes, with long paths or short ones, take no more than is counted" {
  (count, depth) = (each(1, 5, 65), each(1, 2, 5, 60))
  path = "n.".repeat(depth - 1)
  flat = List.filled_by(count, i => "x{i}: u8").join(" ")
  out = List.filled_by(count, i => "x{i} (was n.{path}x{i}): u8").join(" ")
  into = List.filled_by(count, i => "{path}x{i} was x{i}").join(", ")
  across = List.filled_by(count, i => "{path}x{i} was m.{path}x{i}").join(", ")
  long = "n".repeat(1000)
  (old_top, new_top) = each(
    ("n: N0", copy out),
    ("n: N0", "n: N0 {out}"),
    (copy flat, "n ({into}): N0"),
    ("n: N0 m: N0", "n ({across}): N0 m: N0"),
    ("{long} ({into}): N0 {flat}", "{long}2 (was {long}, {into}): N0 {flat}"),
  )

  (before, after) = (nested(count, depth, old_top), nested(count, depth, new_top))
  bytes = buffer.empty(before)
  surveyed = Survey(Schemas { before, after }, bytes)
  counted = tallied((edit tally) => tally.add_plan(surveyed))
    + tallied((edit tally) => tally.add_noted_fields(surveyed))
  allocated = sim.bytes_allocated(() => { _ = make_plan(Schemas { before, after }) })
  expect allocated <= counted

  var kept: Schema? = none
  expect sim.bytes_allocated(() => { kept = copy after })
    <= tallied((edit tally) => tally.add_schema_copy(after))
  expect kept is not none
}
