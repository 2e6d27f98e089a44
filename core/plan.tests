fn plan_for(before: Str, after: Str) -> Plan {
  Plan(Schemas { before: Schema.parse(before), after: Schema.parse(after) })
}

fn is_copied(before: Str, after: Str) -> Bool {
  plan = plan_for(before, after)
  plan.objects[0] is :kept(id) and plan.mappings[id].is_copy
}

test is_copied {
  `record A { x: u8, y: [B; 9] } record B { z: u32 }`, `record B { z: u32 } record A { x: u8, y: [B; 9] }` => true
  `record A { x: u8, y: u8 }`, `record A { y: u8, x: u8 }`                 => false
  `record A { x: u32, y: u8 }`, `record A { x: u32, y: u8, z: u8 }`        => false
  `record A { x: u32, y: u8, z: u8 }`, `record A { x: u32, y: u8 }`        => false
  `record A { x: u32, y: [u8; 2] }`, `record A { x: u32, y: [u8; 3] }`     => false
  `record A { x: u8 }`, `record A { x: i8 }`                               => false
  `record A { x: link A }`, `record A { x: link A }`                       => false
  `record A { x: E } enum E { p, q }`, `record A { x: E } enum E { q, p }` => false
}

test "fields are matched by name, and one of another kind is replaced" {
  plan = plan_for(`record A { x: u8, y: u16, z: u8 }`, `record A { z: bool, y: u64, w: u8 }`)
  :record(record) = plan.mappings[plan.mappings.size - 1].change else panic("A is mapped last")
  [x, y, z] = record.fields else panic("A had three fields")
  expect x.fate is :lost(risk)
    and plan.risks.key_at(risk) == Risk { subject: "A.x", cause: :field_removed }
  expect y.fate is :kept(_) and y.old_offset == 2 and y.new_offset == 8
  expect z.fate is :lost(risk)
    and plan.risks.key_at(risk) == Risk { subject: "A.z", cause: :field_retyped }
  expect record.additions.map(addition => addition.subject).sorted() == ["A.w", "A.z"]
}

test "a record that's used many times is planned once" {
  var text = `record R0 { x: u8 }`
  for i in 1..=40 {
    text.add(" record R{i} \{ left: R{i - 1}, right: R{i - 1} }")
  }

  expect plan_for(text, text).mappings.size == 42
}

test "a record that many notes reach into is planned once for each set of holes" {
  var before = `record R0 { x: u8, y: u8 }`, after = copy before
  for i in 1..=40 {
    inner = "R{i - 1}"
    before.add(" record R{i} \{ left: {inner}, right: {inner}, x: u8, y: u8 }")
    after.add(
      " record R{i} \{ left (x was x): {inner}, right: {inner}, x: u8, y (was right.y): u8 }"
    )
  }

  expect plan_for(before, after).mappings.count(each => each.change is :record(_)) == 41 + 2 * 40
}

const old_board = `
  record Board { cells: [[Cell; 3]; 2], turn: u8, score: u16 }
  record Cell { charge: u16, age: u8 }
  record Undo { cell: Cell }
  `

const new_board = `
  record Cell { is_lit: bool, charge: u32 }
  record Board { score: u16, cells: [[Cell; 2]; 4] }
  `

test "a part is followed to its namesake, and an address that names no part is told apart" {
  before = Schema.parse(old_board)
  after = Schema.parse(new_board)
  plan = Plan(Schemas { before, after })
  var moved = 0, removed = 0
  for record in 0..before.record_count {
    for offset in 0..40 {
      for wanted in 0..before.shapes.size {
        relocation = plan.relocate(Schemas { before, after }, record, offset, wanted)
        path = before.path_to(record, offset, wanted)?.trim_prefix(".") else {
          expect relocation == :no_such_part
          continue
        }

        expect before.locate(record, path) == (offset, wanted)
        new_record = after.find(before.shapes[record].name)
        if new_record is some(id) and after.locate(id, path) is some((new_offset, shape)) {
          expect relocation == :moved(new_offset, shape)
          moved += 1
        } else {
          expect relocation == :removed
          removed += 1
        }
      }
    }
  }

  // A Board has 24 parts, counting itself, a Cell has 3 and an Undo has 4.
  expect moved == 13 + 2 and removed == 11 + 1 + 4
}
