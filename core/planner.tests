fn plan_for(before: Str, after: Str) -> Plan {
  make_plan(Schemas { before: Schema.parse(before), after: Schema.parse(after) })
}

fn is_copied(before: Str, after: Str) -> Bool {
  plan = plan_for(before, after)
  plan.objects[0] is :kept(id) and plan.mappings[id].is_copy
}

test is_copied {
  `record A { x: u8, y: [B; 9] } record B { z: u32 }`, `record B { z: u32 } record A { x: u8, y: [B; 9] }` => true
  `record A { x: u8, y: u8 }`, `record A { y: u8, x: u8 }`                 => false
  `record A { x: u32, y: u8 }`, `record A { x: u32, y: u8, z: u8 }`        => false
  `record A { x: u32, y: u8, z: u8 }`, `record A { x: u32, y: u8 }`        => false
  `record A { x: u32, y: [u8; 2] }`, `record A { x: u32, y: [u8; 3] }`     => false
  `record A { x: u8 }`, `record A { x: i8 }`                               => false
  `record A { x: link A }`, `record A { x: link A }`                       => false
  `record A { x: E } enum E { p, q }`, `record A { x: E } enum E { q, p }` => false
}

test "fields are matched by name, and one of another kind is replaced" {
  plan = plan_for(`record A { x: u8, y: u16, z: u8 }`, `record A { z: bool, y: u64, w: u8 }`)
  :record(record) = plan.mappings[plan.mappings.size - 1].change else panic("A is mapped last")
  [x, y, z] = record.fields else panic("A had three fields")
  expect x.fate is :lost(risk)
    and plan.risks.key_at(risk) == Risk { subject: "A.x", cause: :field_removed }
  expect y.fate is :kept(_) and y.old_offset == 2 and y.new_offset == 8
  expect z.fate is :lost(risk)
    and plan.risks.key_at(risk) == Risk { subject: "A.z", cause: :field_retyped }
  expect record.additions.map(addition => addition.subject).sorted() == ["A.w", "A.z"]
}

test "a record that's used many times is planned once" {
  var text = `record R0 { x: u8 }`
  for i in 1..=40 {
    text.add(" record R{i} \{ left: R{i - 1}, right: R{i - 1} }")
  }

  expect plan_for(text, text).mappings.size == 42
}

test "a record that many notes reach into is planned once for each set of holes" {
  var before = `record R0 { x: u8, y: u8 }`, after = copy before
  for i in 1..=40 {
    inner = "R{i - 1}"
    before.add(" record R{i} \{ left: {inner}, right: {inner}, x: u8, y: u8 }")
    after.add(
      " record R{i} \{ left (x was x): {inner}, right: {inner}, x: u8, y (was right.y): u8 }"
    )
  }

  expect plan_for(before, after).mappings.count(each => each.change is :record(_)) == 41 + 2 * 40
}
