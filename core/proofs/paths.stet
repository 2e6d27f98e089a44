part of paths

pub proof fn children_are_apart(schema: Schema, id: ShapeId, a: Step, b: Step) {
  claim if a != b and child(schema, id, a) is some(x) and child(schema, id, b) is some(y) {
    x.at + schema.shapes[x.shape].size <= y.at or y.at + schema.shapes[y.shape].size <= x.at
  }
}

// Nothing survives inside a value that doesn't.
pub proof fn survivors_have_one_kind(
  before: Schema,
  after: Schema,
  old_id: ShapeId,
  new_id: ShapeId,
  path: [Step],
) {
  require counterpart(before, after, old_id, new_id, path) is not none
  decreases path.size
  claim is_same_kind(before, after, old_id, new_id)

  if path.size > 0 {
    if child(before, old_id, path[0]) is some(a) and child(after, new_id, path[0]) is some(b) {
      survivors_have_one_kind(before, after, a.shape, b.shape, path[1..])
    }
  }
}

pub proof fn field_is_child(schema: Schema, id: ShapeId, index: Int) {
  claim if schema.shapes.get(id)?.kind is some(:record(fields))
      and fields.get(index) is some(field) {
    child(schema, id, :field(field.name)) == Part { at: field.offset, shape: field.shape }
  }
}
