part of paths

pub proof fn children_are_apart(schema: Schema, id: ShapeId, a: Step, b: Step) {
  claim if a != b and child(schema, id, a) is some(x) and child(schema, id, b) is some(y) {
    x.at + schema.shapes[x.shape].size <= y.at or y.at + schema.shapes[y.shape].size <= x.at
  }
}
