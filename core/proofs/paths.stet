part of paths

pub proof fn children_are_apart(schema: Schema, id: ShapeId, a: Step, b: Step) {
  claim if a != b and child(schema, id, a) is some(x) and child(schema, id, b) is some(y) {
    x.at + schema.shapes[x.shape].size <= y.at or y.at + schema.shapes[y.shape].size <= x.at
  }
}

pub proof fn field_is_child(schema: Schema, id: ShapeId, index: Int) {
  claim if schema.shapes.get(id)?.kind is some(:record(fields))
      and fields.get(index) is some(field) {
    child(schema, id, :field(field.name)) == Part { at: field.offset, shape: field.shape }
  }
}

pub proof fn path_gives_part(schema: Schema, id: ShapeId, path: [Step]) {
  claim if part_at(schema, id, path) is some(part) { has_part(schema, id, part) }
}

// A value is its only part of its own shape, and a scalar has no others.
pub proof fn own_part(schema: Schema, id: ShapeId, part: Part) {
  require id < schema.shapes.size
  require part.shape == id or schema.shapes[id].kind is not :record(_) | :array(_, _)
  claim has_part(schema, id, part) == (part.at == 0 and part.shape == id)
}

// A part that's inside a field or an element is also a part of what holds that.
pub proof fn inner_part(schema: Schema, id: ShapeId, step: Step, part: Part) {
  claim if child(schema, id, step) is some(first) and has_part(schema, first.shape, part) {
    has_part(schema, id, part.moved_by(first.at))
  }

  if child(schema, id, step) is some(first) {
    prove every path: List<Step> {
      if part_at(schema, first.shape, path) == part {
        has_part(schema, id, part.moved_by(first.at))
      }
    } by {
      prove ([step] + path)[1..] == path
    }
  }
}

// A part can only be in the last field that starts at or before it.
pub proof fn part_of_field(schema: Schema, id: ShapeId, fields: [Field], index: Int, part: Part) {
  require schema.shapes.get(id)?.kind is some(:record(own)) and own == fields
  require part.shape != id, 0 <= index < fields.size, fields[index].offset <= part.at
  require index + 1 == fields.size or part.at < fields[index + 1].offset

  spec inner = part.moved_by(-fields[index].offset)
  claim has_part(schema, id, part) == has_part(schema, fields[index].shape, inner)

  inner_part(schema, id, :field(fields[index].name), inner)

  // Any path to the part starts with this field, so the rest of it is a path from there.
  prove every path: List<Step> {
    if part_at(schema, id, path) == part { has_part(schema, fields[index].shape, inner) }
  } by {
    prove path.size > 0 and path[0] == :field(fields[index].name)
    path_gives_part(schema, fields[index].shape, path[1..])
  }
}

pub proof fn part_of_element(
  schema: Schema,
  id: ShapeId,
  element: ShapeId,
  length: Size,
  part: Part,
) {
  require schema.shapes.get(id)?.kind is some(:array(a, b)) and a == element and b == length
  require part.shape != id, part.at >= 0, element < schema.shapes.size

  spec stride = schema.shapes[element].size
  spec inner = part.moved_by(-(part.at / stride * stride))
  claim has_part(schema, id, part)
    == (part.at / stride < length and has_part(schema, element, inner))

  inner_part(schema, id, :element(part.at / stride), inner)
}

pub proof fn paths_join(schema: Schema, id: ShapeId, path: [Step], step: Step) {
  decreases path.size
  claim if part_at(schema, id, path) is some(outer)
      and child(schema, outer.shape, step) is some(inner) {
    part_at(schema, id, path + [step]) == inner.moved_by(outer.at)
  }

  if path.size > 0 and child(schema, id, path[0]) is some(first) {
    paths_join(schema, first.shape, path[1..], step)
  }
}

pub spec fn are_apart(schema: Schema, a: Part, b: Part) -> Bool {
  a.at + (schema.shapes.get(a.shape)?.size else 0) <= b.at
    or b.at + (schema.shapes.get(b.shape)?.size else 0) <= a.at
}

pub proof fn path_splits(schema: Schema, id: ShapeId, path: [Step], names: [Text]) {
  require starts_with(path, names)
  decreases names.size
  claim part_at(schema, id, path) == match field_at(schema, id, names) {
    some(field) => part_at(schema, field.shape, path[names.size..])?.moved_by(field.at)
    none => none
  }

  if names.size > 0 { path_splits(schema, id, path, names[..names.size - 1]) }
}

pub proof fn names_split(schema: Schema, id: ShapeId, names: [Text], start: [Text]) {
  require start.is_prefix_of(names)
  decreases names.size
  claim field_at(schema, id, names) == match field_at(schema, id, start) {
    some(field) => field_at(schema, field.shape, names[start.size..])?.moved_by(field.at)
    none => none
  }

  if names.size > start.size { names_split(schema, id, names[..names.size - 1], start) }
}

// Two fields only overlap if one is inside the other.
pub proof fn fields_are_apart(schema: Schema, id: ShapeId, a: [Text], b: [Text]) {
  require not a.is_prefix_of(b), not b.is_prefix_of(a)
  decreases a.size + b.size
  claim if field_at(schema, id, a) is some(x) and field_at(schema, id, b) is some(y) {
    are_apart(schema, x, y)
  }

  (outer_a, outer_b) = (a[..a.size - 1], b[..b.size - 1])
  if a.size > b.size {
    fields_are_apart(schema, id, outer_a, b)
  } else if b.size > a.size {
    fields_are_apart(schema, id, a, outer_b)
  } else if outer_a != outer_b {
    fields_are_apart(schema, id, outer_a, outer_b)
  } else if field_at(schema, id, outer_a) is some(outer) {
    // They're two fields of one record.
    children_are_apart(schema, outer.shape, :field(a[a.size - 1]), :field(b[b.size - 1]))
  }
}

pub proof fn fields_are_distinct(schema: Schema, id: ShapeId, a: [Text], b: [Text]) {
  require field_at(schema, id, a) is not none, field_at(schema, id, a) == field_at(schema, id, b)
  claim a == b

  if a.is_prefix_of(b) {
    names_split(schema, id, b, a)
  } else if b.is_prefix_of(a) {
    names_split(schema, id, a, b)
  } else {
    fields_are_apart(schema, id, a, b)
  }
}

pub proof fn own_field(schema: Schema, id: ShapeId, name: Text) {
  claim field_at(schema, id, [name]) == child(schema, id, :field(name))
}
