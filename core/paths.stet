// Names the parts of a value by paths of field names and indexes, for claims. A path means the same
// field or element under any definitions, wherever those put it, unless a note gives it another.

part proofs/paths

import ./schema { Field, Schema, ShapeId }

pub spec type Step = field(Text) | element(Int)

// A value of some shape, at an offset in a larger value or at an address in a buffer.
pub spec data Part { at: Int, shape: ShapeId }

pub spec fn Part.moved_by(self, distance: Int) -> Part {
  Part { at: @at + distance, shape: @shape }
}

// The field or element that one step leads to, if the shape has it.
pub spec fn child(schema: Schema, id: ShapeId, step: Step) -> Part? {
  claim if result is some(part) {
    is_within(schema, part, id) and schema.shapes[part.shape].height < schema.shapes[id].height
  }

  shape = try schema.shapes.get(id)
  match (shape.kind, step) {
    (:record(fields), :field(name)) => {
      field = fields[try fields.find_where(each => each.name == name)]
      Part { at: field.offset, shape: field.shape }
    }
    (:array(element, length), :element(index)) if 0 <= index < length => Part {
      at: index * schema.shapes[element].size,
      shape: element,
    }
    else => none
  }
}

// The part that a path leads to, if the shape has it. The empty path leads to the whole value.
pub spec fn part_at(schema: Schema, id: ShapeId, path: [Step]) -> Part? {
  decreases path.size
  claim if result is some(part) { is_within(schema, part, id) }
  claim if result is some(part) {
    schema.shapes[part.shape].height + path.size <= schema.shapes[id].height and path.size <= 64
  }

  if id >= schema.shapes.size { return none }
  if path.size == 0 { return Part { at: 0, shape: id } }
  first = try child(schema, id, path[0])
  (try part_at(schema, first.shape, path[1..])).moved_by(first.at)
}

// The field that some names lead to, through nested records.
pub spec fn field_at(schema: Schema, id: ShapeId, names: [Text]) -> Part? {
  decreases names.size
  claim if result is some(part) {
    is_within(schema, part, id)
      and schema.shapes[part.shape].height + names.size <= schema.shapes[id].height
      and (names.size == 0 or schema.shapes[id].kind is :record(_))
  }

  if id >= schema.shapes.size { return none }
  if names.size == 0 { return Part { at: 0, shape: id } }
  outer = try field_at(schema, id, names[..names.size - 1])
  (try child(schema, outer.shape, :field(names[names.size - 1]))).moved_by(outer.at)
}

// Whether a path leads to the field that has these names, or into it.
pub spec fn starts_with(path: [Step], names: [Text]) -> Bool {
  names.size <= path.size and every i, name in names { path[i] == :field(name) }
}

// Whether some path leads to this part.
pub spec fn has_part(schema: Schema, id: ShapeId, part: Part) -> Bool {
  opaque

  any path: List<Step> { part_at(schema, id, path) == part }
}

pub spec fn is_within(schema: Schema, part: Part, id: ShapeId) -> Bool {
  id < schema.shapes.size
    and part.shape < schema.shapes.size
    and 0 <= part.at
    and part.at + schema.shapes[part.shape].size <= schema.shapes[id].size
}

// A value only survives as one of its own kind. Any number is of one kind with any other, and so
// on.
pub spec fn is_same_kind(before: Schema, after: Schema, old_id: ShapeId, new_id: ShapeId) -> Bool {
  decreases before.shapes.get(old_id)?.height else 0

  if old_id >= before.shapes.size or new_id >= after.shapes.size { return false }
  match (before.shapes[old_id].kind, after.shapes[new_id].kind) {
    (:array(a, _), :array(b, _)) => is_same_kind(before, after, a, b)
    (:number(_), :number(_)) | (:bool, :bool) | (:enum(_), :enum(_)) => true
    (:link(_), :link(_)) | (:record(_), :record(_)) => true
    else => false
  }
}
