// Follows a part of an old object through a finished plan, to its place in the new object.

part proofs/relocation

import ./matching { Schemas }
import ./paths { Part, Step, field_at, part_at, starts_with }
import ./plan { ArrayChange, Mapping, Plan, RecordChange, follows_carrier, is_faithful_mapping }
import ./routes { Pair }
import ./schema { Schema, ShapeId }

// Where a part of an old object ends up: at an offset in the new object, with a new shape.
pub type Relocation = moved(Size, ShapeId) | removed | no_such_part

pub spec fn Relocation.part(self) -> Part? {
  if self is :moved(offset, shape) { Part { at: offset, shape } } else { none }
}

// Follows the part of a record that has the `wanted` shape and is at `offset`.
pub inline fn relocate(
  plan: Plan,
  schemas: Schemas,
  record: ShapeId,
  offset: Size,
  wanted: ShapeId,
) -> Relocation {
  spec after = schemas.after
  spec new_record = routes.successor(schemas.before, after, record)
  proved require plan.is_for(schemas) and record < schemas.before.record_count

  claim never panics

  // Whichever path leads to the part, it goes where that path leads in the new record.
  claim every path: List<Step> {
    if part_at(schemas.before, record, path) == Part { at: offset, shape: wanted } {
      result.part()
        == if new_record is some(id) {
          Pair { before: schemas.before, after, old_id: record, new_id: id }.counterpart(path)
        } else {
          none
        }
    }
  }

  claim if result.part() is some(part) {
    new_record is some(id) and paths.is_within(after, part, id)
  }

  spec is_there = paths.has_part(schemas.before, record, Part { at: offset, shape: wanted })
  claim (result is not :no_such_part) == is_there

  before = schemas.before
  prove plan.is_right_fate(schemas, record)
  :kept(start) = plan.objects[record] else return lost_part(before, record, offset, wanted)
  var id = start, rest: Int = offset, new_offset = 0
  spec var depth = 0
  spec whole = plan.mappings[start]
  spec goal = Part { at: offset, shape: wanted }
  while plan.mappings[id].old_shape != wanted {
    invariant id < plan.mappings.size and 0 <= rest <= offset and depth >= 0
    invariant 0 <= new_offset and new_offset + plan.mappings[id].new_size <= whole.new_size
    invariant is_on_the_way(schemas, whole, goal, depth, plan.mappings[id], rest, new_offset)
    invariant is_there
      == paths.has_part(before, plan.mappings[id].old_shape, Part { at: rest, shape: wanted })

    spec mapping = plan.mappings[id]
    spec inside = Part { at: rest, shape: wanted }
    prove is_faithful_mapping(schemas, plan.mappings, plan.risks.size, mapping)
    match plan.mappings[id].change {
      :record(change) => {
        index = find_carrier(change, before, plan.mappings[id].old_shape, rest, wanted)
        field = change.fields[index]
        proof enters_field(
          schemas, plan, whole, goal, depth, mapping, rest, new_offset, change, index,
        )
        rest -= field.old_offset
        spec depth += change.routes[index].was.size
        :kept(inner) = field.fate else return lost_part(before, field.old_shape, rest, wanted)
        new_offset += field.new_offset
        id = inner
      }
      :array(change) => {
        element = plan.mappings[change.element]
        prove is_faithful_mapping(schemas, plan.mappings, plan.risks.size, element)
        index = rest / element.old_size
        proof enters_element(
          schemas, plan, whole, goal, depth, mapping, rest, new_offset, change, index,
        )
        proof paths.part_of_element(
          before, mapping.old_shape, element.old_shape, change.old_length, inside,
        )
        rest -= index * element.old_size
        if index >= change.old_length { return :no_such_part }
        if index >= change.kept_length { return lost_part(before, element.old_shape, rest, wanted) }
        new_offset += index * element.new_size
        spec depth += 1
        id = change.element
      }
      :same_scalar | :number(_) | :choices(_) | :link(_) => {
        proof paths.own_part(before, mapping.old_shape, inside)
        return :no_such_part
      }
    }
  }

  prove is_faithful_mapping(schemas, plan.mappings, plan.risks.size, plan.mappings[id])
  proof paths.own_part(before, wanted, Part { at: rest, shape: wanted })
  if rest == 0 { :moved(new_offset, plan.mappings[id].new_shape) } else { :no_such_part }
}

// The position of the field that carries a part of the `record`. That's the innermost moved field
// around it, or else the record's own.
inline fn find_carrier(
  change: RecordChange,
  before: Schema,
  record: ShapeId,
  offset: Size,
  wanted: ShapeId,
) -> Size {
  spec goal = Part { at: offset, shape: wanted }
  proved require change.has_old_fields(before, record) and record != wanted
  claim never panics
  claim carries(change, before, record, result, goal)

  if change.moves is not none
      and find_moved_carrier(change, before, record, offset, wanted) is some(index) {
    return index
  }

  own_fields = change.fields[..change.fields.size - (change.moves?.size else 0)]
  index = own_fields.partition_point(each => each.old_offset <= offset) - 1
  proof finds_own_field(change, before, record, index, goal)
  index
}

fn find_moved_carrier(
  change: RecordChange,
  before: Schema,
  record: ShapeId,
  offset: Size,
  wanted: ShapeId,
) -> Size? {
  spec goal = Part { at: offset, shape: wanted }
  proved require change.has_old_fields(before, record)
  claim never panics
  claim if result is some(index) {
    carries(change, before, record, index, goal)
  } else {
    leaves(change, before, record, goal)
  }

  some(moves) = change.moves else return none
  var found: Size? = none, id = record, start = 0
  spec var names = List<Text>()
  while id != wanted and before.shapes[id].kind is :record(fields) {
    invariant is_around(before, record, names, Part { at: start, shape: id }, goal)
    invariant is_innermost(change, names, found)
    invariant if found is some(index) {
      holds(before, record, change.fields[index].old_part(), goal)
    }

    index = fields.partition_point(each => each.offset <= offset - start) - 1
    field = fields[index]
    proof steps_inward(before, record, names, Part { at: start, shape: id }, index, goal)
    (id, start) = (field.shape, start + field.offset)
    proof meets_move(change, before, record, names, field.name, found, start, id)
    spec names = names + [field.name]
    if moves.get((start, id)) is some(moved) { found = moved }
  }

  proof ends_at_innermost(change, before, record, names, Part { at: start, shape: id }, found, goal)
  found
}

fn lost_part(before: Schema, lost: ShapeId, offset: Size, wanted: ShapeId) -> Relocation {
  proved require lost < before.shapes.size
  claim result.part() is none
  claim (result is :removed) == paths.has_part(before, lost, Part { at: offset, shape: wanted })

  if before.has_part(lost, offset, wanted) { :removed } else { :no_such_part }
}
