// Why following an offset through a plan gives what following its path would.

part of plan

// Every path from `whole` to the `goal` goes through `inner` after `depth` steps. The goal is
// `rest` bytes into that value, which has moved to `new_offset`.
spec fn is_on_the_way(
  before: Schema,
  after: Schema,
  whole: Mapping,
  goal: Part,
  depth: Int,
  inner: Mapping,
  rest: Int,
  new_offset: Int,
) -> Bool {
  every path: List<Step> {
    if part_at(before, whole.old_shape, path) == goal {
      0 <= depth <= path.size
        and part_at(before, inner.old_shape, path[depth..]) == Part { at: rest, shape: goal.shape }
        and new_part(before, after, whole, path, 0)
          == new_part(before, after, inner, path[depth..], new_offset)
    }
  }
}

spec fn is_gone(before: Schema, after: Schema, whole: Mapping, goal: Part) -> Bool {
  every path: List<Step> {
    if part_at(before, whole.old_shape, path) == goal {
      new_part(before, after, whole, path, 0) is none
    }
  }
}

spec fn new_part(
  before: Schema,
  after: Schema,
  mapping: Mapping,
  path: [Step],
  start: Int,
) -> Part? {
  (try counterpart(before, after, mapping.old_shape, mapping.new_shape, path)).moved_by(start)
}

proof fn enters_field(
  before: Schema,
  after: Schema,
  plan: Plan,
  whole: Mapping,
  goal: Part,
  depth: Int,
  mapping: Mapping,
  rest: Int,
  new_offset: Int,
  change: RecordChange,
  index: Int,
) {
  require is_faithful_mapping(before, after, plan.mappings, plan.risks.size, mapping)
  require is_on_the_way(before, after, whole, goal, depth, mapping, rest, new_offset)
  require mapping.old_shape != goal.shape, mapping.change == :record(change)
  require 0 <= index < change.fields.size, change.fields[index].old_offset <= rest
  require index + 1 == change.fields.size or rest < change.fields[index + 1].old_offset

  spec field = change.fields[index]
  claim if field.fate is :kept(id) {
    id < plan.mappings.size
      and is_on_the_way(
        before,
        after,
        whole,
        goal,
        depth + 1,
        plan.mappings[id],
        rest - field.old_offset,
        new_offset + field.new_offset,
      )
  }

  claim if field.fate is :lost(_) { is_gone(before, after, whole, goal) }

  prove every path: List<Step> {
    if part_at(before, whole.old_shape, path) == goal {
      depth < path.size
        and goes_into_field(before, after, plan, mapping, field, path[depth..], path[depth + 1..])
    }
  } by {
    finds_field(before, after, plan, mapping, change, index, path[depth..], Part {
      at: rest,
      shape: goal.shape,
    })
  }
}

spec fn goes_into_field(
  before: Schema,
  after: Schema,
  plan: Plan,
  mapping: Mapping,
  field: FieldChange,
  path: [Step],
  tail: [Step],
) -> Bool {
  inner = part_at(before, field.old_shape, tail) else return false
  part_at(before, mapping.old_shape, path) == inner.moved_by(field.old_offset)
    and match field.fate {
      :kept(id) => maps(plan.mappings, id, field.old_shape, plan.mappings.get(id)?.new_shape else 0)
        and new_part(before, after, mapping, path, 0)
          == new_part(before, after, plan.mappings[id], tail, field.new_offset)
      :lost(_) | :taken => new_part(before, after, mapping, path, 0) is none
    }
}

proof fn finds_field(
  before: Schema,
  after: Schema,
  plan: Plan,
  mapping: Mapping,
  change: RecordChange,
  index: Int,
  path: [Step],
  goal: Part,
) {
  require is_faithful_mapping(before, after, plan.mappings, plan.risks.size, mapping)
  require part_at(before, mapping.old_shape, path) == goal
  require mapping.old_shape != goal.shape, mapping.change == :record(change)
  require 0 <= index < change.fields.size, change.fields[index].old_offset <= goal.at
  require index + 1 == change.fields.size or goal.at < change.fields[index + 1].old_offset
  claim path.size > 0
    and goes_into_field(before, after, plan, mapping, change.fields[index], path, path[1..])

  if before.shapes[mapping.old_shape].kind is :record(fields) {
    prove path[0] == :field(fields[index].name)
    paths.field_is_child(before, mapping.old_shape, index)
    if child(after, mapping.new_shape, path[0]) is some(new)
        and counterpart(before, after, fields[index].shape, new.shape, path[1..]) is not none {
      paths.survivors_have_one_kind(before, after, fields[index].shape, new.shape, path[1..])
    }
  }
}

proof fn enters_element(
  before: Schema,
  after: Schema,
  plan: Plan,
  whole: Mapping,
  goal: Part,
  depth: Int,
  mapping: Mapping,
  rest: Int,
  new_offset: Int,
  change: ArrayChange,
  index: Int,
) {
  require plan.is_faithful(before, after)
  require is_faithful_mapping(before, after, plan.mappings, plan.risks.size, mapping)
  require is_on_the_way(before, after, whole, goal, depth, mapping, rest, new_offset)
  require mapping.old_shape != goal.shape,
    mapping.change == :array(change),
    change.element < plan.mappings.size

  spec element = plan.mappings[change.element]

  require element.old_size > 0, rest >= 0, index == rest / element.old_size

  claim if index < change.kept_length {
    is_on_the_way(
      before,
      after,
      whole,
      goal,
      depth + 1,
      element,
      rest - index * element.old_size,
      new_offset + index * element.new_size,
    ) and (index + 1) * element.new_size <= mapping.new_size
  }

  claim if index >= change.kept_length { is_gone(before, after, whole, goal) }

  prove is_faithful_mapping(before, after, plan.mappings, plan.risks.size, element)
  prove every path: List<Step> {
    if part_at(before, whole.old_shape, path) == goal {
      depth < path.size and path[depth] == :element(index)
    }
  } by {
    finds_element(before, mapping.old_shape, path[depth..], Part { at: rest, shape: goal.shape })
  }
}

proof fn finds_element(schema: Schema, id: ShapeId, path: [Step], goal: Part) {
  require part_at(schema, id, path) == goal, id != goal.shape
  claim if schema.shapes.get(id)?.kind is some(:array(element, _)) {
    path.size > 0 and path[0] == :element(goal.at / schema.shapes[element].size)
  }
}

proof fn looks_in_field(
  before: Schema,
  after: Schema,
  plan: Plan,
  mapping: Mapping,
  change: RecordChange,
  index: Int,
  goal: Part,
) {
  require is_faithful_mapping(before, after, plan.mappings, plan.risks.size, mapping)
  require mapping.old_shape != goal.shape, mapping.change == :record(change)
  require 0 <= index < change.fields.size, change.fields[index].old_offset <= goal.at
  require index + 1 == change.fields.size or goal.at < change.fields[index + 1].old_offset

  spec field = change.fields[index]
  claim field.old_shape < before.shapes.size
  claim paths.has_part(before, mapping.old_shape, goal)
    == paths.has_part(before, field.old_shape, goal.moved_by(-field.old_offset))

  if before.shapes[mapping.old_shape].kind is :record(fields) {
    paths.part_of_field(before, mapping.old_shape, fields, index, goal)
  }
}
