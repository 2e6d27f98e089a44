// Why following an offset through a plan gives what following its path would.

part of relocation

// Every path from `whole` to the `goal` goes through `inner` after `depth` steps. The goal is
// `rest` bytes into that value, which has moved to `new_offset`.
spec fn is_on_the_way(
  schemas: Schemas,
  whole: Mapping,
  goal: Part,
  depth: Int,
  inner: Mapping,
  rest: Int,
  new_offset: Int,
) -> Bool {
  every path: List<Step> {
    if part_at(schemas.before, whole.old_shape, path) == goal {
      0 <= depth <= path.size
        and part_at(schemas.before, inner.old_shape, path[depth..])
          == Part { at: rest, shape: goal.shape }
        and new_part(schemas, whole, path, 0) == new_part(schemas, inner, path[depth..], new_offset)
    }
  }
}

spec fn is_gone(schemas: Schemas, whole: Mapping, goal: Part) -> Bool {
  every path: List<Step> {
    if part_at(schemas.before, whole.old_shape, path) == goal {
      new_part(schemas, whole, path, 0) is none
    }
  }
}

spec fn new_part(schemas: Schemas, mapping: Mapping, path: [Step], start: Int) -> Part? {
  (try mapping.pair(schemas.before, schemas.after).counterpart(path)).moved_by(start)
}

proof fn enters_field(
  schemas: Schemas,
  plan: Plan,
  whole: Mapping,
  goal: Part,
  depth: Int,
  mapping: Mapping,
  rest: Int,
  new_offset: Int,
  change: RecordChange,
  index: Int,
) {
  require is_faithful_mapping(schemas, plan.mappings, plan.risks.size, mapping)
  require is_on_the_way(schemas, whole, goal, depth, mapping, rest, new_offset)
  require identical(mapping.change, :record(change))
  require carries(change, schemas.before, mapping.old_shape, index, Part { ..goal, at: rest })

  spec field = change.fields[index]
  spec width = change.routes[index].was.size
  claim if field.fate is :kept(id) {
    id < plan.mappings.size
      and plan.mappings[id].old_shape == field.old_shape
      and is_on_the_way(
        schemas,
        whole,
        goal,
        depth + width,
        plan.mappings[id],
        rest - field.old_offset,
        new_offset + field.new_offset,
      )
  }

  claim if field.fate is not :kept(_) { is_gone(schemas, whole, goal) }

  pair = mapping.pair(schemas.before, schemas.after)
  prove every path: List<Step> {
    if part_at(schemas.before, whole.old_shape, path) == goal {
      change.sends(pair, plan.mappings, index, path[depth..])
        and path[depth..][width..] == path[depth + width..]
    }
  } by {
    follows_carrier(pair, plan.mappings, plan.risks.size, change, index, path[depth..])
  }
}

proof fn enters_element(
  schemas: Schemas,
  plan: Plan,
  whole: Mapping,
  goal: Part,
  depth: Int,
  mapping: Mapping,
  rest: Int,
  new_offset: Int,
  change: ArrayChange,
  index: Int,
) {
  require plan.is_faithful(schemas)
  require is_faithful_mapping(schemas, plan.mappings, plan.risks.size, mapping)
  require is_on_the_way(schemas, whole, goal, depth, mapping, rest, new_offset)
  require mapping.old_shape != goal.shape,
    identical(mapping.change, :array(change)),
    change.element < plan.mappings.size

  spec element = plan.mappings[change.element]

  require element.old_size > 0, rest >= 0, index == rest / element.old_size

  claim if index < change.kept_length {
    is_on_the_way(
      schemas,
      whole,
      goal,
      depth + 1,
      element,
      rest - index * element.old_size,
      new_offset + index * element.new_size,
    ) and (index + 1) * element.new_size <= mapping.new_size
  }

  claim if index >= change.kept_length { is_gone(schemas, whole, goal) }

  prove is_faithful_mapping(schemas, plan.mappings, plan.risks.size, element)
  prove every path: List<Step> {
    if part_at(schemas.before, whole.old_shape, path) == goal {
      depth < path.size and path[depth] == :element(index)
    }
  } by {
    finds_element(schemas.before, mapping.old_shape, path[depth..], Part { ..goal, at: rest })
  }
}

proof fn finds_element(schema: Schema, id: ShapeId, path: [Step], goal: Part) {
  require part_at(schema, id, path) == goal, id != goal.shape
  claim if schema.shapes.get(id)?.kind is some(:array(element, _)) {
    path.size > 0 and path[0] == :element(goal.at / schema.shapes[element].size)
  }
}

// The rest of this file says why `find_carrier` finds the change that carries a part.

// The record has the goal exactly if this field of it does.
spec fn holds(before: Schema, record: ShapeId, field: Part, goal: Part) -> Bool {
  field.at <= goal.at
    and field.shape < before.shapes.size
    and paths.has_part(before, record, goal)
      == paths.has_part(before, field.shape, goal.moved_by(-field.at))
}

spec fn carries(
  change: RecordChange,
  before: Schema,
  record: ShapeId,
  index: Int,
  goal: Part,
) -> Bool {
  0 <= index < change.fields.size == change.routes.size
    and holds(before, record, change.fields[index].old_part(), goal)
    and every path: List<Step> {
      if part_at(before, record, path) == goal { change.is_carrier(index, path) }
    }
}

// No moved field is on the way to the goal.
spec fn leaves(change: RecordChange, before: Schema, record: ShapeId, goal: Part) -> Bool {
  every path: List<Step> {
    if part_at(before, record, path) == goal {
      every i in change.own_count..change.routes.size {
        not starts_with(path, change.routes[i].was)
      }
    }
  }
}

proof fn finds_own_field(
  change: RecordChange,
  before: Schema,
  record: ShapeId,
  index: Int,
  goal: Part,
) {
  require change.has_old_fields(before, record), leaves(change, before, record, goal)
  require record != goal.shape, 0 <= index < change.own_count
  require change.fields[index].old_offset <= goal.at
  require index + 1 == change.own_count or goal.at < change.fields[index + 1].old_offset
  claim carries(change, before, record, index, goal)

  steps_inward(before, record, [], Part { at: 0, shape: record }, index, goal)
}

// The names lead to this field, and every path to the goal starts with them.
spec fn is_around(before: Schema, record: ShapeId, names: [Text], field: Part, goal: Part) -> Bool {
  field_at(before, record, names) == field
    and holds(before, record, field, goal)
    and every path: List<Step> {
      if part_at(before, record, path) == goal { starts_with(path, names) }
    }
}

proof fn steps_inward(
  before: Schema,
  record: ShapeId,
  names: [Text],
  outer: Part,
  index: Int,
  goal: Part,
) {
  spec fields = if before.shapes.get(outer.shape)?.kind is some(:record(own)) { own } else { [] }
  spec inside = goal.moved_by(-outer.at)

  require is_around(before, record, names, outer, goal), outer.shape != goal.shape
  require 0 <= index < fields.size, fields[index].offset <= inside.at
  require index + 1 == fields.size or inside.at < fields[index + 1].offset

  spec field = fields[index]
  spec inner = Part { at: outer.at + field.offset, shape: field.shape }
  claim is_around(before, record, names + [field.name], inner, goal)

  paths.field_is_child(before, outer.shape, index)
  paths.part_of_field(before, outer.shape, fields, index, inside)
  prove every path: List<Step> {
    if part_at(before, record, path) == goal { starts_with(path, names + [field.name]) }
  } by {
    paths.path_splits(before, record, path, names)
    prove path.size > names.size and path[names.size..][0] == :field(field.name)
  }
}

// `found` is the innermost of the moved fields that the names lead to or into.
spec fn is_innermost(change: RecordChange, names: [Text], found: Size?) -> Bool {
  (if found is some(index) {
    change.own_count <= index < change.routes.size and change.routes[index].was.is_prefix_of(names)
  } else {
    true
  })
    and every i in change.own_count..change.routes.size {
      if change.routes[i].was.is_prefix_of(names) {
        found is some(index) and change.routes[i].was.size <= change.routes[index].was.size
      }
    }
}

proof fn meets_move(
  change: RecordChange,
  before: Schema,
  record: ShapeId,
  names: [Text],
  name: Text,
  found: Size?,
  offset: Size,
  shape: ShapeId,
) {
  require change.has_old_fields(before, record), is_innermost(change, names, found)
  require field_at(before, record, names + [name]) == Part { at: offset, shape }
  claim if change.moves is some(moves) {
    is_innermost(change, names + [name], moves.get((offset, shape)) else found)
  }

  if change.moves is some(moves) and moves.get((offset, shape)) is some(index) {
    paths.fields_are_distinct(before, record, change.routes[index].was, names + [name])
  }
}

proof fn ends_at_innermost(
  change: RecordChange,
  before: Schema,
  record: ShapeId,
  names: [Text],
  last: Part,
  found: Size?,
  goal: Part,
) {
  require change.has_old_fields(before, record), is_innermost(change, names, found)
  require is_around(before, record, names, last, goal)
  require last.shape == goal.shape or before.shapes[last.shape].kind is not :record(_)
  claim if found is some(index) {
    every path: List<Step> {
      if part_at(before, record, path) == goal { change.is_carrier(index, path) }
    }
  } else {
    leaves(change, before, record, goal)
  }

  prove every path: List<Step> {
    every route in change.routes {
      if part_at(before, record, path) == goal and starts_with(path, route.was) {
        route.was.is_prefix_of(names)
      }
    }
  } by {
    paths.path_splits(before, record, path, names)
  }
}
