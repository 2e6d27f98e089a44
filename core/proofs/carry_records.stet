// Why a batch of records has arrived once each of their fields has.

part of carry

spec fn has_field(
  survey: Survey,
  bytes: [u8],
  field: plan.FieldChange,
  from: Int,
  to: Int,
) -> Bool {
  :kept(id) = field.fate else return true
  id < survey.plan.mappings.size
    and has_arrived(
      survey.migration(),
      bytes,
      survey.plan.mappings[id],
      from + field.old_offset,
      to + field.new_offset,
    )
}

spec fn have_fields(
  survey: Survey,
  bytes: [u8],
  batch: [Move],
  offset: Move,
  fields: [plan.FieldChange],
) -> Bool {
  every field in fields {
    every move in batch {
      has_field(survey, bytes, field, move.from + offset.from, move.to + offset.to)
    }
  }
}

proof fn field_is_inside(survey: Survey, mapping: Mapping, change: RecordChange, index: Int) {
  require is_planned(survey, mapping),
    mapping.change == :record(change),
    0 <= index < change.fields.size

  spec field = change.fields[index]
  claim if field.fate is :lost(risk) { risk < survey.plan.risks.size }
  claim if field.fate is :kept(id) {
    survey.plan.mappings.get(id) is some(inner)
      and is_planned(survey, inner)
      and inner.old_shape == field.old_shape
      and field.old_offset + inner.old_size <= mapping.old_size
      and field.new_offset + inner.new_size <= mapping.new_size
      and survey.before.shapes[inner.old_shape].height
        < survey.before.shapes[mapping.old_shape].height
  }
}

// Fields with different names have different places in the new record.
proof fn fields_are_apart(survey: Survey, mapping: Mapping, change: RecordChange, i: Int, j: Int) {
  require is_planned(survey, mapping),
    mapping.change == :record(change),
    0 <= i < j < change.fields.size

  spec a = change.fields[i]
  spec b = change.fields[j]
  claim if a.fate is :kept(x) and b.fate is :kept(y) {
    a.new_offset + survey.plan.mappings[x].new_size <= b.new_offset
      or b.new_offset + survey.plan.mappings[y].new_size <= a.new_offset
  }
}

proof fn field_arrives(
  survey: Survey,
  before: [u8],
  after: [u8],
  batch: [Move],
  offset: Move,
  inner: Move,
  mapping: Mapping,
  change: RecordChange,
  index: Int,
  id: MappingId,
) {
  require is_planned(survey, mapping),
    mapping.change == :record(change),
    are_apart(batch, mapping.new_size)
  require 0 <= index < change.fields.size,
    change.fields[index].fate == :kept(id),
    id < survey.plan.mappings.size
  require inner.from == offset.from + change.fields[index].old_offset
  require inner.to == offset.to + change.fields[index].new_offset
  require have_fields(survey, before, batch, offset, change.fields[..index])
  require has_carried(survey, before, after, batch, inner, survey.plan.mappings[id])
  claim have_fields(survey, after, batch, offset, change.fields[..index + 1])

  field_is_inside(survey, mapping, change, index)
  prove every i, field in change.fields[..index] {
    every move in batch {
      has_field(survey, after, field, move.from + offset.from, move.to + offset.to)
    }
  } by {
    if field.fate is :kept(earlier) {
      field_is_inside(survey, mapping, change, i)
      fields_are_apart(survey, mapping, change, i, index)
      stays(
        survey,
        before,
        after,
        survey.plan.mappings[earlier],
        move.from + offset.from + field.old_offset,
        move.to + offset.to + field.new_offset,
      )
    }
  }
}

proof fn records_arrive(
  survey: Survey,
  bytes: [u8],
  batch: [Move],
  offset: Move,
  mapping: Mapping,
  change: RecordChange,
) {
  require is_planned(survey, mapping), mapping.change == :record(change)
  require have_fields(survey, bytes, batch, offset, change.fields)
  claim have_arrived(survey, bytes, batch, offset, mapping)

  prove every move in batch {
    has_arrived(survey.migration(), bytes, mapping, move.from + offset.from, move.to + offset.to)
  } by {
    record_arrives(survey, bytes, mapping, change, move.from + offset.from, move.to + offset.to)
  }
}

proof fn record_arrives(
  survey: Survey,
  bytes: [u8],
  mapping: Mapping,
  change: RecordChange,
  from: Int,
  to: Int,
) {
  require is_planned(survey, mapping), mapping.change == :record(change)
  require every field in change.fields { has_field(survey, bytes, field, from, to) }
  claim has_arrived(survey.migration(), bytes, mapping, from, to)

  prove every path: List<Step> {
    part_has_arrived(survey.migration(), bytes, mapping, from, to, path)
  } by {
    if path.size > 0
        and path[0] is :field(name)
        and survey.before.shapes[mapping.old_shape].kind is :record(fields) {
      if fields.find_where(each => each.name == name) is some(index)
          and paths.child(survey.after, mapping.new_shape, path[0]) is some(new) {
        field = change.fields[index]
        prove plan.matches_field(
          survey.before,
          survey.after,
          survey.plan.mappings,
          survey.plan.risks.size,
          fields[index],
          mapping.new_shape,
          field,
        )
        if counterpart(survey.before, survey.after, field.old_shape, new.shape, path[1..])
            is not none {
          paths.survivors_have_one_kind(
            survey.before,
            survey.after,
            field.old_shape,
            new.shape,
            path[1..],
          )
        }

        if field.fate is :kept(id) {
          has_part(
            survey.migration(),
            bytes,
            survey.plan.mappings[id],
            from + field.old_offset,
            to + field.new_offset,
            path[1..],
          )
        }
      }
    }
  }
}

proof fn has_part(
  migration: Migration,
  bytes: [u8],
  mapping: Mapping,
  from: Int,
  to: Int,
  path: [Step],
) {
  require has_arrived(migration, bytes, mapping, from, to)
  claim part_has_arrived(migration, bytes, mapping, from, to, path)
}

proof fn fields_are_values(
  survey: Survey,
  batch: [Move],
  offset: Move,
  inner: Move,
  mapping: Mapping,
  change: RecordChange,
  index: Int,
) {
  require is_planned(survey, mapping),
    mapping.change == :record(change),
    0 <= index < change.fields.size
  require are_values(survey, batch, offset, mapping.old_shape),
    inner.from == offset.from + change.fields[index].old_offset
  claim are_values(survey, batch, inner, change.fields[index].old_shape)

  if survey.before.shapes[mapping.old_shape].kind is :record(fields) {
    prove every move in batch {
      survey.migration().has_old(Part { at: move.from + inner.from, shape: fields[index].shape })
    } by {
      record = Part { at: move.from + offset.from, shape: mapping.old_shape }
      rules.child_gives_value(survey.migration(), record, :field(fields[index].name))
    }
  }
}
