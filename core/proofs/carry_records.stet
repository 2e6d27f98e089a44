// Why a batch of records has arrived once each of their fields has.

part of carry

spec fn has_field(
  survey: Survey,
  bytes: [u8],
  field: plan.FieldChange,
  from: Int,
  to: Int,
) -> Bool {
  :kept(id) = field.fate else return true
  id < survey.plan.mappings.size
    and has_arrived(
      survey.migration(),
      bytes,
      survey.plan.mappings[id],
      from + field.old_offset,
      to + field.new_offset,
    )
}

spec fn have_fields(
  survey: Survey,
  bytes: [u8],
  batch: [Move],
  offset: Move,
  fields: [plan.FieldChange],
) -> Bool {
  every field in fields {
    every move in batch {
      has_field(survey, bytes, field, move.from + offset.from, move.to + offset.to)
    }
  }
}

proof fn field_is_inside(survey: Survey, mapping: Mapping, change: RecordChange, index: Int) {
  require is_planned(survey, mapping),
    identical(mapping.change, :record(change)),
    0 <= index < change.fields.size

  spec field = change.fields[index]
  claim if field.fate is :lost(risk) { risk < survey.plan.risks.size }
  claim if field.fate is :kept(id) {
    survey.plan.mappings.get(id) is some(inner)
      and is_planned(survey, inner)
      and inner.old_shape == field.old_shape
      and field.old_offset + inner.old_size <= mapping.old_size
      and field.new_offset + inner.new_size <= mapping.new_size
      and survey.schemas.before.shapes[inner.old_shape].height
        < survey.schemas.before.shapes[mapping.old_shape].height
  }
}

// Carrying a field doesn't undo an earlier one, though a note may put it inside that.
proof fn field_stays(
  survey: Survey,
  before: [u8],
  after: [u8],
  mapping: Mapping,
  change: RecordChange,
  i: Int,
  j: Int,
  from: Int,
  to: Int,
) {
  require is_planned(survey, mapping), identical(mapping.change, :record(change))
  require 0 <= i < j < change.fields.size

  spec field = change.fields[i]
  spec start = to + change.fields[j].new_offset

  require has_field(survey, before, field, from, to)
  require is_unchanged(before, after, to, start)
  require change.fields[j].fate is :kept(id)
    and survey.plan.mappings.get(id) is some(later)
    and is_unchanged(before, after, start + later.new_size, to + mapping.new_size)

  claim has_field(survey, after, field, from, to)

  field_is_inside(survey, mapping, change, i)
  field_is_inside(survey, mapping, change, j)
  if field.fate is :kept(id) {
    (pair, inner) =
      (mapping.pair(survey.schemas.before, survey.schemas.after), survey.plan.mappings[id])
    (old_at, new_at) = (from + field.old_offset, to + field.new_offset)
    prove every path: List<Step> {
      part_has_arrived(survey.migration(), after, inner, old_at, new_at, path)
    } by {
      plan.changes_are_apart(pair, survey.plan.mappings, survey.plan.risks.size, change, i, j, path)
      if inner.pair(survey.schemas.before, survey.schemas.after).counterpart(path) is some(now)
          and survey.schemas.after.shapes[now.shape].kind is not :record(_) {
        same_bits(before, after, new_at + now.at, survey.schemas.after.shapes[now.shape].size)
      }
    }
  }
}

proof fn field_arrives(
  survey: Survey,
  before: [u8],
  after: [u8],
  batch: [Move],
  offset: Move,
  inner: Move,
  mapping: Mapping,
  change: RecordChange,
  index: Int,
  id: MappingId,
) {
  require is_planned(survey, mapping),
    identical(mapping.change, :record(change)),
    are_apart(batch, mapping.new_size)
  require 0 <= index < change.fields.size,
    change.fields[index].fate == :kept(id),
    id < survey.plan.mappings.size
  require inner.from == offset.from + change.fields[index].old_offset
  require inner.to == offset.to + change.fields[index].new_offset
  require have_fields(survey, before, batch, offset, change.fields[..index])
  require has_carried(survey, before, after, batch, inner, survey.plan.mappings[id])
  claim have_fields(survey, after, batch, offset, change.fields[..index + 1])

  prove every i, field in change.fields[..index] {
    every move in batch {
      has_field(survey, after, field, move.from + offset.from, move.to + offset.to)
    }
  } by {
    (from, to) = (move.from + offset.from, move.to + offset.to)
    field_stays(survey, before, after, mapping, change, i, index, from, to)
  }
}

proof fn records_arrive(
  survey: Survey,
  bytes: [u8],
  batch: [Move],
  offset: Move,
  mapping: Mapping,
  change: RecordChange,
) {
  require is_planned(survey, mapping), identical(mapping.change, :record(change))
  require have_fields(survey, bytes, batch, offset, change.fields)
  claim have_arrived(survey, bytes, batch, offset, mapping)

  prove every move in batch {
    has_arrived(survey.migration(), bytes, mapping, move.from + offset.from, move.to + offset.to)
  } by {
    record_arrives(survey, bytes, mapping, change, move.from + offset.from, move.to + offset.to)
  }
}

proof fn record_arrives(
  survey: Survey,
  bytes: [u8],
  mapping: Mapping,
  change: RecordChange,
  from: Int,
  to: Int,
) {
  require is_planned(survey, mapping), identical(mapping.change, :record(change))
  require every field in change.fields { has_field(survey, bytes, field, from, to) }
  claim has_arrived(survey.migration(), bytes, mapping, from, to)

  prove every path: List<Step> {
    part_has_arrived(survey.migration(), bytes, mapping, from, to, path)
  } by {
    if path.size > 0 and part_at(survey.schemas.before, mapping.old_shape, path) is not none {
      pair = mapping.pair(survey.schemas.before, survey.schemas.after)
      plan.has_carrier(pair, survey.plan.mappings, survey.plan.risks.size, change, path)
      prove every i, field in change.fields {
        if change.sends(pair, survey.plan.mappings, i, path) {
          part_has_arrived(survey.migration(), bytes, mapping, from, to, path)
        }
      } by {
        field_is_inside(survey, mapping, change, i)
      }
    }
  }
}

proof fn has_part(
  migration: Migration,
  bytes: [u8],
  mapping: Mapping,
  from: Int,
  to: Int,
  path: [Step],
) {
  require has_arrived(migration, bytes, mapping, from, to)
  claim part_has_arrived(migration, bytes, mapping, from, to, path)
}

proof fn fields_are_values(
  survey: Survey,
  batch: [Move],
  offset: Move,
  inner: Move,
  mapping: Mapping,
  change: RecordChange,
  index: Int,
) {
  require is_planned(survey, mapping),
    identical(mapping.change, :record(change)),
    0 <= index < change.fields.size
  require are_values(survey, batch, offset, mapping.old_shape),
    inner.from == offset.from + change.fields[index].old_offset
  claim are_values(survey, batch, inner, change.fields[index].old_shape)

  field = change.fields[index]
  prove every move in batch {
    survey.migration().has_old(Part { at: move.from + inner.from, shape: field.old_shape })
  } by {
    record = Part { at: move.from + offset.from, shape: mapping.old_shape }
    rules.field_gives_value(survey.migration(), record, change.routes[index].was)
  }
}
