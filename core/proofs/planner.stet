// What holds of a plan while it's being made.

part of planner

spec fn Planner.is_faithful(self) -> Bool { @plan.is_faithful(@schemas) }

spec fn Planner.extends(self, earlier: Planner) -> Bool {
  earlier.plan.mappings.is_prefix_of(@plan.mappings)
    and earlier.plan.risks.size <= @plan.risks.size
    and earlier.plan.objects == @plan.objects
}

// The mappings that it names are among those made so far.
spec fn has_known_parts(change: Change, mapping_count: Int) -> Bool {
  match change {
    :array(array) => array.element < mapping_count
    :record(record) => every field in record.fields {
      if field.fate is :kept(id) { id < mapping_count }
    }
    :same_scalar | :number(_) | :choices(_) | :link(_) => true
  }
}

spec fn follows_notes(
  old_names: Set<Text>,
  new_names: Set<Text>,
  notes: ChoiceNotes,
  choices: [NewChoice],
) -> Bool {
  choices.size <= old_names.size and every i, choice in choices {
    name = notes.final_name(old_names.keys()[i])
    not new_names.has(name) or new_names.keys().get(choice.bits) == name
  }
}

spec fn is_known_choice(
  choice: NewChoice,
  choice_count: Int,
  default_bits: u64,
  risk_count: Int,
) -> Bool {
  (choice.bits < choice_count or choice.bits == default_bits)
    and is_known_risk(choice.risk, risk_count)
}

proof fn stays_faithful(
  schemas: Schemas,
  mappings: [Mapping],
  more: [Mapping],
  risk_count: Int,
  mapping: Mapping,
) {
  require mappings.is_prefix_of(more), is_faithful_mapping(schemas, mappings, risk_count, mapping)
  claim is_faithful_mapping(schemas, more, risk_count, mapping)
}

// The rest of this file is about the steps of `Planner.match_records`.

spec fn has_fields(schema: Schema, id: ShapeId, fields: [Field]) -> Bool {
  id < schema.shapes.size and schema.shapes[id].kind is :record(own) and own == fields
}

spec fn are_records(pair: Pair) -> Bool {
  pair.before.shapes.get(pair.old_id)?.kind is some(:record(_))
    and pair.after.shapes.get(pair.new_id)?.kind is some(:record(_))
}

// What each step needs of the plan and the draft, and leaves true for the next.
spec fn Planner.can_extend(self, draft: Draft) -> Bool {
  @is_faithful()
    and identical(draft.pair.before, @schemas.before)
    and identical(draft.pair.after, @schemas.after)
    and draft.scope.is_for(draft.pair)
    and has_sound_extras(draft.pair, @plan.risks.size, draft.change)
}

// It's the new record's field of that name, or none if there's no such field.
spec fn is_namesake(pair: Pair, name: Text, found: Slot?) -> Bool {
  slot = found else return paths.field_at(pair.after, pair.new_id, [name]) is none
  slot.is_at(pair.after, pair.new_id, [name])
}

spec fn is_in_new_record(pair: Pair, slot: Slot) -> Bool {
  pair.after.shapes.get(pair.new_id) is some(record) and slot.fits(pair.after, record.size)
}

spec fn extends_change(change: RecordChange, earlier: RecordChange) -> Bool {
  change.own_count == earlier.own_count
    and earlier.fields.is_prefix_of(change.fields)
    and earlier.routes.is_prefix_of(change.routes)
}

spec fn matches_fields(
  pair: Pair,
  mappings: [Mapping],
  risk_count: Int,
  fields: [Field],
  change: RecordChange,
) -> Bool {
  fields.size <= change.fields.size == change.routes.size and every i, field in fields {
    matches_field(pair, mappings, risk_count, field, change.fields[i], change.routes[i])
  }
}

spec fn matches_field(
  pair: Pair,
  mappings: [Mapping],
  risk_count: Int,
  field: Field,
  change: FieldChange,
  route: Route,
) -> Bool {
  is_own(field, change, route)
    and is_known_fate(change.fate, risk_count)
    and if pair.is_free(field.name) {
      follows(pair, mappings, change, route)
    } else {
      change.fate is not :kept(_)
    }
}

spec fn matches_notes(
  pair: Pair,
  mappings: [Mapping],
  risk_count: Int,
  notes: [FieldNote],
  change: RecordChange,
) -> Bool {
  RecordChange { fields, own_count, routes: all, .. } = change
  fields.size == all.size == own_count + notes.size and every i in own_count..fields.size {
    all[i] == notes[i - own_count].route()
      and fields[i].old_part() == notes[i - own_count].was.part()
      and is_known_fate(fields[i].fate, risk_count)
      and follows(pair, mappings, fields[i], all[i])
  }
}

proof fn fields_make_a_record(
  scope: Scope,
  pair: Pair,
  mappings: [Mapping],
  risk_count: Int,
  fields: [Field],
  change: RecordChange,
) {
  require scope.is_for(pair), has_fields(pair.before, pair.old_id, fields)
  require change.own_count == fields.size, change.has_positions()
  require has_sound_extras(pair, risk_count, change)
  require matches_fields(pair, mappings, risk_count, fields, change)
  require matches_notes(pair, mappings, risk_count, scope.notes, change)
  claim matches_record(pair, mappings, risk_count, change)

  prove every k, note in scope.notes { change.routes[fields.size + k] == note.route() }
  prove change.has_old_fields(pair.before, pair.old_id)
  prove change.has_notes(pair)
}
