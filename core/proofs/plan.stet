// What it means for a plan to match two schemas by their names and notes.

part of plan

pub spec fn Plan.is_for(self, schemas: Schemas) -> Bool {
  @is_faithful(schemas)
    and @objects.size == schemas.before.record_count
    and every record in 0..schemas.before.record_count { @is_right_fate(schemas, record) }
}

pub spec fn Plan.is_right_fate(self, schemas: Schemas, record: ShapeId) -> Bool {
  record < @objects.size
    and match (@objects[record], routes.successor(schemas.before, schemas.after, record)) {
      (:kept(id), some(new_record)) => maps(@mappings, id, record, new_record)
      (:lost(risk), none) => risk < @risks.size
      else => false
    }
}

pub spec fn Plan.is_faithful(self, schemas: Schemas) -> Bool {
  (every mapping in @mappings {
    is_faithful_mapping(schemas, @mappings, @risks.size, mapping)
  })
    and (every ids, id in @record_mappings { maps(@mappings, id, ids.0, ids.1) })
    and every key, id in @holed_mappings { maps_around(@mappings, id, key.0, key.1, key.2) }
}

pub spec fn maps(mappings: [Mapping], id: MappingId, old_id: ShapeId, new_id: ShapeId) -> Bool {
  maps_around(mappings, id, old_id, new_id, Holes {})
}

pub spec fn maps_around(
  mappings: [Mapping],
  id: MappingId,
  old_id: ShapeId,
  new_id: ShapeId,
  holes: Holes,
) -> Bool {
  id < mappings.size
    and mappings[id].old_shape == old_id
    and mappings[id].new_shape == new_id
    and mappings[id].holes == holes
}

pub spec fn Mapping.pair(self, before: Schema, after: Schema) -> Pair {
  @holes.pair(before, after, @old_shape, @new_shape)
}

pub spec fn is_faithful_mapping(
  schemas: Schemas,
  mappings: [Mapping],
  risk_count: Int,
  mapping: Mapping,
) -> Bool {
  Schemas { before, after } = schemas
  was = before.shapes.get(mapping.old_shape) else return false
  now = after.shapes.get(mapping.new_shape) else return false
  is_right_change = match (mapping.change, was.kind, now.kind) {
    (:same_scalar, :bool, :bool) => mapping.is_copy
    (:same_scalar, :number(a), :number(b)) => mapping.is_copy and a == b
    (:same_scalar, :enum(a), :enum(b)) => {
      mapping.is_copy and a.keys() == b.keys() and every name in a {
        routes.choice_name(before, after, mapping.old_shape, mapping.new_shape, name) == name
      }
    }
    (:number(change), :number(old_type), :number(new_type)) => {
      old_type != new_type
        and change.old_type == old_type
        and change.new_type == new_type
        and numbers.fits(change.default_bits, new_type.width)
        and max(change.rounded, change.out_of_range) < risk_count
    }
    (:choices(change), :enum(old_names), :enum(_)) => {
      matches_choices(schemas, mapping.old_shape, mapping.new_shape, change.choices)
        and change.choices.size == old_names.size
        and change.old_width == was.size
        and change.new_width == now.size
        and are_usable_choices(change, risk_count)
    }
    (:link(change), :link(old_link), :link(new_link)) => {
      change.old_target == old_link.target
        and change.new_link == new_link
        and change.cleared < risk_count
    }
    (:array(change), :array(old_element, old_length), :array(new_element, new_length)) => {
      maps(mappings, change.element, old_element, new_element)
        and change.old_length == old_length
        and change.kept_length == min(old_length, new_length)
        and change.cut_off < risk_count
        and (change.addition is none
          or change.addition is some(added) and has_room_for(after, mapping.new_shape, added))
    }
    (:record(change), :record(_), :record(_)) => {
      matches_record(mapping.pair(before, after), mappings, risk_count, change)
    }
    else => false
  }

  is_right_change
    and is_same_kind(before, after, mapping.old_shape, mapping.new_shape)
    and mapping.old_size == was.size
    and mapping.new_size == now.size
    and (not mapping.is_copy
      or (was.size == now.size and has_only_copies(mappings, mapping.change)))
}

pub spec fn matches_choices(
  schemas: Schemas,
  old_id: ShapeId,
  new_id: ShapeId,
  choices: [NewChoice],
) -> Bool {
  every i, choice in choices {
    rules.keeps_choice(schemas.before, schemas.after, old_id, u64.wrap(i), new_id, choice.bits)
  }
}

pub spec fn are_usable_choices(change: ChoiceChange, risk_count: Int) -> Bool {
  change.old_width <= 4 and every choice in change.choices {
    numbers.fits(choice.bits, change.new_width) and is_known_risk(choice.risk, risk_count)
  }
}

pub spec fn has_only_copies(mappings: [Mapping], change: Change) -> Bool {
  match change {
    :same_scalar => true
    :number(_) | :choices(_) | :link(_) => false
    :array(array) => is_copy(mappings, array.element)
    :record(record) => every field in record.fields {
      field.fate is :kept(id) and is_copy(mappings, id) and field.old_offset == field.new_offset
    }
  }
}

pub spec fn is_copy(mappings: [Mapping], id: MappingId) -> Bool {
  id < mappings.size and mappings[id].is_copy
}

pub spec fn has_room_for(after: Schema, id: ShapeId, addition: Addition) -> Bool {
  id < after.shapes.size
    and addition.shape < after.shapes.size
    and addition.offset + addition.count * after.shapes[addition.shape].size
      <= after.shapes[id].size
    and numbers.fits(addition.default_bits, after.shapes[addition.shape].alignment)
}

pub spec fn is_known_risk(risk: RiskId?, risk_count: Int) -> Bool {
  risk is none or risk is some(id) and id < risk_count
}
