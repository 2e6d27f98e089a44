// What it means for a plan to match the fields of two records.

part of plan

pub spec fn FieldChange.old_part(self) -> Part { Part { at: @old_offset, shape: @old_shape } }

pub spec fn matches_record(
  pair: Pair,
  mappings: [Mapping],
  risk_count: Int,
  change: RecordChange,
) -> Bool {
  change.has_old_fields(pair.before, pair.old_id)
    and change.has_notes(pair)
    and has_sound_extras(pair, risk_count, change)
    and every i, field in change.fields {
      is_known_fate(field.fate, risk_count)
        and if change.is_open(pair, i) {
          follows(pair, mappings, field, change.routes[i])
        } else {
          field.fate is not :kept(_)
        }
    }
}

// Whether a change is a note's, or is that of a field which is free to go to its namesake.
spec fn RecordChange.is_open(self, pair: Pair, index: Int) -> Bool {
  index >= @own_count or (@routes.get(index)?.was is some([name]) and pair.is_free(name))
}

// Each change is for the field at the start of its route, and the record's own come first.
pub spec fn RecordChange.has_old_fields(self, before: Schema, record: ShapeId) -> Bool {
  some(:record(fields)) = before.shapes.get(record)?.kind else return false
  @own_count == fields.size <= @fields.size == @routes.size
    and (every i, field in fields { is_own(field, @fields[i], @routes[i]) })
    and (every i, route in @routes {
      route.was.size > 0 and field_at(before, record, route.was) == @fields[i].old_part()
    })
    and @has_positions()
}

pub spec fn is_own(field: Field, change: FieldChange, route: Route) -> Bool {
  route == Route.namesake(field.name)
    and change.old_shape == field.shape
    and change.old_offset == field.offset
}

pub spec fn RecordChange.has_positions(self) -> Bool {
  some(positions) = @moves else return @own_count == @fields.size
  are_positions(positions, @own_count, @fields)
}

pub spec fn are_positions(
  positions: Map<(Size, ShapeId), Size>,
  own_count: Size,
  fields: [FieldChange],
) -> Bool {
  own_count + positions.size == fields.size
    and (every place, i in positions {
      own_count <= i < fields.size and (fields[i].old_offset, fields[i].old_shape) == place
    })
    and every i in own_count..fields.size {
      positions.has((fields[i].old_offset, fields[i].old_shape))
    }
}

// The rest are the notes that act, each once, and with no new path before a shorter one.
pub spec fn RecordChange.has_notes(self, pair: Pair) -> Bool {
  (every i in @own_count..@routes.size { pair.acts(@routes[i]) })
    and (every note: Route {
      if pair.acts(note) {
        any i in @own_count..@routes.size { @routes[i] == note }
      }
    })
    and every j in @own_count..@routes.size {
      every i in @own_count..j {
        @routes[i].was != @routes[j].was and @routes[i].now.size <= @routes[j].now.size
      }
    }
}

// A field is kept exactly when its route ends at one of the same kind.
pub spec fn follows(pair: Pair, mappings: [Mapping], change: FieldChange, route: Route) -> Bool {
  match (change.fate, pair.inner(route)) {
    (:kept(id), some(inner)) => {
      id < mappings.size
        and mappings[id].pair(pair.before, pair.after).is_like(inner)
        and field_at(pair.after, pair.new_id, route.now)?.at == change.new_offset
    }
    (:kept(_), none) => false
    (_, some(inner)) => not is_same_kind(pair.before, pair.after, inner.old_id, inner.new_id)
    (_, none) => true
  }
}

pub spec fn has_sound_extras(pair: Pair, risk_count: Int, change: RecordChange) -> Bool {
  have_room(pair.after, pair.new_id, change.additions)
    and are_known_risks(change.remnants, risk_count)
}

pub spec fn have_room(after: Schema, id: ShapeId, additions: [Addition]) -> Bool {
  every added in additions { has_room_for(after, id, added) }
}

pub spec fn are_known_risks(risks: [RiskId], risk_count: Int) -> Bool {
  every risk in risks { risk < risk_count }
}

pub spec fn is_known_fate(fate: FieldFate, risk_count: Int) -> Bool {
  if fate is :lost(risk) { risk < risk_count } else { true }
}

// The rest of this file says what follows from a match.

// What becomes of a path that one of the changes carries.
pub spec fn RecordChange.sends(
  self,
  pair: Pair,
  mappings: [Mapping],
  index: Int,
  path: [Step],
) -> Bool {
  field = @fields.get(index) else return false
  route = @routes.get(index) else return false
  if not starts_with(path, route.was) { return false }
  tail = path[route.was.size..]
  part_at(pair.before, pair.old_id, path)
      == part_at(pair.before, field.old_shape, tail)?.moved_by(field.old_offset)
    and match field.fate {
      :kept(id) => id < mappings.size
        and pair.counterpart(path)
          == mappings[id].pair(pair.before, pair.after)
            .counterpart(tail)
            ?.moved_by(field.new_offset)
      :lost(_) | :taken => pair.counterpart(path) is none
    }
}

// The change is that of the innermost moved field on the path, or else of the record's own.
pub spec fn RecordChange.is_carrier(self, index: Int, path: [Step]) -> Bool {
  0 <= index < @routes.size
    and starts_with(path, @routes[index].was)
    and every i in @own_count..@routes.size {
      if starts_with(path, @routes[i].was) {
        index >= @own_count and @routes[i].was.size <= @routes[index].was.size
      }
    }
}

pub proof fn follows_carrier(
  pair: Pair,
  mappings: [Mapping],
  risk_count: Int,
  change: RecordChange,
  index: Int,
  path: [Step],
) {
  require matches_record(pair, mappings, risk_count, change), change.is_carrier(index, path)
  require is_same_kind(pair.before, pair.after, pair.old_id, pair.new_id)
  claim change.sends(pair, mappings, index, path)

  (field, route) = (change.fields[index], change.routes[index])
  prove path.size > 0 and path[0] == :field(route.was[0])
  paths.path_splits(pair.before, pair.old_id, path, route.was)
  if index >= change.own_count { routes.finds_note(pair, path, route) }

  prove pair.route(path) == if change.is_open(pair, index) { route } else { none }
  if field.fate is :kept(id) and pair.inner(route) is some(inner) {
    kept = mappings[id].pair(pair.before, pair.after)
    routes.like_pairs_agree(kept, inner, path[route.was.size..])
  }
}

// Each value inside a record is carried by one of its changes.
pub proof fn has_carrier(
  pair: Pair,
  mappings: [Mapping],
  risk_count: Int,
  change: RecordChange,
  path: [Step],
) {
  require matches_record(pair, mappings, risk_count, change)
  require is_same_kind(pair.before, pair.after, pair.old_id, pair.new_id)
  require path.size > 0, part_at(pair.before, pair.old_id, path) is not none
  claim any i in 0..change.fields.size { change.sends(pair, mappings, i, path) }

  if pair.note_for(path) is some(note) {
    prove every i in change.own_count..change.fields.size {
      if change.routes[i] == note { change.sends(pair, mappings, i, path) }
    } by {
      follows_carrier(pair, mappings, risk_count, change, i, path)
    }
  } else if path[0] is :field(name) and pair.before.shapes[pair.old_id].kind is :record(fields) {
    // With no note on its way, it goes with the record's own field.
    if fields.find_where(each => each.name == name) is some(index) {
      follows_carrier(pair, mappings, risk_count, change, index, path)
    }
  }
}

// Nothing that one change carries is in the place that a later one fills.
pub proof fn changes_are_apart(
  pair: Pair,
  mappings: [Mapping],
  risk_count: Int,
  change: RecordChange,
  i: Int,
  j: Int,
  path: [Step],
) {
  require matches_record(pair, mappings, risk_count, change), 0 <= i < j < change.fields.size

  spec a = change.fields[i]
  spec b = change.fields[j]
  claim if a.fate is :kept(x)
      and b.fate is :kept(y)
      and mappings[x].pair(pair.before, pair.after).counterpart(path) is some(part) {
    place = Part { at: b.new_offset, shape: mappings[y].new_shape }
    routes.is_outside(pair.after, part.moved_by(a.new_offset), place)
  }

  (first, second) = (change.routes[i], change.routes[j])
  if a.fate is :kept(x) and b.fate is :kept(_) and pair.inner(first) is some(inner) {
    prove follows(pair, mappings, a, first) and follows(pair, mappings, b, second)
    routes.like_pairs_agree(mappings[x].pair(pair.before, pair.after), inner, path)
    if i >= change.own_count { routes.notes_are_distinct(pair, first, second) }
    prove first.now != second.now
    if j >= change.own_count {
      routes.route_avoids_filled(pair, first, path, second.now)
    } else {
      paths.fields_are_apart(pair.after, pair.new_id, first.now, second.now)
    }
  }
}
