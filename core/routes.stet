// Says where the notes send each record, choice and value, for claims. It reads the notes as the
// two schemas have them, and calls none of the code that matches those.

import ./schema { Schema, ShapeId }

spec fn record_named(schema: Schema, name: Text) -> ShapeId? {
  try schema.shapes[..schema.record_count].find_where(shape => shape.name == name)
}

// Whether the new definitions have this note on a record, and it applies.
spec fn renames_record(before: Schema, after: Schema, was: Text, now: Text) -> Bool {
  after.notes.records.new_names.get(was) == now
    and before.notes.records.new_names.get(was) != now
    and record_named(before, was) is not none
}

// The new record that a note gives an old one. Otherwise it's its namesake, unless a note gives
// that to another.
pub spec fn successor(before: Schema, after: Schema, record: ShapeId) -> ShapeId? {
  claim if result is some(id) { id < after.record_count }

  name = (try before.shapes.get(record)).name
  notes = after.notes.records.new_names
  if notes.get(name) is some(now) and renames_record(before, after, name, now) {
    return record_named(after, now)
  }

  if any was, _ in notes { renames_record(before, after, was, name) } { return none }
  record_named(after, name)
}

spec fn choice_note(schema: Schema, id: ShapeId, was: Text) -> Text? {
  (try schema.notes.choices.get(id)).get(was)
}

// What an old enumeration's choice is called in a new one, if that has it at all.
pub spec fn choice_name(
  before: Schema,
  after: Schema,
  old_id: ShapeId,
  new_id: ShapeId,
  name: Text,
) -> Text {
  note = choice_note(after, new_id, name)
  if note is some(now) and note != choice_note(before, old_id, name) { now } else { name }
}
