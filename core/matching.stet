// Decides which notes of the new definitions apply to the old ones, and what they do. A note never
// applies where the old definitions have it too, since then it has already acted.

import ./schema { Schema, ShapeId }

// The new record that an old one's objects become.
pub fn successor(before: Schema, after: Schema, record: ShapeId) -> ShapeId? {
  name = before.shapes[record].name
  notes = after.notes.records
  if notes.new_names.get(name) is some(now) and renames_record(before, name, now) {
    return after.find_record(now)
  }

  if notes.old_names.get(name) is some(was) and renames_record(before, was, name) { return none }
  after.find_record(name)
}

pub fn renames_record(before: Schema, was: Text, now: Text) -> Bool {
  before.find_record(was) is not none and before.notes.records.new_names.get(was) != now
}
