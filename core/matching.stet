// Decides which notes of the new definitions apply to the old ones: first those on records, then on
// choices, and then on fields. A note never applies where the old definitions have it too, since
// then it's *spent*. It may stay spent when the field or the choice that has it is renamed.
//
// A field's note that applies can still lose to an outer record's, which core/scope.stet settles.

part proofs/matching

import ./fields { FieldIndex, Slot }
import ./notes { Path }
import ./routes { Pair, Route }
import ./schema { Schema, ShapeId }

// The old definitions of a migration, and the new ones.
pub data Schemas { before: read Schema, after: read Schema }

// The new record that an old one's objects become.
pub fn Schemas.successor(self, record: ShapeId) -> ShapeId? {
  proved require record < @before.shapes.size
  claim never panics
  claim result == routes.successor(@before, @after, record)

  name = @before.shapes[record].name
  notes = @after.notes.records
  if notes.new_names.get(name) is some(now) and @renames_record(name, now) {
    return @after.find_record(now)
  }

  if notes.old_names.get(name) is some(was) and @renames_record(was, name) { return none }
  @after.find_record(name)
}

// Whether a record's note, which the new definitions have, applies.
pub fn Schemas.renames_record(self, was: Text, now: Text) -> Bool {
  @before.find_record(was) is not none and @before.notes.records.new_names.get(was) != now
}

// The notes of an old enumeration, and those of the new one that its values become.
pub data ChoiceNotes {
  before: read Map<Text, Text>,
  after: read Map<Text, Text>,
  new_choices: read Set<Text>,
}

pub fn Schemas.choice_notes(
  self,
  old_id: ShapeId,
  new_id: ShapeId,
  new_choices: Set<Text>,
) -> ChoiceNotes {
  proved require every name: Text {
    new_choices.has(name) == routes.has_choice(@after, new_id, name)
  }

  claim result.are_for(self, old_id, new_id)

  ChoiceNotes {
    before: @before.notes.on_choices(old_id),
    after: @after.notes.on_choices(new_id),
    new_choices,
  }
}

pub spec fn ChoiceNotes.are_for(self, schemas: Schemas, old_id: ShapeId, new_id: ShapeId) -> Bool {
  every name: Text {
    routes.choice_name(schemas.before, schemas.after, old_id, new_id, name) == @final_name(name)
  }
}

pub spec fn ChoiceNotes.final_name(self, was: Text) -> Text {
  if @after.get(was) is some(now) and not @is_spent(was, now) { now } else { was }
}

// The name that a note gives to an old choice, if one applies.
pub fn ChoiceNotes.new_name(self, was: Str) -> Str? {
  now = try @after.get(was)
  if @is_spent(was, now) { none } else { now[..] }
}

// Whether the choice already had this note, under its present name or the one it's giving up.
fn ChoiceNotes.is_spent(self, was: Str, now: Str) -> Bool {
  former = @before.get(was) else return false
  if former == now { return true }
  is_renamed = @after.get(former) == now and @before.get(former) != now
  is_renamed and not @new_choices.has(former) and @new_choices.has(was)
}

// This runs for each field, and a merge can leave far more notes than there are choices.
pub fn ChoiceNotes.rename_any(self, old_names: Set<Text>) -> Bool {
  claim result or every name in old_names { @final_name(name) == name }

  not @after.is_empty() and old_names.any(was => @new_name(was) is not none)
}

// A note on a field that applies, with the fields that its two paths lead to.
pub data FieldNote { old_path: Path, new_path: Path, was: Slot, now: Slot }

// Finds those fields. It's costly to make, so it's left empty if no field has a note.
pub type PathIndex {
  old_fields: FieldIndex = FieldIndex {},
  new_fields: FieldIndex = FieldIndex {},
}

pub fn PathIndex.new(schemas: Schemas) -> PathIndex {
  claim result.is_for(schemas)

  if schemas.after.notes.fields.is_empty() { return PathIndex {} }
  PathIndex { old_fields: FieldIndex(schemas.before), new_fields: FieldIndex(schemas.after) }
}

pub spec fn PathIndex.is_for(self, schemas: Schemas) -> Bool {
  schemas.after.notes.fields.is_empty()
    or (@old_fields.is_for(schemas.before) and @new_fields.is_for(schemas.after))
}

// The new record's notes that apply to the old one, in the order of the text.
pub fn Schemas.field_notes(
  self,
  index: PathIndex,
  old_id: ShapeId,
  new_id: ShapeId,
) -> List<FieldNote> {
  spec pair = Pair { before: @before, after: @after, old_id, new_id }
  proved require index.is_for(self)
  proved require old_id < @before.shapes.size and new_id < @after.shapes.size
  claim never panics
  claim are_notes_of(pair, result)

  var notes = List<FieldNote>()
  written = @after.notes.fields.get(new_id) else return notes
  for old_path, new_path in written.new_names {
    invariant every note in notes { note.acts_in(pair) and not _rest.has(note.old_path) }
    invariant are_distinct(notes)
    invariant every was, now in written.new_names {
      _rest.has(was) or not pair.applies(Route { was, now }) or has_route(notes, Route { was, now })
    }

    if @before.notes.fields.get(old_id) is some(old_notes)
        and is_spent(old_notes.new_names, written.new_names, old_path, new_path) {
      continue
    }

    if index.old_fields.find(@before, old_id, old_path) is some(was)
        and index.new_fields.find(@after, new_id, new_path) is some(now) {
      notes.push(FieldNote { old_path, new_path, was, now })
    }
  }

  notes
}

// Whether a field already had this note. One on a part of it may be under the field's former name.
// `before` and `after` go from old paths to new ones, for the notes of the two records.
fn is_spent(before: Map<Path, Path>, after: Map<Path, Path>, was: Path, now: Path) -> Bool {
  former = before.get(was) else return false
  if former == now { return true }
  is_same_part = former.size == now.size > 1 and former[1..] == now[1..]
  is_same_part and after.get(former[..1]) == now[..1] and before.get(former[..1]) != now[..1]
}
