// Works out the most memory that a commit can take. Each tally follows the code that it names, and
// counts every block that's asked for, even one that's soon freed, so it's never below the peak.
// tests/bulk.tests compares them with what's really allocated.

import ./buffer
import ./carry
import ./losses { Loss }
import ./matching { PathIndex, Schemas }
import ./notes { Notes, Path }
import ./plan { Mapping, Plan, RecordChange }
import ./schema { Field, Schema, Shape, ShapeId }
import ./scope { Holes }
import ./survey { Extent, Survey }

// A commit may hold 64 KiB beyond its figure. Most of that goes to the work that even a small set
// of definitions needs. The rest is for the odd blocks that no tally has.
const unlisted_work = 48 << 10

// The bytes that one value of each type takes in a list or a table, without what it owns.
const int_size = 8
const list_size = 24
const text_size = 24
const shape_size = 120
const field_size = 48
const mapping_size = 144
const fate_size = 16
const risk_size = 56
const new_choice_size = 24
const field_change_size = 40
const addition_size = 56
const move_size = 16
const loss_size = 64
const root_size = 24
const map_size = 56
const piece_size = 48
const field_note_size = 96

// A preview's `extra_memory`. `work` is from `for_work`, and the rest can change as a game goes on.
pub fn for_commit<Root>(work: Size, extent: Extent, roots: Map<Text, Root>) -> Size {
  claim never panics
  claim result >= extent.new_size

  var tally = Tally { bytes: work }
  tally.add_batches(extent)
  tally.bytes = max(tally.bytes - unlisted_work, 0)

  // The new buffer, the directory and the table of new addresses.
  tally.add(1, extent.new_size)
  tally.add(1, buffer.directory_size(extent.old_size))
  tally.add(extent.object_count, int_size)

  // A root has a destination, and then either a new entry or a Loss, which is smaller.
  tally.add(roots.size, 2 * (text_size + root_size + reserved_slot_size))

  // Its name is in the most texts if it's lost: the Loss, the key to look that up, and a refusal.
  for name, _ in roots { tally.add_texts(3, "root ".size + name.size) }
  tally.bytes
}

// The bytes for the work on the definitions and on the losses. It allows for every loss that the
// edit could cause, since a commit lists them all before it compares them with those `approved`.
pub fn for_work(survey: Survey, approved: [Loss]) -> Size {
  claim never panics

  var tally = Tally {}
  tally.add_schema_copy(survey.schemas.after)
  tally.add_plan(survey)
  tally.add_noted_fields(survey)
  tally.add_possible_losses(survey.plan)
  tally.add_approved_losses(approved)

  // A refusal has two paths in the old definitions, or one in the new.
  tally.add_paths(2, survey.schemas.before)
  tally.add_paths(1, survey.schemas.after)

  // The new footprints, which a buffer that has grown needs twice.
  tally.add_list(survey.schemas.before.record_count, 2 * int_size)
  tally.bytes
}

// It stops at 2^56, which is still more than any machine can hold.
type Tally { bytes: Size = 0 }

// `Output.carry_objects` has a batch for each record, which grows only as far as it's filled.
fn Tally.add_batches(edit self, extent: Extent) {
  @add_list(extent.record_count, list_size)
  @add(min(extent.object_count, extent.record_count * (carry.batch_size / 2)), 4 * move_size)
}

// The World gets its own copy of the preview's definitions.
fn Tally.add_schema_copy(edit self, schema: Schema) {
  @add_list(schema.shapes.size, shape_size)
  @add_table(schema.shapes.size, text_size + int_size)
  for shape in schema.shapes {
    // The name is in the shape, and in the table of ids.
    @add_texts(2, shape.name.size)
    if shape.kind is :record(fields) {
      @add_list(fields.size, field_size)
      for field in fields { @add_texts(1, field.name.size) }
    }

    if shape.kind is :enum(choices) {
      @add_table(choices.size, text_size)
      for choice in choices { @add_texts(1, choice.size) }
    }
  }

  @add_notes_copy(schema.notes)
}

// A `Renaming` has each of its names twice.
fn Tally.add_notes_copy(edit self, notes: Notes) {
  @add_names_copy(notes.records.new_names)
  @add_names_copy(notes.records.old_names)
  if not notes.choices.is_empty() { @add_table(notes.choices.size, int_size + map_size) }
  for _, new_names in notes.choices { @add_names_copy(new_names) }
  if not notes.fields.is_empty() { @add_table(notes.fields.size, int_size + 2 * map_size) }
  for _, paths in notes.fields {
    @add_table(paths.new_names.size, 2 * list_size)
    @add_table(paths.old_names.size, 2 * list_size)
    for was, now in paths.new_names {
      @add_path_copies(2, was)
      @add_path_copies(2, now)
    }
  }
}

fn Tally.add_names_copy(edit self, names: Map<Text, Text>) {
  if not names.is_empty() { @add_table(names.size, 2 * text_size) }
  for name, other in names {
    @add_texts(1, name.size)
    @add_texts(1, other.size)
  }
}

fn Tally.add_path_copies(edit self, count: Size, path: [Text]) {
  @add(count, max(path.size, least_room) * text_size)
  for name in path { @add_texts(count, name.size) }
}

// `make_plan`. Each field has mappings of its own, so a plan can be far larger than its
// definitions.
fn Tally.add_plan(edit self, survey: Survey) {
  Schemas { before, after } = survey.schemas
  @add_grown_list(survey.plan.objects.size, fate_size)
  @add_grown_list(survey.plan.mappings.size, mapping_size)
  @add_grown_table(survey.plan.mappings.count(each => each.change is :record(_)), 3 * int_size)
  @add_grown_table(survey.plan.risks.size, risk_size)

  // A risk's texts are passed to `Planner.risk`, copied into a Risk, and copied into the set.
  for risk in survey.plan.risks { @add_loss_texts(3, risk.subject, risk.cause) }
  for mapping in survey.plan.mappings {
    (was, now) = (before.shapes[mapping.old_shape], after.shapes[mapping.new_shape])
    if mapping.change is :choices(change) { @add_list(change.choices.size, new_choice_size) }
    if was.kind is :record(old_fields) and now.kind is :record(new_fields) {
      name_size = record_name_size(was.name, now.name)
      @add_texts(1, name_size)
      @add_old_fields(before, name_size, old_fields)
      @add_new_fields(name_size, new_fields)
    }
  }
}

fn record_name_size(old_name: Str, new_name: Str) -> Size {
  old_name.size + if old_name == new_name { 0 } else { "( as )".size + new_name.size }
}

// `Planner.match_namesakes` makes a change for each old field, and names it.
fn Tally.add_old_fields(edit self, before: Schema, name_size: Size, fields: [Field]) {
  proved require every field in fields { field.shape < before.shapes.size }

  @add_list(fields.size, field_change_size)
  for field in fields {
    @add_subjects(before, field.shape, name_size + ".".size + field.name.size)
  }
}

// A field has one subject, of this size. Each level of its arrays makes two more, which are longer:
// one for its elements, and one for the Addition at its end.
fn Tally.add_subjects(edit self, schema: Schema, shape: ShapeId, size: Size) {
  proved require shape < schema.shapes.size

  levels = schema.array_depth(shape)
  @add_texts(1 + 2 * levels, size + "[]".size * levels)
}

// The new fields are kept in a table, and any of them may become an Addition, and be refused.
fn Tally.add_new_fields(edit self, name_size: Size, fields: [Field]) {
  @add_table(fields.size, text_size + field_size)
  @add_list(fields.size, addition_size)
  for field in fields {
    // The name is in the table's key and in its Field. The third text is spare.
    @add_texts(3, field.name.size)

    // The subject is in the Addition and in the refusal.
    @add_texts(2, name_size + ".".size + field.name.size)
  }
}

// What `make_plan` takes beyond that, if there's a note on some field.
fn Tally.add_noted_fields(edit self, survey: Survey) {
  if survey.schemas.after.notes.fields.is_empty() { return }
  @add_field_index(survey.schemas.before)
  @add_field_index(survey.schemas.after)
  @add_grown_table(survey.plan.holed_mappings.size, 3 * int_size + 2 * list_size)
  index = PathIndex(survey.schemas)
  for _, id in survey.plan.record_mappings {
    @add_scope(survey.schemas, index, survey.plan.mappings[id], Holes {})
  }

  for (_, _, holes), id in survey.plan.holed_mappings {
    @add_scope(survey.schemas, index, survey.plan.mappings[id], holes)
  }
}

fn Tally.add_field_index(edit self, schema: Schema) {
  @add_list(schema.shapes.size, map_size)
  for shape in schema.shapes {
    :record(fields) = shape.kind else continue
    @add_table(fields.size, text_size + int_size)
    for field in fields { @add_texts(1, field.name.size) }
  }
}

// `Scope.new`, and the matching of a record's fields under its notes and around its holes.
fn Tally.add_scope(edit self, schemas: Schemas, index: PathIndex, mapping: Mapping, holes: Holes) {
  proved require index.is_for(schemas)
  proved require mapping.old_shape < schemas.before.shapes.size
  proved require mapping.new_shape < schemas.after.shapes.size

  :record(change) = mapping.change else return
  notes = schemas.field_notes(index, mapping.old_shape, mapping.new_shape)
  if notes.is_empty() and holes.is_empty() { return }
  (was, now) = (schemas.before.shapes[mapping.old_shape], schemas.after.shapes[mapping.new_shape])
  name_size = record_name_size(was.name, now.name)
  @add_keys(was)
  @add_keys(now)
  for path in holes.taken { @add_hole(name_size, path) }
  for path in holes.filled { @add_hole(name_size, path) }

  // The notes are listed and sorted, and each gets a change and an entry in a boxed table.
  @add_grown_list(notes.size, field_note_size)
  @add_list(notes.size, field_note_size)
  @add_list(notes.size, field_change_size)
  @add_table(notes.size, 3 * int_size)
  @add_list(1, map_size)
  for note in notes {
    @add_hole(name_size, note.old_path)
    @add_hole(name_size, note.new_path)
    @add_subjects(schemas.before, note.was.shape, subject_size(name_size, note.old_path))
  }

  // The rest of a nested record is listed piece by piece. A remnant's texts are those of its risk.
  @add_grown_list(change.remnants.size, piece_size + int_size)
  @add_grown_list(change.additions.size, piece_size + addition_size)

  // An Addition's subject is made from a path, and may be in a refusal. The fourth text is spare.
  for addition in change.additions { @add_texts(4, addition.subject.size) }
}

// `Scope.key` makes a path for each field.
fn Tally.add_keys(edit self, record: Shape) {
  :record(fields) = record.kind else return
  for field in fields {
    @add_list(1, text_size)
    @add_texts(1, field.name.size)
  }
}

// A path is in a `FieldNote` and a `PathSet`, and is joined for a subject. The set also has its two
// parts for each record on its way. That record may be named, and have the rest of its fields
// listed, and the path's tail may be handed on as a hole and looked up.
fn Tally.add_hole(edit self, name_size: Size, path: Path) {
  @add_path_copies(2, path)
  @add(least_room, list_size + slot_size)
  @add_texts(2, subject_size(name_size, path))
  for cut in 1..path.size {
    @add_path_copies(1, path[..cut])
    @add_path_copies(3, path[cut..])
    @add(least_room, 2 * list_size + piece_size)
    @add_texts(1, subject_size(name_size, path[..cut]))
  }
}

fn subject_size(name_size: Size, path: [Text]) -> Size {
  var tally = Tally { bytes: name_size }
  for name in path { tally.add(1, ".".size + name.size) }
  tally.bytes
}

// Each risk has a count, and its Loss is listed and then moved to make room for the roots'. Its
// texts are in that Loss, in the key to look it up, and perhaps in a refusal.
fn Tally.add_possible_losses(edit self, plan: Plan) {
  @add_list(plan.risks.size, int_size + 2 * loss_size)
  for risk in plan.risks { @add_loss_texts(3, risk.subject, risk.cause) }
}

// The table of `losses.first_unapproved`. A loss's texts are in a key to look it up, in a key to
// add it, and in the table's own copy of that.
fn Tally.add_approved_losses(edit self, approved: [Loss]) {
  @add_table(approved.size, loss_size)
  for loss in approved { @add_loss_texts(3, loss.subject, loss.cause) }
}

// A field's name is in the piece that's added to a path, and in the message that the path is copied
// into. The path itself doubles as it grows, so its blocks add up to at most four times its size.
const copies_of_path_name = 1 + 1 + 4

// The texts of `count` paths in a refusal. At worst a path goes through every field, once each.
fn Tally.add_paths(edit self, count: Size, schema: Schema) {
  for shape in schema.shapes {
    :record(fields) = shape.kind else continue
    @add(count, shape.name.size)
    for field in fields { @add(count * copies_of_path_name, field.name.size) }
  }
}

fn Tally.add_loss_texts(edit self, count: Size, subject: Str, cause: losses.Cause) {
  @add_texts(count, subject.size)
  if cause is :choice_removed(choice) { @add_texts(count, choice.size) }
}

// The rest of this file is about how Stet allocates. A list or a table starts with room for up to
// four items. Each that it has room for takes a hash and two slots, and the slots only ever double.
const least_room = 4
const slot_size = 24
const reserved_slot_size = 40

// A list that's given just the room that it needs, or is a copy.
fn Tally.add_list(edit self, count: Size, item_size: Size) {
  @add(max(count, least_room), item_size)
}

// A list that doubles until it has room, so that its blocks add up to less than twice the last.
fn Tally.add_grown_list(edit self, count: Size, item_size: Size) {
  @add(2 << max(count, least_room).bit_width(), item_size)
}

fn Tally.add_table(edit self, count: Size, entry_size: Size) {
  @add_list(count, entry_size + reserved_slot_size)
}

fn Tally.add_grown_table(edit self, count: Size, entry_size: Size) {
  @add_grown_list(count, entry_size + slot_size)
}

// A text's block is rounded up to a multiple of 16.
fn Tally.add_texts(edit self, count: Size, size: Int) { @add(count, size + 16) }

fn Tally.add(edit self, count: Int, size: Int) {
  @bytes = min(count.saturating_mul(size).saturating_add(@bytes), Size.largest())
}
