// Works out the most memory that a commit can take. Each tally follows the code that it names, and
// counts every block that's asked for, even one that's soon freed, so it's never below the peak.
// tests/bulk.tests compares them with what's really allocated.

import ./buffer
import ./carry
import ./losses { Loss }
import ./plan { Plan, RecordChange }
import ./schema { Field, Schema }
import ./survey { Extent, Survey }

// A commit may hold 64 KiB beyond its figure. Most of that goes to the work that even a small set
// of definitions needs. The rest is for the odd blocks that no tally has.
const unlisted_work = 48 << 10

// The bytes that one value of each type takes in a list or a table, without what it owns.
const int_size = 8
const list_size = 24
const text_size = 24
const shape_size = 120
const field_size = 48
const mapping_size = 144
const fate_size = 16
const risk_size = 56
const new_choice_size = 24
const field_change_size = 40
const addition_size = 56
const move_size = 16
const loss_size = 64
const root_size = 24

// A preview's `extra_memory`. `work` is from `for_work`, and the rest can change as a game goes on.
pub fn for_commit<Root>(work: Size, extent: Extent, roots: Map<Text, Root>) -> Size {
  claim never panics
  claim result >= extent.new_size

  var tally = Tally { bytes: work }
  tally.add_batches(extent)
  tally.bytes = max(tally.bytes - unlisted_work, 0)

  // The new buffer, the directory and the table of new addresses.
  tally.add(1, extent.new_size)
  tally.add(1, buffer.directory_size(extent.old_size))
  tally.add(extent.object_count, int_size)

  // A root has a destination, and then either a new entry or a Loss, which is smaller.
  tally.add(roots.size, 2 * (text_size + root_size + reserved_slot_size))
  for name, _ in roots { tally.add_texts(3, "root ".size + name.size) }
  tally.bytes
}

// The bytes for the work on the definitions and on the losses. It allows for every loss that the
// edit could cause, since a commit lists them all before it compares them with those `approved`.
pub fn for_work(survey: Survey, approved: [Loss]) -> Size {
  claim never panics

  var tally = Tally {}
  tally.add_schema_copy(survey.after)
  tally.add_plan(survey)
  tally.add_possible_losses(survey.plan)
  tally.add_approved_losses(approved)

  // A refusal has two paths in the old definitions, or one in the new.
  tally.add_paths(2, survey.before)
  tally.add_paths(1, survey.after)

  // The new footprints, which a buffer that has grown needs twice.
  tally.add_list(survey.before.record_count, 2 * int_size)
  tally.bytes
}

// It stops at 2^56, which is still more than any machine can hold.
type Tally { bytes: Size = 0 }

// `Output.carry_objects` has a batch for each record, which grows only as far as it's filled.
fn Tally.add_batches(edit self, extent: Extent) {
  @add_list(extent.record_count, list_size)
  @add(min(extent.object_count, extent.record_count * (carry.batch_size / 2)), 4 * move_size)
}

// The World gets its own copy of the preview's definitions.
fn Tally.add_schema_copy(edit self, schema: Schema) {
  @add_list(schema.shapes.size, shape_size)
  @add_table(schema.shapes.size, text_size + int_size)
  for shape in schema.shapes {
    @add_texts(2, shape.name.size)
    if shape.kind is :record(fields) {
      @add_list(fields.size, field_size)
      for field in fields { @add_texts(1, field.name.size) }
    }

    if shape.kind is :enum(choices) {
      @add_table(choices.size, text_size)
      for choice in choices { @add_texts(1, choice.size) }
    }
  }
}

// `Plan.new`. Each field has mappings of its own, so a plan can be far larger than its definitions.
fn Tally.add_plan(edit self, survey: Survey) {
  (before, after) = (survey.before, survey.after)
  @add_grown_list(survey.plan.objects.size, fate_size)
  @add_grown_list(survey.plan.mappings.size, mapping_size)
  @add_grown_table(survey.plan.mappings.count(each => each.change is :record(_)), 3 * int_size)
  @add_grown_table(survey.plan.risks.size, risk_size)
  for risk in survey.plan.risks { @add_loss_texts(3, risk.subject, risk.cause) }
  for mapping in survey.plan.mappings {
    (was, now) = (before.shapes[mapping.old_shape], after.shapes[mapping.new_shape])
    if mapping.change is :choices(change) { @add_list(change.choices.size, new_choice_size) }
    if was.kind is :record(old_fields) and now.kind is :record(new_fields) {
      name_size = was.name.size
        + if was.name == now.name { 0 } else { "( as )".size + now.name.size }
      @add_texts(1, name_size)
      @add_old_fields(before, name_size, old_fields)
      @add_new_fields(name_size, new_fields)
    }
  }
}

// `Plan.match_fields` makes a subject for each old field, and more for each level of its arrays.
fn Tally.add_old_fields(edit self, before: Schema, record_name_size: Size, fields: [Field]) {
  @add_list(fields.size, field_change_size)
  for field in fields {
    levels = before.shapes[field.shape].name.skip(0, "[")
    subject_size = record_name_size + ".".size + field.name.size + "[]".size * levels
    @add_texts(1 + 2 * levels, subject_size)
  }
}

// It keeps the new fields in a table, and any of them may become an Addition, and be refused.
fn Tally.add_new_fields(edit self, record_name_size: Size, fields: [Field]) {
  @add_table(fields.size, text_size + field_size)
  @add_list(fields.size, addition_size)
  for field in fields {
    @add_texts(3, field.name.size)
    @add_texts(2, record_name_size + ".".size + field.name.size)
  }
}

// Each risk has a count. Its Loss is listed, moved to make room for the roots', looked up, and
// perhaps refused.
fn Tally.add_possible_losses(edit self, plan: Plan) {
  @add_list(plan.risks.size, int_size + 2 * loss_size)
  for risk in plan.risks { @add_loss_texts(3, risk.subject, risk.cause) }
}

// The table of `losses.first_unapproved`.
fn Tally.add_approved_losses(edit self, approved: [Loss]) {
  @add_table(approved.size, loss_size)
  for loss in approved { @add_loss_texts(3, loss.subject, loss.cause) }
}

// A path has no name twice. It's made in pieces, grown, and then copied into its message.
fn Tally.add_paths(edit self, count: Size, schema: Schema) {
  for shape in schema.shapes {
    :record(fields) = shape.kind else continue
    @add(count, shape.name.size)
    for field in fields { @add(6 * count, field.name.size) }
  }
}

fn Tally.add_loss_texts(edit self, count: Size, subject: Str, cause: losses.Cause) {
  @add_texts(count, subject.size)
  if cause is :choice_removed(choice) { @add_texts(count, choice.size) }
}

// The rest of this file is about how Stet allocates. A list or a table starts with room for up to
// four items. Each that it has room for takes a hash and two slots, and the slots only ever double.
const least_room = 4
const slot_size = 24
const reserved_slot_size = 40

// A list that's given just the room that it needs, or is a copy.
fn Tally.add_list(edit self, count: Size, item_size: Size) {
  @add(max(count, least_room), item_size)
}

// A list that doubles until it has room, so that its blocks add up to less than twice the last.
fn Tally.add_grown_list(edit self, count: Size, item_size: Size) {
  @add(2 << max(count, least_room).bit_width(), item_size)
}

fn Tally.add_table(edit self, count: Size, entry_size: Size) {
  @add_list(count, entry_size + reserved_slot_size)
}

fn Tally.add_grown_table(edit self, count: Size, entry_size: Size) {
  @add_grown_list(count, entry_size + slot_size)
}

// A text's block is rounded up to a multiple of 16.
fn Tally.add_texts(edit self, count: Size, size: Size) { @add(count, size + 16) }

fn Tally.add(edit self, count: Int, size: Int) {
  @bytes = min(count.saturating_mul(size).saturating_add(@bytes), Size.largest())
}
