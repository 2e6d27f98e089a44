// Makes a plan, by matching each old type with the new one that its values become.

part planner_records, proofs/planner

import ./fields { Slot }
import ./losses { Cause }
import ./matching { ChoiceNotes, FieldNote, PathIndex, Schemas }
import ./notes { Path }
import ./numbers
import ./paths { is_same_kind }
import ./plan {
  Addition, ArrayChange, Change, ChoiceChange, Fate, FieldChange, FieldFate, LinkChange, Mapping,
  MappingId, NewChoice, NumberChange, Plan, RecordChange, Risk, RiskId, are_known_risks,
  are_positions, follows, has_only_copies, has_room_for, has_sound_extras, have_room,
  is_faithful_mapping, is_known_fate, is_known_risk, is_own, maps_around, matches_record,
}
import ./routes { Pair, Route }
import ./schema { Field, Schema, ShapeId, are_same_choices }
import ./scope { Holes, Piece, Scope, finds_holes, finds_name }

// `plan` is as much of it as has been made.
type Planner { schemas: Schemas, index: PathIndex, plan: Plan = Plan {} }
  claim @index.is_for(@schemas)

pub fn make_plan(schemas: Schemas) -> Plan {
  claim never panics except ["deep recursion"]
  claim result.is_for(schemas)

  var planner = Planner { schemas, index: PathIndex(schemas) }
  for id, record in schemas.before.shapes[..schemas.before.record_count] {
    invariant planner.is_faithful() and planner.plan.objects.size == id
    invariant every done in 0..id { planner.plan.is_right_fate(schemas, done) }

    fate: Fate = if schemas.successor(id) is some(new_id) {
      :kept(planner.map(id, new_id, Holes {}, record.name, 0) else panic("any two records match"))
    } else {
      :lost(planner.risk(record.name, :record_removed))
    }

    planner.plan.objects.push(fate)
  }

  take planner.plan
}

fn Planner.risk(edit self, subject: Str, cause: Cause) -> RiskId {
  claim result < @plan.risks.size and @plan.risks.size >= old @plan.risks.size

  risk = Risk { subject, cause }
  @plan.risks.add(risk)
  @plan.risks.position(risk) else panic("it was just added")
}

// Returns none if the shapes are of different kinds. `subject` and `default_bits` come from the
// field that holds the value.
fn Planner.map(
  edit self,
  old_id: ShapeId,
  new_id: ShapeId,
  take holes: Holes,
  subject: Str,
  default_bits: u64,
) -> MappingId? {
  proved require @is_faithful()
  proved require old_id < @schemas.before.shapes.size and new_id < @schemas.after.shapes.size
  proved require numbers.fits(default_bits, @schemas.after.shapes[new_id].alignment)
  claim @is_faithful() and @extends(old self)
  claim (result is not none) == is_same_kind(@schemas.before, @schemas.after, old_id, new_id)
  claim if result is some(found) {
    maps_around(@plan.mappings, found, old_id, new_id, old holes)
  }

  if @find_mapping(old_id, new_id, holes) is some(known) { return known }
  before = @schemas.before.shapes[old_id]
  after = @schemas.after.shapes[new_id]
  change: Change = match (before.kind, after.kind) {
    (:bool, :bool) => :same_scalar
    (:number(old_type), :number(new_type)) if old_type == new_type => :same_scalar
    (:number(old_type), :number(new_type)) => {
      rounded = @risk(subject, :rounded)
      out_of_range = @risk(subject, :out_of_range)
      :number(NumberChange { old_type, new_type, default_bits, rounded, out_of_range })
    }
    (:enum(old_names), :enum(new_names)) => {
      notes = @schemas.choice_notes(old_id, new_id, new_names)
      if are_same_choices(old_names, new_names) and not notes.rename_any(old_names) {
        :same_scalar
      } else {
        choices = @match_choices(old_names, new_names, notes, subject, default_bits)
        :choices(ChoiceChange { old_width: before.alignment, new_width: after.alignment, choices })
      }
    }
    (:link(old_link), :link(new_link)) => {
      :link(LinkChange {
        old_target: old_link.target,
        new_link,
        cleared: @risk(subject, :link_cleared),
      })
    }
    (:array(old_element, old_length), :array(shape, new_length)) => {
      // allow(may-not-terminate): It follows a shape, which is at most 64 levels deep.
      element = try @map(old_element, shape, Holes {}, "{subject}[]", default_bits)
      kept_length = min(old_length, new_length)
      offset = kept_length * @plan.mappings[element].new_size
      added = Addition {
        subject: "{subject}[]",
        shape,
        offset,
        count: new_length - kept_length,
        default_bits,
      }

      prove has_room_for(@schemas.after, new_id, added)
      addition = if added.count > 0 { some(added) } else { none }
      :array(ArrayChange {
        element,
        old_length,
        kept_length,
        cut_off: @risk(subject, :elements_removed),
        addition,
      })
    }
    (:record(_), :record(_)) => :record(@match_records(old_id, new_id, holes))
    else => return none
  }

  @add(
    Mapping {
      old_shape: old_id,
      new_shape: new_id,
      old_size: before.size,
      new_size: after.size,
      is_copy: before.size == after.size and @moves_nothing(change, holes),
      change,
      holes: proof_only(holes),
    },
    holes,
  )
}

fn Planner.find_mapping(self, old_id: ShapeId, new_id: ShapeId, holes: Holes) -> MappingId? {
  if holes.is_empty() { return @plan.record_mappings.get((old_id, new_id)) }
  @plan.holed_mappings.get((old_id, new_id, holes))
}

fn Planner.add(edit self, take mapping: Mapping, take holes: Holes) -> MappingId {
  proved require @is_faithful()
  proved require is_faithful_mapping(@schemas, @plan.mappings, @plan.risks.size, mapping)
  proved require mapping.holes == holes
  claim @is_faithful() and @extends(old self)
  claim maps_around(@plan.mappings, result, old mapping.old_shape, old mapping.new_shape, old holes)

  prove every each in @plan.mappings + [mapping] {
    is_faithful_mapping(@schemas, @plan.mappings + [mapping], @plan.risks.size, each)
  } by {
    stays_faithful(@schemas, @plan.mappings, @plan.mappings + [mapping], @plan.risks.size, each)
  }

  id = @plan.mappings.size
  if mapping.change is :record(_) {
    if holes.is_empty() {
      @plan.record_mappings[(mapping.old_shape, mapping.new_shape)] = id
    } else {
      @plan.holed_mappings.put((mapping.old_shape, mapping.new_shape, holes), id)
    }
  }

  @plan.mappings.push(mapping)
  id
}

fn Planner.match_choices(
  edit self,
  old_names: Set<Text>,
  new_names: Set<Text>,
  notes: ChoiceNotes,
  subject: Str,
  default_bits: u64,
) -> List<NewChoice> {
  claim @plan.risks.size >= old @plan.risks.size
  claim every choice in result {
    is_known_choice(choice, new_names.size, default_bits, @plan.risks.size)
  }

  claim result.size == old_names.size and follows_notes(old_names, new_names, notes, result)

  var choices = List<NewChoice>()
  choices.reserve_exact(old_names.size)
  for i in 0..old_names.size {
    invariant choices.size == i and follows_notes(old_names, new_names, notes, choices)

    name = old_names.key_at(i)
    choices.push(match new_names.position(notes.new_name(name) else name) {
      some(position) => NewChoice { bits: u64(position), risk: none }
      none => NewChoice { bits: default_bits, risk: @risk(subject, :choice_removed(name)) }
    })
  }

  choices
}

fn Planner.moves_nothing(self, change: Change, holes: Holes) -> Bool {
  proved require has_known_parts(change, @plan.mappings.size)
  claim if result { has_only_copies(@plan.mappings, change) }

  match change {
    :same_scalar => true
    :number(_) | :choices(_) | :link(_) => false
    :array(array) => {
      @plan.mappings[array.element].is_copy
        and array.kept_length == array.old_length
        and array.addition is none
    }
    // A copy could put old padding in a hole, and a new field's zero default isn't written.
    :record(_) if not holes.is_empty() => false
    :record(record) => record.additions.is_empty() and record.fields.all(field => {
      field.fate is :kept(id)
        and @plan.mappings[id].is_copy
        and field.old_offset == field.new_offset
    })
  }
}
