// Makes a plan, by matching each old type with the new one that its values become.

part proofs/planner

import ./fields { Slot }
import ./losses { Cause }
import ./matching { ChoiceNotes, FieldNote, PathIndex, Schemas }
import ./notes { Path }
import ./numbers
import ./paths { is_same_kind }
import ./plan {
  Addition, ArrayChange, Change, ChoiceChange, Fate, FieldChange, FieldFate, LinkChange, Mapping,
  MappingId, NewChoice, NumberChange, Plan, RecordChange, Risk, RiskId, are_known_risks,
  are_positions, follows, has_only_copies, has_room_for, has_sound_extras, have_room,
  is_faithful_mapping, is_known_fate, is_known_risk, is_own, maps_around, matches_record,
}
import ./routes { Pair, Route }
import ./schema { Field, Schema, ShapeId, are_same_choices }
import ./scope { Holes, Piece, Scope, finds_holes, finds_name }

// `plan` is as much of it as has been made.
type Planner { schemas: Schemas, index: PathIndex, plan: Plan = Plan {} }
  claim @index.is_for(@schemas)

pub fn make_plan(schemas: Schemas) -> Plan {
  claim never panics except ["deep recursion"]
  claim result.is_for(schemas)

  var planner = Planner { schemas, index: PathIndex(schemas) }
  for id, record in schemas.before.shapes[..schemas.before.record_count] {
    invariant planner.is_faithful() and planner.plan.objects.size == id
    invariant every done in 0..id { planner.plan.is_right_fate(schemas, done) }

    fate: Fate = if schemas.successor(id) is some(new_id) {
      :kept(planner.map(id, new_id, Holes {}, record.name, 0) else panic("any two records match"))
    } else {
      :lost(planner.risk(record.name, :record_removed))
    }

    planner.plan.objects.push(fate)
  }

  take planner.plan
}

fn Planner.risk(edit self, subject: Str, cause: Cause) -> RiskId {
  claim result < @plan.risks.size and @plan.risks.size >= old @plan.risks.size

  risk = Risk { subject, cause }
  @plan.risks.add(risk)
  @plan.risks.position(risk) else panic("it was just added")
}

// Returns none if the shapes are of different kinds. `subject` and `default_bits` come from the
// field that holds the value.
fn Planner.map(
  edit self,
  old_id: ShapeId,
  new_id: ShapeId,
  take holes: Holes,
  subject: Str,
  default_bits: u64,
) -> MappingId? {
  proved require @is_faithful()
  proved require old_id < @schemas.before.shapes.size and new_id < @schemas.after.shapes.size
  proved require numbers.fits(default_bits, @schemas.after.shapes[new_id].alignment)
  claim @is_faithful() and @extends(old self)
  claim (result is not none) == is_same_kind(@schemas.before, @schemas.after, old_id, new_id)
  claim if result is some(found) {
    maps_around(@plan.mappings, found, old_id, new_id, old holes)
  }

  if @find_mapping(old_id, new_id, holes) is some(known) { return known }
  before = @schemas.before.shapes[old_id]
  after = @schemas.after.shapes[new_id]
  change: Change = match (before.kind, after.kind) {
    (:bool, :bool) => :same_scalar
    (:number(old_type), :number(new_type)) if old_type == new_type => :same_scalar
    (:number(old_type), :number(new_type)) => {
      rounded = @risk(subject, :rounded)
      out_of_range = @risk(subject, :out_of_range)
      :number(NumberChange { old_type, new_type, default_bits, rounded, out_of_range })
    }
    (:enum(old_names), :enum(new_names)) => {
      notes = @schemas.choice_notes(old_id, new_id, new_names)
      if are_same_choices(old_names, new_names) and not notes.rename_any(old_names) {
        :same_scalar
      } else {
        choices = @match_choices(old_names, new_names, notes, subject, default_bits)
        :choices(ChoiceChange { old_width: before.alignment, new_width: after.alignment, choices })
      }
    }
    (:link(old_link), :link(new_link)) => {
      :link(LinkChange {
        old_target: old_link.target,
        new_link,
        cleared: @risk(subject, :link_cleared),
      })
    }
    (:array(old_element, old_length), :array(shape, new_length)) => {
      // allow(may-not-terminate): It follows a shape, which is at most 64 levels deep.
      element = try @map(old_element, shape, Holes {}, "{subject}[]", default_bits)
      kept_length = min(old_length, new_length)
      offset = kept_length * @plan.mappings[element].new_size
      added = Addition {
        subject: "{subject}[]",
        shape,
        offset,
        count: new_length - kept_length,
        default_bits,
      }

      prove has_room_for(@schemas.after, new_id, added)
      addition = if added.count > 0 { some(added) } else { none }
      :array(ArrayChange {
        element,
        old_length,
        kept_length,
        cut_off: @risk(subject, :elements_removed),
        addition,
      })
    }
    (:record(old_fields), :record(new_fields)) => {
      is_renamed = @schemas.successor(old_id) == new_id
      is_same = is_renamed or before.name == after.name
      name = if is_same { before.name } else { "({before.name} as {after.name})" }
      scope = Scope(@schemas, @index, old_id, new_id, holes)
      spec pair = holes.pair(@schemas.before, @schemas.after, old_id, new_id)
      :record(@match_fields(scope, name, old_fields, new_fields, proof_only(pair)))
    }
    else => return none
  }

  @add(
    Mapping {
      old_shape: old_id,
      new_shape: new_id,
      old_size: before.size,
      new_size: after.size,
      is_copy: before.size == after.size and @moves_nothing(change, holes),
      change,
      holes: proof_only(holes),
    },
    holes,
  )
}

fn Planner.find_mapping(self, old_id: ShapeId, new_id: ShapeId, holes: Holes) -> MappingId? {
  if holes.is_empty() { return @plan.record_mappings.get((old_id, new_id)) }
  @plan.holed_mappings.get((old_id, new_id, holes))
}

fn Planner.add(edit self, take mapping: Mapping, take holes: Holes) -> MappingId {
  proved require @is_faithful()
  proved require is_faithful_mapping(@schemas, @plan.mappings, @plan.risks.size, mapping)
  proved require mapping.holes == holes
  claim @is_faithful() and @extends(old self)
  claim maps_around(@plan.mappings, result, old mapping.old_shape, old mapping.new_shape, old holes)

  prove every each in @plan.mappings + [mapping] {
    is_faithful_mapping(@schemas, @plan.mappings + [mapping], @plan.risks.size, each)
  } by {
    stays_faithful(@schemas, @plan.mappings, @plan.mappings + [mapping], @plan.risks.size, each)
  }

  id = @plan.mappings.size
  if mapping.change is :record(_) {
    if holes.is_empty() {
      @plan.record_mappings[(mapping.old_shape, mapping.new_shape)] = id
    } else {
      @plan.holed_mappings.put((mapping.old_shape, mapping.new_shape, holes), id)
    }
  }

  @plan.mappings.push(mapping)
  id
}

fn Planner.match_choices(
  edit self,
  old_names: Set<Text>,
  new_names: Set<Text>,
  notes: ChoiceNotes,
  subject: Str,
  default_bits: u64,
) -> List<NewChoice> {
  claim @plan.risks.size >= old @plan.risks.size
  claim every choice in result {
    is_known_choice(choice, new_names.size, default_bits, @plan.risks.size)
  }

  claim result.size == old_names.size and follows_notes(old_names, new_names, notes, result)

  var choices = List<NewChoice>()
  choices.reserve_exact(old_names.size)
  for i in 0..old_names.size {
    invariant choices.size == i and follows_notes(old_names, new_names, notes, choices)

    name = old_names.key_at(i)
    choices.push(match new_names.position(notes.new_name(name) else name) {
      some(position) => NewChoice { bits: u64(position), risk: none }
      none => NewChoice { bits: default_bits, risk: @risk(subject, :choice_removed(name)) }
    })
  }

  choices
}

fn Planner.match_fields(
  edit self,
  scope: Scope,
  record: Str,
  old_fields: [Field],
  new_fields: [Field],
  pair: ProofOnly<Pair>,
) -> RecordChange {
  spec before = old @schemas.before
  spec after = old @schemas.after
  proved require @is_faithful() and is_scope(@schemas, scope, pair)
  proved require has_fields(before, pair.old_id, old_fields)
  proved require has_fields(after, pair.new_id, new_fields)
  claim @is_faithful() and @extends(old self)
  claim matches_record(pair, @plan.mappings, @plan.risks.size, result)

  var unfilled = Map.of(new_fields, field => (field.name, field))
  var change = RecordChange {
    fields: [],
    own_count: proof_only(old_fields.size),
    routes: proof_only([]),
    moves: none,
    additions: [],
    remnants: [],
  }

  change.fields.reserve_exact(old_fields.size + scope.notes.size)
  for at, field in old_fields {
    invariant @is_faithful() and @extends(old self)
    invariant change.fields.size == change.routes.size == at
    invariant are_known_risks(change.remnants, @plan.risks.size)
    invariant matches_fields(pair, @plan.mappings, @plan.risks.size, old_fields[..at], change)
    invariant every name, new in unfilled { new.name == name and new_fields.has(new) }
    invariant every new in new_fields {
      unfilled.has(new.name) or any done in 0..at { old_fields[done].name == new.name }
    }

    path = scope.key(field.name)
    was = Piece { subject: "{record}.{field.name}", slot: Slot(field) }
    spec route = Route.namesake(field.name)
    proof finds_name(scope.taken, pair.all_taken(), field.name, scope.taken.has(path))
    proof finds_name(scope.filled, pair.all_filled(), field.name, scope.filled.has(path))
    proof paths.own_field(before, pair.old_id, field.name)
    proof paths.own_field(after, pair.new_id, field.name)
    namesake = if scope.filled.has(path) { none } else { unfilled.get(field.name) }
    (fate, new_offset): (FieldFate, Size) = match namesake {
      _ if scope.taken.has(path) => (:taken, 0)
      none => (@lose(scope, path, was, :field_removed, edit change.remnants), 0)
      some(new) => {
        proof finds_holes(scope, pair, route, scope.holes(path, path))
        (@keep(scope, path, path, was, Slot(new), edit change.remnants), new.offset)
      }
    }

    if fate is :kept(_) { _ = unfilled.swap_remove(field.name) }
    change.fields.push(FieldChange {
      old_shape: field.shape,
      old_offset: field.offset,
      new_offset,
      fate,
    })

    change.routes = proof_only(change.routes + [route])

    prove matches_field(pair, @plan.mappings, @plan.risks.size, field, change.fields[at], route)
  }

  change.additions.reserve_exact(unfilled.size)
  for name, field in unfilled {
    invariant have_room(after, pair.new_id, change.additions)

    path = scope.key(name)
    if scope.filled.has(path) { continue }
    now = Piece { subject: "{record}.{name}", slot: Slot(field) }
    @add_defaults(scope, path, now, edit change.additions, proof_only(pair.new_id))
  }

  if not scope.notes.is_empty() { @match_notes(scope, record, edit change, pair) }
  proof fields_make_a_record(scope, pair, @plan.mappings, @plan.risks.size, old_fields, change)
  change
}

fn Planner.match_notes(
  edit self,
  scope: Scope,
  record: Str,
  edit change: RecordChange,
  pair: ProofOnly<Pair>,
) {
  spec before = old @schemas.before
  proved require @is_faithful() and is_scope(@schemas, scope, pair)
  proved require change.fields.size == change.routes.size == change.own_count
  proved require has_sound_extras(pair, @plan.risks.size, change)
  claim @is_faithful() and @extends(old self)
  claim extends_change(change, old change)
  claim matches_notes(pair, @plan.mappings, @plan.risks.size, scope.notes, change)
  claim has_sound_extras(pair, @plan.risks.size, change) and change.has_positions()

  var positions = Map<(Size, ShapeId), Size>()
  positions.reserve(scope.notes.size)
  for at, FieldNote { old_path, new_path, was, now } in scope.notes {
    invariant @is_faithful() and @extends(old self)
    invariant matches_notes(pair, @plan.mappings, @plan.risks.size, scope.notes[..at], change)
    invariant has_sound_extras(pair, @plan.risks.size, change)
    invariant are_positions(positions, change.own_count, change.fields)

    spec route = scope.notes[at].route()
    prove scope.notes[at].acts_in(pair)
    proof finds_holes(scope, pair, route, scope.holes(old_path, new_path))
    piece = Piece { subject: "{record}.{old_path.join(".")}", slot: was }
    fate = @keep(scope, old_path, new_path, piece, now, edit change.remnants)
    if fate is not :kept(_) {
      place = Piece { subject: "{record}.{new_path.join(".")}", slot: now }
      @add_defaults(scope, new_path, place, edit change.additions, proof_only(pair.new_id))
    }

    prove every earlier in scope.notes[..at] { earlier.was.part() != was.part() } by {
      if earlier.was.part() == was.part() {
        paths.fields_are_distinct(before, pair.old_id, earlier.old_path, old_path)
      }
    }

    prove not positions.has((was.offset, was.shape))
    positions[(was.offset, was.shape)] = change.fields.size
    change.fields.push(FieldChange {
      old_shape: was.shape,
      old_offset: was.offset,
      new_offset: now.offset,
      fate,
    })

    change.routes = proof_only(change.routes + [route])

    prove follows(pair, @plan.mappings, change.fields[change.own_count + at], route)
  }

  change.moves = Box.of(positions)
}

// Sends an old field to its new place, unless that's of another kind.
fn Planner.keep(
  edit self,
  scope: Scope,
  old_path: Path,
  new_path: Path,
  was: Piece,
  now: Slot,
  edit remnants: List<RiskId>,
) -> FieldFate {
  spec before = old @schemas.before
  spec after = old @schemas.after
  proved require @is_faithful() and are_known_risks(remnants, @plan.risks.size)
  proved require was.slot.fits(before, schema.max_bytes) and now.fits(after, schema.max_bytes)
  claim @is_faithful() and @extends(old self)
  claim is_known_fate(result, @plan.risks.size) and are_known_risks(remnants, @plan.risks.size)
  claim (result is :kept(_)) == is_same_kind(before, after, was.slot.shape, now.shape)
  claim if result is :kept(id) {
    maps_around(@plan.mappings, id, was.slot.shape, now.shape, scope.holes(old_path, new_path))
  }

  holes = scope.holes(old_path, new_path)
  match @map(was.slot.shape, now.shape, holes, was.subject, now.default_bits) {
    some(mapping) => :kept(mapping)
    none => @lose(scope, old_path, was, :field_retyped, edit remnants)
  }
}

// If notes have taken some of the field, only the rest of it is lost.
fn Planner.lose(
  edit self,
  scope: Scope,
  path: Path,
  was: Piece,
  cause: Cause,
  edit remnants: List<RiskId>,
) -> FieldFate {
  proved require was.slot.fits(@schemas.before, schema.max_bytes)
  proved require are_known_risks(remnants, @plan.risks.size)
  claim result is not :kept(_) and @plan.risks.size >= old @plan.risks.size
  claim is_known_fate(result, @plan.risks.size) and are_known_risks(remnants, @plan.risks.size)

  if not scope.taken.has_inside(path) { return :lost(@risk(was.subject, cause)) }
  for piece in scope.taken.rest_of(@schemas.before, path, was) {
    remnants.push(@risk(piece.subject, :field_removed))
  }

  :taken
}

// Gives a new field of the `record` its defaults, apart from what notes fill in it.
fn Planner.add_defaults(
  self,
  scope: Scope,
  path: Path,
  take now: Piece,
  edit additions: List<Addition>,
  record: ProofOnly<ShapeId>,
) {
  spec after = old @schemas.after
  proved require after.shapes.get(record) is some(shape) and now.slot.fits(after, shape.size)
  proved require have_room(after, record, additions)
  claim have_room(after, record, additions)

  if not scope.filled.has_inside(path) { return additions.push(addition_for(now)) }
  for piece in take scope.filled.rest_of(@schemas.after, path, now) {
    additions.push(addition_for(piece))
  }
}

fn addition_for(take piece: Piece) -> Addition {
  Slot { shape, offset, default_bits } = piece.slot
  Addition { subject: take piece.subject, shape, offset, count: 1, default_bits }
}

fn Planner.moves_nothing(self, change: Change, holes: Holes) -> Bool {
  proved require has_known_parts(change, @plan.mappings.size)
  claim if result { has_only_copies(@plan.mappings, change) }

  match change {
    :same_scalar => true
    :number(_) | :choices(_) | :link(_) => false
    :array(array) => {
      @plan.mappings[array.element].is_copy
        and array.kept_length == array.old_length
        and array.addition is none
    }
    // A copy could put old padding in a hole, and a new field's zero default isn't written.
    :record(_) if not holes.is_empty() => false
    :record(record) => record.additions.is_empty() and record.fields.all(field => {
      field.fate is :kept(id)
        and @plan.mappings[id].is_copy
        and field.old_offset == field.new_offset
    })
  }
}
