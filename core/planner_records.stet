// Matches the fields of an old record with those of a new one, by their names and under the notes.

part of planner

// The change from one record to another, while it's being worked out. The methods that edit one
// say `from constants`, which promises that the Planner won't keep its short-lived scope.
data Draft {
  // What losses and refusals call the record.
  name: Str,
  scope: read Scope,
  pair: ProofOnly<Pair>,
  change: RecordChange,
}

fn Planner.match_records(
  edit self,
  old_id: ShapeId,
  new_id: ShapeId,
  holes: Holes,
) -> RecordChange {
  spec pair = holes.pair(old @schemas.before, old @schemas.after, old_id, new_id)
  proved require @is_faithful() and are_records(pair)
  claim @is_faithful() and @extends(old self)
  claim matches_record(pair, @plan.mappings, @plan.risks.size, result)

  before = @schemas.before.shapes[old_id]
  after = @schemas.after.shapes[new_id]
  :record(old_fields) = before.kind else panic("it's a record")
  :record(new_fields) = after.kind else panic("it's a record")
  is_same = before.name == after.name or @schemas.successor(old_id) == new_id
  name = if is_same { before.name } else { "({before.name} as {after.name})" }

  scope = Scope(@schemas, @index, old_id, new_id, holes)
  var draft = Draft {
    name,
    scope,
    pair: proof_only(pair),
    change: RecordChange { own_count: proof_only(old_fields.size), routes: proof_only([]) },
  }

  draft.change.fields.reserve_exact(old_fields.size + scope.notes.size)
  unmatched = @match_namesakes(edit draft, old_fields, new_fields)
  @add_new_fields(edit draft, unmatched)
  if not scope.notes.is_empty() { @match_notes(edit draft) }
  proof fields_make_a_record(
    scope, pair, @plan.mappings, @plan.risks.size, old_fields, draft.change,
  )
  take draft.change
}

fn Draft.piece(self, field_name: Str, slot: Slot) -> Piece {
  Piece { subject: "{@name}.{field_name}", slot }
}

// Gives each of the old record's own fields a change. Returns the new fields that got no value.
fn Planner.match_namesakes(
  edit self,
  edit draft: Draft,
  old_fields: [Field],
  new_fields: [Field],
) -> Map<Text, Field> {
  from constants
  spec pair = old draft.pair
  proved require @can_extend(draft) and draft.change.fields.size == draft.change.routes.size == 0
  proved require has_fields(pair.before, pair.old_id, old_fields)
  proved require has_fields(pair.after, pair.new_id, new_fields)
  claim @can_extend(draft) and @extends(old self)
  claim draft.change.fields.size == old_fields.size
  claim matches_fields(pair, @plan.mappings, @plan.risks.size, old_fields, draft.change)
  claim every _, field in result { new_fields.has(field) }

  var unmatched = Map.of(new_fields, field => (field.name, field))
  for at, field in old_fields {
    invariant @can_extend(draft) and @extends(old self)
    invariant draft.change.fields.size == at
    invariant matches_fields(pair, @plan.mappings, @plan.risks.size, old_fields[..at], draft.change)
    invariant every name, new in unmatched { new.name == name and new_fields.has(new) }
    invariant every new in new_fields {
      unmatched.has(new.name) or any done in 0..at { old_fields[done].name == new.name }
    }

    spec route = Route.namesake(field.name)
    proof paths.own_field(pair.before, pair.old_id, field.name)
    proof paths.own_field(pair.after, pair.new_id, field.name)
    change = @match_namesake(edit draft, field, unmatched.get(field.name).map(new => Slot(new)))
    if change.fate is :kept(_) { _ = unmatched.swap_remove(field.name) }
    draft.push(change, proof_only(route))
    prove matches_field(
      pair,
      @plan.mappings,
      @plan.risks.size,
      field,
      draft.change.fields[at],
      route,
    )
  }

  unmatched
}

// A field goes to its namesake, unless a note takes the one or fills the other.
fn Planner.match_namesake(
  edit self,
  edit draft: Draft,
  field: Field,
  namesake: Slot?,
) -> FieldChange {
  from constants
  spec pair = old draft.pair
  spec route = Route.namesake(field.name)
  proved require @can_extend(draft) and Slot(field).is_at(pair.before, pair.old_id, route.was)
  proved require is_namesake(pair, field.name, namesake)
  claim @can_extend(draft) and @extends(old self)
  claim matches_field(pair, @plan.mappings, @plan.risks.size, field, result, route)

  scope = draft.scope
  path = scope.key(field.name)
  was = draft.piece(field.name, Slot(field))
  proof finds_name(scope.taken, pair.all_taken(), field.name, scope.taken.has(path))
  proof finds_name(scope.filled, pair.all_filled(), field.name, scope.filled.has(path))
  fate: FieldFate = if scope.taken.has(path) {
    :taken
  } else if namesake is some(now) and not scope.filled.has(path) {
    holes = scope.holes(path, path)
    proof finds_holes(scope, pair, route, holes)
    match @map(field.shape, now.shape, holes, was.subject, now.default_bits) {
      some(mapping) => :kept(mapping)
      none => @lose(edit draft, path, was, :field_retyped)
    }
  } else {
    @lose(edit draft, path, was, :field_removed)
  }

  new_offset = namesake?.offset else 0
  FieldChange { old_shape: field.shape, old_offset: field.offset, new_offset, fate }
}

// The new fields that no namesake fills get their defaults, unless a note fills them.
fn Planner.add_new_fields(self, edit draft: Draft, unmatched: Map<Text, Field>) {
  proved require @can_extend(draft)
  proved require every _, field in unmatched { is_in_new_record(draft.pair, Slot(field)) }
  claim @can_extend(draft)

  draft.change.additions.reserve_exact(unmatched.size)
  for name, field in unmatched {
    path = draft.scope.key(name)
    if draft.scope.filled.has(path) { continue }
    @add_defaults(edit draft, path, draft.piece(name, Slot(field)))
  }
}

// Gives each field that a note moves a change, after those of the record's own.
fn Planner.match_notes(edit self, edit draft: Draft) {
  from constants
  spec pair = old draft.pair
  proved require @can_extend(draft)
  proved require draft.change.fields.size == draft.change.routes.size == draft.change.own_count
  claim @can_extend(draft) and @extends(old self)
  claim extends_change(draft.change, old draft.change) and draft.change.has_positions()
  claim matches_notes(pair, @plan.mappings, @plan.risks.size, draft.scope.notes, draft.change)

  notes = draft.scope.notes
  var positions = Map<(Size, ShapeId), Size>()
  positions.reserve(notes.size)
  for at, note in notes {
    invariant @can_extend(draft) and @extends(old self)
    invariant matches_notes(pair, @plan.mappings, @plan.risks.size, notes[..at], draft.change)
    invariant are_positions(positions, draft.change.own_count, draft.change.fields)

    prove note.acts_in(pair)
    prove every earlier in notes[..at] { earlier.was.part() != note.was.part() } by {
      if earlier.was.part() == note.was.part() {
        paths.fields_are_distinct(pair.before, pair.old_id, earlier.old_path, note.old_path)
      }
    }

    prove not positions.has((note.was.offset, note.was.shape))
    positions[(note.was.offset, note.was.shape)] = draft.change.fields.size
    change = @match_note(edit draft, note)
    draft.push(change, proof_only(note.route()))
  }

  draft.change.moves = Box.of(positions)
}

// If the note's new place is of another kind, the value is lost, and the place counts as new.
fn Planner.match_note(edit self, edit draft: Draft, note: FieldNote) -> FieldChange {
  from constants
  spec pair = old draft.pair
  proved require @can_extend(draft) and note.acts_in(pair)
  claim @can_extend(draft) and @extends(old self)
  claim result.old_part() == note.was.part() and is_known_fate(result.fate, @plan.risks.size)
  claim follows(pair, @plan.mappings, result, note.route())

  FieldNote { old_path, new_path, was, now } = note
  piece = draft.piece(old_path.join("."), was)
  holes = draft.scope.holes(old_path, new_path)
  proof finds_holes(draft.scope, pair, note.route(), holes)
  fate: FieldFate = match @map(was.shape, now.shape, holes, piece.subject, now.default_bits) {
    some(mapping) => :kept(mapping)
    none => {
      @add_defaults(edit draft, new_path, draft.piece(new_path.join("."), now))
      @lose(edit draft, old_path, piece, :field_retyped)
    }
  }

  FieldChange { old_shape: was.shape, old_offset: was.offset, new_offset: now.offset, fate }
}

fn Draft.push(edit self, field: FieldChange, route: ProofOnly<Route>) {
  @change.fields.push(field)
  @change.routes = proof_only(@change.routes + [route])
}

// If notes have taken some of the field, only the rest of it is lost.
fn Planner.lose(edit self, edit draft: Draft, path: Path, was: Piece, cause: Cause) -> FieldFate {
  from constants
  proved require was.slot.fits(@schemas.before, schema.max_bytes)
  proved require are_known_risks(draft.change.remnants, @plan.risks.size)
  claim result is not :kept(_) and @plan.risks.size >= old @plan.risks.size
  claim is_known_fate(result, @plan.risks.size)
  claim are_known_risks(draft.change.remnants, @plan.risks.size)

  if not draft.scope.taken.has_inside(path) { return :lost(@risk(was.subject, cause)) }
  for piece in draft.scope.taken.rest_of(@schemas.before, path, was) {
    draft.change.remnants.push(@risk(piece.subject, :field_removed))
  }

  :taken
}

// Gives a new field its defaults, apart from what notes fill in it.
fn Planner.add_defaults(self, edit draft: Draft, path: Path, take now: Piece) {
  spec pair = old draft.pair
  proved require identical(pair.after, @schemas.after) and is_in_new_record(pair, now.slot)
  proved require have_room(pair.after, pair.new_id, draft.change.additions)
  claim have_room(pair.after, pair.new_id, draft.change.additions)

  if not draft.scope.filled.has_inside(path) {
    return draft.change.additions.push(addition_for(now))
  }

  for piece in take draft.scope.filled.rest_of(@schemas.after, path, now) {
    draft.change.additions.push(addition_for(piece))
  }
}

fn addition_for(take piece: Piece) -> Addition {
  Slot { shape, offset, default_bits } = piece.slot
  Addition { subject: take piece.subject, shape, offset, count: 1, default_bits }
}
