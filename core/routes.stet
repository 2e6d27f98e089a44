// Says where the notes send each record, choice and value, for claims. It reads the notes as the
// two schemas have them, and calls none of the code that matches those.

part proofs/routes

import ./paths { Part, Step, are_apart, child, field_at, is_same_kind, part_at, starts_with }
import ./schema { Schema, ShapeId }

spec fn record_named(schema: Schema, name: Text) -> ShapeId? {
  try schema.shapes[..schema.record_count].find_where(shape => shape.name == name)
}

// Whether the new definitions have this note on a record, and it applies.
spec fn renames_record(before: Schema, after: Schema, was: Text, now: Text) -> Bool {
  after.notes.records.new_names.get(was) == now
    and before.notes.records.new_names.get(was) != now
    and record_named(before, was) is not none
}

// The new record that a note gives an old one. Otherwise it's its namesake, unless a note gives
// that to another.
pub spec fn successor(before: Schema, after: Schema, record: ShapeId) -> ShapeId? {
  claim if result is some(id) { id < after.record_count }

  name = (try before.shapes.get(record)).name
  notes = after.notes.records.new_names
  if notes.get(name) is some(now) and renames_record(before, after, name, now) {
    return record_named(after, now)
  }

  if any was, _ in notes { renames_record(before, after, was, name) } { return none }
  record_named(after, name)
}

spec fn choice_note(schema: Schema, id: ShapeId, was: Text) -> Text? {
  (try schema.notes.choices.get(id)).get(was)
}

pub spec fn has_choice(schema: Schema, id: ShapeId, name: Text) -> Bool {
  schema.shapes.get(id)?.kind is some(:enum(names)) and names.has(name)
}

// What an old enumeration's choice is called in a new one, if that has it at all.
pub spec fn choice_name(
  before: Schema,
  after: Schema,
  old_id: ShapeId,
  new_id: ShapeId,
  name: Text,
) -> Text {
  now = choice_note(after, new_id, name) else return name
  former = choice_note(before, old_id, name) else return now
  if former == now { return name }

  // The note is also spent if it has only followed its choice to a new name.
  is_renamed = choice_note(after, new_id, former) == now
    and choice_note(before, old_id, former) != now
    and not has_choice(after, new_id, former)
  if is_renamed and has_choice(after, new_id, name) { name } else { now }
}

// What leads to a field, through nested records.
pub type Names = List<Text>

// The way from a field of an old record to one of a new record. Either may be at any depth.
pub spec data Route { was: Names, now: Names }

pub spec fn Route.namesake(name: Text) -> Route { Route { was: [name], now: [name] } }

// An old value, and the new one that it's carried into. The notes of outer records may have `taken`
// some fields from the one, and `filled` some of the other.
pub spec data Pair {
  before: Schema,
  after: Schema,
  old_id: ShapeId,
  new_id: ShapeId,
  taken: List<Names> = [],
  filled: List<Names> = [],
}

spec fn field_notes(schema: Schema, id: ShapeId) -> List<Route> {
  claim every note: Route { result.has(note) == has_note(schema, id, note) }

  notes = schema.notes.fields.get(id) else return []
  notes.new_names.entry_list().map(note => Route { was: note.key, now: note.value })
}

pub spec fn has_note(schema: Schema, id: ShapeId, note: Route) -> Bool {
  schema.notes.fields.get(id) is some(notes)
    and any was, now in notes.new_names { was == note.was and now == note.now }
}

pub spec fn Pair.is_new(self, note: Route) -> Bool {
  has_note(@after, @new_id, note) and not has_note(@before, @old_id, note)
}

// Whether a note is on a part of a field that's being renamed, and had it under its former name.
pub spec fn Pair.follows_rename(self, note: Route) -> Bool {
  opaque

  notes = @before.notes.fields.get(@old_id) else return false
  any was, former in notes.new_names {
    was == note.was
      and former.size == note.now.size > 1
      and former[1..] == note.now[1..]
      and @is_new(Route { was: former[..1], now: note.now[..1] })
  }
}

// Whether the new record has this note, it isn't spent, and the old record has its old path.
pub spec fn Pair.applies(self, note: Route) -> Bool {
  @is_new(note)
    and not @follows_rename(note)
    and note.was.size > 0
    and note.now.size > 0
    and field_at(@before, @old_id, note.was) is not none
    and field_at(@after, @new_id, note.now) is not none
}

// A note that applies does nothing if an outer one has its value or its place.
pub spec fn Pair.acts(self, note: Route) -> Bool {
  @applies(note) and not covers(@taken, note.was) and not covers(@filled, note.now)
}

pub spec fn covers(fields: [Names], names: [Text]) -> Bool {
  any field in fields { field.size > 0 and field.is_prefix_of(names) }
}

spec fn Pair.notes(self) -> List<Route> {
  opaque

  claim every note: Route { result.has(note) == @acts(note) }

  field_notes(@after, @new_id).filter(note => @acts(note))
}

pub spec fn Pair.all_taken(self) -> List<Names> {
  opaque

  claim every names in @taken { result.has(names) }
  claim every note: Route {
    if @acts(note) { result.has(note.was) }
  }

  claim every names in result {
    @taken.has(names) or any note: Route { @acts(note) and note.was == names }
  }

  @taken + @notes().map(note => note.was)
}

pub spec fn Pair.all_filled(self) -> List<Names> {
  opaque

  claim every names in @filled { result.has(names) }
  claim every note: Route {
    if @acts(note) { result.has(note.now) }
  }

  claim every names in result {
    @filled.has(names) or any note: Route { @acts(note) and note.now == names }
  }

  @filled + @notes().map(note => note.now)
}

// A field only goes to its namesake if no note takes the one or fills the other.
pub spec fn Pair.is_free(self, name: Text) -> Bool {
  not @all_taken().has([name]) and not @all_filled().has([name])
}

// The note on the innermost field that a path leads to or into, if there's one that acts.
pub spec fn Pair.note_for(self, path: [Step]) -> Route? {
  opaque

  claim if result is some(note) { @acts(note) and starts_with(path, note.was) }
  claim every other: Route {
    if @acts(other) and starts_with(path, other.was) {
      result is some(note) and other.was.size <= note.was.size
    }
  }

  @notes().filter(note => starts_with(path, note.was)).max_by(note => note.was.size)
}

// How a record carries the value at a path.
pub spec fn Pair.route(self, path: [Step]) -> Route? {
  claim if result is some(route) {
    starts_with(path, route.was) and route.was.size > 0 and route.now.size > 0
  }

  if @note_for(path) is some(note) { return note }
  some(:field(name)) = path.first() else return none
  if @is_free(name) { Route.namesake(name) } else { none }
}

// The two fields at the ends of a route, if both are there.
pub spec fn Pair.inner(self, route: Route) -> Pair? {
  Pair {
    ..self,
    old_id: (try field_at(@before, @old_id, route.was)).shape,
    new_id: (try field_at(@after, @new_id, route.now)).shape,
    taken: tails(@all_taken(), route.was),
    filled: tails(@all_filled(), route.now),
  }
}

// The fields that are inside the one at `start`, named from there.
pub spec fn tails(fields: [Names], start: [Text]) -> List<Names> {
  opaque

  claim every tail in result {
    any field in fields { splits(field, start, tail) }
  }

  claim every field in fields {
    if start.size < field.size and start.is_prefix_of(field) { result.has(field[start.size..]) }
  }

  fields
    .filter(field => start.size < field.size and start.is_prefix_of(field))
    .map(field => field[start.size..])
}

pub spec fn splits(names: [Text], start: [Text], tail: [Text]) -> Bool {
  start.size < names.size and start.is_prefix_of(names) and tail == names[start.size..]
}

// Where the part that a path names is in the new value, or none if it doesn't survive.
pub spec fn Pair.counterpart(self, path: [Step]) -> Part? {
  decreases path.size
  claim if result is some(part) {
    is_same_kind(@before, @after, @old_id, @new_id)
      and paths.is_within(@after, part, @new_id)
      and @after.shapes[part.shape].height + min(path.size, 1) <= @after.shapes[@new_id].height
  }

  if not is_same_kind(@before, @after, @old_id, @new_id) { return none }
  if path.size == 0 { return Part { at: 0, shape: @new_id } }
  if path[0] is :element(_) {
    (was, now) = (try child(@before, @old_id, path[0]), try child(@after, @new_id, path[0]))
    elements = Pair { before: @before, after: @after, old_id: was.shape, new_id: now.shape }
    return (try elements.counterpart(path[1..])).moved_by(now.at)
  }

  route = try @route(path)
  now = try field_at(@after, @new_id, route.now)
  (try (try @inner(route)).counterpart(path[route.was.size..])).moved_by(now.at)
}

// The rest of this file says what that means for a game.

// A note acts once. Whatever notes the definitions hold, reloading them keeps every record, and
// leaves every value and every choice under its own name.
pub proof fn reloading_moves_nothing(schema: Schema, id: ShapeId, path: [Step], choice: Text) {
  spec pair = Pair { before: schema, after: schema, old_id: id, new_id: id }
  claim if id < schema.record_count { successor(schema, schema, id) == id }
  claim pair.counterpart(path) == part_at(schema, id, path)
  claim choice_name(schema, schema, id, id, choice) == choice

  keeps_own_paths(schema, id, path)
}

// Without notes on fields, a value survives exactly if its own path still leads to one of its kind.
pub proof fn unnoted_values_keep_their_paths(pair: Pair, path: [Step]) {
  require pair.after.notes.fields.is_empty(), pair.taken.is_empty(), pair.filled.is_empty()
  decreases path.size
  claim pair.counterpart(path)
    == if part_at(pair.before, pair.old_id, path) is some(was)
        and part_at(pair.after, pair.new_id, path) is some(now)
        and is_same_kind(pair.before, pair.after, was.shape, now.shape) {
          now
        } else {
          none
        }

  if path.size > 0 {
    takes_plain_step(pair, path)
    if pair.step(path[0]) is some(inner) { unnoted_values_keep_their_paths(inner, path[1..]) }
  }
}
