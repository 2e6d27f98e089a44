// What the notes on fields do where one old record is carried into a new one.
//
// A note can reach into nested records. It then leaves a *hole* in the old one, where it takes a
// value, or in the new one, where it fills a place. A nested record is matched around its holes.

import ./fields { FieldIndex, Slot }
import ./notes { Path }
import ./schema { Schema, ShapeId }

// The paths are from the nested record, and are never empty.
pub data Holes { taken: List<Path> = [], filled: List<Path> = [] }

pub fn Holes.is_empty(self) -> Bool { @taken.is_empty() and @filled.is_empty() }

// A note that applies, with the fields that its two paths lead to.
pub data Move { old_path: Path, new_path: Path, was: Slot, now: Slot }

pub type Matcher {
  pub readonly before: read Schema,
  pub readonly after: read Schema,
  // These are empty unless the new definitions have a note on some field.
  old_index: FieldIndex = FieldIndex {},
  new_index: FieldIndex = FieldIndex {},
}

pub fn Matcher.new(before: Schema, after: Schema) -> Matcher {
  if after.notes.fields.is_empty() { return Matcher { before, after } }
  Matcher { before, after, old_index: FieldIndex(before), new_index: FieldIndex(after) }
}

// The new record's notes that apply to the old one, in the order of the text.
pub fn Matcher.moves(self, old_id: ShapeId, new_id: ShapeId) -> List<Move> {
  var moves = List<Move>()
  notes = @after.notes.fields.get(new_id) else return moves
  for old_path, new_path in notes.new_names {
    if @before.notes.has_field_note(old_id, old_path, new_path) { continue }
    if @old_index.find(@before, old_id, old_path) is some(was)
        and @new_index.find(@after, new_id, new_path) is some(now) {
      moves.push(Move { old_path, new_path, was, now })
    }
  }

  moves
}

pub type Scope {
  // The moves that no outer note overrules. One that fills a place comes before any that fills a
  // part of it.
  pub readonly moves: List<Move>,
  // These have the moves' paths, and the holes of outer notes.
  pub readonly taken: PathSet,
  pub readonly filled: PathSet,
}

pub fn Scope.new(matcher: Matcher, old_id: ShapeId, new_id: ShapeId, holes: Holes) -> Scope {
  var taken = PathSet {}, filled = PathSet {}
  for path in holes.taken { taken.add(path) }
  for path in holes.filled { filled.add(path) }

  var moves = matcher.moves(old_id, new_id)
  moves.retain(move => not taken.covers(move.old_path) and not filled.covers(move.new_path))
  moves.sort_by(move => move.new_path.size)
  for move in moves {
    taken.add(move.old_path)
    filled.add(move.new_path)
  }

  Scope { moves, taken, filled }
}

// The path to one of the record's own fields, to look up in this scope. Most scopes have nothing to
// find, and then an empty path does as well, and takes no memory.
pub fn Scope.key(self, name: Str) -> Path {
  if @taken.is_empty() and @filled.is_empty() { [] } else { [name] }
}

// The holes in a value that goes from one path to another.
pub fn Scope.holes(self, old_path: Path, new_path: Path) -> Holes {
  Holes { taken: @taken.inside(old_path), filled: @filled.inside(new_path) }
}

pub type PathSet {
  paths: Set<Path> = Set(),
  // For each record that a path goes through, the rest of each such path.
  tails: Map<Path, List<Path>> = Map(),
}

fn PathSet.add(edit self, path: Path) {
  @paths.add(path)
  for cut in 1..path.size { @tails.get_or_insert(path[..cut], []).push(path[cut..]) }
}

fn PathSet.is_empty(self) -> Bool { @paths.is_empty() }

pub fn PathSet.has(self, path: Path) -> Bool { @paths.has(path) }

// Whether it has this path, or that of a record on the way there.
fn PathSet.covers(self, path: Path) -> Bool {
  any cut in 1..=path.size { @paths.has(path[..cut]) }
}

pub fn PathSet.has_inside(self, path: Path) -> Bool { @tails.has(path) }

fn PathSet.inside(self, path: Path) -> List<Path> { @tails.get(path) else [] }

// A field, with the name that a loss or a refusal gives it.
pub data Piece { subject: Text, slot: Slot }

// The largest parts of the record at `path` that have none of the set's paths in them.
pub fn PathSet.rest_of(self, schema: Schema, path: Path, record: Piece) -> List<Piece> {
  var rest = List<Piece>(), inner_path = copy path
  @add_rest(schema, edit inner_path, record, edit rest)
  rest
}

fn PathSet.add_rest(self, schema: Schema, edit path: Path, record: Piece, edit rest: List<Piece>) {
  :record(fields) = schema.shapes[record.slot.shape].kind else return
  for field in fields {
    path.push(field.name)
    if not @has(path) {
      piece = Piece { subject: "{record.subject}.{field.name}", slot: record.slot.of(field) }

      // allow(may-not-terminate): It follows a shape, which is at most 64 levels deep.
      if @has_inside(path) {
        @add_rest(schema, edit path, piece, edit rest)
      } else {
        rest.push(piece)
      }
    }

    _ = path.pop()
  }
}
