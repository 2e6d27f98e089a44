// What the notes on fields do where one old record is carried into a new one.
//
// A note can reach into nested records. It then leaves a *hole* in the old one, where it takes a
// value, or in the new one, where it fills a place. A nested record is matched around its holes.

part proofs/scope

import ./fields { FieldIndex, Slot }
import ./notes { Path }
import ./routes { Names, Pair, Route, are_same }
import ./schema { Schema, ShapeId, max_bytes }

// The paths are from the nested record, and are never empty.
pub data Holes { taken: List<Path> = [], filled: List<Path> = [] }

pub fn Holes.is_empty(self) -> Bool { @taken.is_empty() and @filled.is_empty() }

// A note that applies, with the fields that its two paths lead to.
pub data Move { old_path: Path, new_path: Path, was: Slot, now: Slot }

pub type Matcher {
  pub readonly before: read Schema,
  pub readonly after: read Schema,
  // These are empty unless the new definitions have a note on some field.
  old_index: FieldIndex = FieldIndex {},
  new_index: FieldIndex = FieldIndex {},
}
  claim @after.notes.fields.is_empty() or (@old_index.is_for(@before) and @new_index.is_for(@after))

pub fn Matcher.new(before: Schema, after: Schema) -> Matcher {
  claim identical(result.before, before) and identical(result.after, after)

  if after.notes.fields.is_empty() { return Matcher { before, after } }
  Matcher { before, after, old_index: FieldIndex(before), new_index: FieldIndex(after) }
}

// The new record's notes that apply to the old one, in the order of the text.
pub fn Matcher.moves(self, old_id: ShapeId, new_id: ShapeId) -> List<Move> {
  spec pair = Pair { before: @before, after: @after, old_id, new_id }
  proved require old_id < @before.shapes.size and new_id < @after.shapes.size
  claim never panics
  claim are_moves_of(pair, result)

  var moves = List<Move>()
  notes = @after.notes.fields.get(new_id) else return moves
  for old_path, new_path in notes.new_names {
    invariant every move in moves { move.acts_in(pair) and not _rest.has(move.old_path) }
    invariant are_distinct(moves)
    invariant every was, now in notes.new_names {
      _rest.has(was) or not pair.applies(Route { was, now }) or has_move(moves, Route { was, now })
    }

    if @before.notes.fields.get(old_id) is some(old_notes)
        and is_spent(old_notes.new_names, notes.new_names, old_path, new_path) {
      continue
    }

    if @old_index.find(@before, old_id, old_path) is some(was)
        and @new_index.find(@after, new_id, new_path) is some(now) {
      moves.push(Move { old_path, new_path, was, now })
    }
  }

  moves
}

// Whether a field already had this note. One on a part of it may be under the field's former name.
// `before` and `after` go from old paths to new ones, for the notes of the two records.
fn is_spent(before: Map<Path, Path>, after: Map<Path, Path>, was: Path, now: Path) -> Bool {
  former = before.get(was) else return false
  if former == now { return true }
  is_same_part = former.size == now.size > 1 and former[1..] == now[1..]
  is_same_part and after.get(former[..1]) == now[..1] and before.get(former[..1]) != now[..1]
}

pub type Scope {
  // The moves that no outer note overrules. One that fills a place comes before any that fills a
  // part of it.
  pub readonly moves: List<Move>,
  // These have the moves' paths, and the holes of outer notes.
  pub readonly taken: PathSet,
  pub readonly filled: PathSet,
}

pub fn Scope.new(matcher: Matcher, old_id: ShapeId, new_id: ShapeId, holes: Holes) -> Scope {
  spec pair = holes.pair(matcher.before, matcher.after, old_id, new_id)
  proved require old_id < matcher.before.shapes.size and new_id < matcher.after.shapes.size
  claim never panics
  claim result.is_for(pair)

  var taken = PathSet.of(holes.taken), filled = PathSet.of(holes.filled)
  var moves = matcher.moves(old_id, new_id)

  // These steps aren't needed, but save a long search in each program that imports the package.
  prove every move in moves {
    taken.covers(move.old_path) == routes.covers(holes.taken, move.old_path)
      and filled.covers(move.new_path) == routes.covers(holes.filled, move.new_path)
  }

  prove every note: Route {
    if pair.applies(note) { has_move(moves, note) }
  }

  prove every move in moves { pair.applies(move.route()) }
  moves.retain(move => not taken.covers(move.old_path) and not filled.covers(move.new_path))
  prove are_distinct(moves)
  prove every move in moves { move.acts_in(pair) }
  prove are_moves_of(pair, moves)
  moves.sort_by(move => move.new_path.size)
  prove are_moves_of(pair, moves)
  for at, move in moves {
    invariant every path in taken.paths {
      holes.taken.has(path) or any done in moves[..at] { done.old_path == path }
    }

    invariant every path in filled.paths {
      holes.filled.has(path) or any done in moves[..at] { done.new_path == path }
    }

    invariant every path in holes.taken { taken.paths.has(path) }
    invariant every path in holes.filled { filled.paths.has(path) }
    invariant every done in moves[..at] {
      taken.paths.has(done.old_path) and filled.paths.has(done.new_path)
    }

    taken.add(move.old_path)
    filled.add(move.new_path)
  }

  // These save a long search too.
  prove every note: Route {
    if pair.acts(note) { taken.has_names(note.was) and filled.has_names(note.now) }
  }

  prove taken.is_of(pair.all_taken()) and filled.is_of(pair.all_filled())
  Scope { moves, taken, filled }
}

// The path to one of the record's own fields, to look up in this scope. Most scopes have nothing to
// find, and then an empty path does as well, and takes no memory.
pub fn Scope.key(self, name: Str) -> Path {
  claim @is_key(result, [name])

  if @taken.is_empty() and @filled.is_empty() { [] } else { [name] }
}

// The holes in a value that goes from one path to another.
pub fn Scope.holes(self, old_path: Path, new_path: Path) -> Holes {
  Holes { taken: @taken.inside(old_path), filled: @filled.inside(new_path) }
}

pub type PathSet {
  paths: Set<Path> = Set(),
  // For each record that a path goes through, the rest of each such path.
  tails: Map<Path, List<Path>> = Map(),
}
  claim are_only_tails(@tails, @paths)
  claim every path in @paths { has_tails(@tails, path, path.size) }

fn PathSet.of(paths: [Path]) -> PathSet {
  claim result.is_of(paths)

  var set = PathSet {}
  for path in paths { set.add(path) }

  set
}

fn PathSet.add(edit self, path: Path) {
  claim @paths.has(path) and every other in old @paths { @paths.has(other) }
  claim every other in @paths { other == path or (old @paths).has(other) }

  @paths.add(path)
  for cut in 1..path.size {
    invariant are_only_tails(@tails, @paths) and has_tails(@tails, path, cut)
    invariant every other in old @paths { has_tails(@tails, other, other.size) }

    @tails.get_or_insert(path[..cut], []).push(path[cut..])
  }
}

fn PathSet.is_empty(self) -> Bool { @paths.is_empty() }

pub fn PathSet.has(self, path: Path) -> Bool { @paths.has(path) }

// Whether it has this path, or that of a record on the way there.
fn PathSet.covers(self, path: Path) -> Bool {
  claim result == any other in @paths { other.size > 0 and other.is_prefix_of(path) }

  any cut in 1..=path.size { @paths.has(path[..cut]) }
}

pub fn PathSet.has_inside(self, path: Path) -> Bool { @tails.has(path) }

fn PathSet.inside(self, path: Path) -> List<Path> {
  claim @has_just_inside(path, result)

  @tails.get(path) else []
}

// A field, with the name that a loss or a refusal gives it.
pub data Piece { subject: Text, slot: Slot }

// The largest parts of the record at `path` that have none of the set's paths in them.
pub fn PathSet.rest_of(self, schema: Schema, path: Path, record: Piece) -> List<Piece> {
  proved require record.slot.fits(schema, max_bytes)
  claim never panics except ["deep recursion"]
  claim every piece in result { piece.is_in(schema, record) }

  var rest = List<Piece>(), inner_path = copy path
  @add_rest(schema, edit inner_path, record, edit rest)
  rest
}

fn PathSet.add_rest(self, schema: Schema, edit path: Path, record: Piece, edit rest: List<Piece>) {
  proved require record.slot.fits(schema, max_bytes)
  claim never panics except ["deep recursion"]
  claim every piece in rest { (old rest).has(piece) or piece.is_in(schema, record) }

  :record(fields) = schema.shapes[record.slot.shape].kind else return
  for field in fields {
    path.push(field.name)
    if not @has(path) {
      piece = Piece { subject: "{record.subject}.{field.name}", slot: record.slot.of(field) }

      // allow(may-not-terminate): It follows a shape, which is at most 64 levels deep.
      if @has_inside(path) {
        @add_rest(schema, edit path, piece, edit rest)
      } else {
        rest.push(piece)
      }
    }

    _ = path.pop()
  }
}
