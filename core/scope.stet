// Where one old record is carried into a new one, this fits the notes that core/matching.stet found
// for it together with those of the records around it.
//
// A note can reach into nested records. It then leaves a *hole* in the old one, where it takes a
// value, or in the new one, where it fills a place. A nested record is matched around its holes.

part proofs/scope

import ./fields { Slot }
import ./matching { FieldNote, PathIndex, Schemas, are_distinct, are_notes_of, has_route }
import ./notes { Path }
import ./routes { Names, Pair, Route, are_same }
import ./schema { Schema, ShapeId, max_bytes }

// The paths are from the nested record, and are never empty.
pub data Holes { taken: List<Path> = [], filled: List<Path> = [] }

pub fn Holes.is_empty(self) -> Bool { @taken.is_empty() and @filled.is_empty() }

pub type Scope {
  // The notes that no outer note overrules. One that fills a place comes before any that fills a
  // part of it.
  pub readonly notes: List<FieldNote>,
  // These have the notes' paths, and the holes of outer notes.
  pub readonly taken: PathSet,
  pub readonly filled: PathSet,
}

pub fn Scope.new(
  schemas: Schemas,
  index: PathIndex,
  old_id: ShapeId,
  new_id: ShapeId,
  holes: Holes,
) -> Scope {
  spec pair = holes.pair(schemas.before, schemas.after, old_id, new_id)
  proved require index.is_for(schemas)
  proved require old_id < schemas.before.shapes.size and new_id < schemas.after.shapes.size
  claim never panics
  claim result.is_for(pair)

  var taken = PathSet.of(holes.taken), filled = PathSet.of(holes.filled)
  var notes = schemas.field_notes(index, old_id, new_id)

  // These steps aren't needed, but save a long search in each program that imports the package.
  prove every note in notes {
    taken.covers(note.old_path) == routes.covers(holes.taken, note.old_path)
      and filled.covers(note.new_path) == routes.covers(holes.filled, note.new_path)
  }

  prove every route: Route {
    if pair.applies(route) { has_route(notes, route) }
  }

  prove every note in notes { pair.applies(note.route()) }
  notes.retain(note => not taken.covers(note.old_path) and not filled.covers(note.new_path))
  prove are_distinct(notes)
  prove every note in notes { note.acts_in(pair) }
  prove are_notes_of(pair, notes)

  // Values are carried in this order, and carrying one is only proved to stay inside its new place.
  // So a note that fills `p` has to come before one that fills `p.x`, or nothing would show that
  // `p.x` isn't overwritten. The order also shows in a preview's losses and in what a refusal
  // names.
  notes.sort_by(note => note.new_path.size)
  prove are_notes_of(pair, notes)
  for at, note in notes {
    invariant every path in taken.paths {
      holes.taken.has(path) or any done in notes[..at] { done.old_path == path }
    }

    invariant every path in filled.paths {
      holes.filled.has(path) or any done in notes[..at] { done.new_path == path }
    }

    invariant every path in holes.taken { taken.paths.has(path) }
    invariant every path in holes.filled { filled.paths.has(path) }
    invariant every done in notes[..at] {
      taken.paths.has(done.old_path) and filled.paths.has(done.new_path)
    }

    taken.add(note.old_path)
    filled.add(note.new_path)
  }

  // These save a long search too.
  prove every route: Route {
    if pair.acts(route) { taken.has_names(route.was) and filled.has_names(route.now) }
  }

  prove taken.is_of(pair.all_taken()) and filled.is_of(pair.all_filled())
  Scope { notes, taken, filled }
}

// The path to one of the record's own fields, to look up in this scope. Most scopes have nothing to
// find, and then an empty path does as well, and takes no memory.
pub fn Scope.key(self, name: Str) -> Path {
  claim @is_key(result, [name])

  if @taken.is_empty() and @filled.is_empty() { [] } else { [name] }
}

// The holes in a value that goes from one path to another.
pub fn Scope.holes(self, old_path: Path, new_path: Path) -> Holes {
  Holes { taken: @taken.inside(old_path), filled: @filled.inside(new_path) }
}

pub type PathSet {
  paths: Set<Path> = Set(),
  // For each record that a path goes through, the rest of each such path.
  tails: Map<Path, List<Path>> = Map(),
}
  claim are_only_tails(@tails, @paths)
  claim every path in @paths { has_tails(@tails, path, path.size) }

fn PathSet.of(paths: [Path]) -> PathSet {
  claim result.is_of(paths)

  var set = PathSet {}
  for path in paths { set.add(path) }

  set
}

fn PathSet.add(edit self, path: Path) {
  claim @paths.has(path) and every other in old @paths { @paths.has(other) }
  claim every other in @paths { other == path or (old @paths).has(other) }

  @paths.add(path)
  for cut in 1..path.size {
    invariant are_only_tails(@tails, @paths) and has_tails(@tails, path, cut)
    invariant every other in old @paths { has_tails(@tails, other, other.size) }

    @tails.get_or_insert(path[..cut], []).push(path[cut..])
  }
}

fn PathSet.is_empty(self) -> Bool { @paths.is_empty() }

pub fn PathSet.has(self, path: Path) -> Bool { @paths.has(path) }

// Whether it has this path, or that of a record on the way there.
fn PathSet.covers(self, path: Path) -> Bool {
  claim result == any other in @paths { other.size > 0 and other.is_prefix_of(path) }

  any cut in 1..=path.size { @paths.has(path[..cut]) }
}

pub fn PathSet.has_inside(self, path: Path) -> Bool { @tails.has(path) }

fn PathSet.inside(self, path: Path) -> List<Path> {
  claim @has_just_inside(path, result)

  @tails.get(path) else []
}

// A field, with the name that a loss or a refusal gives it.
pub data Piece { subject: Text, slot: Slot }

// The largest parts of the record at `path` that have none of the set's paths in them.
pub fn PathSet.rest_of(self, schema: Schema, path: Path, record: Piece) -> List<Piece> {
  proved require record.slot.fits(schema, max_bytes)
  claim never panics except ["deep recursion"]
  claim every piece in result { piece.is_in(schema, record) }

  var rest = List<Piece>(), inner_path = copy path
  @add_rest(schema, edit inner_path, record, edit rest)
  rest
}

fn PathSet.add_rest(self, schema: Schema, edit path: Path, record: Piece, edit rest: List<Piece>) {
  proved require record.slot.fits(schema, max_bytes)
  claim never panics except ["deep recursion"]
  claim every piece in rest { (old rest).has(piece) or piece.is_in(schema, record) }

  :record(fields) = schema.shapes[record.slot.shape].kind else return
  for field in fields {
    path.push(field.name)
    if not @has(path) {
      piece = Piece { subject: "{record.subject}.{field.name}", slot: record.slot.of(field) }

      // allow(may-not-terminate): It follows a shape, which is at most 64 levels deep.
      if @has_inside(path) {
        @add_rest(schema, edit path, piece, edit rest)
      } else {
        rest.push(piece)
      }
    }

    _ = path.pop()
  }
}
