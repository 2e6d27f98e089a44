// What it means for a scope to have just the notes that act in a pair of records.

part of scope

pub spec fn Holes.pair(
  self,
  before: Schema,
  after: Schema,
  old_id: ShapeId,
  new_id: ShapeId,
) -> Pair {
  Pair { before, after, old_id, new_id, taken: @taken, filled: @filled }
}

pub spec fn Scope.is_for(self, pair: Pair) -> Bool {
  @taken.is_of(pair.all_taken())
    and @filled.is_of(pair.all_filled())
    and are_notes_of(pair, @notes)
    and every j in 0..@notes.size {
      every i in 0..j { @notes[i].new_path.size <= @notes[j].new_path.size }
    }
}

// Whether looking up the `key` finds what looking up the names would.
pub spec fn Scope.is_key(self, key: Path, names: [Text]) -> Bool {
  key == names or (@taken.paths.is_empty() and @filled.paths.is_empty())
}

pub spec fn PathSet.is_of(self, fields: [Names]) -> Bool {
  (every path in @paths { fields.has(path) }) and every names in fields {
    any path in @paths { path == names }
  }
}

pub spec fn PathSet.has_names(self, names: [Text]) -> Bool {
  any path in @paths { path == names }
}

// Whether these are the rest of each of its paths that goes through `start`.
pub spec fn PathSet.has_just_inside(self, start: [Text], tails: [Names]) -> Bool {
  (every tail in tails {
    any whole in @paths { routes.splits(whole, start, tail) }
  })
    and every whole in @paths {
      if 0 < start.size < whole.size and start.is_prefix_of(whole) {
        tails.has(whole[start.size..])
      }
    }
}

spec fn are_only_tails(tails: Map<Path, List<Path>>, paths: Set<Path>) -> Bool {
  every start, rests in tails {
    every tail in rests {
      any whole in paths { routes.splits(whole, start, tail) }
    }
  }
}

// Whether they have the path's tails from each of the first `count` places where it can be cut.
// It can't use `get`, since a proof's list may be too large for a key.
spec fn has_tails(tails: Map<Path, List<Path>>, path: Path, count: Int) -> Bool {
  every cut in 1..min(count, path.size) {
    any start, rests in tails { start == path[..cut] and rests.has(path[cut..]) }
  }
}

pub spec fn Piece.is_in(self, schema: Schema, record: Piece) -> Bool {
  @slot.fits(schema, record.slot.offset + (schema.shapes.get(record.slot.shape)?.size else 0))
}

// The holes that a scope finds along a route are those of the fields at its ends. This lemma and
// the next are given what the code found, since a proof's lists may be too large to pass to it.
pub proof fn finds_holes(scope: Scope, pair: Pair, route: Route, holes: Holes) {
  require scope.is_for(pair), route.was.size > 0, route.now.size > 0
  require scope.taken.has_just_inside(route.was, holes.taken)
  require scope.filled.has_just_inside(route.now, holes.filled)
  claim are_same(holes.taken, routes.tails(pair.all_taken(), route.was))
  claim are_same(holes.filled, routes.tails(pair.all_filled(), route.now))
}

pub proof fn finds_name(set: PathSet, fields: [Names], name: Text, is_found: Bool) {
  require set.is_of(fields), is_found == set.has_names([name])
  claim is_found == fields.has([name])
}
