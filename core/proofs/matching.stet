// What it means for a list to have just the notes that act in a pair of records.

part of matching

pub spec fn FieldNote.route(self) -> Route { Route { was: @old_path, now: @new_path } }

pub spec fn FieldNote.acts_in(self, pair: Pair) -> Bool {
  pair.acts(@route())
    and @was.is_at(pair.before, pair.old_id, @old_path)
    and @now.is_at(pair.after, pair.new_id, @new_path)
}

pub spec fn has_route(notes: [FieldNote], route: Route) -> Bool {
  any note in notes { note.route() == route }
}

pub spec fn are_distinct(notes: [FieldNote]) -> Bool {
  every j in 0..notes.size {
    every i in 0..j { notes[i].old_path != notes[j].old_path }
  }
}

pub spec fn are_notes_of(pair: Pair, notes: [FieldNote]) -> Bool {
  (every note in notes { note.acts_in(pair) }) and are_distinct(notes) and every route: Route {
    if pair.acts(route) { has_route(notes, route) }
  }
}
