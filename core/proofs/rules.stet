part of rules

// Each new object ends, with its padding, before the header of any later one.
pub proof fn new_objects_are_apart(migration: Migration, earlier: Int, later: Int) {
  require 0 <= earlier < later
  decreases later
  claim migration.new_address(earlier) + migration.room_for(migration.new_record(earlier))
    <= migration.new_address(later)

  if earlier < later - 1 { new_objects_are_apart(migration, earlier, later - 1) }
}

proof fn has_every_value(migration: Migration, new_bytes: [u8], name: Name) {
  require migration.is_done(new_bytes)
  claim migration.has_value(new_bytes, name)
}

pub proof fn name_gives_value(migration: Migration, name: Name) {
  claim if migration.old_part(name) is some(part) { migration.has_old(part) }
  claim if migration.freed_part(name) is some(part) { migration.has_freed(part) }
}

// The object with this ordinal, whether it's live or freed.
pub spec fn Migration.any_object(self, ordinal: Int) -> Part? {
  @old_object(ordinal) else @freed_object(ordinal)
}

// The old buffer has this value, and it's live or freed just as this object is.
spec fn Migration.has_in_same_state(self, ordinal: Int, value: Part) -> Bool {
  if @old_object(ordinal) is not none { @has_old(value) } else { @has_freed(value) }
}

pub proof fn part_gives_value(migration: Migration, ordinal: Int, part: Part) {
  claim if migration.any_object(ordinal) is some(object)
      and paths.has_part(migration.before, object.shape, part) {
    migration.has_in_same_state(ordinal, part.moved_by(object.at))
  }

  if migration.any_object(ordinal) is some(object) {
    unfold paths.has_part(migration.before, object.shape, part)
    prove every path: List<Step> {
      if part_at(migration.before, object.shape, path) == part {
        migration.has_in_same_state(ordinal, part.moved_by(object.at))
      }
    } by {
      name_gives_value(migration, Name { object: ordinal, path })
    }
  }
}

pub proof fn child_gives_value(migration: Migration, outer: Part, step: Step) {
  require migration.has_old(outer)
  claim if paths.child(migration.before, outer.shape, step) is some(inner) {
    migration.has_old(inner.moved_by(outer.at))
  }

  if paths.child(migration.before, outer.shape, step) is some(inner) {
    prove every name: Name {
      if migration.old_part(name) == outer { migration.has_old(inner.moved_by(outer.at)) }
    } by {
      if migration.old_object(name.object) is some(object) {
        paths.paths_join(migration.before, object.shape, name.path, step)
      }

      name_gives_value(migration, Name { object: name.object, path: name.path + [step] })
    }
  }
}

pub proof fn field_gives_value(migration: Migration, record: Part, names: [Text]) {
  require migration.has_old(record)
  decreases names.size
  claim if paths.field_at(migration.before, record.shape, names) is some(field) {
    migration.has_old(field.moved_by(record.at))
  }

  if names.last() is some(name) {
    start = names[..names.size - 1]
    field_gives_value(migration, record, start)
    if paths.field_at(migration.before, record.shape, start) is some(outer) {
      child_gives_value(migration, outer.moved_by(record.at), :field(name))
    }
  }
}
