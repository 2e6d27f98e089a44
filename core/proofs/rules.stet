part of rules

// Each new object ends, with its padding, before the header of any later one.
pub proof fn new_objects_are_apart(migration: Migration, earlier: Int, later: Int) {
  require 0 <= earlier < later
  decreases later
  claim migration.new_address(earlier) + migration.room_for(migration.new_record(earlier))
    <= migration.new_address(later)

  if earlier < later - 1 { new_objects_are_apart(migration, earlier, later - 1) }
}

proof fn has_every_value(migration: Migration, new_bytes: [u8], name: Name) {
  require migration.is_done(new_bytes)
  claim migration.has_value(new_bytes, name)

  if migration.old_part(name) is not none {
    prove migration.has_object(new_bytes, name.object)
    prove migration.has_value(new_bytes, Name { object: name.object, path: name.path })
  }
}
