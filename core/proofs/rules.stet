part of rules

// Each new object ends, with its padding, before the header of any later one.
pub proof fn new_objects_are_apart(migration: Migration, earlier: Int, later: Int) {
  require 0 <= earlier < later
  decreases later
  claim migration.new_address(earlier) + migration.room_for(migration.new_record(earlier))
    <= migration.new_address(later)

  if earlier < later - 1 { new_objects_are_apart(migration, earlier, later - 1) }
}
