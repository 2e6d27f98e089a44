// What a migration has to do with links, for claims. It speaks only of the two schemas and the
// bytes, and knows every value by name, so it shares nothing with the code that does the work.

part proofs/rules

import ./buffer { address_of, is_live_at, is_whole, record_at }
import ./paths { Part, Step, counterpart, part_at }
import ./schema { Link, Schema, ShapeId }

// `bytes` is the old buffer.
pub spec data Migration { before: Schema, after: Schema, bytes: List<u8> }

// An object, a field or an element, by its object's ordinal in the old buffer and a path from
// there.
pub spec data Name { object: Int, path: List<Step> }

// Returns none unless the old buffer has a live object with this ordinal.
pub spec fn Migration.old_object(self, ordinal: Int) -> Part? {
  address = address_of(@before, @bytes, ordinal)
  is_there = ordinal >= 0 and is_whole(@before, @bytes, ordinal) and is_live_at(@bytes, address)
  if is_there { Part { at: address, shape: record_at(@bytes, address) } } else { none }
}

// Returns none unless the object survives.
pub spec fn Migration.new_record(self, ordinal: Int) -> ShapeId? {
  paths.namesake(@before, @after, (try @old_object(ordinal)).shape)
}

// The survivors are packed in their old order.
pub spec fn Migration.new_address(self, ordinal: Int) -> Int {
  claim result >= 16

  if ordinal <= 0 { return 16 }
  @new_address(ordinal - 1) + @room_for(@new_record(ordinal - 1))
}

// The bytes that a new object takes, with its header and padding.
pub spec fn Migration.room_for(self, record: ShapeId?) -> Int {
  id = record else return 0
  shape = @after.shapes.get(id) else return 0
  8 + shape.size.ceil_div(8) * 8
}

// Where a value is in the old buffer.
pub spec fn Migration.old_part(self, name: Name) -> Part? {
  object = try @old_object(name.object)
  (try part_at(@before, object.shape, name.path)).moved_by(object.at)
}

// Where it belongs in the new buffer, or none if it doesn't survive.
pub spec fn Migration.new_part(self, name: Name) -> Part? {
  object = try @old_object(name.object)
  part = try counterpart(@before, @after, object.shape, try @new_record(name.object), name.path)
  part.moved_by(@new_address(name.object))
}

// What was separate stays separate: two values never get the same address and type.
pub proof fn separate_values_stay_separate(migration: Migration, a: Name, b: Name) {
  require a != b, migration.new_part(a) is not none
  claim migration.new_part(a) != migration.new_part(b)

  if a.object < b.object { new_objects_are_apart(migration, a.object, b.object) }
  if b.object < a.object and b.object >= 0 { new_objects_are_apart(migration, b.object, a.object) }
  if migration.new_part(a) == migration.new_part(b)
      and migration.new_record(a.object) is some(record) {
    prove a.object == b.object
    paths.paths_are_distinct(migration.after, record, a.path, b.path)
  }
}
