// What a migration has to do with links and values, for claims. It speaks only of the two schemas
// and the bytes, and knows every value by name. It calls none of the code that does the work.

part proofs/rules

import ./buffer { address_of, is_live_at, is_whole, record_at }
import ./numbers { Number }
import ./paths { Part, Step, part_at }
import ./routes { Pair }
import ./schema { Link, Schema, ShapeId }

// `bytes` is the old buffer.
pub spec data Migration { before: Schema, after: Schema, bytes: List<u8> }

// An object, a field or an element, by its object's ordinal in the old buffer and a path from
// there.
pub spec data Name { object: Int, path: List<Step> }

// Returns none unless the old buffer has a live object with this ordinal.
pub spec fn Migration.old_object(self, ordinal: Int) -> Part? {
  address = address_of(@before, @bytes, ordinal)
  is_there = ordinal >= 0 and is_whole(@before, @bytes, ordinal) and is_live_at(@bytes, address)
  if is_there { Part { at: address, shape: record_at(@bytes, address) } } else { none }
}

// Returns none unless the old buffer has a freed object with this ordinal.
pub spec fn Migration.freed_object(self, ordinal: Int) -> Part? {
  address = address_of(@before, @bytes, ordinal)
  is_there = ordinal >= 0 and is_whole(@before, @bytes, ordinal) and not is_live_at(@bytes, address)
  if is_there { Part { at: address, shape: record_at(@bytes, address) } } else { none }
}

// Returns none unless the object survives.
pub spec fn Migration.new_record(self, ordinal: Int) -> ShapeId? {
  routes.successor(@before, @after, (try @old_object(ordinal)).shape)
}

// The survivors are packed in their old order.
pub spec fn Migration.new_address(self, ordinal: Int) -> Int {
  claim result >= 16

  if ordinal <= 0 { return 16 }
  @new_address(ordinal - 1) + @room_for(@new_record(ordinal - 1))
}

// The bytes that a new object takes, with its header and padding.
pub spec fn Migration.room_for(self, record: ShapeId?) -> Int {
  id = record else return 0
  shape = @after.shapes.get(id) else return 0
  8 + shape.size.ceil_div(8) * 8
}

// Where a value is in the old buffer.
pub spec fn Migration.old_part(self, name: Name) -> Part? {
  object = try @old_object(name.object)
  (try part_at(@before, object.shape, name.path)).moved_by(object.at)
}

// Whether the old buffer has a live value of this shape at this address.
pub spec fn Migration.has_old(self, part: Part) -> Bool {
  opaque

  any name: Name { @old_part(name) == part }
}

// Where a value of a freed object is in the old buffer.
pub spec fn Migration.freed_part(self, name: Name) -> Part? {
  object = try @freed_object(name.object)
  (try part_at(@before, object.shape, name.path)).moved_by(object.at)
}

// Whether a freed object has a value of this shape at this address.
pub spec fn Migration.has_freed(self, part: Part) -> Bool {
  opaque

  any name: Name { @freed_part(name) == part }
}

// Returns none unless the object survives.
pub spec fn Migration.pair(self, ordinal: Int) -> Pair? {
  object = try @old_object(ordinal)
  Pair { before: @before, after: @after, old_id: object.shape, new_id: try @new_record(ordinal) }
}

// Where a value belongs in the new buffer, or none if it doesn't survive.
pub spec fn Migration.new_part(self, name: Name) -> Part? {
  (try (try @pair(name.object)).counterpart(name.path)).moved_by(@new_address(name.object))
}

// Whether a link that held `old_bits` may hold `new_bits` under its new type.
pub spec fn Migration.is_repaired(
  self,
  old_target: ShapeId,
  old_bits: u64,
  new_link: Link,
  new_bits: u64,
) -> Bool {
  (new_bits != 0 or not new_link.is_required)
    and (if old_bits == 0 or @has_freed(Part { at: old_bits, shape: old_target }) {
      new_bits == 0
    } else {
      @has_old(Part { at: old_bits, shape: old_target })
    })
    and every target: Name {
      if @old_part(target) == Part { at: old_bits, shape: old_target } {
        new_bits
          == if @new_part(target) is some(part) and part.shape == new_link.target {
            part.at
          } else {
            0
          }
      }
    }
}

// Whether one value of the old buffer has become the right one in the new buffer.
pub spec fn Migration.is_carried(self, new_bytes: [u8], was: Part, now: Part) -> Bool {
  old_shape = @before.shapes.get(was.shape) else return false
  new_shape = @after.shapes.get(now.shape) else return false
  old_bits = bits_at(@bytes, was.at, old_shape.size)
  new_bits = bits_at(new_bytes, now.at, new_shape.size)
  match (old_shape.kind, new_shape.kind) {
    (:link(old_link), :link(new_link)) =>
      @is_repaired(old_link.target, old_bits, new_link, new_bits)
    (:bool, :bool) => new_bits == old_bits
    (:number(old_type), :number(new_type)) => keeps_number(old_type, old_bits, new_type, new_bits)
    (:enum(_), :enum(_)) => keeps_choice(@before, @after, was.shape, old_bits, now.shape, new_bits)
    else => true
  }
}

// A number is kept if its type is, and so is an integer that its new integer type can hold. This
// says nothing about other conversions.
pub spec fn keeps_number(old_type: Number, old_bits: u64, new_type: Number, new_bits: u64) -> Bool {
  if old_type == new_type { return new_bits == old_bits }
  if old_type.family is :float or new_type.family is :float { return true }
  value = integer(old_type, old_bits)
  not numbers.is_in_range(new_type, value) or integer(new_type, new_bits) == value
}

spec fn integer(number: Number, bits: u64) -> Int {
  span = 1 << (8 * number.width)
  if number.family is :signed and 2 * bits >= span { bits - span } else { bits }
}

// A choice is kept if the new enumeration has its name, or the one that a note gives it.
pub spec fn keeps_choice(
  before: Schema,
  after: Schema,
  old_id: ShapeId,
  old_bits: u64,
  new_id: ShapeId,
  new_bits: u64,
) -> Bool {
  some(:enum(old_names)) = before.shapes.get(old_id)?.kind else return false
  some(:enum(new_names)) = after.shapes.get(new_id)?.kind else return false
  was = old_names.keys().get(old_bits) else return true
  name = routes.choice_name(before, after, old_id, new_id, was)
  not new_names.has(name) or new_names.keys().get(new_bits) == name
}

// The scalar of this size that a buffer has at an address.
pub spec fn bits_at(bytes: [u8], at: Int, size: Int) -> u64 {
  if at < 0 or at + size > bytes.size { return 0 }
  match size {
    1 => bytes[at]
    2 => bytes.load_le16(at)
    4 => bytes.load_le32(at)
    8 => bytes.load_le64(at)
    else => 0
  }
}

// A surviving object is live at its new address, and all that survives in it has been carried.
pub spec fn Migration.has_object(self, new_bytes: [u8], object: Int) -> Bool {
  record = @new_record(object) else return true
  record_at(new_bytes, @new_address(object)) == record
    and is_live_at(new_bytes, @new_address(object))
    and every path: List<Step> { @has_value(new_bytes, Name { object, path }) }
}

pub spec fn Migration.has_value(self, new_bytes: [u8], name: Name) -> Bool {
  was = @old_part(name) else return true
  now = @new_part(name) else return true
  @is_carried(new_bytes, was, now)
}

// The new buffer has every surviving object, and nothing after them.
pub spec fn Migration.is_done(self, new_bytes: [u8]) -> Bool {
  (every name: Name { @has_object(new_bytes, name.object) }) and any count: Size {
    buffer.has_objects(@before, @bytes, count) and new_bytes.size + 8 == @new_address(count)
  }
}

// The rest of this file says what that means for a game.

// A link's type, and where it leads.
pub spec data Held { link: Link, target: Part }

// Returns none unless there's a link at `place`.
pub spec fn link_at(schema: Schema, bytes: [u8], place: Part?) -> Held? {
  part = try place
  :link(link) = (try schema.shapes.get(part.shape)).kind else return none
  Held { link, target: Part { at: bits_at(bytes, part.at, 8), shape: link.target } }
}

pub spec fn Migration.old_link(self, link: Name) -> Held? {
  link_at(@before, @bytes, @old_part(link))
}

pub spec fn Migration.new_link(self, new_bytes: [u8], link: Name) -> Held? {
  link_at(@after, new_bytes, @new_part(link))
}

// A link that survives reaches the same object, field or element as before. It's only emptied if
// that's gone or has another type than the link, and then it isn't a required one.
pub proof fn links_reach_the_same_value(
  migration: Migration,
  new_bytes: [u8],
  link: Name,
  target: Name,
) {
  require migration.is_done(new_bytes)
  require migration.old_link(link) is some(was) and was.target == migration.old_part(target)
  claim if migration.new_link(new_bytes, link) is some(now) {
    if migration.new_part(target)?.shape == now.link.target {
      now.target == migration.new_part(target)
    } else {
      now.target.at == 0 and not now.link.is_required
    }
  }

  has_every_value(migration, new_bytes, link)
}

// A link into a freed object never comes to lead into another. If it survives, it's empty, and it
// isn't a required one.
pub proof fn links_to_freed_values_are_emptied(
  migration: Migration,
  new_bytes: [u8],
  link: Name,
  target: Name,
) {
  require migration.is_done(new_bytes)
  require migration.old_link(link) is some(was) and was.target == migration.freed_part(target)
  claim if migration.new_link(new_bytes, link) is some(now) {
    now.target.at == 0 and not now.link.is_required
  }

  has_every_value(migration, new_bytes, link)
}

// What was shared stays shared: two links of one type that held one address still do.
pub proof fn shared_values_stay_shared(
  migration: Migration,
  new_bytes: [u8],
  a: Name,
  b: Name,
  target: Name,
) {
  require migration.is_done(new_bytes), migration.old_part(target) is not none
  require migration.old_link(a)?.target == migration.old_part(target)
  require migration.old_link(b)?.target == migration.old_part(target)
  claim if migration.new_link(new_bytes, a) is some(x)
      and migration.new_link(new_bytes, b) is some(y) {
    x.link.target != y.link.target or x.target == y.target
  }

  links_reach_the_same_value(migration, new_bytes, a, target)
  links_reach_the_same_value(migration, new_bytes, b, target)
}

// What was separate stays separate: two values never get the same address and type.
pub proof fn separate_values_stay_separate(migration: Migration, a: Name, b: Name) {
  require a != b, migration.new_part(a) is not none
  claim migration.new_part(a) != migration.new_part(b)

  if a.object < b.object { new_objects_are_apart(migration, a.object, b.object) }
  if b.object < a.object and b.object >= 0 { new_objects_are_apart(migration, b.object, a.object) }
  if migration.new_part(a) == migration.new_part(b) and migration.pair(a.object) is some(pair) {
    routes.counterparts_are_distinct(pair, a.path, b.path)
  }
}
