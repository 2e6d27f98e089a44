// The format of a buffer of objects, and a way to find the object that an address is in.
//
// A buffer starts with its definitions' fingerprint, so no object is at 0, and 0 means "no link".
// Objects follow, each behind a header and padded to a multiple of 8 bytes. A header is two u32s:
// the record's number, and whether the object is live or freed.
import ./schema { Schema, Shape, ShapeId }

pub const fingerprint_size = 8
pub const header_size = 8

const live: u32 = 1
const freed: u32 = 2

// The bytes at `address` make no sense under the buffer's definitions.
pub data Damage { address: Int, fault: Fault }

pub table Fault     | description: Str {
  wrong_definitions | "it was written under other definitions"
  bad_header        | "this isn't an object's header"
  cut_short         | "this object runs past the end"
  bad_choice        | "this isn't one of its enumeration's choices"
  bad_link          | "this link doesn't lead to a live value of its type"
  bad_root          | "a root leads here, but there's no live value of its type"
}

Damage is Shown {
  fn text(self) -> Text {
    "the buffer is damaged at byte {@address}: {@fault.description}"
  }
}

// `address` is that of the first field, just after the header.
pub data Object { address: Size, record: ShapeId, is_live: Bool }

pub fn empty(schema: Schema) -> List<u8> { copy schema.fingerprint.le_bytes()[..] }

// The bytes that an object takes, with its header and padding.
pub fn footprint(record: Shape) -> Size { header_size + record.size.round_up(8) }

pub inline fn read_header(bytes: [u8], address: Size) -> Object {
  at = address - header_size
  Object { address, record: bytes.load_le32(at), is_live: bytes.load_le32(at + 4) == live }
}

pub inline fn write_header(edit bytes: [u8], object: Object) {
  at = object.address - header_size
  bytes.store_le32(at, u32(object.record))
  bytes.store_le32(at + 4, if object.is_live { live } else { freed })
}

// Visits the objects in order, including freed ones, and checks each header on the way.
pub fn each_object<E>(schema: Schema, bytes: [u8], visit: fn(Object) fails E) fails Damage | E {
  if bytes.le64(0) != schema.fingerprint { fail Damage { address: 0, fault: :wrong_definitions } }

  var at = fingerprint_size
  while at < bytes.size {
    decreases bytes.size - at

    if bytes.size - at < header_size { fail Damage { address: at, fault: :cut_short } }
    object = read_header(bytes, at + header_size)
    is_known_state = object.is_live or bytes.load_le32(at + 4) == freed
    if object.record >= schema.record_count or not is_known_state {
      fail Damage { address: at, fault: :bad_header }
    }

    size = footprint(schema.shapes[object.record])
    if bytes.size - at < size { fail Damage { address: at, fault: :cut_short } }
    visit(object)
    at += size
  }
}

// Finds the object around any address in constant time, with a bit for each 8 bytes of the buffer.
pub type Directory { blocks: List<Block>, pub readonly object_count: Size }

// Describes 512 bytes. Bit n of `starts` is set if an object's address is 8n bytes in. The other
// two fields are about the objects that start before the block.
type Block { starts: u64, earlier_count: Size, last_earlier_address: Size }

const block_span = 512
const block_size = 24

// `ordinal` is an object's position among all of the buffer's objects.
pub data Entry { ordinal: Size, address: Size }

// Also passes each object to `visit`, which saves its caller a pass over the buffer.
pub fn Directory.build(schema: Schema, bytes: [u8], visit: fn(Object)) -> Directory fails Damage {
  var blocks = List<Block>(), next = Block { starts: 0, earlier_count: 0, last_earlier_address: 0 }
  block_count = bytes.size.ceil_div(block_span)
  blocks.reserve_exact(block_count)
  each_object(schema, bytes, object => {
    index = object.address / block_span
    while blocks.size <= index { blocks.push(next) }
    blocks[index].starts |= u64(1) << (object.address / 8 % 64)
    next.earlier_count += 1
    next.last_earlier_address = object.address
    visit(object)
  })

  blocks.grow_to(block_count, next)
  Directory { blocks, object_count: next.earlier_count }
}

pub fn Directory.size_in_bytes(self) -> Int { @blocks.size * block_size }

pub inline fn Directory.prefetch(self, address: Size) { @blocks.prefetch(address / block_span) }

// Returns the last object that starts at or before an address in the buffer. The address may be
// past that object's last field, in its padding or in the next header.
pub inline fn Directory.find(self, address: Size) -> Entry? {
  block = @blocks[address / block_span]
  word = address / 8

  // This drops the bits of later objects, and leaves the address's own bit at the top.
  starts = block.starts <<% (63 - word % 64)
  count = block.earlier_count + starts.count_ones()
  if count == 0 { return none }

  start = if starts == 0 { block.last_earlier_address } else { (word - starts.leading_zeros()) * 8 }
  Entry { ordinal: count - 1, address: start }
}
