// The format of a buffer of objects, and a way to find the object that an address is in.
//
// A buffer starts with its definitions' fingerprint, so no object is at 0, and 0 means "no link".
// Objects follow, each behind a header and padded to a multiple of 8 bytes. A header is two u32s:
// the record's number, and whether the object is live or freed.

part proofs/buffer

import ./schema { Schema, Shape, ShapeId }

pub const fingerprint_size = 8
pub const header_size = 8

const live: u32 = 1
const freed: u32 = 2

// The bytes at `address` make no sense under the buffer's definitions.
pub data Damage { address: Int, fault: Fault }

pub table Fault     | description: Str {
  wrong_definitions | "it was written under other definitions"
  bad_header        | "this isn't an object's header"
  cut_short         | "this object runs past the end"
  bad_choice        | "this isn't one of its enumeration's choices"
  bad_link          | "this link doesn't lead to a value of its type"
  bad_root          | "a root leads here, but there's no value of its type"
}

Damage is Shown {
  fn text(self) -> Text {
    "the buffer is damaged at byte {@address}: {@fault.description}"
  }
}

// `address` is that of the first field, just after the header.
pub data Object { address: Size, record: ShapeId, is_live: Bool }

pub fn empty(schema: Schema) -> List<u8> { copy schema.fingerprint.le_bytes()[..] }

// The bytes that an object takes, with its header and padding.
pub fn footprint(record: Shape) -> Size { header_size + record.size.round_up(8) }

pub inline fn read_header(bytes: [u8], address: Size) -> Object {
  at = address - header_size
  Object { address, record: bytes.load_le32(at), is_live: bytes.load_le32(at + 4) == live }
}

pub inline fn write_header(edit bytes: [u8], object: Object) {
  at = object.address - header_size
  bytes.store_le32(at, u32(object.record))
  bytes.store_le32(at + 4, if object.is_live { live } else { freed })
}

// For claims, an object is known by its *ordinal*, which is its position among all of the buffer's
// objects. The one after the last has an address past the end.
pub spec fn address_of(schema: Schema, bytes: [u8], ordinal: Int) -> Int {
  claim result >= 16 and result % 8 == 0

  if ordinal <= 0 { return 16 }
  previous = address_of(schema, bytes, ordinal - 1)
  previous + 8 + (schema.shapes.get(record_at(bytes, previous))?.size else 0).ceil_div(8) * 8
}

pub spec fn record_at(bytes: [u8], address: Int) -> ShapeId {
  if 8 <= address <= bytes.size { bytes.load_le32(address - 8) } else { 0 }
}

pub spec fn is_live_at(bytes: [u8], address: Int) -> Bool {
  8 <= address <= bytes.size and bytes.load_le32(address - 4) == 1
}

// The object has a known record, and ends inside the buffer.
pub spec fn is_whole(schema: Schema, bytes: [u8], ordinal: Int) -> Bool {
  address = address_of(schema, bytes, ordinal)
  record = record_at(bytes, address)
  record < schema.record_count and address + schema.shapes[record].size <= bytes.size
}

pub spec fn has_objects(schema: Schema, bytes: [u8], count: Int) -> Bool {
  address_of(schema, bytes, count) == bytes.size + 8
    and every ordinal in 0..count { is_whole(schema, bytes, ordinal) }
}

// Visits the objects in order, including freed ones, and checks each header on the way.
pub inline fn each_object<E>(schema: Schema, bytes: [u8], visit: fn(Int, Object) fails E)
    fails Damage | E {
  if bytes.le64(0) != schema.fingerprint { fail Damage { address: 0, fault: :wrong_definitions } }

  var at = fingerprint_size, ordinal = 0
  while at < bytes.size {
    invariant 0 <= ordinal <= at <= bytes.size
    invariant at + header_size == address_of(schema, bytes, ordinal)
    invariant every earlier in 0..ordinal { is_whole(schema, bytes, earlier) }
    decreases bytes.size - at

    if bytes.size - at < header_size { fail Damage { address: at, fault: :cut_short } }
    object = read_header(bytes, at + header_size)
    is_known_state = object.is_live or bytes.load_le32(at + 4) == freed
    if object.record >= schema.record_count or not is_known_state {
      fail Damage { address: at, fault: :bad_header }
    }

    size = footprint(schema.shapes[object.record])
    if bytes.size - at < size { fail Damage { address: at, fault: :cut_short } }
    visit(ordinal, object)
    at += size
    ordinal += 1
  }
}

// Finds the object around any address in constant time, with a bit for each 8 bytes of the buffer.
pub type Directory {
  blocks: List<Block>,
  pub readonly object_count: Size,
  // What it was built from.
  pub readonly schema: ProofOnly<Schema>,
  pub readonly bytes: ProofOnly<List<u8>>,
}
  claim has_objects(@schema, @bytes, @object_count)
  claim @blocks.size == @bytes.size.ceil_div(block_span)
  claim are_right(@schema, @bytes, @object_count, @blocks)

// Describes 512 bytes. Bit n of `starts` is set if an object's address is 8n bytes in. The other
// two fields are about the objects that start before the block.
type Block { starts: u64, earlier_count: Size, last_earlier_address: Size }

const block_span = 512
const block_size = 24

// `ordinal` is an object's position among all of the buffer's objects.
pub data Entry { ordinal: Size, address: Size }

// Whether `entry` is the last of the first `count` objects that starts at or before an address.
pub spec fn is_last_before(
  schema: Schema,
  bytes: [u8],
  count: Int,
  address: Int,
  entry: Entry?,
) -> Bool {
  found = entry else return count == 0 or address < address_of(schema, bytes, 0)
  found.ordinal < count
    and found.address == address_of(schema, bytes, found.ordinal)
    and found.address <= address
    and (found.ordinal == count - 1 or address < address_of(schema, bytes, found.ordinal + 1))
}

// Also passes each object to `visit`, which saves its caller a pass over the buffer.
pub inline fn Directory.build(schema: Schema, bytes: [u8], visit: fn(Int, Object)) -> Directory
    fails Damage {
  claim if succeeds { identical(result.schema, schema) and result.bytes == bytes }

  var blocks = List<Block>(), next = Block { starts: 0, earlier_count: 0, last_earlier_address: 0 }
  block_count = bytes.size.ceil_div(block_span)
  blocks.reserve_exact(block_count)
  each_object(schema, bytes, (ordinal, object) => {
    invariant are_right(schema, bytes, ordinal, blocks) and blocks.size <= block_count

    index = object.address / block_span
    while blocks.size <= index {
      invariant are_right(schema, bytes, ordinal, blocks) and blocks.size <= index + 1

      proof next_is_right(schema, bytes, ordinal, blocks.size, next)
      blocks.push(next)
    }

    proof marking_is_right(schema, bytes, ordinal, blocks)
    blocks[index].starts |= u64(1) << (object.address / 8 % 64)
    next.earlier_count += 1
    next.last_earlier_address = object.address
    visit(ordinal, object)
  })

  prove every index in blocks.size..block_count {
    is_right(schema, bytes, next.earlier_count, index, next)
  } by {
    next_is_right(schema, bytes, next.earlier_count, index, next)
  }

  blocks.grow_to(block_count, next)
  Directory {
    blocks,
    object_count: next.earlier_count,
    schema: proof_only(schema),
    bytes: proof_only(bytes),
  }
}

// The bytes that a buffer's directory takes.
pub fn directory_size(buffer_size: Size) -> Size { buffer_size.ceil_div(block_span) * block_size }

pub inline fn Directory.prefetch(self, address: Size) { @blocks.prefetch(address / block_span) }

// Returns the last object that starts at or before an address in the buffer. The address may be
// past that object's last field, in its padding or in the next header.
pub inline fn Directory.find(self, address: Size) -> Entry? {
  claim if address < @bytes.size {
    is_last_before(@schema, @bytes, @object_count, address, result)
  }

  block = @blocks[address / block_span]
  word = address / 8
  prove is_right_at(@schema, @bytes, @object_count, address / block_span, block, word % 64)

  // This drops the bits of later objects, and leaves the address's own bit at the top.
  starts = block.starts <<% (63 - word % 64)
  count = block.earlier_count + starts.count_ones()
  if count == 0 { return none }

  start = if starts == 0 { block.last_earlier_address } else { (word - starts.leading_zeros()) * 8 }
  Entry { ordinal: count - 1, address: start }
}
