part of buffer

// Each object ends, with its padding, before the header of any later one.
pub proof fn objects_are_apart(schema: Schema, bytes: [u8], earlier: Int, later: Int) {
  require 0 <= earlier < later
  decreases later
  claim address_of(schema, bytes, earlier) < address_of(schema, bytes, earlier + 1)
  claim address_of(schema, bytes, earlier + 1) <= address_of(schema, bytes, later)

  if earlier < later - 1 { objects_are_apart(schema, bytes, earlier, later - 1) }
}

// The bits up to `bit`, with that one at the top.
spec fn bits_to(starts: u64, bit: Int) -> u64 {
  require 0 <= bit < 64

  starts <<% (63 - bit)
}

// A block leads from one of its words to the right one of the first `count` objects, and has no
// bits for any later ones.
spec fn is_right_at(
  schema: Schema,
  bytes: [u8],
  count: Int,
  index: Int,
  block: Block,
  bit: Int,
) -> Bool {
  require 0 <= bit < 64

  address = 512 * index + 8 * bit
  starts = bits_to(block.starts, bit)
  found = block.earlier_count + starts.count_ones()
  start = if starts == 0 {
    block.last_earlier_address
  } else {
    address - 8 * starts.leading_zeros()
  }

  found <= count
    and (found == 0 or (start == address_of(schema, bytes, found - 1) and start <= address))
    and (found == count or address < address_of(schema, bytes, found))
    and (address < address_of(schema, bytes, count)
      or (found == count and block.starts >> bit == 0))
}

spec fn is_right(schema: Schema, bytes: [u8], count: Int, index: Int, block: Block) -> Bool {
  every bit in 0..64 { is_right_at(schema, bytes, count, index, block, bit) }
}

spec fn are_right(schema: Schema, bytes: [u8], count: Int, blocks: [Block]) -> Bool {
  every index, block in blocks { is_right(schema, bytes, count, index, block) }
}

proof fn next_is_right(schema: Schema, bytes: [u8], count: Int, index: Int, next: Block) {
  require next.starts == 0, next.earlier_count == count
  require count == 0 or next.last_earlier_address == address_of(schema, bytes, count - 1)
  require count == 0 or next.last_earlier_address < 512 * index
  claim is_right(schema, bytes, count, index, next)
}

// What a new highest bit does to a lookup.
proof fn marking_bit(starts: u64, mark: Int, bit: Int) {
  require 0 <= mark < 64, 0 <= bit < 64, starts >> mark == 0

  spec with_mark = starts | (u64(1) << mark)
  claim if bit < mark { bits_to(with_mark, bit) == bits_to(starts, bit) } by bits
  claim if bit > mark { with_mark >> bit == 0 } by bits
  claim if bit >= mark { bits_to(with_mark, bit) != 0 } by bits
  claim if bit >= mark {
    bits_to(with_mark, bit).leading_zeros() == bit - mark
      and bits_to(with_mark, bit).count_ones() == bits_to(starts, bit).count_ones() + 1
  }

  if bit >= mark {
    top = 63 - bit + mark
    prove bits_to(with_mark, bit) == bits_to(starts, bit) | (u64(1) << top) by bits
    new_top_bit(bits_to(starts, bit), top)
  }
}

proof fn new_top_bit(word: u64, top: Int) {
  require 0 <= top < 64, word >> top == 0
  claim (word | (u64(1) << top)).count_ones() == word.count_ones() + 1
  claim (word | (u64(1) << top)).leading_zeros() == 63 - top

  prove (word | (u64(1) << top)) >> top == 1 by bits
}

spec fn marked(blocks: [Block], address: Int) -> [Block] {
  require 0 <= address < 512 * blocks.size

  block = blocks[address / 512]
  starts = block.starts | (u64(1) << (address / 8 % 64))
  blocks.with_item_at(address / 512, Block { ..block, starts })
}

proof fn marking_is_right(schema: Schema, bytes: [u8], count: Int, before: [Block]) {
  spec address = address_of(schema, bytes, count)

  require count >= 0, are_right(schema, bytes, count, before), before.size == address / 512 + 1

  claim are_right(schema, bytes, count + 1, marked(before, address))

  (last, mark, after) = (address / 512, address / 8 % 64, marked(before, address))
  objects_are_apart(schema, bytes, count, count + 1)
  prove is_right_at(schema, bytes, count, last, before[last], mark)
  prove every index, block in after { is_right(schema, bytes, count + 1, index, block) } by {
    prove every bit in 0..64 { is_right_at(schema, bytes, count + 1, index, block, bit) } by {
      if index == last { marking_bit(before[last].starts, mark, bit) }
    }
  }
}
