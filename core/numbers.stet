// The number types that a field can have: how they're stored, and how one becomes another.
//
// A value travels as its *bits*: its little-endian bytes, padded with zeros to a u64.

pub type Width = Int where it is 1 | 2 | 4 | 8
pub type Family = unsigned | signed | float

pub table Number | width: Width | family: Family {
  u8             | 1            | :unsigned
  u16            | 2            | :unsigned
  u32            | 4            | :unsigned
  u64            | 8            | :unsigned
  i8             | 1            | :signed
  i16            | 2            | :signed
  i32            | 4            | :signed
  i64            | 8            | :signed
  f32            | 4            | :float
  f64            | 8            | :float
}

// What became of a value that was put into a number type.
pub type Converted = exact(u64) | rounded(u64) | out_of_range

pub fn Converted.bits(self) -> u64? {
  match self {
    :exact(bits) | :rounded(bits) => bits
    :out_of_range => none
  }
}

pub fn fits(bits: u64, width: Width) -> Bool {
  match width {
    1 => bits <= 0xff
    2 => bits <= 0xffff
    4 => bits <= 0xffff_ffff
    else => true
  }
}

pub inline fn load(bytes: [u8], at: Int, width: Width) -> u64 {
  match width {
    1 => u64(bytes[at])
    2 => u64(bytes.load_le16(at))
    4 => u64(bytes.load_le32(at))
    else => bytes.load_le64(at)
  }
}

pub inline fn store(edit bytes: [u8], at: Int, width: Width, bits: u64) {
  match width {
    1 => bytes[at] = u8(bits)
    2 => bytes.store_le16(at, u16(bits))
    4 => bytes.store_le32(at, u32(bits))
    else => bytes.store_le64(at, bits)
  }
}

// Converts the bits of one number type to those of another.
pub inline fn convert(bits: u64, from: Number, to: Number) -> Converted {
  claim if fits(bits, from.width) and result.bits() is some(converted) { fits(converted, to.width) }

  if from.family is :float {
    to.encode_float(from.decode_float(bits))
  } else {
    to.encode_int(from.decode_int(bits))
  }
}

pub inline fn Number.decode_int(self, bits: u64) -> i128 {
  require @family is not :float

  match self {
    :i8 => i128(i8.wrap(bits))
    :i16 => i128(i16.wrap(bits))
    :i32 => i128(i32.wrap(bits))
    :i64 => i128(Int.wrap(bits))
    else => i128(bits)
  }
}

pub inline fn Number.decode_float(self, bits: u64) -> F64 {
  require @family is :float

  if self is :f32 { F64(F32.from_bits(u32(bits))) } else { F64.from_bits(bits) }
}

pub inline fn Number.encode_int(self, value: i128) -> Converted {
  // An integer type takes every value in its range, unchanged, and no other.
  claim if @family is not :float {
    if is_in_range(self, value) {
      result is :exact(stored) and @decode_int(stored) == value
    } else {
      result is :out_of_range
    }
  }

  (is_held, bits) = match self {
    :u8 => (0 <= value <= 0xff, u64(u8.wrap(value)))
    :u16 => (0 <= value <= 0xffff, u64(u16.wrap(value)))
    :u32 => (0 <= value <= 0xffff_ffff, u64(u32.wrap(value)))
    :u64 => (0 <= value <= 0xffff_ffff_ffff_ffff, u64.wrap(value))
    :i8 => (-0x80 <= value <= 0x7f, u64(u8.wrap(value)))
    :i16 => (-0x8000 <= value <= 0x7fff, u64(u16.wrap(value)))
    :i32 => (-0x8000_0000 <= value <= 0x7fff_ffff, u64(u32.wrap(value)))
    :i64 => (Int.min_value() <= value <= Int.max_value(), u64.wrap(value))
    :f32 | :f64 => return @encode_int_as_float(value)
  }

  if is_held { :exact(bits) } else { :out_of_range }
}

fn Number.encode_int_as_float(self, value: i128) -> Converted {
  // Only `set` can give more than 64 bits, and it doesn't ask whether they were kept exactly.
  if not -(1 << 64) < value < 1 << 64 {
    return :rounded(if self is :f32 { u64(F32(value).bits()) } else { F64(value).bits() })
  }

  magnitude = u64(value.abs())
  sign = if value < 0 { -1.0 } else { 1.0 }
  (bits, precision) = if self is :f32 {
    (u64((F32(magnitude) * F32(sign)).bits()), 24)
  } else {
    ((F64(magnitude) * sign).bits(), 53)
  }

  is_exact = magnitude.bit_width() - magnitude.trailing_zeros() <= precision
  if is_exact { :exact(bits) } else { :rounded(bits) }
}

pub fn Number.encode_float(self, value: F64) -> Converted {
  if self is :f64 { return :exact(value.bits()) }
  if self is :f32 {
    narrow = F32(value)
    if F64(narrow) == value or value.is_nan() { return :exact(u64(narrow.bits())) }
    return if narrow.is_finite() { :rounded(u64(narrow.bits())) } else { :out_of_range }
  }

  nearest = value.round_half_even()
  whole = whole_to_int(nearest) else return :out_of_range
  :exact(bits) = @encode_int(whole) else return :out_of_range
  if nearest == value { :exact(bits) } else { :rounded(bits) }
}

// Returns none for a number that no integer field could hold.
fn whole_to_int(whole: F64) -> i128? {
  if whole.to_int() is some(small) { return i128(small) }

  // Only a u64 goes beyond an Int, and every float up there is even.
  half = try (whole / 2.0).to_int()
  i128(half) * 2
}

pub spec fn is_in_range(number: Number, value: Int) -> Bool {
  span = 1 << (8 * number.width)
  if number.family is :signed { -span <= 2 * value < span } else { 0 <= value < span }
}
