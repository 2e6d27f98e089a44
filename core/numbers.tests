test "an integer is kept exactly when it's in its new type's range" {
  (number, low, high): (Number, i128, i128) = each(
    (:u8, 0, 255),
    (:u16, 0, 65_535),
    (:u32, 0, 4_294_967_295),
    (:u64, 0, 18_446_744_073_709_551_615),
    (:i8, -128, 127),
    (:i16, -32_768, 32_767),
    (:i32, -2_147_483_648, 2_147_483_647),
    (:i64, -9_223_372_036_854_775_808, 9_223_372_036_854_775_807),
  )

  for value in [low, high] {
    expect number.encode_int(value) is :exact(bits) and number.decode_int(bits) == value
  }

  expect number.encode_int(low - 1) == :out_of_range
  expect number.encode_int(high + 1) == :out_of_range
}

test convert {
  0xff, :i8, :i32                   => :exact(0xffff_ffff)
  0xff, :u8, :i32                   => :exact(0xff)
  0xff, :i8, :u64                   => :out_of_range
  0, :u8, :f32                      => :exact(0)
  0xfd, :i8, :f64                   => :exact(0xc008_0000_0000_0000)
  1 << 24, :u32, :f32               => :exact(0x4b80_0000)
  (1 << 24) + 1, :u32, :f32         => :rounded(0x4b80_0000)
  (1 << 53) + 1, :u64, :f64         => :rounded(0x4340_0000_0000_0000)
  (0.5).bits(), :f64, :f32          => :exact(0x3f00_0000)
  (0.1).bits(), :f64, :f32          => :rounded(0x3dcc_cccd)
  (1e300).bits(), :f64, :f32        => :out_of_range
  F64.infinity().bits(), :f64, :f32 => :exact(0x7f80_0000)
  0x3f00_0000, :f32, :f64           => :exact(0x3fe0_0000_0000_0000)
  (-7.0).bits(), :f64, :i8          => :exact(0xf9)
  (2.5).bits(), :f64, :u8           => :rounded(2)
  (255.5).bits(), :f64, :u8         => :out_of_range
  F64.nan().bits(), :f64, :i64      => :out_of_range
  (1e19).bits(), :f64, :u64         => :exact(10_000_000_000_000_000_000)
  (1e19).bits(), :f64, :i64         => :out_of_range
  (2e19).bits(), :f64, :u64         => :out_of_range
}

test "what's stored is loaded again, and its neighbors are left alone" (bits: u64) {
  width: Width = each(1, 2, 4, 8)
  kept = bits >> (64 - 8 * width)
  var bytes = List.filled(10, u8(7))
  store(edit bytes, 1, width, kept)
  expect load(bytes, 1, width) == kept and bytes[0] == 7 and bytes[1 + width] == 7
}
