fn layout(text: Str) -> Text {
  shape = Schema.parse(text).shapes[0]
  :record(fields) = shape.kind else panic("the text has a record")
  "{fields.map(field => field.offset)} in {shape.size}"
}

test layout {
  `record A { a: u8, b: u32, c: u8 }`                               => "[0, 4, 8] in 12"
  `record A { a: bool, b: [i16; 3], c: link A }`                    => "[0, 2, 8] in 16"
  `record A { a: u8, b: [B; 2], c: u8 } record B { x: f64, y: u8 }` => "[0, 8, 40] in 48"
  `enum E { x } record A { a: E, b: optional link [A; 9] }`         => "[0, 8] in 16"
}

fn depth_of(type: Str) -> Int {
  schema = Schema.parse("record A \{ x: {type} } record B \{ y: [u8; 2] }")
  schema.array_depth(schema.find(type) else panic("a field has that type"))
}

test depth_of {
  "u8"                => 0
  "[[u8; 2]; 3]"      => 2
  "[B; 3]"            => 1
  "[link [u8; 2]; 3]" => 1
}

test "an enumeration is as wide as its choices need" {
  (count, size) = each((256, 1), (257, 2), (65_536, 2), (65_537, 4))
  choices = List.filled_by(count, i => "c{i}").join(" ")
  expect Schema.parse("enum E \{ {choices} }").shapes[0].size == size
}

test "defaults reach into records and arrays" {
  schema = Schema.parse(`
    record A { lives: [i8; 2] = -1, parts: [B; 2], speed: f32 = 0.5 }
    record B { color: Color = green, is_lit: bool = true, wear: u8 }
    enum Color { red, blue, green }
    `)

  var bytes = List.filled(12, u8(0))
  schema.write_defaults(edit bytes, 0, 0, 0)
  expect bytes == [255, 255, 2, 1, 0, 2, 1, 0, 0, 0, 0, 0x3f]
}

fn default_of(type: Str, text: Str) -> u64 {
  :record(fields) =
    Schema.parse("record A \{ x: {type} = {text} }").shapes[0].kind else panic("A is a record")
  fields[0].default_bits
}

// As f64s, these are all exactly halfway between two f32s, though they aren't as they're written.
test "an f32's default is the nearest f32 to its text" {
  expect default_of("f32", "16777217.000000001") == u64(F32(16_777_218.0).bits())
  expect default_of("f32", "7.038531e-26") == 0x15ae_43fd
  expect default_of("f32", "340282356779733661637539395458142568447") == u64(F32.max_value().bits())
}

test "the fingerprint follows the meaning of the bytes, and ignores spacing and defaults" {
  original = Schema.parse(`record A { x: u8, y: E } enum E { p, q }`).fingerprint
  expect Schema.parse(`enum E{p q} record A{x:u8=3 y:E}`).fingerprint == original

  edited = each(
    `record A { x: i8, y: E } enum E { p, q }`,
    `record A { z: u8, y: E } enum E { p, q }`,
    `record A { x: u8, y: E } enum E { q, p }`,
    `record B { x: u8 } record A { x: u8, y: E } enum E { p, q }`,
  )

  expect Schema.parse(edited).fingerprint != original
}

type Slip = overlap | past_the_end | same_name | large_default | contains_itself | short_array

test "the check refuses a layout that a migration couldn't rely on" {
  schema = Schema.parse(`record A { x: u16, y: [u8; 2] }`)
  expect check_shapes(schema.shapes, 1)

  var shapes = copy schema.shapes
  :record(original) = schema.shapes[0].kind else panic("A is a record")
  var fields = copy original
  match each(Slip.all) {
    :overlap => fields[1].offset = 1
    :past_the_end => fields[1].offset = 3
    :same_name => fields[1].name = "x"
    :large_default => fields[1].default_bits = 256
    :contains_itself => fields = [Field { ..fields[0], shape: 0 }]
    :short_array => shapes[fields[1].shape].size = 1
  }

  shapes[0].kind = :record(fields)
  expect not check_shapes(shapes, 1)
}

fn field_notes(field: Str) -> Text {
  schema = Schema.parse("record A \{ {field}: B } record B \{ x: u8, was: C } record C \{ y: u8 }")
  schema.notes.fields[0].new_names.map((was, now) => "{was.join(".")}>{now.join(".")}").join(" ")
}

test field_notes {
  `b (was a)`                  => "a>b"
  `b (was m.n, x was k,)`      => "m.n>b k>b.x"
  `b (x was k was a)`          => "k>b.x a>b"
  `b (was was)`                => "was>b"
  `b (was was was)`            => "was>b.was"
  `b (was was.x, was.y was k)` => "was.x>b k>b.was.y"
}

test "notes change neither the layout nor the fingerprint" {
  plain = Schema.parse(`record A { x: u8, y: B } record B { z: E } enum E { p, q }`)
  noted = Schema.parse(`
    record A (was B) { x (was y): u8, y (z was x): B } record B { z: E } enum E { p (was q), q }
    `)

  expect noted.fingerprint == plain.fingerprint and noted.shapes == plain.shapes
}
