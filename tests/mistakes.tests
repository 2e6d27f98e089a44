// The mistakes that definitions can have, and how each is reported.
import reloading { Definitions }

// The column and the message of the first one.
fn mistake(text: Str) -> Text {
  _ = Definitions.parse(text) catch e { return "{e.column}: {e.message}" }
  "none"
}

test mistake {
  // In the syntax.
  ""                                         => "none"
  `struct A { x: u8 }`                       => "1: expected `record` or `enum`"
  `record A { }`                             => "12: expected a name"
  `enum A { 1st }`                           => "10: expected a name"
  `record A { x: u8`                         => "17: expected a name"
  `record A { x: [u8; 0] }`                  => "20: expected a length from 1 to 2^48"
  `record A { x: optional u8 }`              => "24: expected `link`"
  `record A { x: u8 = }`                     => "20: expected a default value"

  // In the names, types and defaults.
  `record A { x: B }`                        => "15: B isn't defined"
  `record A { x: u8 } enum A { y }`          => "25: A is defined twice"
  `record A { x: u8, x: u8 }`                => "19: x is listed twice"
  `enum A { x, x }`                          => "13: x is listed twice"
  `record u8 { x: i8 }`                      => "8: u8 is a reserved name"
  `record A { x: [B; 1] } record B { y: A }` => "8: A contains itself, and needs a link"
  `record A { x: u8 = 256 }`                 => "20: 256 can't be the default for u8"
  `record A { x: u8 = 1.5 }`                 => "20: 1.5 can't be the default for u8"
  `record A { x: link A = 8 }`               => "24: 8 can't be the default for link A"
  `record A { x: E = z } enum E { y }`       => "19: z can't be the default for E"
  `record A { x: [u64; 99999999999999] }`    => "12: [u64; 99999999999999] takes over 2^48 bytes"

  // In the notes.
  `record B (was A) { n: u8 } record C (was A) { n: u8 }` => "42: A is in two notes"
  `record C (was A, B) { n: u8 }`            => "18: C has two notes"
  `enum E { a (was x), b (was x) }`          => "28: x is in two notes"
  `enum E { a (was x.y) }`                   => "18: expected a name"
  `record A { a (was x): u8, b (was x): u8 }` => "34: x is in two notes"
  `record A { a (was x, was y): u8 }`        => "26: a has two notes"
  `record P { x: u8 } record A { p (x was m, x was n): P }` => "49: p.x has two notes"
  `record P { x: u8 } record A { p (q was x): P }` => "34: p.q isn't a field"
  `record P { x: u8 } record A { p (x was n): [P; 2] }` => "34: p.x isn't a field"
  `record P { x: u8 } record A { p (x was n): link P }` => "34: p.x isn't a field"
  `record A { a (was b[0]): u8 }`            => "20: a note's path can't have an index"
  `record A { a (b[0] was c): u8 }`          => "16: a note's path can't have an index"
  `record A { a (was x, y): u8 }`            => "23: expected `was`"
  `record A { a (): u8 }`                    => "15: expected a name"
  `record B (A) { n: u8 }`                   => "11: expected `was`"
  `record B (was) { n: u8 }`                 => "14: expected a name"
  `enum F (was E) { a }`                     => "8: an enumeration's name takes no note"
}

test "deep nesting is refused before it can overflow the stack" {
  expect mistake("record A \{ x: " + "[".repeat(100_000)).ends_with("nested more than 64 deep")
}

test "a long chain of records is refused, whichever end comes first" {
  var lines = List.filled_by(5000, i => "record R{i} \{ x: R{i + 1} }")
  lines.push(`record R5000 { x: u8 }`)
  if each(false, true) { lines.reverse() }
  expect mistake(lines.join("\n")).ends_with("nested more than 64 deep")
}

test "whichever length is refused, the limit that's named is the largest that's accepted" {
  length = each("0", "many", "{(1 << 48) + 1}", "{(1 << 56) + 1}", "9".repeat(30))
  message = mistake("record A \{ a: [u8; {length}] }")
  limit = 1 << (message.cut('^').1?.first_bytes(2).to_int() else panic("it names a power of two"))
  expect mistake("record A \{ a: [u8; {limit}] }") == "none"
  expect mistake("record A \{ a: [u8; {limit + 1}] }") != "none"
}
