// A checked set of definitions, with every type laid out as a C compiler would lay it out.

part layout, soundness, walking

import fnv
import scan { ParseError }
import ./notes { Notes, check_new_paths, read_notes }
import ./numbers { Number, Width }
import ./paths { Part }
import ./syntax { Declaration, Word }

// The most bytes that a List can hold, and so the most that a value or a whole buffer can take.
pub const max_bytes = 1 << 48

pub type ByteCount = Int where 0 <= it <= max_bytes

// A position in `Schema.shapes`.
pub type ShapeId = Size

pub data Field { name: Text, shape: ShapeId, offset: ByteCount, default_bits: u64 }
pub data Link { target: ShapeId, is_required: Bool }

pub type Kind =
  | number(Number)
  | bool
  | enum(Set<Text>)
  | link(Link)
  | array(ShapeId, Size)
  | record(List<Field>)

// A type, with its layout. Its name is how it's written, as in "[link Cell; 4]".
pub data Shape {
  name: Text,
  kind: Kind,
  size: ByteCount = 0,
  alignment: Width = 1,
  // How many levels of records and arrays it has, counting the scalar at the bottom.
  height: Size = 0,
  // Whether a field somewhere inside it has a default that isn't zero.
  has_defaults: Bool = false,
  has_required_link: Bool = false,
}

// Each type has one shape, so types are equal exactly when their ids are. The records come first,
// in the order of the text, which makes a record's id the number in its objects' headers.
pub type Schema {
  pub readonly shapes: List<Shape>,
  pub readonly record_count: Size,
  // Changes whenever the meaning of a buffer's bytes does.
  pub readonly fingerprint: u64,
  pub readonly notes: Notes,
  // Tells apart definitions that have one fingerprint, such as those before and after a swap.
  pub readonly notes_hash: u64,
  ids: Map<Text, ShapeId>,
}
  claim are_sound(@shapes, @record_count)
  claim every name, id in @ids { id < @shapes.size and @shapes[id].name == name }
  claim every id, shape in @shapes { @ids.get(shape.name) == id }

pub fn Schema.parse(text: Str) -> Schema fails ParseError {
  declarations = syntax.parse(text).sorted_by(declaration => declaration.body is :enum(_))
  var builder = Builder { text }
  builder.declare_all(declarations)
  for id, declaration in declarations {
    if declaration.body is :record(fields) { builder.define_record(id, fields) }
  }

  for id in 0..builder.shapes.size { builder.lay_out(id, 1) }
  record_count = declarations.count(declaration => declaration.body is :record(_))
  if not check_shapes(builder.shapes, record_count) or not check_ids(builder.shapes, builder.ids) {
    panic("the definitions were laid out soundly")
  }

  notes = read_notes(text, declarations)
  schema = Schema {
    record_count,
    fingerprint: fingerprint(builder.shapes),
    notes_hash: notes.hash(),
    notes,
    shapes: builder.shapes,
    ids: builder.ids,
  }

  check_new_paths(text, declarations, schema)
  schema
}

// They have the same types, defaults and notes. Only the order of the notes may differ.
pub spec fn are_same(a: Schema, b: Schema) -> Bool {
  a.notes == b.notes and a.shapes == b.shapes and every id, shape in a.shapes {
    if shape.kind is :enum(x) and b.shapes[id].kind is :enum(y) { x.keys() == y.keys() }
  }
}

// The hashes won't do for this, since they leave out the defaults, and could collide.
pub fn Schema.is_same_as(self, other: Schema) -> Bool {
  claim result == are_same(self, other)
  claim if identical(self, other) { result }

  @notes == other.notes
    and @shapes.size == other.shapes.size
    and every id, shape in @shapes { are_same_shapes(shape, other.shapes[id]) }
}

fn are_same_shapes(a: Shape, b: Shape) -> Bool {
  // `==` ignores the order of a Set.
  if a.kind is :enum(x) and b.kind is :enum(y) and not are_same_choices(x, y) { return false }
  a == b
}

// Whether they have the same order too. This runs for each field, so it copies nothing.
pub fn are_same_choices(a: Set<Text>, b: Set<Text>) -> Bool {
  claim result == (a.keys() == b.keys())

  a.size == b.size and every i in 0..a.size { a.key_at(i) == b.key_at(i) }
}

pub fn Schema.find(self, name: Str) -> ShapeId? { @ids.get(name) }

pub fn Schema.find_record(self, name: Str) -> ShapeId? {
  claim result == @shapes[..@record_count].find_where(shape => shape.name == name)

  id = try @find(name)
  if id < @record_count { id } else { none }
}

fn fingerprint(shapes: [Shape]) -> u64 {
  var outline = ""
  for shape in shapes {
    outline.add("\n{shape.name}:")
    if shape.kind is :enum(choices) { outline.add(choices.keys().join(",")) }
    if shape.kind is :record(fields) {
      for field in fields { outline.add("{field.name} {field.shape},") }
    }
  }

  fnv.hash_64(outline)
}
