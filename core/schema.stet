// A checked set of definitions, with every type laid out as a C compiler would lay it out.

part soundness

import fnv
import scan { ParseError }
import ./notes { Notes, check_new_paths, read_notes }
import ./numbers { Number, Width }
import ./paths { Part }
import ./syntax { Declaration, Word }

// The most bytes that a List can hold, and so the most that a value or a whole buffer can take.
pub const max_bytes = 1 << 48

const path_separators = ascii_set(".[")

pub type ByteCount = Int where 0 <= it <= max_bytes

// A position in `Schema.shapes`.
pub type ShapeId = Size

pub data Field { name: Text, shape: ShapeId, offset: ByteCount, default_bits: u64 }
pub data Link { target: ShapeId, is_required: Bool }

pub type Kind =
  | number(Number)
  | bool
  | enum(Set<Text>)
  | link(Link)
  | array(ShapeId, Size)
  | record(List<Field>)

// A type, with its layout. Its name is how it's written, as in "[link Cell; 4]".
pub data Shape {
  name: Text,
  kind: Kind,
  size: ByteCount = 0,
  alignment: Width = 1,
  // How many levels of records and arrays it has, counting the scalar at the bottom.
  height: Size = 0,
  // Whether a field somewhere inside it has a default that isn't zero.
  has_defaults: Bool = false,
  has_required_link: Bool = false,
}

// Each type has one shape, so types are equal exactly when their ids are. The records come first,
// in the order of the text, which makes a record's id the number in its objects' headers.
pub type Schema {
  pub readonly shapes: List<Shape>,
  pub readonly record_count: Size,
  // Changes whenever the meaning of a buffer's bytes does.
  pub readonly fingerprint: u64,
  pub readonly notes: Notes,
  // Tells apart definitions that have one fingerprint, such as those before and after a swap.
  pub readonly notes_hash: u64,
  ids: Map<Text, ShapeId>,
}
  claim are_sound(@shapes, @record_count)
  claim every name, id in @ids { id < @shapes.size and @shapes[id].name == name }
  claim every id, shape in @shapes { @ids.get(shape.name) == id }

pub fn Schema.parse(text: Str) -> Schema fails ParseError {
  declarations = syntax.parse(text).sorted_by(declaration => declaration.body is :enum(_))
  var builder = Builder { text }
  builder.declare_all(declarations)
  for id, declaration in declarations {
    if declaration.body is :record(fields) { builder.define_record(id, fields) }
  }

  for id in 0..builder.shapes.size { builder.lay_out(id, 1) }
  record_count = declarations.count(declaration => declaration.body is :record(_))
  if not check_shapes(builder.shapes, record_count) or not check_ids(builder.shapes, builder.ids) {
    panic("the definitions were laid out soundly")
  }

  notes = read_notes(text, declarations)
  schema = Schema {
    record_count,
    fingerprint: fingerprint(builder.shapes),
    notes_hash: notes.hash(),
    notes,
    shapes: builder.shapes,
    ids: builder.ids,
  }

  check_new_paths(text, declarations, schema)
  schema
}

// They have the same types, defaults and notes. Only the order of the notes may differ.
pub spec fn are_same(a: Schema, b: Schema) -> Bool {
  a.notes == b.notes and a.shapes == b.shapes and every id, shape in a.shapes {
    if shape.kind is :enum(x) and b.shapes[id].kind is :enum(y) { x.keys() == y.keys() }
  }
}

// The hashes won't do for this, since they leave out the defaults, and could collide.
pub fn Schema.is_same_as(self, other: Schema) -> Bool {
  claim result == are_same(self, other)
  claim if identical(self, other) { result }

  @notes == other.notes
    and @shapes.size == other.shapes.size
    and every id, shape in @shapes { are_same_shapes(shape, other.shapes[id]) }
}

fn are_same_shapes(a: Shape, b: Shape) -> Bool {
  // `==` ignores the order of a Set.
  if a.kind is :enum(x) and b.kind is :enum(y) and not are_same_choices(x, y) { return false }
  a == b
}

// Whether they have the same order too. This runs for each field, so it copies nothing.
pub fn are_same_choices(a: Set<Text>, b: Set<Text>) -> Bool {
  claim result == (a.keys() == b.keys())

  a.size == b.size and every i in 0..a.size { a.key_at(i) == b.key_at(i) }
}

pub fn Schema.find(self, name: Str) -> ShapeId? { @ids.get(name) }

pub fn Schema.find_record(self, name: Str) -> ShapeId? {
  claim result == @shapes[..@record_count].find_where(shape => shape.name == name)

  id = try @find(name)
  if id < @record_count { id } else { none }
}

// Returns the offset and shape of the part of a value that a path such as "rows[2].color" names.
pub fn Schema.locate(self, start: ShapeId, path: Str) -> (Size, ShapeId)? {
  var input = scan.new(path), offset = 0, id = start
  while not input.is_at_end() {
    match @shapes[id].kind {
      :record(fields) => {
        if input.offset() > 0 and not input.eat(".") { return none }
        name = input.eat_until_one_of(path_separators)
        field = try fields.first_where(each => each.name == name)
        (offset, id) = (offset + field.offset, field.shape)
      }
      :array(element, length) => {
        if not input.eat("[") { return none }
        index = try input.eat_until(']').parse_digits(10)
        if index >= length or not input.eat("]") { return none }
        (offset, id) = (offset + index * @shapes[element].size, element)
      }
      :number(_) | :bool | :enum(_) | :link(_) => return none
    }
  }

  (offset, id)
}

// Whether a value has a part of the `wanted` shape at an offset. A record, its first field and that
// field's first element share an offset, but no type contains itself, so the shape tells them
// apart.
pub fn Schema.has_part(self, start: ShapeId, offset: Size, wanted: ShapeId) -> Bool {
  proved require start < @shapes.size
  claim never panics
  claim result == paths.has_part(self, start, Part { at: offset, shape: wanted })

  @descend(start, offset, wanted, (_, _) => {})
}

// The path to such a part, as in ".rows[2].color".
pub fn Schema.path_to(self, start: ShapeId, offset: Size, wanted: ShapeId) -> Text? {
  proved require start < @shapes.size
  claim never panics
  claim (result is not none) == paths.has_part(self, start, Part { at: offset, shape: wanted })

  var path = ""
  is_found = @descend(start, offset, wanted, (kind, index) => {
    if kind is :record(fields) { path.add(".{fields[index].name}") } else { path.add("[{index}]") }
  })

  if is_found { path } else { none }
}

// Calls `enter` with each record or array on the way, and the position of the part that's next.
fn Schema.descend(
  self,
  start: ShapeId,
  offset: Size,
  wanted: ShapeId,
  enter: fn(Kind, Int),
) -> Bool {
  proved require start < @shapes.size
  spec is_there = paths.has_part(self, start, Part { at: offset, shape: wanted })
  claim result == is_there

  var id = start, rest: Int = offset
  while id != wanted {
    invariant id < @shapes.size and 0 <= rest <= offset
    invariant is_there == paths.has_part(self, id, Part { at: rest, shape: wanted })

    spec goal = Part { at: rest, shape: wanted }
    kind = @shapes[id].kind
    match kind {
      :record(fields) => {
        index = fields.partition_point(field => field.offset <= rest) - 1
        proof paths.part_of_field(self, id, fields, index, goal)
        enter(kind, index)
        (id, rest) = (fields[index].shape, rest - fields[index].offset)
      }
      :array(element, length) => {
        stride = @shapes[element].size
        proof paths.part_of_element(self, id, element, length, goal)
        if rest / stride >= length { return false }
        enter(kind, rest / stride)
        (id, rest) = (element, rest % stride)
      }
      :number(_) | :bool | :enum(_) | :link(_) => return false
    }
  }

  rest == 0
}

// The path to a shape's first required link, if it has one.
pub fn Schema.path_to_required_link(self, id: ShapeId) -> Text? {
  proved require id < @shapes.size
  claim never panics

  if not @shapes[id].has_required_link { return none }
  var path = "", inner = id
  loop {
    decreases @shapes[inner].height

    match @shapes[inner].kind {
      :record(fields) => {
        field = try fields.first_where(each => @shapes[each.shape].has_required_link)
        path.add(".{field.name}")
        inner = field.shape
      }
      :array(element, _) => {
        path.add("[]")
        inner = element
      }
      :number(_) | :bool | :enum(_) | :link(_) => return path
    }
  }
}

// Gives a new value its defaults. Its bytes have to be zero. `default_bits` comes from the field
// that holds it, and is for a scalar, or for each scalar of an array.
pub fn Schema.write_defaults(self, edit bytes: [u8], at: Int, id: ShapeId, default_bits: u64) {
  proved require id < @shapes.size
  proved require numbers.fits(default_bits, @shapes[id].alignment)
  proved require 0 <= at and at + @shapes[id].size <= bytes.size
  claim never panics except ["deep recursion"]
  claim changes_between(old bytes, bytes, at, at + @shapes[id].size)

  shape = @shapes[id]
  if default_bits == 0 and not shape.has_defaults { return }

  match shape.kind {
    :record(fields) => for field in fields {
      // allow(may-not-terminate): It follows a shape, which is at most 64 levels deep.
      @write_defaults(edit bytes, at + field.offset, field.shape, field.default_bits)
    }
    :array(element, length) => {
      stride = @shapes[element].size
      for i in 0..length {
        @write_defaults(edit bytes, at + i * stride, element, default_bits)
      }
    }
    :number(_) | :bool | :enum(_) | :link(_) => {
      numbers.store(edit bytes, at, shape.alignment, default_bits)
    }
  }
}

pub spec fn changes_between(before: [u8], after: [u8], start: Int, end: Int) -> Bool {
  after.size == before.size
    and every at in 0..before.size { start <= at < end or after[at] == before[at] }
}

fn fingerprint(shapes: [Shape]) -> u64 {
  var outline = ""
  for shape in shapes {
    outline.add("\n{shape.name}:")
    if shape.kind is :enum(choices) { outline.add(choices.keys().join(",")) }
    if shape.kind is :record(fields) {
      for field in fields { outline.add("{field.name} {field.shape},") }
    }
  }

  fnv.hash_64(outline)
}

type Builder {
  text: Str,
  shapes: List<Shape> = [],
  ids: Map<Text, ShapeId> = Map(),
  // Where each shape first appears in the text.
  positions: List<Size> = [],
  // The shapes whose layout has begun, whether or not it has ended.
  started: Set<ShapeId> = Set(),
}

fn Builder.error(self, at: Size, message: Str) -> ParseError { syntax.error_at(@text, at, message) }

fn Builder.intern(edit self, name: Str, take kind: Kind, at: Size) -> ShapeId {
  if @ids.get(name) is some(id) { return id }
  id = @shapes.size
  @ids[name] = id
  @shapes.push(Shape { name, kind })
  @positions.push(at)
  id
}

fn Builder.declare_all(edit self, declarations: [Declaration]) fails ParseError {
  for declaration in declarations {
    name = declaration.name
    if name.text is "bool" | "link" | "optional" or Number.from_name(name.text) is not none {
      fail @error(name.at, "{name.text} is a reserved name")
    }

    if @ids.has(name.text) { fail @error(name.at, "{name.text} is defined twice") }
    kind: Kind = match declaration.body {
      :record(_) => :record([])
      :enum(choices) => :enum(@distinct_names(choices))
    }

    _ = @intern(name.text, kind, name.at)
  }

  for number in Number.all { _ = @intern(number.name, :number(number), 0) }
  _ = @intern("bool", :bool, 0)
}

fn Builder.distinct_names(self, words: [Word]) -> Set<Text> fails ParseError {
  var names = Set<Text>()
  for word in words {
    if names.has(word.text) { fail @error(word.at, "{word.text} is listed twice") }
    names.add(word.text)
  }

  names
}

fn Builder.define_record(edit self, id: ShapeId, written: [syntax.Field]) fails ParseError {
  _ = @distinct_names(written.map(field => field.name))
  var fields = List<Field>()
  for field in written {
    shape = @resolve(field.type, field.name.at)
    default_bits = if field.default is some(word) { @read_default(shape, word) } else { 0 }
    fields.push(Field { name: field.name.text, shape, offset: 0, default_bits })
  }

  @shapes[id].kind = :record(fields)
}

fn Builder.resolve(edit self, type: syntax.Type, at: Size) -> ShapeId fails ParseError {
  match type {
    :named(word) => @ids.get(word.text) else fail @error(word.at, "{word.text} isn't defined")
    :array(inner, length) => {
      element = @resolve(inner, at)
      @intern("[{@shapes[element].name}; {length}]", :array(element, length), at)
    }
    :required_link(inner) | :optional_link(inner) => {
      link = Link { target: @resolve(inner, at), is_required: type is :required_link(_) }
      keyword = if link.is_required { "link" } else { "optional link" }
      @intern("{keyword} {@shapes[link.target].name}", :link(link), at)
    }
  }
}

fn Builder.read_default(self, id: ShapeId, word: Word) -> u64 fails ParseError {
  bits: u64? = match @shapes[id].kind {
    // allow(may-not-terminate): It follows a type that the parser kept to 64 levels.
    :array(element, _) => @read_default(element, word)
    :number(number) => read_number(number, word.text)
    :bool => ["false", "true"].find(word.text).map(position => u64(position))
    :enum(choices) => choices.position(word.text).map(position => u64(position))
    :link(_) | :record(_) => none
  }

  bits else fail @error(word.at, "{word.text} can't be the default for {@shapes[id].name}")
}

fn read_number(number: Number, text: Str) -> u64? {
  if number is :f32 { return u64((try text.to_f32()).bits()) }
  if number is :f64 { return (try text.to_float()).bits() }
  value = i128.parse(text) catch _ { return none }
  number.encode_int(value).bits()
}

// Works out a shape's layout, after that of each shape that it holds. `depth` counts the shapes
// that are waiting for this one, and itself.
fn Builder.lay_out(edit self, id: ShapeId, depth: Int) fails ParseError {
  if @shapes[id].height > 0 { return }
  at = @positions[id]
  name = copy @shapes[id].name
  if @started.has(id) { fail @error(at, "{name} contains itself, and needs a link") }
  if depth > syntax.max_nesting { fail @error(at, syntax.too_deep_message()) }

  @started.add(id)

  // allow(may-not-terminate): It fails once `depth` passes 64.
  for part in parts(@shapes[id].kind) { @lay_out(part, depth + 1) }
  shape = laid_out(@shapes[id], @shapes) else fail @error(at, "{name} takes over 2^48 bytes")
  if shape.height > syntax.max_nesting { fail @error(at, syntax.too_deep_message()) }
  @shapes[id] = shape
}

fn parts(kind: Kind) -> List<ShapeId> {
  match kind {
    :record(fields) => fields.map(field => field.shape)
    :array(element, _) => [element]
    :number(_) | :bool | :enum(_) | :link(_) => []
  }
}

// Returns none if the shape would be too large.
fn laid_out(shape: Shape, shapes: [Shape]) -> Shape? {
  match shape.kind {
    :number(number) => scalar(shape, number.width)
    :bool => scalar(shape, 1)
    :link(link) => Shape { ..scalar(shape, 8), has_required_link: link.is_required }
    :enum(choices) => scalar(shape, choice_width(choices.size))
    :array(id, length) => {
      element = shapes[id]
      Shape {
        ..shape,
        size: try ByteCount.of(try element.size.checked_mul(length)),
        alignment: element.alignment,
        height: element.height + 1,
        has_defaults: element.has_defaults,
        has_required_link: element.has_required_link,
      }
    }
    :record(fields) => laid_out_record(shape.name, fields, shapes)
  }
}

fn choice_width(choice_count: Size) -> Width {
  if choice_count <= 1 << 8 { 1 } else if choice_count <= 1 << 16 { 2 } else { 4 }
}

// A scalar's alignment is its width.
fn scalar(shape: Shape, width: Width) -> Shape {
  Shape { ..shape, size: width, alignment: width, height: 1 }
}

fn laid_out_record(name: Str, fields: [Field], shapes: [Shape]) -> Shape? {
  // No two fields share a byte, and each is aligned and lies inside the record.
  claim if result is some(shape) {
    shape.kind is :record(laid) and laid.size == fields.size and are_apart(laid, shapes, shape.size)
  }

  var record = Shape { name, kind: :record([]) }, placed = List<Field>()
  for at, field in fields {
    invariant placed.size == at and are_apart(placed, shapes, record.size)

    part = shapes[field.shape]
    offset = try ByteCount.of(record.size.round_up(part.alignment))
    placed.push(Field { ..field, offset })
    record.size = try ByteCount.of(offset + part.size)
    record.alignment = max(record.alignment, part.alignment)
    record.height = max(record.height, part.height + 1)
    record.has_defaults = record.has_defaults or part.has_defaults or field.default_bits != 0
    record.has_required_link = record.has_required_link or part.has_required_link
  }

  record.size = try ByteCount.of(record.size.round_up(record.alignment))
  record.kind = :record(placed)
  record
}

spec fn are_apart(fields: [Field], shapes: [Shape], record_size: Int) -> Bool {
  every i, field in fields {
    field.shape < shapes.size
      and field.offset % shapes[field.shape].alignment == 0
      and field.offset + shapes[field.shape].size <= record_size
      and every later in i + 1..fields.size {
        field.offset + shapes[field.shape].size <= fields[later].offset
      }
  }
}
