// Turns declarations into shapes, and lays each out as a C compiler would.

part of schema

type Builder {
  text: Str,
  shapes: List<Shape> = [],
  ids: Map<Text, ShapeId> = Map(),
  // Where each shape first appears in the text.
  positions: List<Size> = [],
  // The shapes whose layout has begun, whether or not it has ended.
  started: Set<ShapeId> = Set(),
}

fn Builder.error(self, at: Size, message: Str) -> ParseError { syntax.error_at(@text, at, message) }

fn Builder.intern(edit self, name: Str, take kind: Kind, at: Size) -> ShapeId {
  if @ids.get(name) is some(id) { return id }
  id = @shapes.size
  @ids[name] = id
  @shapes.push(Shape { name, kind })
  @positions.push(at)
  id
}

fn Builder.declare_all(edit self, declarations: [Declaration]) fails ParseError {
  for declaration in declarations {
    name = declaration.name
    if name.text is "bool" | "link" | "optional" or Number.from_name(name.text) is not none {
      fail @error(name.at, "{name.text} is a reserved name")
    }

    if @ids.has(name.text) { fail @error(name.at, "{name.text} is defined twice") }
    kind: Kind = match declaration.body {
      :record(_) => :record([])
      :enum(choices) => :enum(@distinct_names(choices))
    }

    _ = @intern(name.text, kind, name.at)
  }

  for number in Number.all { _ = @intern(number.name, :number(number), 0) }
  _ = @intern("bool", :bool, 0)
}

fn Builder.distinct_names(self, words: [Word]) -> Set<Text> fails ParseError {
  var names = Set<Text>()
  for word in words {
    if names.has(word.text) { fail @error(word.at, "{word.text} is listed twice") }
    names.add(word.text)
  }

  names
}

fn Builder.define_record(edit self, id: ShapeId, written: [syntax.Field]) fails ParseError {
  _ = @distinct_names(written.map(field => field.name))
  var fields = List<Field>()
  for field in written {
    shape = @resolve(field.type, field.name.at)
    default_bits = if field.default is some(word) { @read_default(shape, word) } else { 0 }
    fields.push(Field { name: field.name.text, shape, offset: 0, default_bits })
  }

  @shapes[id].kind = :record(fields)
}

fn Builder.resolve(edit self, type: syntax.Type, at: Size) -> ShapeId fails ParseError {
  match type {
    :named(word) => @ids.get(word.text) else fail @error(word.at, "{word.text} isn't defined")
    :array(inner, length) => {
      element = @resolve(inner, at)
      @intern("[{@shapes[element].name}; {length}]", :array(element, length), at)
    }
    :required_link(inner) | :optional_link(inner) => {
      link = Link { target: @resolve(inner, at), is_required: type is :required_link(_) }
      keyword = if link.is_required { "link" } else { "optional link" }
      @intern("{keyword} {@shapes[link.target].name}", :link(link), at)
    }
  }
}

fn Builder.read_default(self, id: ShapeId, word: Word) -> u64 fails ParseError {
  bits: u64? = match @shapes[id].kind {
    // allow(may-not-terminate): It follows a type that the parser kept to 64 levels.
    :array(element, _) => @read_default(element, word)
    :number(number) => read_number(number, word.text)
    :bool => ["false", "true"].find(word.text).map(position => u64(position))
    :enum(choices) => choices.position(word.text).map(position => u64(position))
    :link(_) | :record(_) => none
  }

  bits else fail @error(word.at, "{word.text} can't be the default for {@shapes[id].name}")
}

fn read_number(number: Number, text: Str) -> u64? {
  if number is :f32 { return u64((try text.to_f32()).bits()) }
  if number is :f64 { return (try text.to_float()).bits() }
  value = i128.parse(text) catch _ { return none }
  number.encode_int(value).bits()
}

// Works out a shape's layout, after that of each shape that it holds. `depth` counts the shapes
// that are waiting for this one, and itself.
fn Builder.lay_out(edit self, id: ShapeId, depth: Int) fails ParseError {
  if @shapes[id].height > 0 { return }
  at = @positions[id]
  name = copy @shapes[id].name
  if @started.has(id) { fail @error(at, "{name} contains itself, and needs a link") }
  if depth > syntax.max_nesting { fail @error(at, syntax.too_deep_message()) }

  @started.add(id)

  // allow(may-not-terminate): It fails once `depth` passes 64.
  for part in parts(@shapes[id].kind) { @lay_out(part, depth + 1) }
  shape = laid_out(@shapes[id], @shapes) else fail @error(at, "{name} takes over 2^48 bytes")
  if shape.height > syntax.max_nesting { fail @error(at, syntax.too_deep_message()) }
  @shapes[id] = shape
}

fn parts(kind: Kind) -> List<ShapeId> {
  match kind {
    :record(fields) => fields.map(field => field.shape)
    :array(element, _) => [element]
    :number(_) | :bool | :enum(_) | :link(_) => []
  }
}

// Returns none if the shape would be too large.
fn laid_out(shape: Shape, shapes: [Shape]) -> Shape? {
  match shape.kind {
    :number(number) => scalar(shape, number.width)
    :bool => scalar(shape, 1)
    :link(link) => Shape { ..scalar(shape, 8), has_required_link: link.is_required }
    :enum(choices) => scalar(shape, choice_width(choices.size))
    :array(id, length) => {
      element = shapes[id]
      Shape {
        ..shape,
        size: try ByteCount.of(try element.size.checked_mul(length)),
        alignment: element.alignment,
        height: element.height + 1,
        has_defaults: element.has_defaults,
        has_required_link: element.has_required_link,
      }
    }
    :record(fields) => laid_out_record(shape.name, fields, shapes)
  }
}

fn choice_width(choice_count: Size) -> Width {
  if choice_count <= 1 << 8 { 1 } else if choice_count <= 1 << 16 { 2 } else { 4 }
}

// A scalar's alignment is its width.
fn scalar(shape: Shape, width: Width) -> Shape {
  Shape { ..shape, size: width, alignment: width, height: 1 }
}

fn laid_out_record(name: Str, fields: [Field], shapes: [Shape]) -> Shape? {
  // No two fields share a byte, and each is aligned and lies inside the record.
  claim if result is some(shape) {
    shape.kind is :record(laid) and laid.size == fields.size and are_apart(laid, shapes, shape.size)
  }

  var record = Shape { name, kind: :record([]) }, placed = List<Field>()
  for at, field in fields {
    invariant placed.size == at and are_apart(placed, shapes, record.size)

    part = shapes[field.shape]
    offset = try ByteCount.of(record.size.round_up(part.alignment))
    placed.push(Field { ..field, offset })
    record.size = try ByteCount.of(offset + part.size)
    record.alignment = max(record.alignment, part.alignment)
    record.height = max(record.height, part.height + 1)
    record.has_defaults = record.has_defaults or part.has_defaults or field.default_bits != 0
    record.has_required_link = record.has_required_link or part.has_required_link
  }

  record.size = try ByteCount.of(record.size.round_up(record.alignment))
  record.kind = :record(placed)
  record
}

spec fn are_apart(fields: [Field], shapes: [Shape], record_size: Int) -> Bool {
  every i, field in fields {
    field.shape < shapes.size
      and field.offset % shapes[field.shape].alignment == 0
      and field.offset + shapes[field.shape].size <= record_size
      and every later in i + 1..fields.size {
        field.offset + shapes[field.shape].size <= fields[later].offset
      }
  }
}
