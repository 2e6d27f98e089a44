// Walks through the fields and elements of a shape, to find one, name one or write their defaults.

part of schema

const path_separators = ascii_set(".[")

// Returns the offset and shape of the part of a value that a path such as "rows[2].color" names.
pub fn Schema.locate(self, start: ShapeId, path: Str) -> (Size, ShapeId)? {
  var input = scan.new(path), offset = 0, id = start
  while not input.is_at_end() {
    match @shapes[id].kind {
      :record(fields) => {
        if input.offset() > 0 and not input.eat(".") { return none }
        name = input.eat_until_one_of(path_separators)
        field = try fields.first_where(each => each.name == name)
        (offset, id) = (offset + field.offset, field.shape)
      }
      :array(element, length) => {
        if not input.eat("[") { return none }
        index = try input.eat_until(']').parse_digits(10)
        if index >= length or not input.eat("]") { return none }
        (offset, id) = (offset + index * @shapes[element].size, element)
      }
      :number(_) | :bool | :enum(_) | :link(_) => return none
    }
  }

  (offset, id)
}

// Whether a value has a part of the `wanted` shape at an offset. A record, its first field and that
// field's first element share an offset, but no type contains itself, so the shape tells them
// apart.
pub fn Schema.has_part(self, start: ShapeId, offset: Size, wanted: ShapeId) -> Bool {
  proved require start < @shapes.size
  claim never panics
  claim result == paths.has_part(self, start, Part { at: offset, shape: wanted })

  @descend(start, offset, wanted, (_, _) => {})
}

// The path to such a part, as in ".rows[2].color".
pub fn Schema.path_to(self, start: ShapeId, offset: Size, wanted: ShapeId) -> Text? {
  proved require start < @shapes.size
  claim never panics
  claim (result is not none) == paths.has_part(self, start, Part { at: offset, shape: wanted })

  var path = ""
  is_found = @descend(start, offset, wanted, (kind, index) => {
    if kind is :record(fields) { path.add(".{fields[index].name}") } else { path.add("[{index}]") }
  })

  if is_found { path } else { none }
}

// Calls `enter` with each record or array on the way, and the position of the part that's next.
fn Schema.descend(
  self,
  start: ShapeId,
  offset: Size,
  wanted: ShapeId,
  enter: fn(Kind, Int),
) -> Bool {
  proved require start < @shapes.size
  spec is_there = paths.has_part(self, start, Part { at: offset, shape: wanted })
  claim result == is_there

  var id = start, rest: Int = offset
  while id != wanted {
    invariant id < @shapes.size and 0 <= rest <= offset
    invariant is_there == paths.has_part(self, id, Part { at: rest, shape: wanted })

    spec goal = Part { at: rest, shape: wanted }
    kind = @shapes[id].kind
    match kind {
      :record(fields) => {
        index = fields.partition_point(field => field.offset <= rest) - 1
        proof paths.part_of_field(self, id, fields, index, goal)
        enter(kind, index)
        (id, rest) = (fields[index].shape, rest - fields[index].offset)
      }
      :array(element, length) => {
        stride = @shapes[element].size
        proof paths.part_of_element(self, id, element, length, goal)
        if rest / stride >= length { return false }
        enter(kind, rest / stride)
        (id, rest) = (element, rest % stride)
      }
      :number(_) | :bool | :enum(_) | :link(_) => return false
    }
  }

  rest == 0
}

// How many arrays lie directly inside each other, so 2 for a grid and 0 for what isn't an array.
pub fn Schema.array_depth(self, id: ShapeId) -> Size {
  proved require id < @shapes.size
  claim never panics
  claim result <= syntax.max_nesting

  var depth = 0, inner = id
  while @shapes[inner].kind is :array(element, _) {
    invariant inner < @shapes.size and 0 <= depth <= syntax.max_nesting - @shapes[inner].height
    decreases @shapes[inner].height

    (depth, inner) = (depth + 1, element)
  }

  depth
}

// The path to a shape's first required link, if it has one.
pub fn Schema.path_to_required_link(self, id: ShapeId) -> Text? {
  proved require id < @shapes.size
  claim never panics

  if not @shapes[id].has_required_link { return none }
  var path = "", inner = id
  loop {
    decreases @shapes[inner].height

    match @shapes[inner].kind {
      :record(fields) => {
        field = try fields.first_where(each => @shapes[each.shape].has_required_link)
        path.add(".{field.name}")
        inner = field.shape
      }
      :array(element, _) => {
        path.add("[]")
        inner = element
      }
      :number(_) | :bool | :enum(_) | :link(_) => return path
    }
  }
}

// Gives a new value its defaults. Its bytes have to be zero. `default_bits` comes from the field
// that holds it, and is for a scalar, or for each scalar of an array.
pub fn Schema.write_defaults(self, edit bytes: [u8], at: Int, id: ShapeId, default_bits: u64) {
  proved require id < @shapes.size
  proved require numbers.fits(default_bits, @shapes[id].alignment)
  proved require 0 <= at and at + @shapes[id].size <= bytes.size
  claim never panics except ["deep recursion"]
  claim changes_between(old bytes, bytes, at, at + @shapes[id].size)

  shape = @shapes[id]
  if default_bits == 0 and not shape.has_defaults { return }

  match shape.kind {
    :record(fields) => for field in fields {
      // allow(may-not-terminate): It follows a shape, which is at most 64 levels deep.
      @write_defaults(edit bytes, at + field.offset, field.shape, field.default_bits)
    }
    :array(element, length) => {
      stride = @shapes[element].size
      for i in 0..length {
        @write_defaults(edit bytes, at + i * stride, element, default_bits)
      }
    }
    :number(_) | :bool | :enum(_) | :link(_) => {
      numbers.store(edit bytes, at, shape.alignment, default_bits)
    }
  }
}

pub spec fn changes_between(before: [u8], after: [u8], start: Int, end: Int) -> Bool {
  after.size == before.size
    and every at in 0..before.size { start <= at < end or after[at] == before[at] }
}
