// What a migration's proofs rely on in a layout. Parsing ends by checking it, so that the parser
// and the builder need no proofs of their own.

part of schema

pub spec fn are_sound(shapes: [Shape], record_count: Int) -> Bool {
  0 <= record_count <= min(shapes.size, 1 << 32)
    and (every id in 0..record_count { shapes[id].kind is :record(_) })
    and every shape in shapes { is_sound(shape, shapes) }
}

// Heights fall on the way in, so no shape contains itself.
pub spec fn is_sound(shape: Shape, shapes: [Shape]) -> Bool {
  shape.size > 0 and shape.height <= syntax.max_nesting and match shape.kind {
    :number(number) => shape.size == number.width and shape.alignment == shape.size
    :bool => shape.size == 1 and shape.alignment == 1
    :enum(choices) => {
      shape.alignment == shape.size
        and 0 < choices.size <= 1 << 32
        and shape.size == choice_width(choices.size)
    }
    :link(link) => shape.size == 8 and shape.alignment == 8 and link.target < shapes.size
    :array(element, length) => {
      element < shapes.size
        and shapes[element].height < shape.height
        and shapes[element].alignment == shape.alignment
        and shape.size == shapes[element].size * length
    }
    :record(fields) => are_sound_fields(fields, shape, shapes)
  }
}

pub spec fn are_sound_fields(fields: [Field], record: Shape, shapes: [Shape]) -> Bool {
  fields.size > 0
    and fields[0].offset == 0
    and (every field in fields { is_inside(field, record, shapes) })
    and every j in 0..fields.size {
      every i in 0..j {
        fields[i].name != fields[j].name
          and fields[i].offset + shapes[fields[i].shape].size <= fields[j].offset
      }
    }
}

pub spec fn is_inside(field: Field, record: Shape, shapes: [Shape]) -> Bool {
  field.shape < shapes.size
    and shapes[field.shape].height < record.height
    and field.offset + shapes[field.shape].size <= record.size
    and numbers.fits(field.default_bits, shapes[field.shape].alignment)
}

fn check_shapes(shapes: [Shape], record_count: Size) -> Bool {
  claim if result { are_sound(shapes, record_count) }

  record_count <= min(shapes.size, 1 << 32)
    and shapes[..record_count].all(shape => shape.kind is :record(_))
    and shapes.all(shape => check_shape(shape, shapes))
}

fn check_shape(shape: Shape, shapes: [Shape]) -> Bool {
  claim if result { is_sound(shape, shapes) }

  if shape.height > syntax.max_nesting { return false }
  is_scalar = shape.size == shape.alignment
  match shape.kind {
    :number(number) => is_scalar and shape.size == number.width
    :bool => is_scalar and shape.size == 1
    :enum(choices) =>
      is_scalar and 0 < choices.size <= 1 << 32 and shape.size == choice_width(choices.size)
    :link(link) => is_scalar and shape.size == 8 and link.target < shapes.size
    :array(id, length) => {
      element = shapes.get(id) else return false
      element.height < shape.height
        and element.alignment == shape.alignment
        and shape.size > 0
        and element.size.checked_mul(length) == shape.size
    }
    :record(fields) => shape.size > 0 and check_fields(fields, shape, shapes)
  }
}

fn check_fields(fields: [Field], record: Shape, shapes: [Shape]) -> Bool {
  claim if result { are_sound_fields(fields, record, shapes) }

  var names = Set<Text>(), end = 0
  for at, field in fields {
    invariant every i in 0..at {
      is_inside(fields[i], record, shapes)
        and names.has(fields[i].name)
        and fields[i].offset + shapes[fields[i].shape].size <= end
    }

    invariant at == 0 or are_sound_fields(fields[..at], record, shapes)

    part = shapes.get(field.shape) else return false
    if field.offset < end or (at == 0 and field.offset > 0) or names.has(field.name) {
      return false
    }

    names.add(field.name)
    end = field.offset + part.size
    if end > record.size or part.height >= record.height { return false }
    if not numbers.fits(field.default_bits, part.alignment) { return false }
  }

  not fields.is_empty()
}

fn check_ids(shapes: [Shape], ids: Map<Text, ShapeId>) -> Bool {
  (every name, id in ids { id < shapes.size and shapes[id].name == name })
    and every id, shape in shapes { ids.get(shape.name) == id }
}
