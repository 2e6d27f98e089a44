// Finds the field that a note's path leads to. A record may have a note on each of very many
// fields, so searching its list for each would take too long.

import ./notes { Path }
import ./numbers
import ./paths { Part, field_at }
import ./schema { Field, Schema, Shape, ShapeId }

// A field at any depth. Its offset is from the start of the outermost record.
pub data Slot { shape: ShapeId, offset: Size, default_bits: u64 }

pub fn Slot.new(field: Field) -> Slot {
  Slot { shape: field.shape, offset: field.offset, default_bits: field.default_bits }
}

// One of the fields of the record that's in this slot.
pub fn Slot.of(self, field: Field) -> Slot {
  Slot { ..Slot(field), offset: @offset + field.offset }
}

pub spec fn Slot.part(self) -> Part { Part { at: @offset, shape: @shape } }

// Its default suits it, and it's within the first `size` bytes of the outermost record.
pub spec fn Slot.fits(self, schema: Schema, size: Int) -> Bool {
  shape = schema.shapes.get(@shape) else return false
  @offset + shape.size <= size and numbers.fits(@default_bits, shape.alignment)
}

pub spec fn Slot.is_at(self, schema: Schema, record: ShapeId, names: [Text]) -> Bool {
  names.size > 0
    and field_at(schema, record, names) == @part()
    and @fits(schema, schema.shapes.get(record)?.size else 0)
}

// The position of each field in each record, by name.
pub data FieldIndex { positions: List<Map<Text, Size>> = [] }

pub fn FieldIndex.new(schema: Schema) -> FieldIndex {
  claim result.is_for(schema)

  FieldIndex { positions: schema.shapes.map(field_positions) }
}

fn field_positions(shape: Shape) -> Map<Text, Size> {
  claim are_positions(result, shape)

  var positions = Map<Text, Size>()
  :record(fields) = shape.kind else return positions
  positions.reserve(fields.size)
  for at, field in fields { positions[field.name] = at }
  positions
}

pub spec fn FieldIndex.is_for(self, schema: Schema) -> Bool {
  @positions.size == schema.shapes.size
    and every id, shape in schema.shapes { are_positions(@positions[id], shape) }
}

spec fn are_positions(positions: Map<Text, Size>, shape: Shape) -> Bool {
  :record(fields) = shape.kind else return true
  (every name, at in positions { fields.get(at)?.name == name })
    and every field in fields { positions.has(field.name) }
}

// A path only goes through records, and not through an array or a link.
pub fn FieldIndex.find(self, schema: Schema, record: ShapeId, path: Path) -> Slot? {
  proved require @is_for(schema) and record < schema.shapes.size
  claim never panics
  claim if result is some(slot) {
    slot.is_at(schema, record, path)
  } else {
    path.size == 0 or field_at(schema, record, path) is none
  }

  if path.is_empty() { return none }
  var slot = Slot { shape: record, offset: 0, default_bits: 0 }
  for at, name in path {
    invariant field_at(schema, record, path[..at]) == slot.part()

    proof paths.names_split(schema, record, path, path[..at + 1])
    :record(fields) = schema.shapes[slot.shape].kind else return none
    slot = slot.of(fields[try @positions[slot.shape].get(name)])
  }

  slot
}
