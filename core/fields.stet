// Finds the field that a note's path leads to. A record may have a note on each of very many
// fields, so searching its list for each would take too long.

import ./notes { Path }
import ./schema { Field, Schema, ShapeId }

// A field at any depth. Its offset is from the start of the outermost record.
pub data Slot { shape: ShapeId, offset: Size, default_bits: u64 }

pub fn Slot.new(field: Field) -> Slot {
  Slot { shape: field.shape, offset: field.offset, default_bits: field.default_bits }
}

// One of the fields of the record that's in this slot.
pub fn Slot.of(self, field: Field) -> Slot {
  Slot { ..Slot(field), offset: @offset + field.offset }
}

// The position of each field in each record, by name.
pub data FieldIndex { positions: List<Map<Text, Size>> = [] }

pub fn FieldIndex.new(schema: Schema) -> FieldIndex {
  FieldIndex {
    positions: schema.shapes.map(shape => {
      var positions = Map<Text, Size>()
      :record(fields) = shape.kind else return positions
      positions.reserve(fields.size)
      for at, field in fields { positions[field.name] = at }
      positions
    }),
  }
}

// A path only goes through records, and not through an array or a link.
pub fn FieldIndex.find(self, schema: Schema, record: ShapeId, path: Path) -> Slot? {
  var slot = Slot { shape: record, offset: 0, default_bits: 0 }
  for name in path {
    :record(fields) = schema.shapes[slot.shape].kind else return none
    slot = slot.of(fields[try @positions[slot.shape].get(name)])
  }

  slot
}
