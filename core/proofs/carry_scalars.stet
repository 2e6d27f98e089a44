// Why a batch of scalars, or of values that are just copied, has arrived.

part of carry

spec fn are_repaired(
  survey: Survey,
  bytes: [u8],
  batch: [Move],
  offset: Move,
  change: LinkChange,
) -> Bool {
  every move in batch {
    old_bits = bits_at(survey.bytes, move.from + offset.from, 8)
    new_bits = bits_at(bytes, move.to + offset.to, 8)
    survey.migration().is_repaired(change.old_target, old_bits, change.new_link, new_bits)
  }
}

spec fn are_converted(
  source: [u8],
  bytes: [u8],
  batch: [Move],
  offset: Move,
  change: NumberChange,
) -> Bool {
  every move in batch {
    old_bits = bits_at(source, move.from + offset.from, change.old_type.width)
    new_bits = bits_at(bytes, move.to + offset.to, change.new_type.width)
    rules.keeps_number(change.old_type, old_bits, change.new_type, new_bits)
  }
}

proof fn conversion_keeps(from: Number, bits: u64, to: Number, default_bits: u64) {
  require from != to, numbers.fits(bits, from.width)
  claim rules.keeps_number(
    from,
    bits,
    to,
    numbers.convert(bits, from, to).bits() else default_bits,
  ) by {
    cases from, to
  }
}

spec fn are_chosen(
  source: [u8],
  bytes: [u8],
  batch: [Move],
  offset: Move,
  change: ChoiceChange,
) -> Bool {
  every move in batch {
    position = bits_at(source, move.from + offset.from, change.old_width)
    change.choices.get(position)?.bits == bits_at(bytes, move.to + offset.to, change.new_width)
  }
}

proof fn scalars_arrive(
  survey: Survey,
  bytes: [u8],
  batch: [Move],
  offset: Move,
  mapping: Mapping,
) {
  require is_planned(survey, mapping)
  require match mapping.change {
    :link(change) => are_repaired(survey, bytes, batch, offset, change)
    :number(change) => are_converted(survey.bytes, bytes, batch, offset, change)
    :choices(change) => are_chosen(survey.bytes, bytes, batch, offset, change)
    :same_scalar | :array(_) | :record(_) => false
  }

  claim have_arrived(survey, bytes, batch, offset, mapping)
}

spec fn is_copied(source: [u8], bytes: [u8], from: Int, to: Int, size: Int) -> Bool {
  0 <= from
    and from + size <= source.size
    and 0 <= to
    and to + size <= bytes.size
    and every at in to..to + size { bytes[at] == source[at - to + from] }
}

spec fn are_copied(source: [u8], bytes: [u8], batch: [Move], offset: Move, size: Int) -> Bool {
  every move in batch {
    is_copied(source, bytes, move.from + offset.from, move.to + offset.to, size)
  }
}

proof fn copies_arrive(survey: Survey, bytes: [u8], batch: [Move], offset: Move, mapping: Mapping) {
  require is_planned(survey, mapping),
    mapping.is_copy,
    are_copied(survey.bytes, bytes, batch, offset, mapping.old_size)
  claim have_arrived(survey, bytes, batch, offset, mapping)

  prove every move in batch {
    has_arrived(survey.migration(), bytes, mapping, move.from + offset.from, move.to + offset.to)
  } by {
    copy_arrives(survey, bytes, mapping, move.from + offset.from, move.to + offset.to)
  }
}

proof fn copy_arrives(survey: Survey, bytes: [u8], mapping: Mapping, from: Int, to: Int) {
  require is_planned(survey, mapping),
    mapping.is_copy,
    is_copied(survey.bytes, bytes, from, to, mapping.old_size)
  decreases survey.schemas.before.shapes.get(mapping.old_shape)?.height else 0
  claim has_arrived(survey.migration(), bytes, mapping, from, to)

  if mapping.change is :array(change) {
    element = survey.plan.mappings[change.element]
    prove every i in 0..change.kept_length {
      has_arrived(
        survey.migration(),
        bytes,
        element,
        from + i * element.old_size,
        to + i * element.new_size,
      )
    } by {
      prove 0 <= i * element.old_size and (i + 1) * element.old_size <= mapping.old_size
      copy_arrives(survey, bytes, element, from + i * element.old_size, to + i * element.new_size)
    }

    array_arrives(survey, bytes, mapping, change, from, to)
  }

  if mapping.change is :record(change) {
    prove every i, field in change.fields { has_field(survey, bytes, field, from, to) } by {
      field_is_inside(survey, mapping, change, i)
      if field.fate is :kept(id) {
        copy_arrives(
          survey,
          bytes,
          survey.plan.mappings[id],
          from + field.old_offset,
          to + field.new_offset,
        )
      }
    }

    record_arrives(survey, bytes, mapping, change, from, to)
  }
}
