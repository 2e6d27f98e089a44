// The main pass of a migration, which carries values into the new buffer and counts what's lost. A
// preview makes the same pass with the writes turned off, so it finds just what a commit would.
//
// Values of one shape are carried in batches. The plan is walked once for a whole batch, and each
// field is then a tight loop over it.
import ./buffer { Damage, Object }
import ./losses { Loss }
import ./numbers { Width }
import ./plan {
  Addition, ArrayChange, ChoiceChange, LinkChange, MappingId, NumberChange, RecordChange,
}
import ./refusal { Refusal }
import ./schema { ShapeId }
import ./survey { Destination, Survey }

// Small enough that a batch's old and new bytes stay in the cache from one field to the next.
const batch_size = 128

// A position in each buffer: the addresses of one value, or the offsets of one of its parts.
data Move { from: Size, to: Size }

inline fn Move.plus(self, other: Move) -> Move {
  Move { from: @from + other.from, to: @to + other.to }
}

const no_offset = Move { from: 0, to: 0 }

pub type Output {
  is_building: Bool,
  new_addresses: List<Size>,
  pub bytes: List<u8>,
  // How often each of the plan's risks has come true.
  pub readonly loss_counts: List<Int>,
}

pub fn dry_run(survey: Survey) -> Output fails Damage | Refusal {
  loss_counts = List.filled(survey.plan.risks.size, 0)
  var output = Output { is_building: false, new_addresses: [], bytes: [], loss_counts }
  output.carry_objects(survey)
  output
}

pub fn build(survey: Survey) -> Output fails Damage | Refusal {
  var output = Output {
    is_building: true,
    new_addresses: survey.new_addresses(),
    bytes: List.filled(survey.new_size, u8(0)),
    loss_counts: List.filled(survey.plan.risks.size, 0),
  }

  output.bytes.store_le64(0, survey.after.fingerprint)
  output.carry_objects(survey)
  output
}

// A dry run has no addresses, and can't be asked for one.
pub inline fn Output.address_of(self, destination: Destination) -> Size {
  @new_addresses[destination.ordinal] + destination.offset
}

fn Output.carry_objects(edit self, survey: Survey) fails Damage | Refusal {
  var batches = List.filled(survey.before.record_count, List<Move>())
  var to = buffer.fingerprint_size + buffer.header_size
  buffer.each_object(survey.before, survey.bytes, (_, object) => {
    if not object.is_live { return }
    edit batch = batches[object.record]
    batch.push(Move { from: object.address, to })
    to += survey.new_footprints[object.record]
    if batch.size == batch_size {
      @carry_records(survey, object.record, batch)
      batch.clear()
    }
  })

  for record, batch in batches {
    if not batch.is_empty() { @carry_records(survey, record, batch) }
  }
}

fn Output.carry_records(edit self, survey: Survey, old_record: ShapeId, batch: [Move])
    fails Damage | Refusal {
  match survey.plan.objects[old_record] {
    :lost(risk) => @loss_counts[risk] += batch.size
    :kept(id) => {
      if @is_building {
        record = survey.plan.mappings[id].new_shape
        for move in batch {
          buffer.write_header(edit @bytes, Object { address: move.to, record, is_live: true })
        }
      }

      @carry(survey, id, batch, no_offset)
    }
  }
}

// Carries the part at `offset` of each value in a batch, which is never empty.
fn Output.carry(edit self, survey: Survey, id: MappingId, batch: [Move], offset: Move)
    fails Damage | Refusal {
  mapping = survey.plan.mappings[id]
  if mapping.is_copy {
    return @copy_bytes(survey.bytes, batch, offset, mapping.old_size)
  }

  match mapping.change {
    :same_scalar => panic("an unchanged scalar is a copy")
    :number(change) => @carry_numbers(survey.bytes, change, batch, offset)
    :choices(change) => @carry_choices(survey.bytes, change, batch, offset)
    :link(change) => @carry_links(survey, mapping.old_shape, change, batch, offset)
    // allow(may-not-terminate): It follows a shape, which is at most 64 levels deep.
    :array(change) => @carry_arrays(survey, change, batch, offset)
    :record(change) => @carry_fields(survey, change, batch, offset)
  }
}

fn Output.copy_bytes(edit self, source: [u8], batch: [Move], offset: Move, size: Size) {
  if not @is_building { return }

  // With a constant size, a copy is one instruction and not a call.
  match size {
    1 => copy_each(source, edit @bytes, batch, offset, 1)
    2 => copy_each(source, edit @bytes, batch, offset, 2)
    4 => copy_each(source, edit @bytes, batch, offset, 4)
    8 => copy_each(source, edit @bytes, batch, offset, 8)
    else => copy_each(source, edit @bytes, batch, offset, size)
  }
}

inline fn copy_each(source: [u8], edit bytes: [u8], batch: [Move], offset: Move, size: Size) {
  for move in batch {
    Move { from, to } = move.plus(offset)
    bytes[to..to + size].copy_from(source[from..from + size])
  }
}

inline fn Output.store(edit self, at: Size, width: Width, bits: u64) {
  if @is_building { numbers.store(edit @bytes, at, width, bits) }
}

fn Output.carry_numbers(
  edit self,
  source: [u8],
  change: NumberChange,
  batch: [Move],
  offset: Move,
) {
  for move in batch {
    Move { from, to } = move.plus(offset)
    old_bits = numbers.load(source, from, change.old_type.width)
    converted = numbers.convert(old_bits, change.old_type, change.new_type)
    match converted {
      :exact(_) => {}
      :rounded(_) => @loss_counts[change.rounded] += 1
      :out_of_range => @loss_counts[change.out_of_range] += 1
    }

    @store(to, change.new_type.width, converted.bits() else change.default_bits)
  }
}

fn Output.carry_choices(edit self, source: [u8], change: ChoiceChange, batch: [Move], offset: Move)
    fails Damage {
  for move in batch {
    Move { from, to } = move.plus(offset)
    position = Int(numbers.load(source, from, change.old_width))
    choice = change.choices.get(position) else fail Damage { address: from, fault: :bad_choice }
    if choice.risk is some(risk) { @loss_counts[risk] += 1 }
    @store(to, change.new_width, choice.bits)
  }
}

// The new buffer starts as zeros, so a link that isn't written is empty.
fn Output.carry_links(
  edit self,
  survey: Survey,
  shape: ShapeId,
  change: LinkChange,
  batch: [Move],
  offset: Move,
) fails Damage | Refusal {
  @prefetch_targets(survey, batch, offset)
  for move in batch {
    Move { from, to } = move.plus(offset)
    address = survey.bytes.load_le64(from)
    if address == 0 {
      if change.new_link.is_required { fail Refusal.link_empty(survey.describe(from, shape)) }
      continue
    }

    target = survey.follow(address, change.old_target)
    if target is :moved(destination) and destination.shape == change.new_link.target {
      if @is_building { @bytes.store_le64(to, u64(@address_of(destination))) }
    } else if target is :invalid {
      fail Damage { address: from, fault: :bad_link }
    } else if change.new_link.is_required {
      link = survey.describe(from, shape)
      lost = survey.describe(Int(address), change.old_target)
      fail if target is :removed {
        Refusal.target_removed(link, lost)
      } else {
        Refusal.target_retyped(link, lost)
      }
    } else {
      @loss_counts[change.cleared] += 1
    }
  }
}

// Following a link can miss the cache in the directory, and then in its target's header and new
// address. Asking for a whole batch's first lets those misses overlap.
fn Output.prefetch_targets(self, survey: Survey, batch: [Move], offset: Move) {
  for move in batch {
    survey.prefetch(survey.bytes.load_le64(move.from + offset.from))
  }

  for move in batch {
    entry = survey.find(survey.bytes.load_le64(move.from + offset.from)) else continue
    survey.bytes.prefetch(entry.address - buffer.header_size)
    if @is_building { @new_addresses.prefetch(entry.ordinal) }
  }
}

fn Output.carry_arrays(edit self, survey: Survey, change: ArrayChange, batch: [Move], offset: Move)
    fails Damage | Refusal {
  @loss_counts[change.cut_off] += (change.old_length - change.kept_length) * batch.size
  if change.addition is some(addition) { @add(survey, addition, batch, offset) }

  element = survey.plan.mappings[change.element]
  if element.is_copy {
    return @copy_bytes(survey.bytes, batch, offset, change.kept_length * element.old_size)
  }

  // The elements of all the arrays are gathered into batches of their own.
  var elements = [no_offset; batch_size], count = 0
  for move in batch {
    for i in 0..change.kept_length {
      elements[count] = move.plus(Move { from: i * element.old_size, to: i * element.new_size })
      count += 1
      if count == batch_size {
        @carry(survey, change.element, elements, offset)
        count = 0
      }
    }
  }

  if count > 0 { @carry(survey, change.element, elements[..count], offset) }
}

fn Output.carry_fields(edit self, survey: Survey, change: RecordChange, batch: [Move], offset: Move)
    fails Damage | Refusal {
  for addition in change.additions { @add(survey, addition, batch, offset) }
  for field in change.fields {
    match field.fate {
      :lost(risk) => @loss_counts[risk] += batch.size
      :kept(id) => @carry(survey, id, batch, offset.plus(Move {
        from: field.old_offset,
        to: field.new_offset,
      }))
    }
  }
}

fn Output.add(edit self, survey: Survey, addition: Addition, batch: [Move], offset: Move)
    fails Refusal {
  if survey.after.path_to_required_link(addition.shape) is some(path) {
    fail Refusal.link_empty("the new {addition.subject}{path}")
  }

  shape = survey.after.shapes[addition.shape]
  if not @is_building or (addition.default_bits == 0 and not shape.has_defaults) { return }
  for move in batch {
    for i in 0..addition.count {
      at = move.to + offset.to + addition.offset + i * shape.size
      survey.after.write_defaults(edit @bytes, at, addition.shape, addition.default_bits)
    }
  }
}

// Lists the risks that came true.
pub fn Output.losses(self, survey: Survey) -> List<Loss> {
  var found = List<Loss>()
  for id, count in @loss_counts {
    risk = survey.plan.risks.key_at(id)
    if count > 0 {
      found.push(Loss { subject: risk.subject, cause: risk.cause, count })
    }
  }

  found
}
