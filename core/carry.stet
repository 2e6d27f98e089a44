// The main pass of a migration, which carries values into the new buffer and counts what's lost. A
// preview makes the same pass with the writes turned off, so it finds just what a commit would.
//
// Values of one shape are carried in batches. The plan is walked once for a whole batch, and each
// field is then a tight loop over it.

part proofs/carry, proofs/carry_arrays, proofs/carry_objects, proofs/carry_records
part proofs/carry_scalars

import ./buffer { Damage, Object }
import ./counts
import ./losses { Loss }
import ./numbers { Number, Width }
import ./paths { Part, Step, part_at }
import ./plan {
  Addition, ArrayChange, ChoiceChange, LinkChange, Mapping, MappingId, NumberChange, RecordChange,
  RiskId,
}
import ./refusal { Refusal }
import ./routes
import ./rules { Migration, Name, bits_at }
import ./schema { ShapeId }
import ./survey { Destination, Survey, is_counted }

// Small enough that a batch's old and new bytes stay in the cache from one field to the next.
pub const batch_size = 128

// A position in each buffer: the addresses of one value, or the offsets of one of its parts.
data Move { from: Size, to: Size }

inline fn Move.plus(self, other: Move) -> Move {
  Move { from: @from + other.from, to: @to + other.to }
}

const no_offset = Move { from: 0, to: 0 }

pub type Output {
  pub readonly is_building: Bool,
  new_addresses: List<Size>,
  pub bytes: List<u8>,
  // How often each of the plan's risks has come true.
  pub readonly loss_counts: List<Int>,
}

pub fn dry_run(survey: Survey) -> Output fails Damage | Refusal {
  claim if succeeds { result.is_for(survey) }

  loss_counts = List.filled(survey.plan.risks.size, 0)
  var output = Output { is_building: false, new_addresses: [], bytes: [], loss_counts }
  output.carry_objects(survey)
  output
}

pub fn build(survey: Survey) -> Output fails Damage | Refusal {
  claim if succeeds { result.is_building and result.is_for(survey) }
  claim if succeeds { survey.migration().is_done(result.bytes) }

  var output = Output {
    is_building: true,
    new_addresses: survey.new_addresses(),
    bytes: List.filled(survey.new_size, u8(0)),
    loss_counts: List.filled(survey.plan.risks.size, 0),
  }

  output.bytes.store_le64(0, survey.schemas.after.fingerprint)
  output.carry_objects(survey)
  prove every name: Name { survey.migration().has_object(output.bytes, name.object) } by {
    if name.object >= 0 { is_counted(survey, name.object) }
  }

  output
}

// A dry run has no addresses, and can't be asked for one.
pub inline fn Output.address_of(self, destination: Destination) -> Size {
  @new_addresses[destination.ordinal] + destination.offset
}

fn Output.carry_objects(edit self, survey: Survey) fails Damage | Refusal {
  proved require @is_for(survey)
  claim never panics except ["deep recursion", counts.overflow]
  claim if succeeds and @is_building {
    every object in 0..survey.object_count() { survey.migration().has_object(@bytes, object) }
  }

  var batches = List.filled(survey.schemas.before.record_count, List<Move>())

  // The survey has checked the headers.
  var from = buffer.fingerprint_size + buffer.header_size, to = from
  for ordinal in 0..survey.object_count() {
    invariant from == buffer.address_of(survey.schemas.before, survey.bytes, ordinal)
    invariant @is_for(survey) and to == survey.migration().new_address(ordinal)
    invariant are_waiting(survey, ordinal, batches)
    invariant if @is_building { are_done_or_waiting(survey, ordinal, batches, @bytes) }

    proof is_counted(survey, ordinal)
    proof rules.new_objects_are_apart(survey.migration(), ordinal, survey.object_count())
    object = buffer.read_header(survey.bytes, from)
    from += buffer.footprint(survey.schemas.before.shapes[object.record])
    if not object.is_live { continue }

    edit batch = batches[object.record]
    move = Move { from: object.address, to }
    proof joins_batch(survey, ordinal, object.record, batch, move)
    batch.push(move)
    to += survey.new_footprints[object.record]
    if batch.size == batch_size {
      @carry_records(survey, object.record, batch)
      batch.clear()
    }
  }

  for record, batch in batches {
    invariant @is_for(survey)
    invariant if @is_building {
      every object in 0..survey.object_count() {
        is_done_or_waiting(survey, object, batches, record, @bytes)
      }
    }

    if not batch.is_empty() { @carry_records(survey, record, batch) }
  }
}

fn Output.carry_records(edit self, survey: Survey, old_record: ShapeId, batch: [Move])
    fails Damage | Refusal {
  spec migration = survey.migration()
  proved require @is_for(survey) and batch.size > 0
  proved require is_object_batch(survey, survey.object_count(), old_record, batch)
  claim never panics except ["deep recursion", counts.overflow]
  claim if succeeds and @is_building {
    every object in 0..survey.object_count() {
      if migration.has_object(old @bytes, object) or is_in(survey, batch, object) {
        migration.has_object(@bytes, object)
      }
    }
  }

  spec unwritten = @bytes
  match survey.plan.objects[old_record] {
    :lost(risk) => @count(risk, batch.size)
    :kept(id) => {
      spec mapping = survey.plan.mappings[id]
      proof objects_make_a_batch(survey, old_record, batch, mapping)
      if @is_building {
        record = survey.plan.mappings[id].new_shape
        for at, move in batch {
          invariant changes_only(unwritten, @bytes, batch, -8, 8)
            and have_headers(@bytes, batch[..at], record)

          buffer.write_header(edit @bytes, Object { address: move.to, record, is_live: true })
        }
      }

      spec headed = @bytes
      @carry(survey, id, batch, no_offset)
      proof if @is_building {
        objects_arrive(survey, old_record, batch, mapping, unwritten, headed, @bytes)
      }
    }
  }
}

// Carries the part at `offset` of each value in a batch, which is never empty.
fn Output.carry(edit self, survey: Survey, id: MappingId, batch: [Move], offset: Move)
    fails Damage | Refusal {
  proved require @is_for(survey) and id < survey.plan.mappings.size
  proved require is_batch(survey, batch, offset, survey.plan.mappings[id])
  claim never panics except ["deep recursion", counts.overflow]
  claim if succeeds and @is_building {
    has_carried(survey, old @bytes, @bytes, batch, offset, survey.plan.mappings[id])
  }

  mapping = survey.plan.mappings[id]
  if mapping.is_copy {
    @copy_bytes(survey.bytes, batch, offset, mapping.old_size)
    prove if @is_building { have_arrived(survey, @bytes, batch, offset, mapping) } by {
      copies_arrive(survey, @bytes, batch, offset, mapping)
    }

    return
  }

  match mapping.change {
    :same_scalar => panic("an unchanged scalar is a copy")
    :number(change) => @carry_numbers(survey.bytes, change, batch, offset)
    :choices(change) => @carry_choices(survey.bytes, change, batch, offset)
    :link(change) => @carry_links(survey, mapping.old_shape, change, batch, offset)
    // allow(may-not-terminate): It follows a shape, which is at most 64 levels deep.
    :array(change) => return @carry_arrays(survey, change, batch, offset, proof_only(mapping))
    :record(change) => return @carry_fields(survey, change, batch, offset, proof_only(mapping))
  }

  proof if @is_building { scalars_arrive(survey, @bytes, batch, offset, mapping) }
}

fn Output.copy_bytes(edit self, source: [u8], batch: [Move], offset: Move, size: Size) {
  proved require are_apart(batch, size)
  proved require @has_room(source, batch, offset, size, size)
  claim never panics
  claim changes_only(old @bytes, @bytes, batch, offset.to, size)
  claim if @is_building { are_copied(source, @bytes, batch, offset, size) }

  if not @is_building { return }

  // With a constant size, a copy is one instruction and not a call.
  match size {
    1 => copy_each(source, edit @bytes, batch, offset, 1)
    2 => copy_each(source, edit @bytes, batch, offset, 2)
    4 => copy_each(source, edit @bytes, batch, offset, 4)
    8 => copy_each(source, edit @bytes, batch, offset, 8)
    else => copy_each(source, edit @bytes, batch, offset, size)
  }
}

inline fn copy_each(source: [u8], edit bytes: [u8], batch: [Move], offset: Move, size: Size) {
  proved require are_apart(batch, size)
  proved require are_inside(batch, offset, source.size - size, bytes.size - size)
  claim never panics
  claim changes_only(old bytes, bytes, batch, offset.to, size)
  claim are_copied(source, bytes, batch, offset, size)

  for move in batch {
    Move { from, to } = move.plus(offset)
    bytes[to..to + size].copy_from(source[from..from + size])
  }
}

inline fn Output.count(edit self, risk: RiskId, more: Int) {
  @loss_counts[risk] = counts.add(@loss_counts[risk], more)
}

inline fn Output.store(edit self, at: Size, width: Width, bits: u64) {
  if @is_building { numbers.store(edit @bytes, at, width, bits) }
}

fn Output.carry_numbers(
  edit self,
  source: [u8],
  change: NumberChange,
  batch: [Move],
  offset: Move,
) {
  proved require @has_room(source, batch, offset, change.old_type.width, change.new_type.width)
  proved require are_apart(batch, change.new_type.width) and change.old_type != change.new_type
  proved require numbers.fits(change.default_bits, change.new_type.width)
  proved require max(change.rounded, change.out_of_range) < @loss_counts.size
  claim never panics except [counts.overflow]
  claim changes_only(old @bytes, @bytes, batch, offset.to, change.new_type.width)
  claim if @is_building { are_converted(source, @bytes, batch, offset, change) }

  for at, move in batch {
    invariant if @is_building { are_converted(source, @bytes, batch[..at], offset, change) }

    Move { from, to } = move.plus(offset)
    old_bits = numbers.load(source, from, change.old_type.width)
    converted = numbers.convert(old_bits, change.old_type, change.new_type)
    prove rules.keeps_number(
      change.old_type,
      old_bits,
      change.new_type,
      converted.bits() else change.default_bits,
    ) by {
      conversion_keeps(change.old_type, old_bits, change.new_type, change.default_bits)
    }

    match converted {
      :exact(_) => {}
      :rounded(_) => @count(change.rounded, 1)
      :out_of_range => @count(change.out_of_range, 1)
    }

    @store(to, change.new_type.width, converted.bits() else change.default_bits)
  }
}

fn Output.carry_choices(edit self, source: [u8], change: ChoiceChange, batch: [Move], offset: Move)
    fails Damage {
  proved require @has_room(source, batch, offset, change.old_width, change.new_width)
  proved require are_apart(batch, change.new_width)
    and plan.are_usable_choices(change, @loss_counts.size)
  claim never panics except [counts.overflow]
  claim changes_only(old @bytes, @bytes, batch, offset.to, change.new_width)
  claim if succeeds and @is_building { are_chosen(source, @bytes, batch, offset, change) }

  for at, move in batch {
    invariant if @is_building { are_chosen(source, @bytes, batch[..at], offset, change) }

    Move { from, to } = move.plus(offset)
    position = Int(numbers.load(source, from, change.old_width))
    choice = change.choices.get(position) else fail Damage { address: from, fault: :bad_choice }
    if choice.risk is some(risk) { @count(risk, 1) }
    @store(to, change.new_width, choice.bits)
  }
}

fn Output.carry_links(
  edit self,
  survey: Survey,
  shape: ShapeId,
  change: LinkChange,
  batch: [Move],
  offset: Move,
) fails Damage | Refusal {
  proved require @is_for(survey)
    and are_apart(batch, 8)
    and are_values(survey, batch, offset, shape)
  proved require @has_room(survey.bytes, batch, offset, 8, 8) and change.cleared < @loss_counts.size
  claim never panics except [counts.overflow]
  claim changes_only(old @bytes, @bytes, batch, offset.to, 8)
  claim if succeeds and @is_building { are_repaired(survey, @bytes, batch, offset, change) }

  @prefetch_targets(survey, batch, offset)
  for at, move in batch {
    invariant if @is_building { are_repaired(survey, @bytes, batch[..at], offset, change) }

    Move { from, to } = move.plus(offset)
    @store(to, 8, @repaired(survey, shape, change, from))
  }
}

// Returns what the link at `from` holds in the new buffer, or 0 in a dry run.
inline fn Output.repaired(
  edit self,
  survey: Survey,
  shape: ShapeId,
  change: LinkChange,
  from: Size,
) -> u64 fails Damage | Refusal {
  proved require @is_for(survey) and survey.migration().has_old(Part { at: from, shape })
  proved require from + 8 <= survey.bytes.size and change.cleared < @loss_counts.size
  claim never panics except [counts.overflow]
  claim if succeeds and @is_building {
    survey.migration()
      .is_repaired(change.old_target, bits_at(survey.bytes, from, 8), change.new_link, result)
  }

  address = survey.bytes.load_le64(from)
  if address == 0 {
    if change.new_link.is_required { fail Refusal.link_empty(survey.describe(from, shape)) }
    return 0
  }

  target = survey.follow(address, change.old_target)
  if target is :moved(destination) and destination.shape == change.new_link.target {
    return if @is_building { u64(@address_of(destination)) } else { 0 }
  }

  if target is :invalid { fail Damage { address: from, fault: :bad_link } }
  if change.new_link.is_required {
    link = survey.describe(from, shape)
    lost = survey.describe(Int(address), change.old_target)
    fail if target is :removed {
      Refusal.target_removed(link, lost)
    } else if target is :freed {
      Refusal.target_freed(link, lost)
    } else {
      Refusal.target_retyped(link, lost)
    }
  }

  @count(change.cleared, 1)
  0
}

// Following a link can miss the cache in the directory, and then in its target's header and new
// address. Asking for a whole batch's first lets those misses overlap.
fn Output.prefetch_targets(self, survey: Survey, batch: [Move], offset: Move) {
  proved require @has_room(survey.bytes, batch, offset, 8, 8)
  claim never panics

  for move in batch {
    survey.prefetch(survey.bytes.load_le64(move.from + offset.from))
  }

  for move in batch {
    entry = survey.find(survey.bytes.load_le64(move.from + offset.from)) else continue
    survey.bytes.prefetch(entry.address - buffer.header_size)
    if @is_building { @new_addresses.prefetch(entry.ordinal) }
  }
}

fn Output.carry_arrays(
  edit self,
  survey: Survey,
  change: ArrayChange,
  batch: [Move],
  offset: Move,
  mapping: ProofOnly<Mapping>,
) fails Damage | Refusal {
  proved require @is_for(survey)
    and is_planned(survey, mapping)
    and identical(mapping.change, :array(change))
  proved require is_batch(survey, batch, offset, mapping)
  claim never panics except ["deep recursion", counts.overflow]
  claim if succeeds and @is_building {
    has_carried(survey, old @bytes, @bytes, batch, offset, mapping)
  }

  @count(change.cut_off, (change.old_length - change.kept_length) * batch.size)
  if change.addition is some(addition) { @add(survey, addition, batch, offset) }

  element = survey.plan.mappings[change.element]
  spec run = Run { batch, offset, element, length: change.kept_length }
  proof is_a_run(survey, mapping, change, run)
  prove changes_only(old @bytes, @bytes, batch, offset.to, mapping.new_size)
  if element.is_copy {
    @copy_bytes(survey.bytes, batch, offset, change.kept_length * element.old_size)
    proof if @is_building { copied_elements_arrive(survey, @bytes, run) }
  } else {
    @carry_elements(survey, change, batch, offset)
  }

  proof if @is_building { arrays_arrive(survey, @bytes, mapping, change, run) }
}

// The elements of all the arrays are gathered into batches of their own.
inline fn Output.carry_elements(
  edit self,
  survey: Survey,
  change: ArrayChange,
  batch: [Move],
  offset: Move,
) fails Damage | Refusal {
  proved require @is_for(survey) and change.element < survey.plan.mappings.size
  spec run = Run {
    batch,
    offset,
    element: survey.plan.mappings[change.element],
    length: change.kept_length,
  }

  proved require run.is_sound(survey)
  claim never panics except ["deep recursion", counts.overflow]
  claim if succeeds and @is_building {
    run.is_carried(survey, old @bytes, @bytes, batch.size, 0, [])
  }

  element = survey.plan.mappings[change.element]
  var elements = [no_offset; batch_size], count = 0
  for at, move in batch {
    // The first `count` elements are waiting to be carried, and never fill a whole batch.
    invariant @is_for(survey) and 0 <= count < batch_size and run.has(at, 0, elements[..count])
    invariant if @is_building {
      run.is_carried(survey, old @bytes, @bytes, at, 0, elements[..count])
    }

    for i in 0..change.kept_length {
      invariant if @is_building {
        run.is_carried(survey, old @bytes, @bytes, at, i, elements[..count])
      }

      spec waiting = elements[..count]
      spec bytes = @bytes
      proof element_is_inside(run, at, i)
      elements[count] = move.plus(Move { from: i * element.old_size, to: i * element.new_size })
      count += 1
      proof gathers(survey, run, old @bytes, bytes, at, i, waiting, elements[..count])
      if count == batch_size {
        @carry(survey, change.element, elements, offset)
        proof if @is_building {
          flushes(survey, run, old @bytes, bytes, @bytes, at, i + 1, elements)
        }

        count = 0
      }
    }
  }

  if count > 0 {
    spec bytes = @bytes
    proof elements_make_a_batch(survey, run, batch.size, 0, elements[..count])
    @carry(survey, change.element, elements[..count], offset)
    proof if @is_building {
      flushes(survey, run, old @bytes, bytes, @bytes, batch.size, 0, elements[..count])
    }
  }
}

fn Output.carry_fields(
  edit self,
  survey: Survey,
  change: RecordChange,
  batch: [Move],
  offset: Move,
  mapping: ProofOnly<Mapping>,
) fails Damage | Refusal {
  proved require @is_for(survey)
    and is_planned(survey, mapping)
    and identical(mapping.change, :record(change))
  proved require is_batch(survey, batch, offset, mapping)
  claim never panics except ["deep recursion", counts.overflow]
  claim if succeeds and @is_building {
    has_carried(survey, old @bytes, @bytes, batch, offset, mapping)
  }

  for addition in change.additions {
    invariant @is_for(survey)
      and changes_only(old @bytes, @bytes, batch, offset.to, mapping.new_size)

    @add(survey, addition, batch, offset)
  }

  for risk in change.remnants { @count(risk, batch.size) }
  for at, field in change.fields {
    invariant if @is_building {
      changes_only(old @bytes, @bytes, batch, offset.to, mapping.new_size)
        and have_fields(survey, @bytes, batch, offset, change.fields[..at])
    }

    spec bytes = @bytes
    proof field_is_inside(survey, mapping, change, at)
    match field.fate {
      :taken => {}
      :lost(risk) => @count(risk, batch.size)
      :kept(id) => {
        inner = offset.plus(Move { from: field.old_offset, to: field.new_offset })
        proof fields_are_values(survey, batch, offset, inner, mapping, change, at)
        @carry(survey, id, batch, inner)
        proof if @is_building {
          field_arrives(survey, bytes, @bytes, batch, offset, inner, mapping, change, at, id)
        }
      }
    }
  }

  proof if @is_building {
    records_arrive(survey, @bytes, batch, offset, mapping, change)
  }
}

fn Output.add(edit self, survey: Survey, addition: Addition, batch: [Move], offset: Move)
    fails Refusal {
  proved require addition.shape < survey.schemas.after.shapes.size
  spec start = offset.to + addition.offset
  spec size = addition.count * survey.schemas.after.shapes[addition.shape].size
  proved require @has_room(survey.bytes, batch, offset, 0, addition.offset + size)
  proved require numbers.fits(
    addition.default_bits,
    survey.schemas.after.shapes[addition.shape].alignment,
  )
  claim never panics except ["deep recursion"]
  claim changes_only(old @bytes, @bytes, batch, start, size)

  if survey.schemas.after.path_to_required_link(addition.shape) is some(path) {
    fail Refusal.link_empty("the new {addition.subject}{path}")
  }

  shape = survey.schemas.after.shapes[addition.shape]
  if not @is_building or (addition.default_bits == 0 and not shape.has_defaults) { return }
  for move in batch {
    for i in 0..addition.count {
      at = move.to + offset.to + addition.offset + i * shape.size
      survey.schemas.after.write_defaults(edit @bytes, at, addition.shape, addition.default_bits)
    }
  }
}

// Lists the risks that came true.
pub fn Output.losses(self, survey: Survey) -> List<Loss> {
  proved require @is_for(survey)
  claim never panics

  var found = List<Loss>()
  found.reserve_exact(@loss_counts.count(count => count > 0))
  for id, count in @loss_counts {
    risk = survey.plan.risks.key_at(id)
    if count > 0 {
      found.push(Loss { subject: risk.subject, cause: risk.cause, count })
    }
  }

  found
}
