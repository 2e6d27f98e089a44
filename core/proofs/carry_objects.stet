// Why every object arrives, though each waits in a batch for its record.

part of carry

spec fn is_move_of(survey: Survey, move: Move, object: Int) -> Bool {
  survey.migration().old_object(object)?.at == move.from
    and move.to == survey.migration().new_address(object)
}

spec fn is_in(survey: Survey, batch: [Move], object: Int) -> Bool {
  any move in batch { is_move_of(survey, move, object) }
}

// The batch has live objects of one record, in order, from among the first `count`.
spec fn is_object_batch(survey: Survey, count: Int, record: ShapeId, batch: [Move]) -> Bool {
  record < survey.schemas.before.record_count
    and batch.size <= batch_size
    and are_apart(batch, survey.new_footprints[record])
    and every move in batch {
      any object in 0..count {
        is_move_of(survey, move, object) and survey.migration().old_object(object)?.shape == record
      }
    }
}

spec fn are_waiting(survey: Survey, count: Int, batches: [List<Move>]) -> Bool {
  batches.size == survey.schemas.before.record_count and every record, batch in batches {
    batch.size < batch_size and is_object_batch(survey, count, record, batch)
  }
}

// The object has arrived, or is in the batch of a record from `first` on.
spec fn is_done_or_waiting(
  survey: Survey,
  object: Int,
  batches: [List<Move>],
  first: Int,
  bytes: [u8],
) -> Bool {
  record = survey.migration().old_object(object)?.shape else return true
  survey.migration().has_object(bytes, object)
    or (first <= record < batches.size and is_in(survey, batches[record], object))
}

spec fn are_done_or_waiting(
  survey: Survey,
  count: Int,
  batches: [List<Move>],
  bytes: [u8],
) -> Bool {
  every object in 0..count { is_done_or_waiting(survey, object, batches, 0, bytes) }
}

spec fn have_headers(bytes: [u8], batch: [Move], record: ShapeId) -> Bool {
  every move in batch {
    buffer.record_at(bytes, move.to) == record and buffer.is_live_at(bytes, move.to)
  }
}

proof fn joins_batch(survey: Survey, object: Int, record: ShapeId, batch: [Move], move: Move) {
  spec migration = survey.migration()

  require is_object_batch(survey, object, record, batch), batch.size < batch_size
  require is_move_of(survey, move, object), migration.old_object(object)?.shape == record

  claim is_object_batch(survey, object + 1, record, batch + [move])
  claim object < survey.object_count()

  is_counted(survey, object)
  prove every earlier in 0..object {
    migration.new_address(earlier) + migration.room_for(migration.new_record(earlier)) <= move.to
  } by {
    rules.new_objects_are_apart(migration, earlier, object)
  }

  prove every other in batch { other.to + survey.new_footprints[record] <= move.to }
}

proof fn objects_make_a_batch(survey: Survey, record: ShapeId, batch: [Move], mapping: Mapping) {
  require is_object_batch(survey, survey.object_count(), record, batch), is_planned(survey, mapping)
  require mapping.old_shape == record,
    routes.successor(survey.schemas.before, survey.schemas.after, record) == mapping.new_shape
  require batch.size > 0
  claim is_batch(survey, batch, no_offset, mapping) and are_apart(batch, 8 + mapping.new_size)
  claim every move in batch { move.to >= 16 }

  migration = survey.migration()
  prove every object in 0..survey.object_count() {
    migration.new_address(object) + migration.room_for(migration.new_record(object))
      <= survey.new_size + 8
  } by {
    rules.new_objects_are_apart(migration, object, survey.object_count())
  }

  prove every object in 0..survey.object_count() {
    if migration.old_object(object) is some(part) { migration.has_old(part) }
  } by {
    rules.name_gives_value(migration, Name { object, path: [] })
  }
}

proof fn objects_arrive(
  survey: Survey,
  record: ShapeId,
  batch: [Move],
  mapping: Mapping,
  before: [u8],
  headed: [u8],
  after: [u8],
) {
  spec migration = survey.migration()

  require is_object_batch(survey, survey.object_count(), record, batch), is_planned(survey, mapping)
  require mapping.old_shape == record,
    routes.successor(survey.schemas.before, survey.schemas.after, record) == mapping.new_shape
  require batch.size > 0, mapping.holes.is_empty()
  require changes_only(before, headed, batch, -8, 8), have_headers(headed, batch, mapping.new_shape)
  require has_carried(survey, headed, after, batch, no_offset, mapping)

  claim every object in 0..survey.object_count() {
    if migration.has_object(before, object) or is_in(survey, batch, object) {
      migration.has_object(after, object)
    }
  }

  objects_make_a_batch(survey, record, batch, mapping)
  prove every object in 0..survey.object_count() {
    if migration.has_object(before, object) or is_in(survey, batch, object) {
      migration.has_object(after, object)
    }
  } by {
    if batch.find_where(move => is_move_of(survey, move, object)) is some(at) {
      prove is_unchanged(headed, after, batch[at].to - 8, batch[at].to)
      object_arrives(survey, after, mapping, batch[at], object)
    } else {
      others_are_unchanged(survey, record, batch, mapping, before, after, object)
      object_stays(migration, before, after, object)
    }
  }
}

proof fn object_arrives(survey: Survey, bytes: [u8], mapping: Mapping, move: Move, object: Int) {
  spec migration = survey.migration()

  require is_move_of(survey, move, object), migration.old_object(object)?.shape == mapping.old_shape
  require migration.new_record(object) == mapping.new_shape, mapping.holes.is_empty()
  require buffer.record_at(bytes, move.to) == mapping.new_shape, buffer.is_live_at(bytes, move.to)
  require has_arrived(migration, bytes, mapping, move.from, move.to)

  claim migration.has_object(bytes, object)
}

proof fn others_are_unchanged(
  survey: Survey,
  record: ShapeId,
  batch: [Move],
  mapping: Mapping,
  before: [u8],
  after: [u8],
  object: Int,
) {
  spec migration = survey.migration()
  spec start = migration.new_address(object) - 8

  require is_object_batch(survey, survey.object_count(), record, batch), is_planned(survey, mapping)
  require routes.successor(survey.schemas.before, survey.schemas.after, record) == mapping.new_shape
  require changes_only(before, after, batch, -8, 8 + mapping.new_size),
    object >= 0,
    not is_in(survey, batch, object)

  claim is_unchanged(before, after, start, start + migration.room_for(migration.new_record(object)))

  end = start + migration.room_for(migration.new_record(object))
  prove every other in 0..survey.object_count() {
    other == object
      or end <= migration.new_address(other) - 8
      or migration.new_address(other) + migration.room_for(migration.new_record(other)) - 8 <= start
  } by {
    if other < object { rules.new_objects_are_apart(migration, other, object) }
    if object < other { rules.new_objects_are_apart(migration, object, other) }
  }

  prove every move in batch { end <= move.to - 8 or move.to + mapping.new_size <= start }
}

proof fn object_stays(migration: Migration, before: [u8], after: [u8], object: Int) {
  spec address = migration.new_address(object)

  require migration.has_object(before, object)
  require is_unchanged(
    before,
    after,
    address - 8,
    address - 8 + migration.room_for(migration.new_record(object)),
  )

  claim migration.has_object(after, object)

  if migration.new_record(object) is some(record) {
    prove every path: List<Step> { migration.has_value(after, Name { object, path }) }
  }
}
