// Why carrying values in batches, a field at a time, leaves each of them right: every write stays
// inside its own value, and no two values overlap.

part of carry

pub spec fn Output.is_for(self, survey: Survey) -> Bool {
  @loss_counts.size == survey.plan.risks.size
    and (not @is_building
      or (@bytes.size == survey.new_size and survey.are_new_addresses(@new_addresses)))
}

spec fn is_planned(survey: Survey, mapping: Mapping) -> Bool {
  plan.is_faithful_mapping(survey.schemas, survey.plan.mappings, survey.plan.risks.size, mapping)
}

// The values are inside both buffers, and don't overlap in the new one.
spec fn is_batch(survey: Survey, batch: [Move], offset: Move, mapping: Mapping) -> Bool {
  0 < batch.size <= batch_size
    and are_apart(batch, mapping.new_size)
    and are_values(survey, batch, offset, mapping.old_shape)
    and every move in batch {
      move.from + offset.from + mapping.old_size <= survey.bytes.size
        and move.to + offset.to + mapping.new_size <= survey.new_size
    }
}

spec fn Output.has_room(
  self,
  source: [u8],
  batch: [Move],
  offset: Move,
  old_size: Int,
  new_size: Int,
) -> Bool {
  end = if @is_building { @bytes.size } else { schema.max_bytes }
  are_inside(batch, offset, source.size - old_size, end - new_size)
}

spec fn are_inside(batch: [Move], offset: Move, last_from: Int, last_to: Int) -> Bool {
  every move in batch {
    move.from + offset.from <= last_from and move.to + offset.to <= last_to
  }
}

spec fn are_values(survey: Survey, batch: [Move], offset: Move, shape: ShapeId) -> Bool {
  every move in batch {
    survey.migration().has_old(Part { at: move.from + offset.from, shape })
  }
}

spec fn are_apart(batch: [Move], size: Int) -> Bool {
  every j in 0..batch.size {
    every i in 0..j { batch[i].to + size <= batch[j].to }
  }
}

// Nothing has changed but `size` bytes of each new value, from its offset `start`.
spec fn changes_only(before: [u8], after: [u8], batch: [Move], start: Int, size: Int) -> Bool {
  after.size == before.size and every at in 0..before.size {
    after[at] == before[at] or any move in batch { move.to + start <= at < move.to + start + size }
  }
}

// All that survives in one value has been carried.
spec fn has_arrived(
  migration: Migration,
  bytes: [u8],
  mapping: Mapping,
  from: Int,
  to: Int,
) -> Bool {
  opaque

  every path: List<Step> { part_has_arrived(migration, bytes, mapping, from, to, path) }
}

spec fn part_has_arrived(
  migration: Migration,
  bytes: [u8],
  mapping: Mapping,
  from: Int,
  to: Int,
  path: [Step],
) -> Bool {
  was = part_at(migration.before, mapping.old_shape, path) else return true
  now = mapping.pair(migration.before, migration.after).counterpart(path) else return true
  migration.is_carried(bytes, was.moved_by(from), now.moved_by(to))
}

spec fn have_arrived(
  survey: Survey,
  bytes: [u8],
  batch: [Move],
  offset: Move,
  mapping: Mapping,
) -> Bool {
  every move in batch {
    has_arrived(survey.migration(), bytes, mapping, move.from + offset.from, move.to + offset.to)
  }
}

spec fn has_carried(
  survey: Survey,
  before: [u8],
  after: [u8],
  batch: [Move],
  offset: Move,
  mapping: Mapping,
) -> Bool {
  changes_only(before, after, batch, offset.to, mapping.new_size)
    and have_arrived(survey, after, batch, offset, mapping)
}

// Writes to other values don't undo one that has arrived.
proof fn stays(survey: Survey, before: [u8], after: [u8], mapping: Mapping, from: Int, to: Int) {
  require is_planned(survey, mapping), has_arrived(survey.migration(), before, mapping, from, to)
  require is_unchanged(before, after, to, to + mapping.new_size)
  claim has_arrived(survey.migration(), after, mapping, from, to)

  prove every path: List<Step> {
    part_has_arrived(survey.migration(), after, mapping, from, to, path)
  } by {
    if mapping.pair(survey.schemas.before, survey.schemas.after).counterpart(path) is some(now) {
      same_bits(before, after, to + now.at, survey.schemas.after.shapes[now.shape].size)
    }
  }
}

spec fn is_unchanged(before: [u8], after: [u8], start: Int, end: Int) -> Bool {
  after.size == before.size
    and every at in 0..before.size { at < start or at >= end or after[at] == before[at] }
}

proof fn same_bits(before: [u8], after: [u8], at: Int, size: Int) {
  require is_unchanged(before, after, at, at + size)
  claim bits_at(before, at, size) == bits_at(after, at, size)
}
