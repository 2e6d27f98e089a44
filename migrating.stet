// Previews a World's migration to new definitions, commits it, and takes it back.

part of reloading

// What a migration would do to a World as it was when this was made.
pub type Preview {
  pub readonly renames: List<Rename>,
  pub readonly losses: List<Loss>,
  // The sizes of the buffer, in bytes.
  pub readonly old_size: Size,
  pub readonly new_size: Size,
  // A commit never holds more than this many bytes, plus 64 KiB, beyond what the program held
  // before it. The system may round what it asks for up to whole pages.
  pub readonly extra_memory: Int,
  // The part of that which doesn't depend on how the game goes on.
  work_memory: Size,
  schema: Schema,
  epoch: Epoch,
}

Preview is Shown {
  fn text(self) -> Text {
    var lines = [
      "The buffer goes from {@old_size.with_commas()} to {@new_size.with_commas()} bytes.",
      "Committing needs {@extra_memory.with_commas()} more bytes until it's done.",
    ].list()

    if not @renames.is_empty() { lines.push("Renamed:") }
    for rename in @renames { lines.push("  {rename}") }
    lines.push(if @losses.is_empty() { "Nothing is lost." } else { "Lost:" })
    for loss in @losses { lines.push("  {loss}") }
    lines.join("\n")
  }
}

// Says what a migration would lose and need, without building anything. It fails if the migration
// would be refused.
pub fn World.preview(self, take definitions: Definitions) -> Preview fails Refusal | Damage {
  claim never panics except ["deep recursion", counts.overflow]
  claim if succeeds {
    identical(result.schema, old definitions.schema) and is_current(result, self)
  }

  survey = Survey(Schemas { before: @schema, after: definitions.schema }, @buffer)
  destinations = follow_roots(survey, @roots)
  lost = @list_losses(survey, carry.dry_run(survey), destinations)
  work_memory = memory.for_work(survey, lost)
  Preview {
    renames: renames.list(survey),
    losses: lost,
    old_size: @buffer.size,
    new_size: survey.new_size,
    extra_memory: memory.for_commit(work_memory, survey.extent(), @roots),
    work_memory,
    schema: definitions.schema,
    epoch: @epoch(),
  }
}

// This is 2 GiB.
const default_memory_limit = 2 << 30

// Migrates the objects and roots to the preview's definitions, and returns what was lost. The game
// may have gone on since the preview, as long as no more is lost and no more memory is needed. It's
// refused if the preview's `extra_memory` is above `memory_limit`, which is in bytes. An undoable
// commit keeps the old buffer, roots and definitions for `undo`, until the next commit succeeds.
// If that's an undoable one too, and doesn't edit the definitions, they're still kept.
pub fn World.commit(
  edit self,
  preview: Preview,
  memory_limit: Int = default_memory_limit,
  is_undoable: Bool = false,
) -> ignorable List<Loss> fails Refusal | Damage {
  spec migration = Migration { before: old @schema, after: preview.schema, bytes: old @buffer }

  // Every link and root that survives reaches the same field or element as before, and no required
  // one has lost its target. core/rules.stet spells that out.
  claim if succeeds {
    identical(@schema, preview.schema) and migration.is_done(@buffer)
  }

  claim if succeeds { are_roots_repaired(migration, old @roots, @roots) }

  // Only a current preview is accepted, and a commit starts the next generation.
  claim if succeeds {
    is_current(preview, old self) and @generation == old @generation + 1
  }

  // An undoable reload of unchanged definitions leaves an existing step alone. Any other undoable
  // commit keeps just what it replaced, and an ordinary one keeps nothing of the past.
  claim if succeeds {
    if is_undoable and old @undo_step is not none and schema.are_same(old @schema, preview.schema) {
      identical(@undo_step, old @undo_step)
    } else if is_undoable {
      @undo_step is some(step) and holds(step.value, old self)
    } else {
      @undo_step is none
    }
  }

  // A panic would cost the game its board, and the bytes may hold anything.
  claim never panics except ["deep recursion", counts.overflow]

  // A refused migration leaves every old byte and every root unchanged.
  claim if fails { identical(self, old self) }
  claim if succeeds {
    every loss in result { losses.is_covered(loss, preview.losses) }
  }

  claim if succeeds { @buffer.size <= preview.extra_memory <= memory_limit }

  // Running out of memory would cost the game its board too, so no work starts above the limit.
  claim if preview.extra_memory > memory_limit {
    fails and Survey.new never called and measure never called
  }

  if preview.epoch != @epoch() { fail Refusal.outdated_preview }
  if preview.extra_memory > memory_limit {
    fail Refusal.over_memory_limit(preview.extra_memory, memory_limit)
  }

  (replacement, lost) = @migrated(preview)
  if losses.first_unapproved(lost, preview.losses) is some(loss) { fail Refusal.loses_more(loss) }

  // The old parts are moved into the step, since the preview's memory has no room for a copy.
  replaced = replace(edit self, replacement)
  if not is_undoable { return lost }
  if replaced.undo_step is not none and replaced.schema.is_same_as(preview.schema) {
    @undo_step = take replaced.undo_step
  } else {
    @undo_step = Box.of(UndoStep {
      schema: take replaced.schema,
      buffer: take replaced.buffer,
      roots: take replaced.roots,
    })
  }

  lost
}

// Puts back the definitions, bytes and roots that an undoable commit kept, and throws away what
// the game has done since. All earlier Places and previews are then stale. If the latest commit
// wasn't undoable or is already undone, or there's been none, this returns false and does nothing.
pub fn World.undo(edit self) -> ignorable Bool {
  claim result == (old @undo_step is not none)
  claim if old @undo_step is some(step) {
    holds(step.value, self)
  } else {
    identical(self, old self)
  }

  // There's no second step and no redo.
  claim @undo_step is none

  // No Place or preview comes back to life.
  claim if result { @generation == old @generation + 1 }
  claim never panics except [counts.overflow]
  claim never allocates

  step = @undo_step.take() else return false
  UndoStep { schema, buffer: bytes, roots } = take step.value

  // The generation doesn't go back. If it did, the next commit would use the undone one's number
  // again, and a Place from the undone buffer could lead to another object.
  self = World { schema, buffer: bytes, roots, generation: counts.add(@generation, 1) }
  true
}

fn World.migrated(self, preview: Preview) -> (World, List<Loss>) fails Refusal | Damage {
  spec migration = Migration { before: @schema, after: preview.schema, bytes: @buffer }
  claim if succeeds {
    identical(result.0.schema, preview.schema) and migration.is_done(result.0.buffer)
  }

  claim if succeeds { are_roots_repaired(migration, @roots, result.0.roots) }
  claim if succeeds {
    result.0.generation == @generation + 1 and result.0.undo_step is none
  }

  schemas = Schemas { before: @schema, after: preview.schema }

  // Even the survey of a buffer that has grown could take more than the preview said.
  if @buffer.size > preview.old_size { @check_memory(preview, measure(schemas, @buffer)) }

  survey = Survey(schemas, @buffer)
  @check_memory(preview, survey.extent())
  destinations = follow_roots(survey, @roots)
  output = carry.build(survey)
  lost = @list_losses(survey, output, destinations)

  var roots = Map<Text, Root>()
  roots.reserve(destinations.size)
  for name, destination in destinations {
    invariant every key: Text {
      roots.has(key) == (destinations.has(key) and not _rest.has(key))
    }

    invariant every key, root in roots {
      @roots.get(key)?.is_required == root.is_required
        and destinations.get(key) is some(found)
        and survey.new_part(:moved(found)) == root.part()
    }

    roots[name] = Root {
      ..@roots[name],
      address: output.address_of(destination),
      shape: destination.shape,
    }
  }

  (
    World {
      schema: preview.schema,
      buffer: take output.bytes,
      roots,
      generation: counts.add(@generation, 1),
    },
    lost,
  )
}

fn World.check_memory(self, preview: Preview, extent: Extent) fails Refusal {
  needed = memory.for_commit(preview.work_memory, extent, @roots)
  if needed > preview.extra_memory { fail Refusal.needs_more_memory(needed) }
}

// What was lost from the buffer, and then each root that has no destination.
fn World.list_losses(
  self,
  survey: Survey,
  output: Output,
  destinations: Map<Text, Destination>,
) -> List<Loss> {
  proved require output.is_for(survey)

  var lost = output.losses(survey)
  lost.reserve_exact(@roots.size - destinations.size)
  for name, _ in @roots {
    if not destinations.has(name) {
      lost.push(Loss { subject: "root {name}", cause: :link_cleared, count: 1 })
    }
  }

  lost
}

// Returns where the surviving roots lead. A root has no declared type, so it follows its target
// whatever that becomes.
fn follow_roots(survey: Survey, roots: Map<Text, Root>) -> Map<Text, Destination>
    fails Refusal | Damage {
  claim if succeeds {
    every name, destination in result { roots.has(name) and survey.is_inside(destination) }
  }

  claim if succeeds {
    every name, root in roots { is_followed(survey, root, result.get(name)) }
  }

  var destinations = Map<Text, Destination>()
  destinations.reserve(roots.size)
  for name, root in roots {
    invariant every key, destination in destinations {
      roots.has(key) and not _rest.has(key) and survey.is_inside(destination)
    }

    invariant every key, done in roots {
      _rest.has(key) or is_followed(survey, done, destinations.get(key))
    }

    match survey.follow(u64(root.address), root.shape) {
      :moved(destination) => destinations[name] = destination
      :removed if root.is_required =>
        fail Refusal.target_removed("root {name}", survey.describe(root.address, root.shape))
      :freed if root.is_required =>
        fail Refusal.target_freed("root {name}", survey.describe(root.address, root.shape))
      :removed | :freed => {}
      :invalid => fail Damage { address: root.address, fault: :bad_root }
    }
  }

  destinations
}

// The preview is of the World's generation, and of its present definitions.
spec fn is_current(preview: Preview, world: World) -> Bool {
  preview.epoch.generation == world.generation
    and preview.epoch.fingerprint == world.schema.fingerprint
    and preview.epoch.notes_hash == world.schema.notes_hash
}

// The step has the World's definitions with their notes, each of its bytes and each of its roots.
spec fn holds(step: UndoStep, world: World) -> Bool {
  identical(step.schema, world.schema)
    and identical(step.buffer, world.buffer)
    and identical(step.roots, world.roots)
}

// A root follows its target, and stays as required as it was. It's only removed if it's optional
// and its target is gone, and one that leads into a freed object always is.
spec fn are_roots_repaired(
  migration: Migration,
  before: Map<Text, Root>,
  after: Map<Text, Root>,
) -> Bool {
  (every name, root in after { before.get(name)?.is_required == root.is_required })
    and every name, root in before {
      (if migration.has_freed(root.part()) {
        not after.has(name)
      } else {
        migration.has_old(root.part())
      })
        and (after.has(name) or not root.is_required)
        and every target: Name {
          if migration.old_part(target) == root.part() {
            after.get(name)?.part() == migration.new_part(target)
          }
        }
    }
}

spec fn Root.part(self) -> Part { Part { at: @address, shape: @shape } }

spec fn is_followed(survey: Survey, root: Root, destination: Destination?) -> Bool {
  part = if destination is some(found) { survey.new_part(:moved(found)) } else { none }
  (if survey.migration().has_freed(root.part()) {
    destination is none
  } else {
    survey.migration().has_old(root.part())
  })
    and (destination is not none or not root.is_required)
    and every target: Name {
      if survey.migration().old_part(target) == root.part() {
        part == survey.migration().new_part(target)
      }
    }
}
