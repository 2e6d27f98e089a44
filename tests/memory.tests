import reloading { Definitions, Refusal, World }
import sim
import ./helpers { memory_margin, migrate, migrate_undoably, numbered, preview_of, root }

const before = `record A { x: [u16; 3], next: link A, mark: link u16 } record B { y: u8 }`
const after = `record A { mark: link u32, x: [u32; 5], next: link A }`

// What the plan and the batches may take for these definitions. That's well within the margin, so
// `extra_memory` leaves it out.
const fixed_memory = 24_000

// Half of the objects are Bs, which the edit removes, and half of those are freed already.
fn world_of(pair_count: Int) -> World {
  var world = World(Definitions.parse(before))
  for _ in 0..pair_count {
    a = world.create("A")
    world.set(a, "next", :link(a))
    world.set(a, "mark", :link(world.at(a, "x[2]")))
    world.set_root("newest", a)
    _ = world.create("B")
  }

  world.free(world.objects("B")[..pair_count / 2])
  world
}

// This counts the bytes that were freed on the way too, so it's never below the peak.
fn unlisted_memory(pair_count: Int) -> Int {
  var world = world_of(pair_count)
  preview = preview_of(world, after)
  sim.bytes_allocated(() => { world.commit(preview) }) - preview.extra_memory
}

test "a commit allocates what its preview said, and a fixed amount more" {
  overhead = unlisted_memory(300)
  expect 0 <= overhead <= fixed_memory
  expect unlisted_memory(each(513, 4097, 20_000)) == overhead
}

test "a preview builds nothing, and allocates only its directory" {
  world = world_of(20_000)
  definitions = Definitions.parse(after)
  allocated = sim.bytes_allocated(() => { _ = world.preview(definitions) })
  expect allocated <= world.bytes().size / 20 + fixed_memory
}

test "a commit that would need more memory is refused before it takes it" {
  var world = world_of(10_000)
  preview = preview_of(world, after)
  _ = world.create("B")
  allocated = sim.bytes_allocated(() => {
    expect world.commit(preview) fails Refusal.needs_more_memory(_)
  })

  expect allocated <= world.bytes().size / 20 + fixed_memory
}

// Commits an edit, and returns how many losses there were. The figure has to cover what that
// allocates, and one that's far above it would be no use either.
fn commit_within_preview(edit world: World, edited: Str) -> Int {
  preview = preview_of(world, edited)
  allocated = sim.bytes_allocated(() => { world.commit(preview) })
  expect allocated - memory_margin <= preview.extra_memory <= 3 * allocated
  preview.losses.size
}

test "the preview's memory covers 200,000 roots, whether they're kept or lost" {
  var world = World(Definitions.parse(`record A { n: u32 }`))
  for i in 0..200_000 {
    world.set_root("root {i}", world.create("A"), is_required: false)
  }

  (edited, loss_count) = each((`record A { n: u32 }`, 0), (`record B { n: u32 }`, 200_001))
  expect commit_within_preview(edit world, edited) == loss_count
}

test "the preview's memory covers a wide enumeration in many fields" {
  choices = numbered(5000, i => "c{i}")
  fields = numbered(500, i => "x{i}: E")
  var world = World(Definitions.parse("enum E \{ {choices} } record A \{ {fields} }"))
  _ = world.create("A")
  expect commit_within_preview(edit world, "enum E \{ new {choices} } record A \{ {fields} }") == 0
}

test "the preview's memory covers many fields that notes rename, or move in or out" {
  fields = numbered(5000, i => "x{i}: u8")
  var world = World(Definitions.parse("record A \{ {fields} }"))
  _ = world.create("A")
  gathered = List.filled_by(5000, i => "x{i} was x{i}").join(", ")
  for edited in [
    "record A \{ b ({gathered}): B } record B \{ {fields} }",
    "record A \{ {numbered(5000, i => "y{i} (was b.x{i}): u8")} }",
    "record A \{ {numbered(5000, i => "z{i} (was y{i}): u8")} }",
  ] {
    expect commit_within_preview(edit world, edited) == 0
  }
}

test "a commit stays within the memory of a preview that the game has far outgrown" {
  text = `record A { x: [u8; 1000000] }`
  var world = World(Definitions.parse(text))
  preview = preview_of(world, text)
  for _ in 0..10 { _ = world.create("A") }
  allocated = sim.bytes_allocated(() => {
    expect world.commit(preview) fails Refusal.needs_more_memory(_)
  })

  expect allocated <= preview.extra_memory + memory_margin
}

test "the preview's memory covers a loss of each choice in each field, listed or not" {
  choices = numbered(200, i => "c{i}")
  fields = numbered(100, i => "x{i}: E")
  var world = World(Definitions.parse("enum E \{ {choices} } record A \{ {fields} }"))
  objects = List.filled_by(200, _ => world.create("A"))
  edited = "enum E \{ c0 } record A \{ {fields} }"
  early = preview_of(world, edited)
  for choice, a in objects {
    for i in 0..100 { world.set(a, "x{i}", :choice("c{choice}")) }
  }

  allocated = sim.bytes_allocated(() => { expect world.commit(early) fails Refusal.loses_more(_) })

  expect early.losses.is_empty() and allocated <= early.extra_memory + memory_margin
  expect commit_within_preview(edit world, edited) == 199 * 100
}

test "the preview's memory covers a full batch for each of many records" {
  text = numbered(500, i => "record A{i} \{ x: u8 }")
  var world = World(Definitions.parse(text))
  for i in 0..500 * 65 { _ = world.create("A{i % 500}") }
  expect commit_within_preview(edit world, text) == 0
}

test "the preview's memory covers a refusal that has two long paths" {
  (to, x) = ("t".repeat(100_000), "x".repeat(100_000))
  text = "record A \{ {to}: [link u8; 1] } record B \{ {x}: [u8; 1] }"
  var world = World(Definitions.parse(text))
  (a, b) = (world.create("A"), world.create("B"))
  world.set(a, "{to}[0]", :link(world.at(b, "{x}[0]")))
  preview = preview_of(world, text)
  world.free([b])
  allocated = sim.bytes_allocated(() => {
    expect world.commit(preview) fails Refusal.target_freed(_, _)
  })

  expect allocated <= preview.extra_memory + memory_margin
}

test "a root that's added after the preview has to fit in its memory, as an object does" {
  text = `record A { x: u8 }`
  var world = World(Definitions.parse(text))
  a = world.create("A")
  world.set_root("first", a)
  preview = preview_of(world, text)
  world.set_root("later", a)
  needed = preview_of(world, text).extra_memory
  expect world.commit(preview) fails Refusal.needs_more_memory(needed)
  world.remove_root("first")
  expect world.commit(preview) succeeds
}

test "a buffer that has grown is refused with the figure that a new preview gives" {
  var world = world_of(100)
  preview = preview_of(world, after)
  _ = world.create("B")
  needed = preview_of(world, after).extra_memory
  expect world.commit(preview) fails Refusal.needs_more_memory(needed)
}

test "a buffer may grow after the preview, if enough of it is freed" {
  text = `record A { x: [u8; 1000] } record B { x: u8 }`
  var world = World(Definitions.parse(text))
  a = world.create("A")
  preview = preview_of(world, text)
  _ = world.create("B")
  world.free([a])
  world.commit(preview)
  expect world.objects("B").size == 1 and world.bytes().size == 24
}

test "an undoable commit copies nothing, and an undo allocates nothing" {
  var world = world_of(20_000)
  for i in 0..1000 { world.set_root("root {i}", root(world, "newest")) }
  var ordinary = copy world
  preview = preview_of(world, after)
  usual = sim.bytes_allocated(() => { ordinary.commit(preview) })
  allocated = sim.bytes_allocated(() => { world.commit(preview, is_undoable: true) })
  expect allocated <= min(usual + 1000, preview.extra_memory + memory_margin)

  var is_undone = false
  expect sim.bytes_allocated(() => { is_undone = world.undo() }) == 0
  expect is_undone
}

test "seeing that the definitions are unchanged allocates nothing" {
  text = "enum E \{ {numbered(1000, i => "c{i} (was d{i})")} } "
    + numbered(1000, i => "record A{i} (was B{i}) \{ x (was y.z): E }")
  var world = World(Definitions.parse(text))
  migrate_undoably(edit world, text)
  var ordinary = copy world
  preview = preview_of(world, text)
  expect sim.bytes_allocated(() => { world.commit(preview, is_undoable: true) })
    == sim.bytes_allocated(() => { ordinary.commit(preview) })
}

// A copy allocates all that a World holds, apart from spare room.
fn held_memory(world: World) -> Int {
  var copies = List<World>()
  copies.reserve(1)
  sim.bytes_allocated(() => copies.push(world))
}

test "a World holds one old state after an undoable commit, and otherwise none" {
  var world = world_of(1000)
  _ = migrate(edit world, before)
  var loaded = World.adopt(Definitions.parse(before), copy world.bytes())
  loaded.set_root("newest", loaded.place_at(root(world, "newest").address, "A"))
  alone = held_memory(loaded)
  expect held_memory(world) == alone > world.bytes().size

  for _ in 0..3 {
    migrate_undoably(edit world, before)
    expect 2 * alone <= held_memory(world) <= 2 * alone + 1000
  }

  if each(false, true) { expect world.undo() } else { _ = migrate(edit world, before) }
  expect held_memory(world) == alone
}
