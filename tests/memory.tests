import reloading { Definitions, Refusal, World }
import sim
import ./helpers { memory_margin, numbered }

const before = `record A { x: [u16; 3], next: link A, mark: link u16 } record B { y: u8 }`
const after = `record A { mark: link u32, x: [u32; 5], next: link A }`

// What the plan, the batches and the roots may take for these definitions. `extra_memory` leaves
// them out, since they don't grow with the buffer.
const fixed_memory = 24_000

// Half of the objects are Bs, which the edit removes, and half of those are freed already.
fn world_of(pair_count: Int) -> World {
  var world = World(Definitions.parse(before))
  for _ in 0..pair_count {
    a = world.create("A")
    world.set(a, "next", :link(a))
    world.set(a, "mark", :link(world.at(a, "x[2]")))
    world.set_root("newest", a)
    _ = world.create("B")
  }

  world.free(world.objects("B")[..pair_count / 2])
  world
}

// This counts the bytes that were freed on the way too, so it's never below the peak.
fn unlisted_memory(pair_count: Int) -> Int {
  var world = world_of(pair_count)
  preview = world.preview(Definitions.parse(after))
  sim.bytes_allocated(() => { world.commit(preview) }) - preview.extra_memory
}

test "a commit allocates what its preview said, and a fixed amount more" {
  overhead = unlisted_memory(300)
  expect 0 <= overhead <= fixed_memory
  expect unlisted_memory(each(513, 4097, 20_000)) == overhead
}

test "a preview builds nothing, and allocates only its directory" {
  world = world_of(20_000)
  definitions = Definitions.parse(after)
  allocated = sim.bytes_allocated(() => { _ = world.preview(definitions) })
  expect allocated <= world.bytes().size / 20 + fixed_memory
}

test "a commit that would need more memory is refused before it takes it" {
  var world = world_of(10_000)
  preview = world.preview(Definitions.parse(after))
  _ = world.create("B")
  allocated = sim.bytes_allocated(() => {
    expect world.commit(preview) fails Refusal.needs_more_memory(_)
  })

  expect allocated <= world.bytes().size / 20 + fixed_memory
}

// Commits an edit, checks what that allocated, and returns how many losses there were.
fn commit_within_preview(edit world: World, edited: Str) -> Int {
  preview = world.preview(Definitions.parse(edited))
  expect sim.bytes_allocated(() => { world.commit(preview) })
    <= preview.extra_memory + memory_margin
  preview.losses.size
}

test "the preview's memory covers 200,000 roots, whether they're kept or lost" {
  var world = World(Definitions.parse(`record A { n: u32 }`))
  for i in 0..200_000 {
    world.set_root("root {i}", world.create("A"), is_required: false)
  }

  (edited, loss_count) = each((`record A { n: u32 }`, 0), (`record B { n: u32 }`, 200_001))
  expect commit_within_preview(edit world, edited) == loss_count
}

test "the preview's memory covers a wide enumeration in many fields" {
  choices = numbered(5000, i => "c{i}")
  fields = numbered(500, i => "x{i}: E")
  var world = World(Definitions.parse("enum E \{ {choices} } record A \{ {fields} }"))
  _ = world.create("A")
  expect commit_within_preview(edit world, "enum E \{ new {choices} } record A \{ {fields} }") == 0
}

test "a commit stays within the memory of a preview that the game has far outgrown" {
  text = `record A { x: [u8; 1000000] }`
  var world = World(Definitions.parse(text))
  preview = world.preview(Definitions.parse(text))
  for _ in 0..10 { _ = world.create("A") }
  allocated = sim.bytes_allocated(() => {
    expect world.commit(preview) fails Refusal.needs_more_memory(_)
  })

  expect allocated <= preview.extra_memory + memory_margin
}
