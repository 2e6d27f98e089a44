import reloading { Definitions, Refusal, World }
import sim

const before = `record A { x: [u16; 3], next: link A, mark: link u16 } record B { y: u8 }`
const after = `record A { mark: link u32, x: [u32; 5], next: link A }`

// What the plan, the batches and the roots may take for these definitions. `extra_memory` leaves
// them out, since they don't grow with the buffer.
const fixed_memory = 24_000

// Half of the objects are Bs, which the edit removes, and half of those are freed already.
fn world_of(pair_count: Int) -> World {
  var world = World(Definitions.parse(before))
  for _ in 0..pair_count {
    a = world.create("A")
    world.set(a, "next", :link(a))
    world.set(a, "mark", :link(world.at(a, "x[2]")))
    world.set_root("newest", a)
    _ = world.create("B")
  }

  world.free(world.objects("B")[..pair_count / 2])
  world
}

// This counts the bytes that were freed on the way too, so it's never below the peak.
fn unlisted_memory(pair_count: Int) -> Int {
  var world = world_of(pair_count)
  preview = world.preview(Definitions.parse(after))
  sim.bytes_allocated(() => { world.commit(preview) }) - preview.extra_memory
}

test "a commit allocates what its preview said, and a fixed amount more" {
  overhead = unlisted_memory(300)
  expect 0 <= overhead <= fixed_memory
  expect unlisted_memory(each(513, 4097, 20_000)) == overhead
}

test "a preview builds nothing, and allocates only its directory" {
  world = world_of(20_000)
  definitions = Definitions.parse(after)
  allocated = sim.bytes_allocated(() => { _ = world.preview(definitions) })
  expect allocated <= world.bytes().size / 20 + fixed_memory
}

test "a commit that would need more memory is refused before it takes it" {
  var world = world_of(10_000)
  preview = world.preview(Definitions.parse(after))
  _ = world.create("B")
  allocated = sim.bytes_allocated(() => {
    expect world.commit(preview) fails Refusal.needs_more_memory(_)
  })

  expect allocated <= world.bytes().size / 20 + fixed_memory
}
