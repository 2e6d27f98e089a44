// The limit that a caller puts on a commit's memory.
import reloading { Place, Preview, Refusal, World }
import sim
import ./helpers { failure_of, memory_margin, preview_of, root, world_with_a }

// A world whose A has 7 in x[3].
fn board() -> (World, Place) {
  var (world, a) = world_with_a(`record A { x: [u8; 8] }`)
  world.set(a, "x[3]", :int(7))
  (world, a)
}

fn with_length(world: World, length: Int) -> Preview {
  preview_of(world, "record A \{ x: [u8; {length}] }")
}

test "a mistyped length is refused, and the game goes on" {
  var (world, a) = board()
  preview = with_length(world, 8_000_000_000_000)
  expect preview.new_size == 8_000_000_000_016

  expect failure_of(() => world.commit(preview))
    == "{preview.extra_memory.with_commas()} bytes are needed, which is over the limit of 2,147,483,648"
  expect world.get(a, "x[3]") == :int(7) and root(world, "a") == a
}

test "a commit is refused just when it's over its limit, and takes no more than that" (
  digits: u8,
  leading: u8,
  limit: u16,
) {
  var (world, a) = board()
  preview = with_length(world, 4 + Int(leading) * (10).pow(Int(digits) % 13))
  before = copy world.bytes()
  var is_committed = true
  allocated = sim.bytes_allocated(() => {
    _ = world.commit(preview, Int(limit)) catch Refusal(_) { is_committed = false }
  })

  expect is_committed == (preview.extra_memory <= limit)
  expect allocated <= Int(limit) + memory_margin
  expect is_committed or (world.bytes() == before and root(world, "a") == a)
  expect world.get(root(world, "a"), "x[3]") == :int(7)
}

test "a preview that was over its limit commits with a limit that's equal to it" {
  var (world, a) = board()
  expect world.commit(with_length(world, 8_000_000_000_000)) fails Refusal.over_memory_limit(_, _)

  preview = with_length(world, 16)
  needed = preview.extra_memory
  limit = each(needed - 1, 0, Int.min_value())
  expect world.commit(preview, limit) fails Refusal.over_memory_limit(needed, limit)
  expect world.get(a, "x[3]") == :int(7)

  world.commit(preview, needed)
  expect world.bytes().size == 32 and world.get(root(world, "a"), "x[3]") == :int(7)
}

test "an outdated preview is refused as that, since no limit would help it" {
  var world = board().0
  preview = with_length(world, 16)
  world.commit(preview)
  expect world.commit(preview, 0) fails Refusal.outdated_preview
}
