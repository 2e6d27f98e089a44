// The limit that a caller puts on a commit's memory.
import reloading { Definitions, Place, Preview, Refusal, World }
import sim
import ./helpers { memory_margin, root, world_with_a }

// A world whose A has 7 in x[3].
fn board() -> (World, Place) {
  var (world, a) = world_with_a(`record A { x: [u8; 8] }`)
  world.set(a, "x[3]", :int(7))
  (world, a)
}

fn with_length(world: World, length: Int) -> Preview {
  world.preview(Definitions.parse("record A \{ x: [u8; {length}] }"))
}

test "a mistyped length is refused, and the game goes on" {
  var (world, a) = board()
  preview = with_length(world, 8_000_000_000_000)
  expect preview.new_size == 8_000_000_000_016

  var message = "committed"
  _ = world.commit(preview) catch Refusal(refusal) { message = "{refusal}" }
  expect message
    == "{preview.extra_memory.with_commas()} bytes are needed, which is over the limit of 2,147,483,648"
  expect world.get(a, "x[3]") == :int(7) and root(world, "a") == a
}

test "a commit is refused just when it's over its limit, and takes no more than that" (
  digits: u8,
  leading: u8,
  limit: u16,
) {
  var (world, a) = board()
  preview = with_length(world, 4 + Int(leading) * (10).pow(Int(digits) % 13))
  before = copy world.bytes()
  var is_committed = true
  allocated = sim.bytes_allocated(() => {
    _ = world.commit(preview, Int(limit)) catch Refusal(_) { is_committed = false }
  })

  expect is_committed == (preview.extra_memory <= limit)
  expect allocated <= Int(limit) + memory_margin
  expect is_committed or (world.bytes() == before and root(world, "a") == a)
  expect world.get(root(world, "a"), "x[3]") == :int(7)
}
