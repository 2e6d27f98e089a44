// Times the migration of a large world, and then checks every link in it.
//
// Its argument is a number of boards. Each has 64 cells and comes with 10 pieces, and each piece
// links to a random piece, a random cell and another random cell's charge. If "undo" follows the
// number, the commit is undoable, and is then taken back.
import fnv
import random
import reloading { Definitions, Place, World }

const before = `
  enum Gem { empty, ruby, jade }
  record Cell { id: u32, gem: Gem, charge: u16 }
  record Board { cells: [[Cell; 8]; 8], moves: u32 }
  record Piece { id: u32, speed: f32, rival: link Piece, cell: link Cell, power: link u16 }
  `

const after = `
  enum Gem { empty, jade, topaz, ruby }
  record Cell { charge: u32, gem: Gem, id: u32 }
  record Board { moves: u32, cells: [[Cell; 9]; 8] }
  record Piece { rival: link Piece, cell: link Cell, power: link u32, id: u32, lives: u8 = 3 }
  `

const pieces_per_board = 10

fn offset(world: World, start: Place, path: Str) -> Int {
  world.at(start, path).address - start.address
}

fn new_world(board_count: Int) -> World {
  var world = World(Definitions.parse(before)), rng = random.new(1)
  for _ in 0..board_count {
    _ = world.create("Board")
    for _ in 0..pieces_per_board { _ = world.create("Piece") }
  }

  (boards, pieces) = (world.objects("Board"), world.objects("Piece"))
  [rival, cell, power] =
    ["rival", "cell", "power"].map(name => offset(world, pieces[0], name)) else panic("three names")
  (cell_size, charge) =
    (offset(world, boards[0], "cells[0][1]"), offset(world, boards[0], "cells[0][0].charge"))
  edit bytes = world.bytes()
  for board in boards {
    for i in 0..64 {
      bytes.store_le32(board.address + i * cell_size, u32.wrap(rng.next()))
      bytes.store_le16(board.address + i * cell_size + charge, u16.wrap(rng.next()))
    }
  }

  for id, Place { address, .. } in pieces {
    [a, b] = List.filled_by(
      2,
      _ => boards[rng.below(board_count)].address + rng.below(64) * cell_size,
    ) else panic("two cells")
    bytes.store_le32(address, u32(id))
    bytes.store_le64(address + rival, u64(pieces[rng.below(pieces.size)].address))
    bytes.store_le64(address + cell, u64(a))
    bytes.store_le64(address + power, u64(b + charge))
  }

  world
}

// A hash of the values that the links lead to, in order.
fn checksum(world: World) -> u64 {
  var hash = u64(0)
  for piece in world.objects("Piece") {
    for (link, field) in [("rival", "id"), ("cell", "id"), ("power", "")] {
      target = world.follow(piece, link) else panic("the link is required")
      :int(value) = world.get(target, field) else panic("the field is an integer")
      hash = hash *% 1_000_003 +% u64(value)
    }
  }

  hash
}

fn main() -> u8 {
  board_count = Env.args().first()?.to_int() else 0
  if board_count < 1 {
    Log.line("give a number of boards, such as 100000")
    return 2
  }

  is_undoable = Env.args().get(1) == "undo"
  var world = new_world(board_count)
  (expected, old_hash) = (checksum(world), fnv.hash_64(world.bytes()))
  start = Clock.monotonic()
  preview = world.preview(Definitions.parse(after))
  previewed = Clock.monotonic()
  world.commit(preview, is_undoable: is_undoable)
  committed = Clock.monotonic()

  Console.print("{preview}")
  Console.print("preview: {(previewed - start).ms()} ms, commit: {(committed - previewed).ms()} ms")
  is_intact = checksum(world) == expected
  Console.print(if is_intact { "Every link is intact." } else { "Some link went astray." })
  if not is_intact { return 1 }
  if not is_undoable { return 0 }

  undo_start = Clock.monotonic()
  world.undo()
  Console.print("undo: {(Clock.monotonic() - undo_start).ms()} ms")
  is_restored = fnv.hash_64(world.bytes()) == old_hash and checksum(world) == expected
  Console.print(if is_restored { "Every byte is back." } else { "The undo changed something." })
  if is_restored { 0 } else { 1 }
}
