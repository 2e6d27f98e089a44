import reloading { Damage, Definitions, Misuse, Place, Value, World }

fn new_board() -> (World, Place) {
  var world = World(Definitions.parse(`
    enum Color { red, green }
    record Cell { color: Color = green, charge: i8 }
    record Board {
      cells: [[Cell; 3]; 2]
      seed: u64
      speed: f32
      is_won: bool
      cursor: link Cell
      hint: optional link Color
    }
    `))

  board = world.create("Board")
  (world, board)
}

test "what's set is read back" {
  var (world, board) = new_board()
  (path, value): (Str, Value) = each(
    ("cells[1][2].color", :choice("red")),
    ("cells[0][1].charge", :int(-128)),
    ("seed", :int(0xffff_ffff_ffff_ffff)),
    ("speed", :float(0.25)),
    ("is_won", :bool(true)),
    ("cursor", :link(world.at(board, "cells[1][1]"))),
    ("hint", :no_link),
  )

  world.set(board, path, value)
  expect world.get(board, path) == value
}

test "a link into the middle of an object is a plain address" {
  var (world, board) = new_board()
  color = world.at(board, "cells[1][2].color")
  expect color.address == board.address + 10
  expect world.follow(board, "hint") is none

  world.set(board, "hint", :link(color))
  expect world.bytes().le64(world.at(board, "hint").address) == u64(color.address)
  expect world.follow(board, "hint") == color and world.get(color) == :choice("green")
  expect world.follow(board, "seed") fails Misuse.wrong_type("u64")
}

test "a value of the wrong type isn't stored" {
  var (world, board) = new_board()
  (path, value): (Str, Value) = each(
    ("cells[0][0].color", :choice("blue")),
    ("cells[0][0].charge", :int(128)),
    ("cells[0][0]", :int(0)),
    ("seed", :float(1.0)),
    ("cursor", :link(board)),
    ("cursor", :no_link),
  )

  expect world.set(board, path, value) fails Misuse.wrong_type(_)
}

test "a path that leads nowhere is refused" {
  (world, board) = new_board()
  path = each(
    "cell",
    "cells[2]",
    "cells[-1]",
    "cells[0",
    "cells.x",
    "cells[0][0]color",
    "cursor.color",
    ".seed",
  )
  expect world.at(board, path) fails Misuse.bad_path(path)
}

test "bytes that make no sense are reported as damage" {
  var (world, board) = new_board()
  world.bytes()[board.address..].fill(0xff)
  expect world.get(board, "cells[0][0].color") fails Damage { fault: :bad_choice, .. }
  expect world.get(board, "cursor") fails Damage { fault: :bad_link, .. }
}

test "a place that can't be in this world is refused" {
  (_, board) = new_board()
  other = World(Definitions.parse(`record Gem { worth: u8 }`))
  expect other.get(board, "seed") fails Misuse.stale_place
}

test "a float field takes an integer of more than 64 bits" {
  var (world, board) = new_board()
  world.set(board, "speed", :int(i128(1) << 70))
  expect world.get(board, "speed") == :float((2.0).powi(70))
}
