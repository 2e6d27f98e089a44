// A puzzle game whose definitions are edited twice in the middle of a test session. The cursor and
// a beam both link into the middle of the board, and have to stay on their cells.
import reloading { Definitions, Place, World }

const first = `
  enum Gem { empty, ruby, jade, opal }
  record Cell { gem: Gem, charge: u8 }
  record Board { cells: [[Cell; 4]; 3], moves: u16, combo: u8 }
  record Cursor { cell: link Cell }
  record Beam { power: link u8 }
  `

// A careless edit, which takes away the field that the beam draws on.
const careless = `
  enum Gem { empty, ruby, jade, opal }
  record Cell { gem: Gem }
  record Board { cells: [[Cell; 4]; 3], moves: u16, combo: u8 }
  record Cursor { cell: link Cell }
  record Beam { power: link u8 }
  `

// A larger board, wider and reordered fields, and a different set of gems.
const better = `
  enum Gem { empty, topaz, jade, ruby }
  record Cell { charge: u32, is_frozen: bool, gem: Gem }
  record Board { moves: u32, lives: u8 = 3, cells: [[Cell; 6]; 4] }
  record Cursor { cell: link Cell }
  record Beam { power: link u32 }
  `

fn new_game() -> World {
  var world = World(Definitions.parse(first))
  board = world.create("Board")
  world.set_root("board", board)
  for row, gems in ["ruby jade empty opal", "jade ruby ruby empty", "opal empty jade jade"] {
    for column, gem in gems.words().list() {
      world.set(board, "cells[{row}][{column}].gem", :choice(gem))
    }
  }

  cursor = world.create("Cursor")
  world.set(cursor, "cell", :link(world.at(board, "cells[1][2]")))
  world.set_root("cursor", cursor)

  beam = world.create("Beam")
  world.set(board, "cells[2][3].charge", :int(90))
  world.set(beam, "power", :link(world.at(board, "cells[2][3].charge")))
  world.set_root("beam", beam)
  world
}

fn root(world: World, name: Str) -> Place {
  world.root(name) else panic("{name} is a required root")
}

// The cursor's cell is drawn in brackets, and the beam's has a star.
fn draw(world: World, rows: Int, columns: Int) {
  cursor = world.follow(root(world, "cursor"), "cell") else panic("the link is required")
  power = world.follow(root(world, "beam"), "power") else panic("the link is required")
  for row in 0..rows {
    var line = ""
    for column in 0..columns {
      cell = world.at(root(world, "board"), "cells[{row}][{column}]")
      :choice(gem) = world.get(cell, "gem") else panic("a gem is a choice")
      name = if gem == "empty" { "." } else { gem }
      star = if world.at(cell, "charge") == power { "*" } else { "" }
      line.add((if cell == cursor { "[{name}]" } else { " {name}{star}" }).pad_end(7))
    }

    Console.print(line.trim_end())
  }

  :int(charge) = world.get(power) else panic("a charge is an integer")
  Console.print(
    "The cursor links to byte {cursor.address}, and the beam to a charge of {charge} at byte {power.address}."
  )
}

fn reload(edit world: World, text: Str) {
  preview = world.preview(Definitions.parse(text)) catch e {
    Console.print("Refused: {e}.")
    return
  }

  Console.print("{preview}")
  world.commit(preview)
}

fn main() {
  var world = new_game()
  draw(world, 3, 4)

  Console.print("\nRemoving Cell.charge...")
  reload(edit world, careless)

  Console.print("\nGrowing the board, and reworking its cells...")
  reload(edit world, better)
  Console.print("")
  draw(world, 4, 6)
}
