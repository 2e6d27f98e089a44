import ./planner { make_plan }

const old_board = `
  record Board { cells: [[Cell; 3]; 2], turn: u8, score: u16 }
  record Cell { charge: u16, age: u8 }
  record Undo { cell: Cell }
  `

const new_board = `
  record Cell { is_lit: bool, charge: u32 }
  record Board { score: u16, cells: [[Cell; 2]; 4] }
  `

test "a part is followed to its namesake, and an address that names no part is told apart" {
  before = Schema.parse(old_board)
  after = Schema.parse(new_board)
  plan = make_plan(Schemas { before, after })
  var moved = 0, removed = 0
  for record in 0..before.record_count {
    for offset in 0..40 {
      for wanted in 0..before.shapes.size {
        relocation = relocate(plan, Schemas { before, after }, record, offset, wanted)
        path = before.path_to(record, offset, wanted)?.trim_prefix(".") else {
          expect relocation == :no_such_part
          continue
        }

        expect before.locate(record, path) == (offset, wanted)
        new_record = after.find(before.shapes[record].name)
        if new_record is some(id) and after.locate(id, path) is some((new_offset, shape)) {
          expect relocation == :moved(new_offset, shape)
          moved += 1
        } else {
          expect relocation == :removed
          removed += 1
        }
      }
    }
  }

  // A Board has 24 parts, counting itself, a Cell has 3 and an Undo has 4.
  expect moved == 13 + 2 and removed == 11 + 1 + 4
}
