// Notes on fields, which rename them and move them into and out of nested records.
import reloading { Definitions, Refusal, World }
import ./helpers { migrate, preview_of, renames, root }

// A world with one object, which is the root "a". Each setting is a number, or else the path of a
// link's target.
fn world_with(text: Str, record: Str, settings: Str) -> World {
  var world = World(Definitions.parse(text))
  a = world.create(record)
  world.set_root("a", a)
  for setting in settings.words() {
    (path, some(value)) = setting.cut('=') else panic("a setting has a value")
    world.set(a, path, if value.to_int() is some(n) { :int(n) } else { :link(world.at(a, value)) })
  }

  world
}

// The numbers at some paths, where a link counts as the address that it holds.
fn values(world: World, paths: Str) -> List<Int> {
  paths.words().map(path => match world.get(root(world, "a"), path) {
    :int(n) => Int(n)
    :link(target) => target.address
    :no_link => 0
    else => panic("it's a number or a link")
  })
}

test "a record, its field and a field of its elements are renamed at once" {
  var world = world_with(
    `record Cell { chg: i16, age: u8 } record Board { cells: [Cell; 4], meter: link i16 }`,
    "Board",
    "cells[2].chg=90 meter=cells[2].chg",
  )

  edited = `
    record Cell { age: u8, charge (was chg): i16 }
    record Level (was Board) { meter: link i16, grid (was cells): [Cell; 4] }
    `

  expect renames(world, edited)
    == ["Cell.chg -> Cell.charge", "Board -> Level", "Board.cells -> Level.grid"]
  expect migrate(edit world, edited).is_empty() and world.objects("Level") == [root(world, "a")]
  expect world.follow(root(world, "a"), "meter") == world.at(root(world, "a"), "grid[2].charge")
  expect values(world, "meter grid[2].charge") == [34, 90]
}

test "two fields swap once, and their notes can then stay or go" {
  var world = world_with(`record A { a: u8, b: u8, p: link u8 }`, "A", "a=1 b=2 p=a")
  swapped = `record A { a (was b): u8, b (was a): u8, p: link u8 }`
  expect migrate(edit world, swapped).is_empty() and values(world, "a b p") == [2, 1, 17]
  for text in [
    swapped,
    swapped.replace(" }", ", c: u8 }"),
    `record A { a: u8, b: u8, p: link u8, c: u8 }`,
  ] {
    expect renames(world, text).is_empty() and migrate(edit world, text).is_empty()
    expect values(world, "a b p") == [2, 1, 17]
  }
}

test "two fields swap back if their notes are taken out and then put in again" {
  swapped = `record A { a (was b): u8, b (was a): u8 }`
  var world = world_with(swapped, "A", "a=2 b=1")
  world.set_root("b", world.at(root(world, "a"), "b"))
  expect migrate(edit world, `record A { a: u8, b: u8 }`).is_empty()
  expect values(world, "a b") == [2, 1] and root(world, "b").address == 17

  expect renames(world, swapped) == ["A.b -> A.a", "A.a -> A.b"]
  expect migrate(edit world, swapped).is_empty()
  expect values(world, "a b") == [1, 2] and root(world, "b").address == 16
}

test "a field that a note fills loses its own value, and one that's taken is new" {
  var world =
    world_with(`record A { hp: u8, max: u8, p: optional link u8 }`, "A", "hp=3 max=9 p=hp")
  edited = `record A { hp (was max): u8, max: u8 = 7, p: optional link u8 }`
  expect preview_of(world, edited.replace("optional", "")) fails Refusal.target_removed(
    "A@16.p",
    "A@16.hp",
  )
  expect migrate(edit world, edited) == [
    "A.hp: 1 value dropped with the field",
    "A.p: 1 link cleared, as the target is gone or retyped",
  ]

  expect values(world, "hp max p") == [9, 7, 0]
}

test "fields are gathered into new records" {
  var world = world_with(
    `record Unit { col: u16, row: u16, foe: link Unit, watch: link u16 }`,
    "Unit",
    "col=300 row=4 foe= watch=row",
  )

  edited = `
    record Pos { x: u8, y: u16, z: u16 = 1 }
    record Aim { at: link Unit }
    record Unit { watch: link u16, aim (at was foe): Aim, pos (x was col, y was row): Pos }
    `

  expect renames(world, edited)
    == ["Unit.foe -> Unit.aim.at", "Unit.col -> Unit.pos.x", "Unit.row -> Unit.pos.y"]
  expect migrate(edit world, edited)
    == ["Unit.col: 1 value reset, as the new type's range is too small"]
  expect values(world, "pos.x pos.y pos.z aim.at watch") == [0, 4, 1, 16, 34]
}

const pos = `record Pos { x: u16, y: u16 }`
const links = `whole: optional link Pos, part: link u16`

fn unit() -> World {
  world_with(
    "{pos} record Unit \{ pos: Pos, {links} }",
    "Unit",
    "pos.x=3 pos.y=4 whole=pos part=pos.x",
  )
}

test "only the rest of a nested record is lost with it" {
  var world = unit()
  expect migrate(edit world, "{pos} record Unit \{ {links}, col (was pos.x): u16 }") == [
    "Unit.pos.y: 1 value dropped with the field",
    "Unit.whole: 1 link cleared, as the target is gone or retyped",
  ]

  expect values(world, "whole part col") == [0, 32, 3]
}

test "a field that's moved out doesn't stay in its record too, whatever that record's notes say" {
  var world = unit()
  (new_pos, first) = each((pos, "x"), (`record Pos { u (was x): u16, y: u16 }`, "u"))
  edited = "{new_pos} record Unit \{ {links}, col (was pos.x): u16, pos: Pos }"
  expect migrate(edit world, edited).is_empty()
  expect values(world, "col pos.{first} pos.y part whole") == [3, 0, 4, 32, 34]
}

test "a mistyped note is ignored" {
  var world = world_with(`record A { chg: u8 }`, "A", "chg=5")
  edited = `record A { charge (was chgg): u8 }`
  expect renames(world, edited).is_empty()
  expect migrate(edit world, edited) == ["A.chg: 1 value dropped with the field"]
  expect World.adopt(Definitions.parse(`record A { charge: u8 }`), copy world.bytes()) succeeds
}

test "a record is renamed and filled at once, and loses the field whose place is filled" {
  box = `record Box { width: u8, depth: u8 }`
  var world = world_with(
    "{box} record A \{ size: Box, height: u8 }",
    "A",
    "size.width=1 size.depth=2 height=3",
  )
  note = each("was size, depth was height", "depth was height, was size")
  expect migrate(edit world, "{box} record A \{ span ({note}): Box }")
    == ["Box.depth: 1 value dropped with the field"]
  expect values(world, "span.width span.depth") == [1, 3]
}

test "a value is wrapped in a record of its own name, and unwrapped again" {
  var world = world_with(`record A { n: u8, p: link u8 }`, "A", "n=5 p=n")
  expect migrate(
    edit world,
    `record W { k: u8 = 1, n: u8 } record A { n (n was n): W, p: link u8 }`,
  ).is_empty()
  expect values(world, "n.k n.n p") == [1, 5, 17]
  expect migrate(edit world, `record A { n (was n.n): u8, p: link u8 }`)
    == ["A.n.k: 1 value dropped with the field"]
  expect values(world, "n p") == [5, 16]
}

test "an outer note wins a place, but only in the value that it reaches into" {
  var world =
    world_with(`record P { x: u8 } record A { p: P, q: P, n: u8 }`, "A", "p.x=1 q.x=2 n=3")

  expect migrate(edit world, `record P { u (was x): u8 } record A { p (u was n): P, q: P }`)
    == ["P.x: 1 value dropped with the field"]
  expect values(world, "p.u q.u") == [3, 2]
}

test "a nested note can't take a part of what an outer one has taken" {
  inner = `record I { x: u8 }`
  var world = world_with("{inner} record P \{ i: I } record A \{ p: P }", "A", "p.i.x=4")
  edited = "{inner} record P \{ x (was i.x): u8 } record A \{ p: P, i (was p.i): I }"
  expect migrate(edit world, edited).is_empty() and values(world, "p.x i.x") == [0, 4]
}

test "a moved value of another kind is lost by its old path, and its place is new" {
  var world = world_with(`record P { x: u16, y: u8 } record A { p: P, q: P }`, "A", "q.y=9")

  // The new flag is where P had padding.
  world.bytes()[19] = 0xaa
  edited = `record P { x: u16, y: u8, flag: bool } record A { p (flag was q.y): P, q: P }`
  expect migrate(edit world, edited) == ["A.q.y: 1 value reset, as the new type is of another kind"]
  expect world.get(root(world, "a"), "p.flag") == :bool(false) and values(world, "q.y") == [0]
}

test "a required link that no note fills is new, and is refused" {
  world = world_with(`record A { foe: link A }`, "A", "foe=")
  edited = `record Aim { at: link A, next: link A } record A { aim (at was foe): Aim }`
  expect preview_of(world, edited) fails Refusal.link_empty("the new A.aim.next")
}

test "a note that has acted doesn't take a new field that has the old name" {
  var world = world_with(`record A { old: u8 }`, "A", "old=1")
  _ = migrate(edit world, `record A { new (was old): u8, old: u8 = 2 }`)
  expect migrate(edit world, `record B (was A) { old: u8, new (was old): u8 }`).is_empty()
  expect values(world, "new old") == [1, 2]
}

test "a note that a record has long had still acts on a value that comes from another record" {
  records = `record Vec { a: u8 } record Pos { x (was a): u8 }`
  var world = world_with("{records} record A \{ p: Vec }", "A", "p.a=5")
  edited = "{records} record A \{ p: Pos }"
  expect renames(world, edited) == ["Vec.a -> Pos.x"]
  expect migrate(edit world, edited).is_empty() and values(world, "p.x") == [5]
}

fn with_points(fields: Str) -> Text { "record P \{ x: u8, y: u8 } record A \{ {fields} }" }

test "the notes on a field's parts stay spent, however often the field is renamed" {
  swap = "x was p.y, y was p.x"
  var world = world_with(with_points("p ({swap}): P"), "A", "p.x=1 p.y=2")
  world.set_root("x", world.at(root(world, "a"), "p.x"))
  for (was, now) in [("p", "q"), ("q", "p"), ("p", "r")] {
    edited = with_points("{now} (was {was}, {swap}): P")
    expect renames(world, edited) == ["A.{was} -> A.{now}"]
    expect migrate(edit world, edited).is_empty() and values(world, "{now}.x {now}.y") == [1, 2]
    expect root(world, "x") == world.at(root(world, "a"), "{now}.x")
    expect root(world, "x").address == 16
  }
}

fn renames_after_gathering(fields: Str) -> Text {
  world = World(Definitions.parse(with_points("p (x was n): P, n: u8, o: P")))
  renames(world, with_points("{fields}, n: u8")).join(", ")
}

test renames_after_gathering {
  "q (x was n, was p): P"            => "A.p -> A.q"
  "q (was p, x was n): P, p: P"      => "A.p -> A.q"
  "q (was p, x was n, y was p.x): P" => "A.p -> A.q, A.p.x -> A.q.y"
  "q (was p, y was n): P"            => "A.p -> A.q, A.n -> A.q.y"
  "q (was p, x was o.x): P"          => "A.p -> A.q, A.o.x -> A.q.x"
  "q (was o, x was n): P"            => "A.o -> A.q, A.n -> A.q.x"
  "q (x was n): P"                   => "A.n -> A.q.x"
}

test "a note that's handed to another field acts, if that one's rename is itself spent" {
  var world = world_with(with_points("q (was p): P, p (x was n): P, n: u8"), "A", "n=5 q.y=2")
  edited = with_points("q (was p, x was n): P, p: P, n: u8")
  expect renames(world, edited) == ["A.n -> A.q.x"]
  _ = migrate(edit world, edited)
  expect values(world, "q.x q.y") == [5, 2]
}

test "a note acts again if its field is moved into another record, and not just renamed" {
  world = World(Definitions.parse(with_points("p (x was n): P, n: u8")))
  edited = with_points("w (p was p, p.x was n): W, n: u8") + ` record W { p: P }`
  expect renames(world, edited) == ["A.p -> A.w.p", "A.n -> A.w.p.x"]
}

test "an old path doesn't go through an array or a link" {
  world = World(Definitions.parse(`record P { x: u8 } record A { row: [P; 1], to: link P }`))
  expect renames(world, `record A { a (was row.x): u8, b (was to.x): u8 }`).is_empty()
}
