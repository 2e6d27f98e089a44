import reloading { Damage, Definitions, Misuse, World }
import ./helpers { migrate, preview_of, root, world_with_a }

test "fields keep their values by name, and new ones get their defaults" {
  var (world, a) = world_with_a(`record A { x: u8, gone: u32, y: i16 }`)
  world.set(a, "x", :int(200))
  world.set(a, "y", :int(-5))
  losses = migrate(edit world, `record A { y: i64, lives: u8 = 3, x: u8 }`)
  expect losses == ["A.gone: 1 value dropped with the field"]

  new_a = root(world, "a")
  expect world.get(new_a, "x") == :int(200) and world.get(new_a, "y") == :int(-5)
  expect world.get(new_a, "lives") == :int(3)
  expect world.get(a, "x") fails Misuse.stale_place
}

test "choices are carried by name, and a removed one becomes the field's default" {
  var (world, a) = world_with_a(`enum E { red, green, blue } record A { c: [E; 4] }`)
  for i, name in ["blue", "green", "red", "green"] { world.set(a, "c[{i}]", :choice(name)) }
  losses = migrate(edit world, `enum E { blue, gray, red } record A { c: [E; 4] = gray }`)
  expect losses == ["A.c[]: 2 values reset, as green is no longer a choice"]
  for i, name in ["blue", "gray", "red", "gray"] {
    expect world.get(root(world, "a"), "c[{i}]") == :choice(name)
  }
}

test "a value that doesn't fit its new type is listed as lost" {
  var (world, a) = world_with_a(`record A { big: u16, small: u16, half: f32, flag: u8 }`)
  world.set(a, "big", :int(256))
  world.set(a, "small", :int(255))
  world.set(a, "half", :float(2.75))
  expect migrate(edit world, `record A { big: u8 = 9, small: u8, half: u8, flag: bool }`) == [
    "A.big: 1 value reset, as the new type's range is too small",
    "A.half: 1 value rounded",
    "A.flag: 1 value reset, as the new type is of another kind",
  ]

  expect world.bytes()[16..20] == [9, 255, 3, 0]
}

test "NaN and infinity are kept by a float, and are out of an integer's range" {
  var (world, a) = world_with_a(`record A { x: [f64; 2], y: [f64; 2] }`)
  for field in ["x", "y"] {
    world.set(a, "{field}[0]", :float(F64.nan()))
    world.set(a, "{field}[1]", :float(-F64.infinity()))
  }

  losses = migrate(edit world, `record A { x: [f32; 2], y: [i64; 2] = 9 }`)
  expect losses == ["A.y[]: 2 values reset, as the new type's range is too small"]

  new_a = root(world, "a")
  expect world.get(new_a, "x[0]") is :float(kept) and kept.is_nan()
  expect world.get(new_a, "x[1]") == :float(-F64.infinity())
  expect world.get(new_a, "y[0]") == :int(9) and world.get(new_a, "y[1]") == :int(9)
}

test "a grid keeps each cell's row and column as it's resized" {
  var (world, a) = world_with_a(`record A { grid: [[u8; 3]; 2] }`)
  world.bytes()[a.address..a.address + 6].copy_from([1, 2, 3, 4, 5, 6])
  losses = migrate(edit world, `record A { grid: [[u8; 2]; 3] = 9 }`)
  expect losses == ["A.grid[]: 2 elements cut off the end"]
  expect world.bytes()[16..22] == [1, 2, 4, 5, 9, 9]
}

test "a field that changes to another record keeps the fields that they share" {
  var (world, a) = world_with_a(`record A { at: Flat } record Flat { x: u8, w: u8 }`)
  world.set(a, "at.x", :int(4))
  losses = migrate(edit world, `record A { at: Deep } record Deep { z: u8, x: u8 }`)
  expect losses == ["(Flat as Deep).w: 1 value dropped with the field"]
  expect world.get(root(world, "a"), "at.x") == :int(4)
}

test "a removed record's objects are listed as lost, and freed ones just give up their bytes" {
  var (world, _) = world_with_a(`record B { x: u8 } record A { x: u8 }`)
  world.free([world.create("B"), world.create("A")])
  _ = world.create("B")
  expect migrate(edit world, `record A { x: u8 }`) == ["B: 1 object dropped with the record"]
  expect world.objects("A") == [root(world, "a")] and world.bytes().size == 24
}

test "a preview can size a migration that's far too large to build" {
  (world, _) = world_with_a(`record A { x: [u8; 8] }`)
  expect "{preview_of(world, `record A { x: [u8; 1000000000000] = 1 }`)}" == """
    The buffer goes from 24 to 1,000,000,000,016 bytes.
    Committing needs 1,000,000,000,290 more bytes until it's done.
    Nothing is lost.
    """
}

test "an empty world can be migrated, even to no definitions" {
  var world = World(Definitions.parse(`record A { x: link A }`))
  expect migrate(edit world, "").is_empty() and world.bytes().size == 8
}

test "every element of a long array is carried, wherever its batches end" {
  length = each(127, 128, 129, 256, 700)
  var (world, a) = world_with_a("record A \{ x: [u16; {length}] }")
  for i in 0..length { world.set(a, "x[{i}]", :int(i)) }
  expect migrate(edit world, "record A \{ x: [u32; {length}] }").is_empty()
  for i in 0..length { expect world.get(root(world, "a"), "x[{i}]") == :int(i) }
}

test "choices are carried as an enumeration outgrows a byte, and shrinks again" {
  small = `enum E { p, q } record A { c: E }`
  var (world, a) = world_with_a(small)
  world.set(a, "c", :choice("q"))
  for text in [small.replace("p,", List.filled_by(300, i => "c{i}").join(" ")), small] {
    expect migrate(edit world, text).is_empty()
    expect world.get(root(world, "a"), "c") == :choice("q")
  }
}

test "a byte that's no choice isn't turned into one" {
  var (world, a) = world_with_a(`enum E { p, q } record A { c: E }`)
  world.bytes()[a.address] = 2
  edited = `enum E { p, q, r } record A { c: E }`
  expect preview_of(world, edited) fails Damage { address: 16, fault: :bad_choice }
}

test "a byte that's no choice is carried unread if its enumeration is unchanged" {
  var world = world_with_a(`enum E { p, q } record A { c: E }`).0
  world.bytes()[16] = 2
  expect migrate(edit world, `enum E { p, q } record A { n: u8, c: E }`).is_empty()
  expect world.bytes()[16..18] == [0, 2]
  expect world.get(root(world, "a"), "c") fails Damage { address: 17, fault: :bad_choice }
}
