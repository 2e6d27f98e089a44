// Going back to just before the commit that made the step. Unchanged reloads may have followed it.
import reloading { Definitions, Loss, Misuse, Refusal, World }
import ./helpers { migrate, migrate_undoably, preview_of, renames, root, world_with_a }

test "an undo brings back the value that a misspelled note dropped" {
  var world = World(Definitions.parse(`record Cell { chg: u8, age: u8 }`))
  world.set_root("cell", world.create("Cell"))
  world.set(root(world, "cell"), "chg", :int(90))
  before = copy world.bytes()

  misspelled = preview_of(world, `record Cell { charge (was chgg): u8, age: u8 }`)
  expect world.commit(misspelled, is_undoable: true)
    == [Loss { subject: "Cell.chg", cause: :field_removed, count: 1 }]

  expect world.undo()
  expect world.bytes() == before and before.size == 24
  expect world.get(root(world, "cell"), "chg") == :int(90)
  expect world.get(root(world, "cell"), "charge") fails Misuse.bad_path("charge")

  expect migrate(edit world, `record Cell { charge (was chg): u8, age: u8 }`).is_empty()
  expect world.get(root(world, "cell"), "charge") == :int(90)
}

test "an undo brings back removed objects, links and roots, as optional or required as they were" {
  var world =
    World(Definitions.parse(`record Key { n: u8 } record Door { key: optional link Key }`))
  (key, door) = (world.create("Key"), world.create("Door"))
  world.set_root("hint", key, is_required: false)
  world.set_root("door", door)
  world.set(door, "key", :link(key))
  before = copy world.bytes()

  edited = `record Door { is_open: bool }`
  migrate_undoably(edit world, edited)
  expect world.bytes().size == 24 and root(world, "door").address == 16
  expect world.root("hint") is none

  expect world.undo()
  expect world.bytes() == before and before.size == 40
  expect root(world, "door").address == 32 and root(world, "hint").address == 16
  expect world.follow(root(world, "door"), "key") == root(world, "hint")
  expect preview_of(world, edited).losses
    .has(Loss { subject: "root hint", cause: :link_cleared, count: 1 })
  expect preview_of(world, `record Key { n: u8 }`) fails Refusal.target_removed(
    "root door",
    "Door@32",
  )
}

test "an undo goes back to the commit and not its preview, and drops what was done since" {
  var (world, a) = world_with_a(`record A { n: u8 }`)
  world.free([world.create("A")])
  preview = preview_of(world, `record A { n: u16 }`)
  world.set(a, "n", :int(5))
  before = copy world.bytes()
  world.commit(preview, is_undoable: true)

  world.set(root(world, "a"), "n", :int(6))
  world.set_root("b", world.create("A"))
  world.remove_root("a")

  expect world.undo()
  expect world.bytes() == before and before.size == 40
  expect world.objects("A") == [root(world, "a")]
  expect world.get(root(world, "a"), "n") == :int(5) and world.root("b") is none
}

test "an undo puts back the old notes, so a swap acts again" {
  var (world, a) = world_with_a(`record A { a: u8 = 1, b: u8 = 2 }`)
  swap = `record A { a (was b): u8, b (was a): u8 }`
  first_renames = renames(world, swap)
  migrate_undoably(edit world, swap)
  a = root(world, "a")
  expect world.get(a, "a") == :int(2) and world.get(a, "b") == :int(1)

  expect world.undo()
  a = root(world, "a")
  expect world.get(a, "a") == :int(1) and world.get(a, "b") == :int(2)

  expect renames(world, swap) == first_renames and first_renames.size == 2
  _ = migrate(edit world, swap)
  a = root(world, "a")
  expect world.get(a, "a") == :int(2) and world.get(a, "b") == :int(1)
}

test "only the latest edit is undone, and only once" {
  var world = world_with_a(`record A { n: u8 }`).0
  migrate_undoably(edit world, `record A { n: u16 }`)
  migrate_undoably(edit world, `record A { n: u16, m: u8 }`)

  expect world.undo()
  a = root(world, "a")
  world.set(a, "n", :int(300))
  expect world.get(a, "m") fails Misuse.bad_path("m")
  expect not world.undo()
  expect world.get(a, "n") == :int(300)
}

test "saving the same definitions again doesn't use up the undo" {
  var (world, a) = world_with_a(`record A { hp: u8 }`)
  world.set(a, "hp", :int(90))
  before = copy world.bytes()
  misspelled = `record A { health (was hpp): u8 }`
  migrate_undoably(edit world, misspelled)
  world.set(root(world, "a"), "health", :int(7))

  migrate_undoably(edit world, misspelled)
  a = root(world, "a")
  migrate_undoably(edit world, "{misspelled} // Saved again.")
  expect world.get(root(world, "a"), "health") == :int(7)
  expect world.get(a, "health") fails Misuse.stale_place

  expect world.undo()
  expect world.bytes() == before and before.size == 24
  expect world.get(root(world, "a"), "hp") == :int(90)
  expect not world.undo()
}

test "a changed default or note is an edit, and gets its own step" {
  var world = world_with_a(`record A { n: u8 }`).0
  migrate_undoably(edit world, `record A { n: u16 }`)
  migrate_undoably(edit world, each(`record A { n: u16 = 3 }`, `record A { n (was m): u16 }`))

  expect world.undo()
  a = world.create("A")
  expect world.get(a, "n") == :int(0)
  expect world.set(a, "n", :int(300)) succeeds
}

test "it's an edit to reorder the enumerations, but not to move one past a record" {
  (text, is_edit) = each(
    (`enum E { p } record A { n: u16 } enum F { q }`, false),
    (`enum F { q } enum E { p } record A { n: u16 }`, true),
  )

  var world = World(Definitions.parse(`record A { n: u8 }`))
  migrate_undoably(edit world, `enum E { p } enum F { q } record A { n: u16 }`)
  migrate_undoably(edit world, text)
  expect world.undo()

  a = world.create("A")
  if is_edit {
    expect world.set(a, "n", :int(300)) succeeds
  } else {
    expect world.set(a, "n", :int(300)) fails Misuse.wrong_type("u8")
  }
}

test "an unchanged commit makes a step if there's none, and drops it unless it's undoable" {
  var world = world_with_a(`record A { n: u8 }`).0
  world.free([world.create("A")])
  before = copy world.bytes()
  for _ in 0..each(1, 2) { migrate_undoably(edit world, `record A { n: u8 }`) }
  expect world.bytes().size == 24
  expect world.undo()
  expect world.bytes() == before and before.size == 40

  migrate_undoably(edit world, `record A { n: u16 }`)
  _ = migrate(edit world, `record A { n: u16 }`)
  expect not world.undo()
}

const saved = `
  enum E { p (was r, s), q }
  record A (was Z) { n (was m): f32 = 0, e: [E; 2], b (x was k): B, to: optional link A }
  record B { x: u8, y: u8 }
  `

// Whether the step outlasts an undoable commit that changes this much of the `saved` text.
fn keeps_step(from: Str, to: Str) -> Bool {
  expect saved.contains(from)
  var world = World(Definitions.parse(`record First { n: u8 }`))
  first = copy world.bytes()
  migrate_undoably(edit world, saved)
  migrate_undoably(edit world, saved.replace(from, to))
  expect world.undo()
  world.bytes() == first
}

test keeps_step {
  " ", "\n\t"                               => true
  ",", ""                                   => true
  "q }", "q, } // A comment."               => true
  "r, s", "s, r"                            => true
  " = 0", ""                                => true
  "= 0", "= -0.0"                           => false
  "2]", "2] = q"                            => false
  "2]", "3]"                                => false
  "optional", ""                            => false
  "x: u8, y: u8", "y: u8, x: u8"            => false
  "p (was r, s), q", "q, p (was r, s)"      => false
  "p (was r, s), q", "p (was r), q (was s)" => false
  "r, s", "r"                               => false
  "was Z", "was Y"                          => false
  "(was m)", ""                             => false
  "x was k", "y was k"                      => false
  "y: u8", "y (was w): u8"                  => false
}

test "a preview and a refused commit leave the step in place" {
  var world = world_with_a(`record A { n: u8 }`).0
  migrate_undoably(edit world, `record A { n: u16 }`)
  preview = preview_of(world, `record A { n: u32 }`)
  expect world.commit(preview, 0, each(false, true)) fails Refusal.over_memory_limit(_, 0)

  expect world.undo()
  expect world.set(root(world, "a"), "n", :int(300)) fails Misuse.wrong_type("u8")
}

test "so does a commit that's only refused once it has built its buffer" {
  var world = world_with_a(`record A { n: u32 = 7 }`).0
  before = copy world.bytes()
  migrate_undoably(edit world, `record A { n: u16 }`)
  preview = preview_of(world, `record A { n: u8 }`)
  world.set(root(world, "a"), "n", :int(300))
  expect world.commit(preview, is_undoable: each(false, true)) fails Refusal.loses_more(_)

  expect world.undo()
  expect world.bytes() == before
}

test "an undo isn't refused, even if the game has since wrecked every byte" {
  var world = world_with_a(`record A { n: u8 = 7 }`).0
  before = copy world.bytes()
  migrate_undoably(edit world, `record A { n: u16 }`)
  for edit byte in world.bytes() { byte = 0xff }

  expect world.undo()
  expect world.bytes() == before and world.get(root(world, "a"), "n") == :int(7)
}

test "a copy of a World has a step of its own" {
  var world = world_with_a(`record A { n: u8 = 7 }`).0
  migrate_undoably(edit world, `record A { m: u8 }`)
  var other = copy world
  expect other.undo()
  other.set(root(other, "a"), "n", :int(8))

  expect world.undo()
  expect world.get(root(world, "a"), "n") == :int(7)
}

type Past = no_commit | ordinary | undoable_then_ordinary | adopted

test "with nothing to undo, an undo says so and changes nothing" {
  var world = world_with_a(`record A { n: u8 = 7 }`).0
  wider = `record A { n: u16 }`
  match each(Past.all) {
    :no_commit => {}
    :ordinary => _ = migrate(edit world, wider)
    :undoable_then_ordinary => {
      migrate_undoably(edit world, wider)
      _ = migrate(edit world, `record A { n: u32 }`)
    }
    :adopted => {
      migrate_undoably(edit world, wider)
      world = World.adopt(Definitions.parse(wider), copy world.bytes())
      world.set_root("a", world.objects("A")[0])
    }
  }

  (before, a) = (copy world.bytes(), root(world, "a"))
  preview = preview_of(world, wider)
  expect not world.undo()
  expect world.bytes() == before and root(world, "a") == a and world.get(a, "n") == :int(7)
  expect world.commit(preview) succeeds
}

// Each commit has the same definitions, so only the count of commits and undos tells them apart.
test "a Place or a preview from before an undo stays stale, on either side of the commit" {
  text = `record A { n: u8 }`
  var (world, first) = world_with_a(text)
  world.set_root("a", world.create("A"))
  world.free([first])
  var kept = [(root(world, "a"), preview_of(world, text))].list()

  // The commit moves the root's object to where the freed one was, and the undo moves it back.
  for step in 0..8 {
    if step % 2 == 0 { migrate_undoably(edit world, text) } else { expect world.undo() }
    for (place, preview) in kept {
      expect world.get(place, "n") fails Misuse.stale_place
      expect world.commit(preview) fails Refusal.outdated_preview
    }

    kept.push((root(world, "a"), preview_of(world, text)))
  }
}
