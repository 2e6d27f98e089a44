// What a message gives as its reason has to be true.
import reloading { Damage, Fault }
import ./helpers { failure_of, migrate_undoably, preview_of, root, world_with_a }

test "a Place or a preview from between a commit and its undo is refused for the undo" {
  text = `record A { n: u8 }`
  var world = world_with_a(text).0
  migrate_undoably(edit world, text)
  (a, preview) = (root(world, "a"), preview_of(world, text))
  expect world.undo()

  expect failure_of(() => world.get(a, "n"))
    == "the place is from before a migration or an undo, or from another world"
  expect failure_of(() => world.commit(preview))
    == "the preview is from before a migration or an undo, or from another world"
}

test "a damaged link or root isn't said to need a live target" {
  text = `record A { n: u8, p: optional link A }`
  var world = world_with_a(text).0
  world.bytes()[24] = 17
  expect failure_of(() => preview_of(world, text))
    == "the buffer is damaged at byte 24: this link doesn't lead to a value of its type"

  world.bytes()[24] = 0
  world.set_root("padding", world.place_at(17, "u8"))
  expect failure_of(() => preview_of(world, text))
    == "the buffer is damaged at byte 17: a root leads here, but there's no value of its type"
}

test "no kind of damage is about being live, since a freed object is sound" {
  expect not "{Damage { address: 16, fault: each(Fault.all) }}".contains("live")
}
