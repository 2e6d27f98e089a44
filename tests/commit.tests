import reloading { Damage, Definitions, Loss, Misuse, Place, Preview, Refusal, World }
import ./helpers { failure_of, migrate, preview_of, root, world_with_a }

// Every score is 300, which is too large for its new type, but the last one is 0.
fn previewed() -> (World, Preview) {
  var (world, a) = world_with_a(`record A { scores: [u16; 3], x: u8, y: u8, mark: link u8 }`)
  for i in 0..2 { world.set(a, "scores[{i}]", :int(300)) }
  world.set(a, "mark", :link(world.at(a, "y")))
  world.set_root("y", world.at(a, "y"), is_required: false)
  preview = preview_of(world, `record A { scores: [u8; 3], y: u8, mark: link u8 }`)
  (world, preview)
}

test "a commit migrates the objects as they are by then, and may lose less" {
  var (world, preview) = previewed()
  world.set(root(world, "a"), "scores[0]", :int(7))
  expect preview.losses[0] == Loss { subject: "A.scores[]", cause: :out_of_range, count: 2 }
  expect world.commit(preview)[0] == Loss { subject: "A.scores[]", cause: :out_of_range, count: 1 }
  expect world.get(root(world, "a"), "scores[0]") == :int(7)
}

type Turn = raise_score | mark_removed_field | move_root | add_root | add_object | scribble

test "a commit that's refused after the game went on changes nothing" {
  var (world, preview) = previewed()
  a = root(world, "a")
  expected = match each(Turn.all) {
    :raise_score => {
      world.set(a, "scores[2]", :int(256))
      "more would be lost than the preview said (A.scores[]: 3 values reset"
    }
    :mark_removed_field => {
      world.set(a, "mark", :link(world.at(a, "x")))
      "A@16.mark is required, and its target A@16.x would be removed"
    }
    :move_root => {
      world.set_root("y", world.at(a, "x"), is_required: false)
      "more would be lost than the preview said (root y: 1 link cleared"
    }
    :add_root => {
      world.set_root("x", world.at(a, "x"), is_required: false)
      "790 bytes are needed, which is more than the preview said"
    }
    :add_object => {
      _ = world.create("A")
      "580 bytes are needed, which is more than the preview said"
    }
    :scribble => {
      world.bytes()[12] = 9
      "the buffer is damaged at byte 8"
    }
  }

  before = copy world.bytes()
  expect failure_of(() => world.commit(preview)).starts_with(expected)
  expect world.bytes() == before
    and root(world, "a") == a
    and world.get(a, "scores[0]") == :int(300)
}

test "a preview is good for one migration" {
  var (world, preview) = previewed()
  world.commit(preview)
  expect world.commit(preview) fails Refusal.outdated_preview
}

test "every earlier Place and preview stays stale, however many migrations follow" {
  text = `record A { x: u8 }`
  var world = world_with_a(text).0
  var places = List<Place>(), previews = List<Preview>()
  for _ in 0..300 {
    places.push(root(world, "a"))
    previews.push(preview_of(world, text))
    world.commit(previews[previews.size - 1])
    for place in places { expect world.get(place, "x") fails Misuse.stale_place }
    for preview in previews { expect world.commit(preview) fails Refusal.outdated_preview }
  }
}

test "a root is as required, or as optional, after a migration as before it" {
  var (world, a) = world_with_a(`record A { x: u8, y: u8, z: u8 }`)
  world.set_root("x", world.at(a, "x"))
  world.set_root("y", world.at(a, "y"), is_required: false)
  for _ in 0..each(1, 2) { _ = migrate(edit world, `record A { z: u8, y: u8, x: u8 }`) }

  without_x = `record A { z: u8, y: u8 }`
  expect preview_of(world, without_x) fails Refusal.target_removed("root x", "A@16.x")
  expect migrate(edit world, `record A { z: u8, x: u8 }`)
    .has("root y: 1 link cleared, as the target is gone or retyped")
}

test "a Place from before a migration is still stale once the bytes are saved and adopted" {
  var (world, a) = world_with_a(`record A { score: u32, lives: u32 = 3 }`)
  score = world.at(a, "score")
  edited = `record A { lives: u32, score: u32 }`
  _ = migrate(edit world, edited)

  var loaded = World.adopt(Definitions.parse(edited), copy world.bytes())
  expect loaded.set(score, "", :int(900)) fails Misuse.stale_place
  expect loaded.get(loaded.objects("A")[0], "lives") == :int(3)
}

test "a World refuses the preview of one that has other definitions" {
  menu = World(Definitions.parse(`record Menu { x: u8 }`))
  preview = preview_of(menu, `record Menu { x: u16 }`)
  var game = World(Definitions.parse(`record Board { x: u8 }`))
  expect game.commit(preview) fails Refusal.outdated_preview
}
