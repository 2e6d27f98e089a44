import reloading { Damage, Definitions, Loss, Preview, Refusal, World }
import ./helpers { root, world_with_a }

// Every score is 300, which is too large for its new type, but the last one is 0.
fn previewed() -> (World, Preview) {
  var (world, a) = world_with_a(`record A { scores: [u16; 3], x: u8, y: u8, mark: link u8 }`)
  for i in 0..2 { world.set(a, "scores[{i}]", :int(300)) }
  world.set(a, "mark", :link(world.at(a, "y")))
  preview = world.preview(Definitions.parse(`record A { scores: [u8; 3], y: u8, mark: link u8 }`))
  (world, preview)
}

test "a commit migrates the objects as they are by then, and may lose less" {
  var (world, preview) = previewed()
  world.set(root(world, "a"), "scores[0]", :int(7))
  expect preview.losses[0] == Loss { subject: "A.scores[]", cause: :out_of_range, count: 2 }
  expect world.commit(preview)[0] == Loss { subject: "A.scores[]", cause: :out_of_range, count: 1 }
  expect world.get(root(world, "a"), "scores[0]") == :int(7)
}

type Turn = raise_score | mark_removed_field | add_root | add_object | scribble

test "a commit that's refused after the game went on changes nothing" {
  var (world, preview) = previewed()
  a = root(world, "a")
  expected = match each(Turn.all) {
    :raise_score => {
      world.set(a, "scores[2]", :int(256))
      "more would be lost than the preview said (A.scores[]: 3 values reset"
    }
    :mark_removed_field => {
      world.set(a, "mark", :link(world.at(a, "x")))
      "A@16.mark is required, and its target A@16.x would be removed"
    }
    :add_root => {
      world.set_root("x", world.at(a, "x"), is_required: false)
      "more would be lost than the preview said (root x: 1 link cleared"
    }
    :add_object => {
      _ = world.create("A")
      "96 bytes are needed, which is more than the preview said"
    }
    :scribble => {
      world.bytes()[12] = 9
      "the buffer is damaged at byte 8"
    }
  }

  before = copy world.bytes()
  var message = "committed"
  _ = world.commit(preview) catch e { message = "{e}" }
  expect message.starts_with(expected)
  expect world.bytes() == before
    and root(world, "a") == a
    and world.get(a, "scores[0]") == :int(300)
}

test "a preview is good for one migration" {
  var (world, preview) = previewed()
  world.commit(preview)
  expect world.commit(preview) fails Refusal.outdated_preview
}
