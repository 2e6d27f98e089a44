import reloading { Definitions, Place, Preview, World }

// A world with one object of the record A, which is also the root "a".
pub fn world_with_a(text: Str) -> (World, Place) {
  var world = World(Definitions.parse(text))
  a = world.create("A")
  world.set_root("a", a)
  (world, a)
}

pub fn root(world: World, name: Str) -> Place { world.root(name) else panic("{name} is a root") }

pub fn preview_of(world: World, text: Str) -> Preview { world.preview(Definitions.parse(text)) }

// Migrates a world, and returns the lines of what was lost.
pub fn migrate(edit world: World, text: Str) -> List<Text> {
  preview = preview_of(world, text)
  world.commit(preview)
  preview.losses.map(loss => "{loss}")
}

pub fn migrate_undoably(edit world: World, text: Str) {
  world.commit(preview_of(world, text), is_undoable: true)
}

// The lines of the renames that a preview lists.
pub fn renames(world: World, text: Str) -> List<Text> {
  preview_of(world, text).renames.map(rename => "{rename}")
}

// The message that a call fails with.
pub fn failure_of<T, E: Shown>(call: fn() -> T fails E) -> Text {
  _ = call() catch e { return "{e}" }
  "none"
}

pub fn numbered(count: Int, item: fn(Int) -> Text) -> Text { List.filled_by(count, item).join(" ") }

// How often each thing happened in some made-up games.
pub type EventCounts { counts: Map<Text, Int> }

// Plays a game for each seed from 0. Each returns the names of the things that happened in it.
pub fn count_events<E>(game_count: Int, play: fn(Int) -> List<Text> fails E) -> EventCounts {
  var counts = Map<Text, Int>()
  for seed in 0..game_count {
    for event in play(seed) { counts.increment(event) }
  }

  EventCounts { counts }
}

pub fn EventCounts.expect_at_least(self, least: Int, events: [Str]) {
  too_rare = events.filter(event => (@counts.get(event) else 0) < least)
  expect too_rare == []
}

// What a commit may hold beyond its preview's `extra_memory`.
pub const memory_margin = 64 << 10
