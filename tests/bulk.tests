// Makes up games that have a great deal of one or two things and little of the rest, so that memory
// which a preview leaves out can't hide in the margin, or behind what it overstates.
import random { Rng }
import reloading { Definitions, Refusal, World }
import sim
import ./helpers { count_events, memory_margin, numbered }

// How much a game has of each thing, if it's the only one that's large, or one of two.
table Bulk    | alone: Int | paired: Int {
  records     | 4100       | 130
  fields      | 4100       | 130
  choices     | 8200       | 260
  objects     | 8200       | 130
  roots       | 8200       | 260
  depth       | 60         | 60
  record_name | 100_000    | 5000
  field_name  | 100_000    | 5000
  choice_name | 100_000    | 5000
  root_name   | 100_000    | 5000
}

type Sizes { large: Map<Bulk, Int> }

fn Sizes.of(self, bulk: Bulk) -> Int { @large.get(bulk) else 1 }
fn Sizes.name(self, bulk: Bulk, letter: Str, i: Int) -> Text { "{letter.repeat(@of(bulk))}{i}" }

// One version of the definitions. A name starts with its letter, and every field has the same type.
data Version {
  record: Text = "R",
  field: Text = "f",
  choice: Text = "c",
  element: Text,
  length: Int = 1,
  has_notes: Bool = false,
}

// With notes, a name that's been edited says what it was.
fn Version.name(self, sizes: Sizes, bulk: Bulk, letter: Str, old_letter: Str, i: Int) -> Text {
  name = sizes.name(bulk, letter, i)
  if letter == old_letter or not @has_notes { return name }
  "{name} (was {sizes.name(bulk, old_letter, i)})"
}

const elements: List<Text> = ["u8", "f32", "E", "optional link u8", "link u8", "Inner0"]

fn Version.text(self, sizes: Sizes) -> Text {
  depth = sizes.of(:depth)
  choices = numbered(sizes.of(:choices), i => @name(sizes, :choice_name, @choice, "c", i))

  // A type is nested either by records, which end in a link, or by arrays.
  is_inner = @element == "Inner0"
  inner = numbered(if is_inner { depth } else { 0 }, i => {
    next = if i + 1 < depth { "Inner{i + 1}" } else { "link u8" }
    "record Inner{i} \{ {@name(sizes, :field_name, @field, "f", 0)}: {next} }"
  })

  arrays = if is_inner { 0 } else { depth - 1 }
  type = "{"[".repeat(arrays)}[{@element}; {@length}]{"; 1]".repeat(arrays)}"
  fields = numbered(sizes.of(:fields), i => "{@name(sizes, :field_name, @field, "f", i)}: {type}")
  records = numbered(sizes.of(:records), i => {
    "record {@name(sizes, :record_name, @record, "R", i)} \{ mark: u8 {fields} }"
  })

  "enum E \{ {choices} } {inner} {records}"
}

fn edited(edit rng: Rng, version: Version) -> Version {
  match rng.below(6) {
    0 => Version { ..version, record: "S" }
    1 => Version { ..version, field: "g" }
    2 => Version { ..version, choice: "d" }
    3 => Version { ..version, length: 3 - version.length }
    4 => Version { ..version, element: elements[rng.below(elements.size)] }
    else => version
  }
}

// What the game does between the preview and the commit.
type Turn =
  | wait
  | add_objects
  | add_first_objects
  | add_roots
  | free_all
  | require_and_free
  | trade_roots_for_objects

type Game { world: World, sizes: Sizes, records: List<Text>, roots: List<Text> = [] }

fn Game.add_objects(edit self) {
  for record in @records {
    for _ in 0..@sizes.of(:objects) { _ = @world.create(record) }
  }
}

fn Game.add_roots(edit self) {
  object = @world.create(@records[0])
  for _ in 0..@sizes.of(:roots) {
    name = @sizes.name(:root_name, "r", @roots.size)
    @world.set_root(name, object, is_required: false)
    @roots.push(name)
  }
}

fn Game.free_all(edit self) {
  // Listing each record's objects would read every header each time.
  for record in @records.first_items(200) { @world.free(@world.objects(record)) }
}

fn Game.take_turn(edit self, turn: Turn) {
  match turn {
    :wait => {}
    :add_objects | :add_first_objects => @add_objects()
    :add_roots => for _ in 0..3 { @add_roots() }
    :free_all => @free_all()
    :require_and_free => {
      for name in @roots {
        @world.set_root(name, @world.root(name) else panic("it was set"))
      }

      @free_all()
    }
    :trade_roots_for_objects => {
      for name in @roots { @world.remove_root(name) }
      @add_objects()
    }
  }
}

// Returns "committed", or the name of the commit's refusal, or "preview_refused".
fn try_commit(seed: Int, has_notes: Bool = false) -> Text {
  var rng = random.new(seed)
  large = rng.sample(Bulk.all, rng.between(1, 2))
  sizes = Sizes {
    large: Map.of(large, bulk => (bulk, if large.size == 1 { bulk.alone } else { bulk.paired })),
  }

  before = Version { element: elements[rng.below(elements.size)], length: rng.between(1, 2) }
  after = Version { ..edited(edit rng, before), has_notes }
  var game = Game {
    world: World(Definitions.parse(before.text(sizes) + ` record Spare { x: [u8; 1] }`)),
    sizes,
    records: List.filled_by(sizes.of(:records), i => sizes.name(:record_name, before.record, i)),
  }

  // A Spare grows in the migration, so freeing it leaves room for a few more objects. If those are
  // the first, it's the commit that meets their empty links, and has to name them.
  spare = game.world.create("Spare")
  turn = Turn.all[rng.below(Turn.all.size)]
  if turn is not :add_first_objects {
    game.add_objects()
    game.add_roots()
  }

  definitions = Definitions.parse(after.text(sizes) + ` record Spare { x: [u8; 1000] }`)
  preview = game.world.preview(definitions) catch Refusal(_) { return "preview_refused" }
  game.world.free([spare])
  game.take_turn(turn)
  var outcome = "committed"
  allocated = sim.bytes_allocated(() => {
    _ = game.world.commit(preview) catch Refusal(refusal) { outcome = refusal.name }
  })

  expect allocated <= preview.extra_memory + memory_margin
  outcome
}

test "a commit stays within its preview's memory, however it ends" (seed: Int) {
  set_time_limit(120s)
  _ = try_commit(seed)
}

test "the same goes for a commit whose renames have notes" (seed: Int) {
  set_time_limit(120s)
  _ = try_commit(seed, has_notes: true)
}

test "the bulky games meet each way that a commit can end" {
  set_time_limit(120s)
  endings = ["committed", "needs_more_memory", "loses_more", "link_empty", "target_freed"]
  count_events(300, seed => [try_commit(seed)]).expect_at_least(1, endings)
}
