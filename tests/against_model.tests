// Compares the package with the model. Each kind of made-up game returns its events, so that a test
// can check that the games aren't too tame to find a mistake.
import reloading { Definitions, Misuse, Value, World }
import ./generate
import ./helpers { count_events, preview_of }
import ./model { Field, Game, History, Object, Types }
import ./trial { Trial, expect_bytes, rename_event }

// Tries to migrate a game after each of several edits, and sometimes plays in between.
fn try_plain_edits(seed: Int, extra_objects: Int = 3, edit_count: Int = 4) -> List<Text> {
  var trial = Trial.plain(seed, extra_objects)
  for _ in 0..edit_count {
    trial.migrate(trial.plain_edit())
    if trial.rng.chance(0.5) { trial.play() }
  }

  trial.events
}

test "each of a game's migrations gives the model's bytes, roots, losses and refusals" (seed: Int) {
  expect try_plain_edits(seed).size >= 4
}

test "the made-up games meet every kind of loss and of refused link" {
  set_time_limit(120s)
  seen = count_events(300, seed => try_plain_edits(seed))
  seen.expect_at_least(400, ["committed"])
  seen.expect_at_least(3, [
    "record_removed", "field_removed", "field_retyped", "elements_removed", "choice_removed",
    "out_of_range", "rounded", "link_cleared", "target_removed", "target_retyped", "link_empty",
    "root_removed", "reclaimed", "target_freed", "root_freed", "freed_link_cleared",
    "freed_root_cleared",
  ])
}

test "games with several batches of each record agree with the model too" {
  set_time_limit(120s)
  seen = count_events(24, seed => try_plain_edits(seed, extra_objects: 900, edit_count: 1))
  seen.expect_at_least(6, ["committed"])
}

// Each edit has notes, and is reloaded once more when it's been made.
fn try_edits_with_notes(seed: Int) -> List<Text> {
  var trial = Trial.nested(seed)
  for _ in 0..4 {
    // After a refusal there may still be freed objects, which a reload would reclaim.
    if not trial.migrate(trial.edit_with_notes()) { continue }
    reload = preview_of(trial.world, trial.game.types.text())
    expect reload.renames.is_empty() and trial.world.commit(reload).is_empty()
    expect_bytes(trial.world, trial.game)
  }

  trial.events
}

test "migrations with notes agree with the model, and a note acts only once" (seed: Int) {
  set_time_limit(120s)
  expect try_edits_with_notes(seed).size >= 4
}

test "the made-up notes meet every kind of rename, loss and refused link" {
  set_time_limit(120s)
  seen = count_events(200, try_edits_with_notes)
  seen.expect_at_least(250, ["committed"])
  seen.expect_at_least(3, [
    "record_renamed", "choice_renamed", "field_renamed", "moved_out", "moved_in", "root_moved",
    "record_removed", "field_removed", "field_retyped", "elements_removed", "choice_removed",
    "out_of_range", "rounded", "link_cleared", "target_removed", "target_retyped", "link_empty",
    "root_removed",
  ])
}

// Makes edits with notes, and after each renames some of the fields and choices that have those.
fn try_renames_after_notes(seed: Int) -> List<Text> {
  var trial = Trial.nested(seed)
  for _ in 0..3 {
    if not trial.migrate(trial.edit_with_notes()) { continue }

    // This much doesn't rely on the model's rule for spent notes.
    rename = generate.new_rename(edit trial.rng, trial.game.types) else continue
    (types, bytes) = (generate.renamed(trial.game.types, rename), trial.game.encode())
    preview = preview_of(trial.world, types.text())
    expect preview.renames.map(each => "{each}")
      == ["{rename.owner}.{rename.was} -> {rename.owner}.{rename.now}"]
    expect preview.losses.is_empty() and trial.migrate(types) and trial.game.encode() == bytes
    if types.notes.count(note => note.now.starts_with(rename.now)) > 1 {
      trial.events.push("{rename_event(preview.renames[0], types)}_with_notes")
    }

    // The next rename comes with other edits.
    next = generate.new_rename(edit trial.rng, types) else panic("it has a note")
    trial.migrate(generate.regrouped(edit trial.rng, generate.renamed(types, next)))
  }

  trial.events
}

test "renaming a field or a choice changes no value, whatever notes were left in" (seed: Int) {
  set_time_limit(120s)
  _ = try_renames_after_notes(seed)
}

test "the made-up renames often take notes along, for both fields and choices" {
  set_time_limit(120s)
  seen = count_events(150, try_renames_after_notes)
  seen.expect_at_least(5, ["field_renamed_with_notes", "choice_renamed_with_notes"])
}

// Plays, edits, reloads and undoes in any order. The edits that follow an undo show whether it put
// back the notes, and which roots are required.
fn try_undos(seed: Int) -> List<Text> {
  var trial = Trial.nested(seed), history = History {}

  // The model has no padding, so these are the real bytes from before the step's commit.
  var committed_bytes = List<u8>()
  for _ in 0..14 {
    (before, bytes) = (copy trial.game, copy trial.world.bytes())
    match trial.rng.below(7) {
      0 => trial.play()
      1..=4 => {
        types = if trial.rng.chance(0.5) { trial.edit_with_notes() } else { copy before.types }
        is_undoable = trial.rng.chance(0.75)
        if not trial.migrate(types, is_undoable) { continue }
        if history.add_commit(before, types, is_undoable) {
          committed_bytes = bytes
        } else {
          trial.events.push("step_kept")
        }
      }
      else => {
        restored = history.undo()
        expect trial.world.undo() == (restored is not none)
        expect trial.world.bytes() == if restored is none { bytes } else { committed_bytes }
        if restored is some(earlier) { trial.game = copy earlier }
        expect_bytes(trial.world, trial.game)
        trial.expect_roots(before.roots.keys() + trial.game.roots.keys())
        trial.events.push(if restored is none { "nothing_undone" } else { "undone" })
      }
    }
  }

  trial.events
}

test "undos agree with the model, and so does all that follows them" (seed: Int) {
  set_time_limit(120s)
  _ = try_undos(seed)
}

test "the made-up undos often have something to undo, and often don't" {
  set_time_limit(120s)
  count_events(60, try_undos).expect_at_least(20, ["undone", "nothing_undone", "step_kept"])
}

fn array_of(number: Str, length: Int) -> Types {
  field = Field { name: "x", type: :array(:number(number), length), default: 2 }
  Types { records: Map.of_pairs([("A", [field].list())]), enums: Map() }
}

test "every edge number goes from each type to each other as the model says" {
  (from, to) = (each(generate.number_names), each(generate.number_names))
  numbers = generate.edge_numbers.filter_map(number => model.nearest(from, number))
  var game = Game { types: array_of(from, numbers.size), objects: [Object { id: 0, record: "A" }] }

  for i, number in numbers { game.values["0.x[{i}]"] = :number(number) }
  var trial = Trial(game)
  expect trial.migrate(array_of(to, numbers.size))
}

test "an integer of any size is set as the model says" (high: Int, low: u64, shift: u8) {
  int = (i128(high) * (i128(1) << 63) + i128(low >> 1)) >> (Int(shift) % 127)
  for type in generate.number_names {
    var world = World(Definitions.parse("record A \{ x: {type} }"))
    a = world.create("A")
    expected: Value = match model.nearest(type, :int(int)) {
      some(:int(held)) => :int(held)
      some(:float(held)) => :float(held)
      none => {
        expect world.set(a, "x", :int(int)) fails Misuse.wrong_type(type)
        continue
      }
    }

    world.set(a, "x", :int(int))
    expect world.get(a, "x") == expected
  }
}
