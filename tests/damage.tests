// Damages the buffers of made-up games, before a preview or between it and its commit.
import random
import reloading { Damage, Definitions, Refusal, World }
import ./helpers { count_events, preview_of }
import ./model { Types }
import ./trial { Trial }

test "a damaged buffer is migrated or refused, and a refusal changes nothing" (
  seed: Int,
  scribbles: List<(u16, u8)>,
) {
  var trial = Trial.plain(seed, 3)
  edited = trial.plain_edit().text()
  edit world = trial.world
  preview = preview_of(world, edited) catch Refusal(_) { return }
  for (at, byte) in scribbles.first_items(3) { world.bytes()[Int(at) % preview.old_size] = byte }

  before = copy world.bytes()
  world.commit(preview) catch _ {
    expect world.bytes() == before
    return
  }

  expect world.bytes().size <= preview.extra_memory
}

// Random bytes are nearly always refused at once, so this favors damage that looks plausible.
fn damage(edit rng: random.Rng, edit bytes: [u8]) {
  at = 8 * rng.between(1, bytes.size / 8 - 1)
  match rng.below(6) {
    0 => bytes[at + rng.below(8)] ^= u8(1 << rng.below(8))
    1 => bytes.store_le64(at, u64(rng.below(bytes.size + 16)))
    2 => bytes.store_le64(at, bytes.load_le64(8 * rng.below(bytes.size / 8)))
    3 => bytes.store_le64(at, bytes.load_le64(at) +% u64.wrap(rng.between(-16, 16)))
    4 => bytes.store_le64(at, u64(rng.below(4) + (rng.between(1, 2) << 32)))
    else => bytes.store_le64(at, u64.max_value() >> rng.below(64))
  }
}

// Returns "committed", or what was wrong with the bytes. A commit has to leave a sound buffer,
// whose every link and root can be followed, whatever it was given.
fn migrate_damaged(edit world: World, definitions: Definitions) -> Text {
  preview = world.preview(definitions) catch e {
    return match e {
      Damage(found) => found.fault.name
      Refusal(refusal) => refusal.name
    }
  }

  expect world.commit(preview) == preview.losses
  expect world.preview(definitions).losses.is_empty()
  "committed"
}

fn try_damage(seed: Int) -> List<Text> {
  var trial = Trial.plain(seed, 3)
  types = trial.plain_edit()
  damage_before(edit trial, types)
}

// Damages 100 copies of the trial's world, and returns how each one's migration ended.
fn damage_before(edit trial: Trial, types: Types) -> List<Text> {
  definitions = Definitions.parse(types.text())
  List.filled_by(100, _ => {
    var world = copy trial.world
    for _ in 0..trial.rng.between(1, 4) { damage(edit trial.rng, edit world.bytes()) }
    migrate_damaged(edit world, definitions)
  })
}

test "damage before a preview is reported, or else the commit leaves a sound buffer" (seed: Int) {
  expect try_damage(seed).size == 100
}

test "the same goes for damage before an edit with notes" (seed: Int) {
  var trial = Trial.nested(seed)
  types = trial.edit_with_notes()
  expect damage_before(edit trial, types).size == 100
}

test "the made-up damage meets every fault behind the fingerprint" {
  set_time_limit(120s)
  endings = ["committed", "bad_header", "cut_short", "bad_choice", "bad_link", "bad_root"]
  count_events(100, try_damage).expect_at_least(1, endings)
}
