// A game can migrate, undo, save and load, and go back to a copy, in any order. It keeps every
// Place and preview that it ever had, and tries them all after each step.
import reloading { Definitions, Misuse, Place, Preview, Refusal, World }
import ./helpers { preview_of }

table Version | text: Str {
  first       | `record A { score: u32 = 90, lives: u32 = 3 }`
  swapped     | `record A { lives: u32, score: u32 }`
  narrowed    | `record A { score: u8, lives: u8 }`
  second      | `record B { x: u8 } record A { score: u32, lives: u32 }`
}

type Step =
  | migrate(Version)
  | migrate_undoably(Version)
  | undo
  | save_and_load
  | back_up
  | roll_back

type Steps = List<Step> where it.size <= 12

// `previous` is the version that an undo would go back to.
data Game { world: World, version: Version, previous: Version? = none }

fn new_game() -> Game {
  var world = World(Definitions.parse(Version.first.text))
  _ = world.create("A")
  Game { world, version: :first }
}

fn Game.take_step(edit self, edit backup: Game, step: Step) {
  match step {
    :migrate(version) | :migrate_undoably(version) => {
      preview = preview_of(@world, version.text)
      @world.commit(preview, is_undoable: step is :migrate_undoably(_))
      if step is :migrate(_) {
        @previous = none
      } else if version != @version or @previous is none {
        @previous = @version
      }

      @version = version
    }
    :undo => {
      expect @world.undo() == (@previous is not none)
      if @previous.take() is some(version) { @version = version }
    }
    :save_and_load => {
      @world = World.adopt(Definitions.parse(@version.text), copy @world.bytes())
      @previous = none
    }
    :back_up => backup = copy self
    :roll_back => self = copy backup
  }
}

fn Game.score(self) -> Place { @world.at(@world.objects("A")[0], "score") }

test "a Place that's accepted leads to the field that it was made for" (steps: Steps) {
  var game = new_game(), backup = new_game(), scores = [game.score()].list()
  for step in steps {
    game.take_step(edit backup, step)
    scores.push(game.score())
    for score in scores {
      if score == game.score() {
        expect game.world.get(score) == :int(90)
      } else {
        expect game.world.get(score) fails Misuse.stale_place
        expect game.world.set(score, "", :int(0)) fails Misuse.stale_place
        expect game.world.set_root("score", score) fails Misuse.stale_place
        expect game.world.free([score]) fails Misuse.stale_place
      }
    }
  }
}

test "a preview that's accepted was made under the definitions that it replaces" (steps: Steps) {
  var game = new_game(), backup = new_game(), previews = List<(Version, Preview)>()
  for step in steps {
    previews.push((game.version, preview_of(game.world, Version.first.text)))
    game.take_step(edit backup, step)
    for (version, preview) in previews {
      var world = copy game.world
      if version != game.version { expect world.commit(preview) fails Refusal.outdated_preview }
    }
  }
}

test "a swap keeps the fingerprint, but what's from before it is still refused after a load" {
  swap = Definitions.parse(`record A { score (was lives): u32, lives (was score): u32 }`)
  var game = new_game()
  (score, preview) = (game.score(), game.world.preview(swap))
  fingerprint = copy game.world.bytes()[..8]
  game.world.commit(preview)
  expect game.world.bytes()[..8] == fingerprint

  var loaded = World.adopt(swap, copy game.world.bytes())
  expect loaded.get(score) fails Misuse.stale_place
  expect loaded.commit(preview) fails Refusal.outdated_preview
}
