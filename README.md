# reloading

This package migrates a running game's objects to edited record definitions, so that you can change
a structure without losing the board that you're testing. Fields and enumeration choices are carried
over by name, or by a note of what they were called. Every link is repaired, even one to a field or
an array element inside another object.

## Getting started
A *World* holds your game's objects in one buffer of bytes, with the *definitions* that say how
they're laid out. A *Place* is a handle on one object, field or array element in it.

A migration takes two calls. A *preview* changes nothing, and lists what new definitions would
rename or lose, and the memory that's needed. A *commit* then carries that out. It moves everything,
so each earlier Place and preview becomes *stale*, and the World refuses it. To find your objects
again, first save a Place under a name, as a *root*, which the commit repairs like a link.

Add the package to a program with `stet add PATH/TO/THIS/FOLDER game/reloading`, put this in
src/main.stet, and run it with `stet run src/main.stet`.

```stet
import game/reloading { Definitions, World }

fn main() {
  var world = World(Definitions.parse(`
    record Cell { charge: u8, age: u8 }
    record Board { cells: [Cell; 4], cursor: link Cell }
    `))

  board = world.create("Board")
  world.set_root("board", board)
  world.set(board, "cells[2].charge", :int(90))
  world.set(board, "cursor", :link(world.at(board, "cells[2]")))

  preview = world.preview(Definitions.parse(`
    record Cell { is_lit: bool = true, charge: u32 }
    record Board { cursor: link Cell, cells: [Cell; 6] }
    `))

  Console.print("{preview}")
  world.commit(preview)

  // Everything has moved, so start again from a root.
  new_board = world.root("board") else panic("a required root survives")
  cell = world.follow(new_board, "cursor") else panic("a required link has a target")
  Console.print("{world.get(cell, "charge") == :int(90)}")
}
```
It prints this:
```text
The buffer goes from 32 to 72 bytes.
Committing needs 358 more bytes until it's done.
Lost:
  Cell.age: 4 values dropped with the field
true
```

The program's first `stet prove` or `stet release` takes a minute or two, since it proves some of
the package again.

demo/main.stet draws a puzzle board before and after an edit, and shows one that's refused. Build it
with `stet build demo/main.stet -o tmp/demo`, and run tmp/demo.

## Definitions
`Definitions.parse` reads records and enumerations like these, in any order.
```text
enum Gem { empty, ruby, jade }      // Commas are optional.
record Cell { gem: Gem = ruby, charge: i16, is_lit: bool }
record Board {
  cells: [[Cell; 8]; 8]
  cursor: link Cell                 // It has to have a target.
  hint: optional link Gem           // It may be empty.
}
```
The numbers are `u8` to `u64`, `i8` to `i64`, `f32` and `f64`. A link can lead to a value of any
type. A field's default is zero, false, the first choice or an empty link, unless it gives another,
and an array's default is for each element. Arrays have fixed lengths, nothing may be empty, and
types nest at most 64 deep.

## Calls on a World
A *path*, such as `cells[2].charge`, leads from a Place to a field or an element inside it.

| Call | What it does |
|-|-|
| `World(definitions)`, `World.adopt(definitions, bytes)` | Starts with no objects, or with a buffer that you already have |
| `create(record)`, `free(objects)`, `objects(record)` | Adds, retires and lists objects. The last two read every header, so free many at once |
| `at(place, path)`, `place_at(address, type)` | Names an object, a field or an element, as a `Place` |
| `get(place, path)`, `set(place, path, value)`, `follow(place, path)` | Reads or writes a value, or follows a link |
| `bytes()` | Lends the buffer, to read and write directly in a game's inner loops |
| `set_root(name, place, is_required)`, `root(name)`, `remove_root(name)` | Sets, finds or removes a root. It's required unless you say otherwise |
| `preview(definitions)` | Returns the `renames`, `losses`, `old_size`, `new_size` and `extra_memory` |
| `commit(preview, memory_limit, is_undoable)` | Migrates the objects and roots as they are now, and returns what was lost. It's only undoable if you ask |
| `undo()` | Takes back an undoable commit, and returns whether there was one. See [Undoing a commit](#undoing-a-commit) |

`preview` and `commit` fail with a `Refusal` if the migration can't be allowed, and with a `Damage`
if the old bytes make no sense. The game may go on between the two calls, but the commit is refused
if it would then lose more, or need more memory, than the preview said. In that case, preview again.

## What an edit does
| Edit | Result |
|-|-|
| Reorder records, fields or choices | Nothing is lost |
| Add a field, or lengthen an array | The new values get their defaults. A new required link is refused, so add it as optional, fill it in, and then require it |
| Rename a record, a field or a choice, or move a field, with a note | Nothing is lost. The rows below hold for it as if it had kept its name |
| Remove a record or a field, rename one without a note, or shorten an array | Those objects or values are lost |
| Remove a choice | Values that had it get the field's default |
| Change a number's type | Each value is kept, or rounded to the nearest, or gets the default if it's out of range |
| Give a field another record or enumeration as its type | The fields or choices are matched by their names and notes |
| Give a field a type of another kind | The field counts as removed, and added again |
| Remove a link's target, or change its type and not the link's | An optional link is cleared, and a required one refuses the migration |

The preview lists each of these losses, with a count. A target in a freed object counts as removed,
under any edit or none. An optional root is removed with its target, and listed as a cleared link,
while a required root refuses the migration.

## Renaming and regrouping
A *note* after a name says what it was. The value goes to its new place with all that's in it, and
so do the links and roots that lead to it or into it.
```text
enum Gem { empty, ruby (was garnet, rose) }   // Merged. Old rubies stay rubies too.
record Tile (was Cell) {
  charge (was chg): i16                       // Renamed.
  speed (was motion.speed): u8                // Moved out of a nested record.
  pos (x was col, y was row): Pos             // Moved into one.
  span (was size, depth was height): Box      // Both forms.
}
```
A path may go through nested records, but not through an array or a link. A record's notes hold
wherever a value is carried into that record. An enumeration's own name takes no note.
- **A note acts once, so it can stay in.** It's ignored if the old definitions have the same note
  there, or don't have its old name. So a misspelled one does nothing: look for it in the preview,
  under "Renamed:". [Leaving notes in](#leaving-notes-in) says when one has to come out.
- All notes act at once, so two names can swap. If an outer and a nested record's notes compete for
  a value or a place, the outer one wins.
- What a note takes goes nowhere else, and a place that's left unfilled counts as new. What a note
  fills gets nothing else, so an old field or record of that name is lost unless a note takes it.
- When a nested record goes, only the fields that weren't moved out of it are listed as lost. A link
  to the whole record has lost its target. Losses and refusals use the old names.
- It's a mistake in the definitions if two notes have one old name, or one new place, or if a new
  path leads to no field, or a path has an index.

## Undoing a commit
Reloading the old text doesn't bring back what a commit dropped, but an undo does. If you make a
commit undoable, the World keeps what it replaced, which is called the *step*.
```stet
import game/reloading { Definitions, World }

fn main() {
  var world = World(Definitions.parse(`record Cell { chg: u8 }`))
  cell = world.create("Cell")
  world.set_root("cell", cell)
  world.set(cell, "chg", :int(90))

  misspelled = world.preview(Definitions.parse(`record Cell { charge (was chgg): u8 }`))
  for loss in world.commit(misspelled, is_undoable: true) { Console.print("{loss}") }
  Console.print("Undone: {world.undo()}")

  // As after a commit, start again from a root.
  old_cell = world.root("cell") else panic("an undo puts the roots back")
  Console.print("The 90 is back: {world.get(old_cell, "chg") == :int(90)}")
}
```
It prints this:
```text
Cell.chg: 1 value dropped with the field
Undone: true
The 90 is back: true
```
An undo puts back the definitions with their notes, the bytes and the roots, as they were just
before the commit. **What the game has done since is thrown away.**
- There's one step, and no redo. An undoable commit replaces the step, and an ordinary one drops it.
  Previews and refused commits leave it in place.
- **So does an undoable commit of the definitions that the World already has,** so you can commit on
  every save. An undo then goes back to just before the commit that made the step. Spacing, optional
  commas and comments make no difference, but a changed default or note is an edit. Such a commit
  still reclaims freed objects, makes Places and previews stale, and makes a step if there's none.
- An undo is never refused. With nothing to undo, it returns false and changes nothing.
- After an undo that returns true, every earlier Place and preview is stale, even one from before
  the commit.
- The step isn't in the buffer, so a World that adopts one has nothing to undo.

## Saving and loading
To save a game, write out its `bytes()`, and to load it, pass them to `World.adopt`. The roots
aren't in the buffer, so set them again. The buffer has a *fingerprint*, which is a hash of its
definitions' names and types, and `adopt` refuses one that doesn't match.

**Open a saved game with the definitions that it was saved under,** and then migrate it. Notes don't
change the fingerprint, so after a swap `adopt` may accept an older buffer, and mix up its values.

**Check a saved buffer's length yourself,** since the buffer doesn't record it. If it was cut short
between two objects, `adopt` accepts it without a word. A link to a missing object then leads to the
next one that's created there.

**Drop your Places and previews when you load a game or go back to a copy.** A World refuses those
from before its own commits and undos, but the buffer doesn't count them. So one from before the
load isn't always refused, and such a Place may lead to another object.

## The buffer
The buffer starts with the 8-byte fingerprint, which is all that a new World's `bytes()` holds.
Each object follows an 8-byte header, and is padded to a multiple of 8. The header is two
u32s: the record's position among the records, from 0, and then 1 if it's live or 2 if it's freed.
Fields are little-endian, and in order with C's alignment. A choice is its position, in the fewest
of 1, 2 or 4 bytes. A link is its target's offset in the buffer as a u64, or 0 if it's empty.

## Leaving notes in
A note that the old definitions already have is *spent*. It moves nothing, and the preview doesn't
list it. It stays spent when you rename its record, and in these two cases:
- **A field is renamed within its record,** and keeps a note on one of its parts, with the same
  paths. So going from `p (x was col)` to `q (was p, x was col)` only renames `p`.
- **A choice is renamed and its former name is gone,** and it keeps a note that names a choice
  that's still there. So going from `ruby (was garnet), garnet` to `red (was ruby, garnet), garnet`
  leaves garnets as garnets.

**Take a spent note out before you make any other edit that changes where it leads,** or it will
act again if its old name is still in use. That's when you move its field into or out of a nested
record, or rename the part that it fills, as in `p (u was col)`. It's also when you rename its
choice and either keep the former name as a choice, or remove the choice that the note names, which
merges that one in. A renamed field's own note has to go too, since a field has only one old name.
To swap two names back, first reload once without their notes.

## Memory and time
A commit never holds more than its preview's `extra_memory` plus 64 KiB, beyond what the program
held before it. That covers the new buffer, the roots, the work on the definitions and every loss
that the edit could cause. The figure is close when the buffer is most of it, and otherwise can be
several times the real peak. Objects and roots that are added after the preview have to fit in it.
**This promise is about the bytes that are asked for.** The system may round those up to whole
pages, so the process can grow by more. With huge pages, that can be a few MB.

If `extra_memory` is above `memory_limit`, which is 2 GiB unless you give another number of bytes,
the commit is refused before it takes the memory. The same preview can then be committed with a
higher limit. **A limit above what the machine has free is no protection,** since running out of
memory still ends the program. Previews and new objects have no memory limit. A preview builds no
buffer, but does the same work as a commit on the definitions and the roots.

**The step keeps the whole old buffer, the old roots and the old definitions,** until it's undone,
a commit replaces or drops it, or the World is dropped. The buffer takes the size that it had at the
commit, plus any spare room, which can be as much again if `create` has grown it. None of that is
copied, so `extra_memory` covers an undoable commit too, and an undo allocates nothing. But the next
commit holds three buffers until it's done: the step's, the present one and the new one. Its
`extra_memory` and `memory_limit` only count the new one. An ordinary commit keeps no step.

A migration's time is linear in the size of the buffers and the number of roots. bench/main.stet
migrates 93 MB, with 1.1 million objects and 3 million random links, and takes about 0.25 s to
preview and 0.4 s to commit.

## What's proved, and what's tested
A record or a field *survives* if a note renames or moves it. It also survives if its old name is
still there, unless a note gives that name to another. A value survives if it's in a live object
whose record survives, and its field or element survives with a type of the same kind. A note only
counts here if it acts, so a spent one doesn't, even on a renamed field or choice.

The main claims are on `World.commit` and `World.undo`. core/rules.stet defines their terms, and
core/routes.stet says where the notes send each value.

**Proved of every commit that succeeds,** for any definitions and any bytes:
- Each live object whose record survives is in the new buffer, in order, and no other is.
- Each root and each surviving link reaches the same object, field or element as before, if that
  survives too and still has the link's type. An empty link stays empty.
- If its target was freed, doesn't survive or no longer has the link's type, the link is emptied or
  the root is removed. A root has no declared type, so it only needs its target to survive.
- No root or surviving link was damaged. Each that wasn't empty led to a value of its type, live or
  freed.
- Two links that shared a target, and still have one type, still share it. Two separate values never
  end up with the same address and type.
- No required root is removed, and no surviving link that's now required is empty. Each root stays
  required or optional, as it was.
- A surviving value is unchanged if it's a bool, a number of an unchanged type, or an integer that
  its new integer type can hold.
- A surviving choice becomes the one that a note gives it. With no such note, it keeps its name if
  the new enumeration has that.
- The World gets the definitions that were previewed.
- The preview wasn't from before one of this World's commits or undos. It may have come from another
  World, or from before a load, if the fingerprint and the hash of the notes were the same.

**Proved of undo:**
- An undoable commit of the types, defaults and notes that the World already has leaves an existing
  step exactly as it was. That spacing, commas and comments don't change those is only tested.
- Any other undoable commit that succeeds keeps exactly the definitions, notes, bytes and roots that
  it replaced. After an ordinary one there's no step, and a new or adopting World has none.
- No other call changes the step, and nor does a refused commit. That leaves out `bytes()`, which
  only lends the present buffer. Writes through it are only tested.
- An undo returns true just when there's a step. The World then has exactly what the step kept, and
  no step. Otherwise nothing changes.
- An undo doesn't fail or allocate, and doesn't panic before a World's 2^63rd commit or undo.

**Also proved:**
- Under the definitions that a World already has, every record, value and choice stays under its own
  name, whatever notes they hold. Without notes on fields, no value moves to another path.
- A commit that's refused leaves every byte, every root and the definitions as they were.
- `preview` and `commit` don't panic, whatever the buffer holds. That leaves out running out of
  memory or stack, and a count of losses or commits that reaches 2^63. Their run-time checks stay in
  the built code, so `stet add` still counts those as unproved guards.
- In a record's layout, no two fields overlap, and each is inside the record.
- The range check for an integer type passes just the integers that it can hold, and doesn't change
  them. That `set` refuses the others, and a commit resets and lists them, is only tested.

**Checked at run time,** with a proof that the check can't be skipped:
- On every commit, each loss that it counted is within the preview's count, and the new buffer fits
  in the preview's `extra_memory`. A commit whose preview is over its limit is refused before it
  starts its work.
- On every parse, the layout is sound: its parts fit inside each other, and no type contains itself.
  The proofs above start from that, and a layout that failed it would be a panic in `parse`.

**Only tested:**
- A migration that should be allowed is allowed, and it ends. The proofs would all hold if every
  commit were refused.
- The losses listed are the real ones, new fields and lost values get their defaults, a newly added
  required link is refused, and numbers are converted rightly to and from floats.
- The renames listed are the ones that apply, and a value that doesn't survive is listed.
- The definitions and their notes are read rightly, their mistakes are reported, and they're laid
  out as C would. An edit to their names or types changes their fingerprint, a note doesn't, and the
  new buffer gets it.
- The other calls, such as `get`, `set` and `free`, do what they say, refuse a stale Place and don't
  panic.
- All that a commit allocates, even one that's refused, fits in its `extra_memory` plus 64 KiB
  (tests/memory.tests and tests/bulk.tests), and the stack is enough for the deepest nesting.
- A step isn't a copy, and keeps as much memory as this page says, apart from spare room
  (tests/memory.tests).
- A migration stays quick with 250,000 roots, fields, records, choices or notes (tests/scale.tests).
- A separate program can add the package, make every call, and be proved and released, and the two
  programs on this page print what it shows. That's too slow for `stet test`, so run
  `sh slow/importer.sh`.

Made-up games are edited and migrated several times over, and compared, byte by byte, with a plain
model (tests/model.tests). They have freed objects and links into them, required roots, the extremes
of every number type, NaN and infinity, notes that swap, compete or stay in through a rename,
unchanged reloads and undos. Other tests damage their bytes, move links beyond 4 GiB, and try old
Places and previews after an undo, and after a game is saved, loaded or rolled back.
