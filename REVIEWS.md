# Reviews

## 2027-01-07: an independent review
Read the spec, the code and the claims, and called the package from a separate, optimized program.
Tried saving and adopting, rolling back to a copy, Places and previews from other Worlds, freed and
damaged targets, odd definitions and paths, 200,000 roots, wide enumerations in many fields, and a
migration too large for memory. `stet test --for 3m` found nothing. No link went astray in any
migration, and no refusal changed a byte.

### Bugs, worst first
1. **A Place or a preview that was made under other definitions is accepted.** Keep the Place of
   `score` in `record A { score: u32, lives: u32 }`, migrate to the fields' other order, adopt the
   bytes, and set the Place to 900. It should be refused as stale, by rule 7. It overwrote `lives`.
   Rolling back to a copy and committing another edit does the same. An empty World also took an
   unrelated World's preview, and lost its own definitions.
2. **A commit's time is quadratic in the number of losses.** Give each of 200,000 objects an
   optional root, and remove their record. README.md says that the time is linear, and the preview
   took 8 ms. The commit took 19 s.
3. **An f32's default can be one step off.** `x: f32 = 16777217.000000001` should be the nearest
   f32, 16777218. It was 16777216.
4. **`set` refuses a large integer for a float field.** An f64 should take `:int(10^20)`, since a
   float field "takes the nearest number that it can hold". It failed with `wrong_type`.

All four are fixed.

### For the owner to decide
Each of these was tried, and was left as it was. The owner has since decided them all, and NOTES.md
has the rules that hold now.
- **Only a migration checks a link's target.** `follow` returns a freed object, and every preview
  then fails until the game empties that link, even an optional one. After a bad raw write, `follow`
  returned a Place in a header, and `set` destroyed the header. An index of the objects would catch
  both, for some memory and a slower `follow`. It would also speed up `free`, which took 8 s for
  40,000 objects, one at a time. A migration could instead clear optional links to freed objects.
- **A stale Place can still pass after `adopt`, if the definitions are the same.** Create three
  objects, free the first, commit the same definitions and adopt the bytes. The second object's old
  Place then reads the third. Counting commits in the buffer would stop that, but changes its
  format. Likewise, two Worlds with the same definitions accept each other's Places and previews.
- **The preview can understate memory several times over.** With 200,000 roots it said 5 MB, and
  the commit's peak was 27 MB above the preview's. With one choice added to an enumeration of 5,000
  that 500 fields use, it said 56 bytes, and the program reached 47 MB.
- **Committing more than the machine has ends the game.** A mistyped array length is shown in the
  preview, but a game that commits without reading it stops, and its board is lost.
- **One unfinished or forgotten object refuses every migration,** even an unrelated one, if its
  required link is empty. The refusal names the object, so it can be freed.

## 2027-01-08: a review after notes and undo
Called the package from a separate, optimized program, and compared it with a new model that was
written from the tickets. In 32,000 made-up games with nested, swapped, competing and spent notes,
the two agreed on every value, default, link, loss count and refusal, over 122,000 commits and
24,000 undos. Also tried odd definitions, defaults and paths, the deepest nesting, buffers cut
short, 20 million objects, a 2 GB commit and its undo, and 900 commits and undos for leaks.

**No bug was found.**

### For the owner to decide
Each of these was tried, and follows the rules as they're written.
- **A note that was left in acts again if its field or choice is renamed.** README.md says that a
  note "acts once, so it can stay in". Under `record A { p (x was p.y, y was p.x): P }`, with `p` at
  1, 2, rename the field to `q (was p, x was p.y, y was p.x): P`. Then `q.x` is 2. Likewise, going
  from `enum Gem { ruby (was garnet), garnet }` to `enum Gem { red (was ruby, garnet), garnet }`
  turns today's garnets red. Both previews list the renames, and say "Nothing is lost." Renaming the
  record leaves its notes spent.
- **Reloading the same text again uses up the undo.** From `record A { hp: u8 }`, make two undoable
  commits of `record A { health (was hpp): u8 }`, as a game that reloads on every save would. The
  second changes nothing, but replaces the step. `undo` returns true, and `hp` is gone for good.
- **After an undo, a Place or a preview from before the commit is still refused,** though the ticket
  has the game go on as if there had been no commit. That's the open question in NOTES.md. The
  message blames "a migration", and doesn't mention the undo.
- **A saved buffer that's cut between two objects is adopted without a word.** Two objects take 56
  bytes under `record A { n: u8, p: optional link A }`, and the first 32 open as a game with one. A
  link to the missing one is damage, but only until a new A is created at that address.
- **The limit doesn't count the step.** Three undoable commits of a 500 MB buffer peaked at 1.45 GB,
  and three ordinary ones at 0.98 GB. Every preview said 523 MB. README.md says so, but there's no
  call that just drops a step to make room.

These gaps were decided earlier, and are still there. A Place from before a commit read another
object after `adopt`. A buffer from before a swap opened under the swapped definitions. A record
with a mistyped length and no objects was committed, and its first `create` ended the program.

## 2027-01-08: a second review, of what the last one left out
Added the package to new programs, and built, proved and released those. Compared it with another
new model, this time with floats in exact arithmetic, freed objects, and play between a preview and
its commit. In 14,000 made-up games with 58,000 commits, the two agreed on every value, link and
root, on each loss's name and count, and on what each refusal names. The renames were right too.
Also tried 180,000 garbled definitions, a grid of 16 million cells, a million roots into freed
objects, wide enumerations in many fields, and notes through 45 levels of nested records. None of
those panicked, and no preview or commit took over 4 s.

### Bugs, worst first
1. **A game that previews a migration can't be released.** Make a program with `stet new game tool`,
   and remove its src/rules.stet, src/main.tests and test/run.sh. Run `stet add` as README.md says,
   put README.md's first example in src/main.stet, and run `stet release`.

   It should write out/main, since SPEC.md asks for "a package that other programs import", and the
   example has no claims of its own. The same steps do write it with the package as it was before
   notes, at 7d351a5. Instead nothing is built, and it ends with:
   ```text
   release: FAILED: 4 claims aren't proved
   ```
   They're the package's own, at core/proofs/scope.stet:82 and 88, core/plan.stet:481 and
   core/scope.stet:125. The game's `stet prove` fails on the same four, even with
   `--fresh --thorough`. One call of `preview`, with no notes and no commit, is enough. A program
   that only creates an object is released, and `stet build` works on the example.

   Nothing in this project shows it. `stet prove --thorough`, `stet release` and
   `stet release demo/main.stet` all pass here, and so does `stet prove deps` in the game. This was
   with stet 20270105-b000e3838.

### For the owner to decide
- **By the system's count, a large commit can hold a few MB more than it said.** Edit
  `record A { g: [[C; 6000]; 6000] } record C { a: u8, b: f32 }`, with one A, to lengths of 6001 and
  `record C { b: f64, n: u8 = 1, a: f32 }`. The preview said 589,692,064 bytes, and the process grew
  by 2.5 MB more than that, where README.md allows 64 KiB. With huge pages off, it stayed within the
  figure. README.md doesn't say that it leaves out rounding to pages.
- **Removing many choices can bring a tiny game close to the default limit.** Give one object 500
  fields of an enumeration with 5,000 choices, named like `reward_slot_0` and `item_sword_0`, and
  remove all but the first choice. The buffer is 1 KB and nothing is lost, but the preview said
  2.02 GB, of the 2.15 GB that's allowed. The commit took 340 MB. The preview, which has no limit,
  took 330 MB.
