# Reviews

## 2027-01-07: an independent review
Read the spec, the code and the claims, and called the package from a separate, optimized program.
Tried saving and adopting, rolling back to a copy, Places and previews from other Worlds, freed and
damaged targets, odd definitions and paths, 200,000 roots, wide enumerations in many fields, and a
migration too large for memory. `stet test --for 3m` found nothing. No link went astray in any
migration, and no refusal changed a byte.

### Bugs, worst first
1. **A Place or a preview that was made under other definitions is accepted.** Keep the Place of
   `score` in `record A { score: u32, lives: u32 }`, migrate to the fields' other order, adopt the
   bytes, and set the Place to 900. It should be refused as stale, by rule 7. It overwrote `lives`.
   Rolling back to a copy and committing another edit does the same. An empty World also took an
   unrelated World's preview, and lost its own definitions.
2. **A commit's time is quadratic in the number of losses.** Give each of 200,000 objects an
   optional root, and remove their record. README.md says that the time is linear, and the preview
   took 8 ms. The commit took 19 s.
3. **An f32's default can be one step off.** `x: f32 = 16777217.000000001` should be the nearest
   f32, 16777218. It was 16777216.
4. **`set` refuses a large integer for a float field.** An f64 should take `:int(10^20)`, since a
   float field "takes the nearest number that it can hold". It failed with `wrong_type`.

All four are fixed.

### For the owner to decide
Each of these was tried, and was left as it was. The owner has since decided them all, and NOTES.md
has the rules that hold now.
- **Only a migration checks a link's target.** `follow` returns a freed object, and every preview
  then fails until the game empties that link, even an optional one. After a bad raw write, `follow`
  returned a Place in a header, and `set` destroyed the header. An index of the objects would catch
  both, for some memory and a slower `follow`. It would also speed up `free`, which took 8 s for
  40,000 objects, one at a time. A migration could instead clear optional links to freed objects.
- **A stale Place can still pass after `adopt`, if the definitions are the same.** Create three
  objects, free the first, commit the same definitions and adopt the bytes. The second object's old
  Place then reads the third. Counting commits in the buffer would stop that, but changes its
  format. Likewise, two Worlds with the same definitions accept each other's Places and previews.
- **The preview can understate memory several times over.** With 200,000 roots it said 5 MB, and
  the commit's peak was 27 MB above the preview's. With one choice added to an enumeration of 5,000
  that 500 fields use, it said 56 bytes, and the program reached 47 MB.
- **Committing more than the machine has ends the game.** A mistyped array length is shown in the
  preview, but a game that commits without reading it stops, and its board is lost.
- **One unfinished or forgotten object refuses every migration,** even an unrelated one, if its
  required link is empty. The refusal names the object, so it can be freed.
