# Notes

## Open questions about the spec
There are none.

## Rules that must always hold
1. Every link and root that survives reaches the same field or element as before, wherever a note
   has moved that.
2. What was shared stays shared, and what was separate stays separate.
3. Every old value arrives in exactly one place, or the preview lists it as lost. That place is the
   one that a note gives, or else its namesake.
4. A migration that would leave a required link pointing at something removed is refused.
5. A refused migration leaves every old byte and every root unchanged, and the game running.
6. A commit never loses more data than its preview said. It never holds more than the preview's
   memory plus 64 KiB, however many roots, fields, choices, notes or losses there are. That counts
   the bytes that it asks for, which the system may round up to whole pages.
7. A World never accepts a Place or a preview from before one of its own commits, however many
   commits follow, and even if that commit is undone. Nor does it accept one from between a commit
   and its undo.
8. No bytes in the buffer can make a preview or a commit panic.
9. After a commit, no link or root leads into another object in place of a freed one, and each that
   was cleared is counted in the preview.
10. A commit whose preview's memory is above its limit is refused before it takes that memory.
11. A note acts once. Reloading the definitions that a World already has moves no value to another
    name, whatever notes they hold. Renaming a field or a choice doesn't bring back a note that's
    spent, as README.md defines that.
12. Notes change neither the layout nor the fingerprint.
13. After an undo, the definitions, every byte and every root are exactly as they were just before
    the commit that made the step, whatever the game did in between.
14. A game that never asks for an undoable commit pays nothing for undo, in time or in memory. Its
    World keeps nothing of the past.
15. Undoable reloads of unchanged definitions, however many, never change what an existing step puts
    back.
16. A program that imports the package can be proved and released, whichever calls it uses.

## Other rules
- An object is live until it's freed, whether or not anything reaches it. So a forgotten object's
  required link can refuse a migration.
- The game may go on between a preview and its commit, which migrates the objects as they are by
  then, under rule 6.
- A number that its new type can't hold is a listed loss, and doesn't refuse the migration.
- `get`, `set` and `follow` don't check that a value is live, and `free` may read every header.
- The buffer has no count of commits, so rule 7 doesn't reach across `adopt` or a return to a copy.
- Objects keep their order in a migration, and the bytes of freed ones are reclaimed.
- A migration treats a target in a freed object as removed, and its refusal says that it was freed,
  whatever the edit does to it. Until then, the freed object can still be reached, read and set.
- A link or a root is damage if no value of its type is there, in a live object or a freed one.
- A link that's itself being dropped, or is in a freed object, isn't followed, so it can't refuse a
  migration.
- Whether a link is required is decided by the new definitions.
- A root has no declared type, so it follows its target to any type of the same kind. It stays
  required or optional until it's set again.
- A dropped field counts as lost even if it held its default.
- A number that's halfway between two others is rounded to the even one.
- NaN and infinity are kept by either float type, and are out of every integer type's range.
- A finite number that would become infinite as an f32 is out of its range.
- An unchanged enumeration's bytes are copied unread, so a bad choice is only reported as damage
  when its enumeration is edited, or when it's read.
- A refusal names one problem, though there may be more.
- `extra_memory` is about the heap, and allows for every loss that the edit could cause. It leaves
  the first 48 KiB of the work on the definitions to the 64 KiB of rule 6.
- Roots that are added after a preview count as added objects do. If they need more memory, that's
  the refusal, even when more would be lost too.
- An outdated preview is refused as that, whatever the limit. A negative limit refuses every commit.
- Padding may hold anything after a migration.
- A Place or a preview from another World is refused, unless that World had the same definitions,
  the same notes and as many commits. An undo that undid something counts as one more, and a World
  that adopts a buffer has had none. Rule 6 holds either way.
- Definitions are unchanged if they have the same types, defaults and notes. So it's no edit to
  write out a default that was implied, to reorder the notes, or to move an enumeration past a
  record. It is one to reorder the records, the enumerations, the fields or the choices.
- A copy of a World has its own copy of the undo step, so each of the two can undo once.
- No type, and no migrated buffer, may take more than 2^48 bytes, which is all that a List holds.
- A record, like a field, can have only one old name. A choice can have any number.
- An old path that goes through an array or a link isn't a mistake. It just doesn't apply.
- Two notes also compete if the nested one's value or place is inside the outer one's.
- A note that has lost to an outer one neither takes nor fills in that value, so its two names match
  as if it weren't there.
- A note is ignored if the record or enumeration that the value comes from has the same note. So one
  that `Pos` has long had still acts on a `Vec` that becomes a `Pos`, unless `Vec` had it too.
- A field or a choice only counts as renamed, and so keeps its notes spent, if the note that renames
  it applies. An outer note may still win over that one. A merge into another choice counts too.
- A preview lists a rename that applies even where an outer note wins, or the value is then reset.
  The records' come first and then the enumerations', each in the order of the new text.
- A loss is named from the record that had the field, as in `Pos.x`, even if an outer note filled
  its place. A moved value's is named from the record that has the note, as in `Unit.pos.x`.
- What's left of a nested record that some fields were moved out of is dropped with the field, even
  if the record went because its field has a type of another kind.
