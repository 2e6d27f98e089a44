# Notes

## Open questions about the spec
There are none.

## Rules that must always hold
1. Every link and root that survives reaches the same field or element as before, wherever a note
   has moved that. None comes to lead into another object in place of a freed one.
2. What was shared stays shared, and what was separate stays separate.
3. Every old value arrives in exactly one place, or the preview lists it as lost, as it does each
   link and root that's cleared. That place is the one that a note gives, or else its namesake. A
   commit never loses more than its preview said.
4. A migration that would leave a required link pointing at something removed is refused.
5. A refused migration leaves every old byte and every root unchanged, and the game running. No
   bytes in the buffer can make a preview or a commit panic.
6. The bytes that a commit has asked for and holds are never more than its preview's memory plus
   64 KiB, however many roots, fields, choices, notes or losses there are. If the preview's memory
   is above the commit's limit, it's refused before it takes that memory.
7. A World never accepts a Place or a preview from before one of its own commits, however many
   commits follow, and even if that commit is undone. Nor does it accept one from between a commit
   and its undo.
8. A note acts once. Reloading the definitions that a World already has moves no value to another
   name, whatever notes they hold. Renaming a field or a choice doesn't bring back a note that's
   spent, as README.md defines that.
9. Notes change neither the layout nor the fingerprint.
10. After an undo, the definitions, every byte and every root are exactly as they were just before
    the commit that made the step. That holds whatever the game did in between, including any number
    of undoable reloads of unchanged definitions.
11. A game that never asks for an undoable commit pays nothing for undo, in time or in memory. Its
    World keeps nothing of the past.
12. A program that imports the package can be proved and released, whichever calls it uses.

## Other rules
### Objects, links and roots
- An object is live until it's freed, whether or not anything reaches it. So a forgotten object's
  required link can refuse a migration.
- A freed object can still be reached, read and set until the next commit.
- A refusal says that a freed target was freed, whatever the edit does to it.
- A link or a root is damage if no value of its type is there, in a live object or a freed one.
- A link that's itself being dropped, or is in a freed object, isn't followed, so it can't refuse a
  migration.
- Whether a link is required is decided by the new definitions.

### Values
- A dropped field counts as lost even if it held its default.
- A number that's halfway between two others is rounded to the even one.
- NaN and infinity are kept by either float type, and are out of every integer type's range. A
  finite number that would become infinite as an f32 is out of its range.
- An unchanged enumeration's bytes are copied unread, so a bad choice is only reported as damage
  when its enumeration is edited, or when it's read.
- Padding may hold anything after a migration.

### Refusals and limits
- A refusal names one problem, though there may be more. An outdated preview is refused as that,
  whatever the limit. If objects or roots that were added since the preview need more memory, that's
  the refusal, even when more would be lost too.
- A negative memory limit refuses every commit.
- `extra_memory` is about the heap. It leaves the first 48 KiB of the work on the definitions to the
  64 KiB of rule 6.
- No type, and no migrated buffer, may take more than 2^48 bytes, which is all that a List holds.
- A Place or a preview from another World is refused, unless that World had the same definitions,
  the same notes and as many commits. An undo that undid something counts as one more, and a World
  that adopts a buffer has had none. Either way, a commit keeps to its preview's losses and memory.

### Undo
- It's no edit to write out a default that was implied, to reorder the notes, or to move an
  enumeration past a record. It is one to reorder the records, the enumerations, the fields or the
  choices.
- A copy of a World has its own copy of the step, so each of the two can undo once.

### Notes
- A record, like a field, can have only one old name. A choice can have any number.
- An old path that goes through an array or a link isn't a mistake. It just doesn't apply.
- Two notes also compete if the nested one's value or place is inside the outer one's. The one that
  loses neither takes nor fills in that value, so its two names match as if it weren't there.
- Whether a note is spent depends on the record or enumeration that the value comes from. So one
  that `Pos` has long had still acts on a `Vec` that becomes a `Pos`, unless `Vec` had it too.
- A field or a choice only counts as renamed, and so keeps its notes spent, if the note that renames
  it applies. An outer note may still win over that one. A merge into another choice counts too.
- A preview lists a rename that applies even where an outer note wins, or the value is then reset.
  The records' come first and then the enumerations', each in the order of the new text.
- A loss is named from the record that had the field, as in `Pos.x`, even if an outer note filled
  its place. A moved value's is named from the record that has the note, as in `Unit.pos.x`.
- What's left of a nested record that some fields were moved out of is dropped with the field, even
  if the record went because its field has a type of another kind.
