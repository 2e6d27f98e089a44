// The notes of one set of definitions, each of which says what a name was.

import fnv
import ./schema { ShapeId }

// The names that lead from a record to a field, which may be in a nested record.
pub type Path = List<Text>

pub data Notes {
  records: Renaming<Text> = Renaming.new(),
  // From old names to new ones, for each enumeration that has notes. Several may have one new name.
  choices: Map<ShapeId, Map<Text, Text>> = Map(),
  // For each record that has notes on its fields.
  fields: Map<ShapeId, Renaming<Path>> = Map(),
}

const no_choices: Map<Text, Text> = Map()

pub fn Notes.on_choices(self, id: ShapeId) -> read Map<Text, Text> {
  @choices.get(id) else no_choices
}

pub fn Notes.hash(self) -> u64 {
  var outline = "{@records.new_names} {@choices}"
  for id, paths in @fields { outline.add(" {id} {paths.new_names}") }
  fnv.hash_64(outline)
}

// Old names with their new ones, where no name on either side is there twice.
pub type Renaming<Name: Key + Copy + Owned> {
  pub readonly new_names: Map<Name, Name>,
  pub readonly old_names: Map<Name, Name>,
}
  claim every was, now in @new_names { @old_names.get(now) == was }
  claim every now, was in @old_names { @new_names.get(was) == now }

pub type Clash = same_old_name | same_new_name

pub fn Renaming.new() -> Renaming<Name> { Renaming { new_names: Map(), old_names: Map() } }

pub fn Renaming.add(edit self, was: Name, now: Name) fails Clash {
  if @new_names.has(was) { fail Clash.same_old_name }
  if @old_names.has(now) { fail Clash.same_new_name }
  @new_names[was] = now
  @old_names[now] = was
}
