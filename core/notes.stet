// The notes of one set of definitions, each of which says what a name was. This file reads and
// checks them, and core/matching.stet decides which of them apply to an edit.

import fnv
import scan { ParseError }
import ./fields { FieldIndex }
import ./schema { Schema, ShapeId }
import ./syntax { Declaration, Note, Word }

// The names that lead from a record to a field, which may be in a nested record.
pub type Path = List<Text>

pub data Notes {
  records: Renaming<Text> = Renaming.new(),
  // From old names to new ones, for each enumeration that has notes. Several may have one new name.
  choices: Map<ShapeId, Map<Text, Text>> = Map(),
  // For each record that has notes on its fields.
  fields: Map<ShapeId, Renaming<Path>> = Map(),
}

const no_choices: Map<Text, Text> = Map()

pub fn Notes.on_choices(self, id: ShapeId) -> read Map<Text, Text> {
  @choices.get(id) else no_choices
}

pub fn Notes.hash(self) -> u64 {
  var outline = "{@records.new_names} {@choices}"
  for id, paths in @fields { outline.add(" {id} {paths.new_names}") }
  fnv.hash_64(outline)
}

// Old names with their new ones, where no name on either side is there twice.
pub type Renaming<Name: Key + Copy + Owned> {
  pub readonly new_names: Map<Name, Name>,
  pub readonly old_names: Map<Name, Name>,
}
  claim every was, now in @new_names { @old_names.get(now) == was }
  claim every now, was in @old_names { @new_names.get(was) == now }

type Clash = same_old_name | same_new_name

pub fn Renaming.new() -> Renaming<Name> { Renaming { new_names: Map(), old_names: Map() } }

fn Renaming.add(edit self, was: Name, now: Name) fails Clash {
  if @new_names.has(was) { fail Clash.same_old_name }
  if @old_names.has(now) { fail Clash.same_new_name }
  @new_names[was] = now
  @old_names[now] = was
}

// Fails if two notes have one old name, or give one record or field two.
pub fn read_notes(text: Str, declarations: [Declaration]) -> Notes fails ParseError {
  var notes = Notes {}
  for id, Declaration { name, old_names, body, notes: written } in declarations {
    for was in old_names {
      notes.records.add(was.text, name.text) catch clash { fail clash.error(text, was, name) }
    }

    if written.is_empty() { continue }
    match body {
      :record(_) => notes.fields[id] = read_field_notes(text, written)
      :enum(_) => notes.choices[id] = read_choice_notes(text, written)
    }
  }

  notes
}

fn read_field_notes(text: Str, written: [Note]) -> Renaming<Path> fails ParseError {
  var paths = Renaming<Path>.new()
  for Note { was, now } in written {
    paths.add(split_path(was), split_path(now)) catch clash { fail clash.error(text, was, now) }
  }

  paths
}

fn read_choice_notes(text: Str, written: [Note]) -> Map<Text, Text> fails ParseError {
  var new_names = Map<Text, Text>()
  for Note { was, now } in written {
    if new_names.has(was.text) { fail Clash.same_old_name.error(text, was, now) }
    new_names[was.text] = now.text
  }

  new_names
}

fn Clash.error(self, text: Str, was: Word, now: Word) -> ParseError {
  syntax.error_at(text, was.at, match self {
    :same_old_name => "{was.text} is in two notes"
    :same_new_name => "{now.text} has two notes"
  })
}

// Each note's new path has to lead to a field, which takes the finished schema to find out. An old
// path can't be checked, since it's about definitions that aren't known yet.
pub fn check_new_paths(text: Str, declarations: [Declaration], schema: Schema) fails ParseError {
  if schema.notes.fields.is_empty() { return }
  index = FieldIndex(schema)
  for id, record in declarations[..schema.record_count] {
    for Note { now, .. } in record.notes {
      if index.find(schema, id, split_path(now)) is none {
        fail syntax.error_at(text, now.at, "{now.text} isn't a field")
      }
    }
  }
}

fn split_path(word: Word) -> Path { word.text.split('.').map(name => "{name}") }
