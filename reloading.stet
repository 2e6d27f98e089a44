// Migrates a running game's objects to edited record definitions.

pub module

part access, migrating

import scan
import ./core/buffer { Object }
import ./core/carry { Output }
import ./core/counts
import ./core/losses
import ./core/matching { Schemas }
import ./core/memory
import ./core/numbers
import ./core/paths { Part }
import ./core/refusal
import ./core/renames
import ./core/rules { Migration, Name }
import ./core/schema { Schema, ShapeId }
import ./core/survey { Destination, Extent, Survey, measure }

pub type DefinitionError = scan.ParseError
pub type Damage = buffer.Damage
pub type Fault = buffer.Fault
pub type Loss = losses.Loss
pub type Cause = losses.Cause
pub type Refusal = refusal.Refusal
pub type Rename = renames.Rename

// One version of a game's records and enumerations. README.md describes how they're written.
pub type Definitions { schema: Schema }

pub fn Definitions.parse(text: Str) -> Definitions fails DefinitionError {
  Definitions { schema: Schema.parse(text) }
}

// A buffer of objects, the definitions that describe them, and the roots that lead into them.
pub type World {
  schema: Schema,
  buffer: List<u8>,
  roots: Map<Text, Root> = Map(),
  // Counts the commits and undos so far, each of which makes the earlier Places stale.
  generation: Int = 0,
  // It's boxed so that a World with nothing to undo has no room for one.
  undo_step: Box<UndoStep>? = none,
}
  claim every method except [bytes] { @generation >= old @generation }
  // Nothing that the game does between a commit and its undo changes what the undo puts back.
  claim every method except [bytes, commit, undo] { identical(@undo_step, old @undo_step) }

// What an undoable commit replaced.
data UndoStep { schema: Schema, buffer: List<u8>, roots: Map<Text, Root> }

// When a Place or a preview was made. The generation isn't enough, since it starts again in a World
// that adopts a buffer, and two copies of a World can each commit a different edit.
data Epoch { generation: Int, fingerprint: u64, notes_hash: u64 }

// An object, a field or an array element in one World. A migration moves them all, so keep a Place
// as a root if you'll need it afterward.
pub type Place { pub readonly address: Size, shape: ShapeId, epoch: Epoch }

Place is Equal

data Root { address: Size, shape: ShapeId, is_required: Bool }

pub type Misuse =
  | unknown_type(Text)
  | bad_path(Text)
  | wrong_type(Text)
  | outside_buffer(Int)
  | not_an_object(Int)
  | stale_place

Misuse is Shown {
  fn text(self) -> Text {
    match self {
      :unknown_type(name) => "the definitions have no {name} that can be used here"
      :bad_path(path) => "the path {path} leads nowhere"
      :wrong_type(name) => "that value doesn't suit the place's type, {name}"
      :outside_buffer(address) => "a value at byte {address} would be outside the buffer"
      :not_an_object(address) => "the place at byte {address} isn't a whole, live object"
      :stale_place => "the place is from before a migration or an undo, or from another world"
    }
  }
}

pub fn World.new(take definitions: Definitions) -> World {
  claim result.undo_step is none

  World { buffer: buffer.empty(definitions.schema), schema: definitions.schema }
}

// Takes over a buffer that already has objects in it. Its headers are checked now, and its links
// when they're migrated. Until then, `follow` only checks that a link stays inside the buffer.
pub fn World.adopt(take definitions: Definitions, take bytes: List<u8>) -> World fails Damage {
  claim if succeeds { result.undo_step is none }

  buffer.each_object(definitions.schema, bytes, (_, _) => {})
  World { schema: definitions.schema, buffer: bytes }
}

// The buffer itself, which a game can read and write directly at a Place's address.
pub fn World.bytes(self) -> edit [u8] { @buffer[..] }

// Adds an object whose fields have their defaults. Its links are empty, even the required ones, so
// that objects can be joined in a cycle.
pub fn World.create(edit self, record: Str) -> Place fails Misuse {
  id = @record_named(record)
  address = @buffer.size + buffer.header_size
  @buffer.grow_by(buffer.footprint(@schema.shapes[id]), 0)
  buffer.write_header(edit @buffer, Object { address, record: id, is_live: true })
  @schema.write_defaults(edit @buffer, address, id, 0)
  @place(address, id)
}

// Marks objects as no longer live. The next migration reclaims their bytes, and treats the links
// into them as having lost their targets. A call reads every header, so free many objects at once.
pub fn World.free(edit self, objects: [Place]) fails Misuse | Damage {
  for object in objects { @check_is_current(object) }
  var unseen = Set.of(objects.map(object => (object.address, object.shape)))
  buffer.each_object(@schema, @buffer, (_, object) => {
    if object.is_live { _ = unseen.swap_remove((object.address, object.record)) }
  })

  if not unseen.is_empty() { fail Misuse.not_an_object(unseen.key_at(0).0) }
  for Place { address, shape, .. } in objects {
    buffer.write_header(edit @buffer, Object { address, record: shape, is_live: false })
  }
}

// Lists a record's live objects, oldest first.
pub fn World.objects(self, record: Str) -> List<Place> fails Misuse | Damage {
  id = @record_named(record)
  var places = List<Place>()
  buffer.each_object(@schema, @buffer, (_, object) => {
    if object.is_live and object.record == id { places.push(@place(object.address, id)) }
  })

  places
}

// Makes a Place from a raw address, and a type such as "Cell" or "[u8; 4]". This takes your word
// that such a value is there, but a migration doesn't.
pub fn World.place_at(self, address: Int, type: Str) -> Place fails Misuse {
  id = @schema.find(type) else fail Misuse.unknown_type(type)
  if not @has_room(address, id) { fail Misuse.outside_buffer(address) }
  @place(address, id)
}

// A root is a link from outside the buffer. If a migration removes its target, or that was freed, a
// required root refuses the migration, and any other root is removed too.
pub fn World.set_root(edit self, name: Str, place: Place, is_required: Bool = true) fails Misuse {
  @check_is_current(place)
  @roots[name] = Root { address: place.address, shape: place.shape, is_required }
}

pub fn World.remove_root(edit self, name: Str) { _ = @roots.swap_remove(name) }

pub fn World.root(self, name: Str) -> Place? {
  root = try @roots.get(name)
  @place(root.address, root.shape)
}

fn World.epoch(self) -> Epoch {
  Epoch {
    generation: @generation,
    fingerprint: @schema.fingerprint,
    notes_hash: @schema.notes_hash,
  }
}

fn World.place(self, address: Size, shape: ShapeId) -> Place {
  Place { address, shape, epoch: @epoch() }
}

fn World.record_named(self, name: Str) -> ShapeId fails Misuse {
  @schema.find_record(name) else fail Misuse.unknown_type(name)
}

fn World.has_room(self, address: Int, shape: ShapeId) -> Bool {
  first_address = buffer.fingerprint_size + buffer.header_size
  first_address <= address <= @buffer.size - @schema.shapes[shape].size
}

fn World.check_is_current(self, place: Place) fails Misuse {
  fits = place.shape < @schema.shapes.size and @has_room(place.address, place.shape)
  if place.epoch != @epoch() or not fits { fail Misuse.stale_place }
}
