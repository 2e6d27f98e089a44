// The first pass of a migration, which reads only the objects' headers. After it, any link can be
// followed to its new place without a search, whether or not its target has been built yet.

part proofs/survey

import ./buffer { Damage, Directory, Entry, Object }
import ./matching { Schemas }
import ./paths { Part }
import ./plan { Plan }
import ./planner { make_plan }
import ./refusal { Refusal }
import ./relocation { relocate }
import ./routes
import ./rules { Migration, Name }
import ./schema { ByteCount, ShapeId }

pub type Survey {
  pub readonly schemas: Schemas,
  pub readonly bytes: [u8],
  pub readonly plan: Plan,
  // The bytes that each old record's objects will take, which is 0 if it's removed.
  pub readonly new_footprints: List<Size>,
  pub readonly new_size: ByteCount,
  directory: Directory,
}
  claim @plan.is_for(@schemas)
  claim identical(@directory.schema, @schemas.before) and @directory.bytes == @bytes
  claim are_footprints(@migration(), @new_footprints)
  claim @new_size + 8 == @migration().new_address(@directory.object_count)

pub spec fn Survey.migration(self) -> Migration {
  Migration { before: @schemas.before, after: @schemas.after, bytes: @bytes }
}

spec fn are_footprints(migration: Migration, footprints: [Size]) -> Bool {
  footprints.size == migration.before.record_count and every record, footprint in footprints {
    footprint == migration.room_for(routes.successor(migration.before, migration.after, record))
  }
}

// Where a link's target will be. `ordinal` is its object's position in the old buffer.
pub data Destination { ordinal: Size, offset: Size, shape: ShapeId }
pub type Target = moved(Destination) | removed | freed | invalid

pub fn Survey.new(schemas: Schemas, bytes: [u8]) -> Survey fails Damage | Refusal {
  spec migration = Migration { before: schemas.before, after: schemas.after, bytes }
  claim never panics except ["deep recursion"]
  claim if succeeds { identical(result.migration(), migration) }

  plan = make_plan(schemas)
  var sizer = Sizer(schemas)
  prove are_footprints(migration, sizer.footprints)
  directory = Directory.build(schemas.before, bytes, (ordinal, object) => {
    invariant sizer.is_bounded(ordinal) and sizer.total + 8 == migration.new_address(ordinal)

    sizer.add(object)
  })

  new_size = sizer.new_size()
  Survey { schemas, bytes, plan, new_footprints: take sizer.footprints, new_size, directory }
}

// Adds up the size of the new buffer, from the old one's objects. `footprints` is by old record.
type Sizer { footprints: List<Size>, total: i128 = buffer.fingerprint_size }

fn Sizer.new(schemas: Schemas) -> Sizer {
  footprints = List.filled_by(schemas.before.record_count, record => {
    new_record = schemas.successor(record) else return 0
    buffer.footprint(schemas.after.shapes[new_record])
  })

  Sizer { footprints }
}

inline fn Sizer.add(edit self, object: Object) {
  if object.is_live { @total += @footprints[object.record] }
}

fn Sizer.new_size(self) -> ByteCount fails Refusal {
  if @total > schema.max_bytes { fail Refusal.too_large }
  Int(@total)
}

// The total is no more than this many objects could make it, so it can't overflow.
spec fn Sizer.is_bounded(self, object_count: Int) -> Bool {
  0 <= @total <= (object_count + 1) * 2 * schema.max_bytes
}

// How large a migration's two buffers are, and how many objects and records the old one has.
pub data Extent { old_size: Size, new_size: ByteCount, object_count: Size, record_count: Size }

pub fn Survey.extent(self) -> Extent {
  Extent {
    old_size: @bytes.size,
    new_size: @new_size,
    object_count: @object_count(),
    record_count: @schemas.before.record_count,
  }
}

// Finds what a survey's extent would be, with no memory that grows with the buffer.
pub fn measure(schemas: Schemas, bytes: [u8]) -> Extent fails Damage | Refusal {
  claim never panics

  var sizer = Sizer(schemas), object_count = 0
  buffer.each_object(schemas.before, bytes, (ordinal, object) => {
    invariant object_count == ordinal and sizer.is_bounded(ordinal)

    object_count += 1
    sizer.add(object)
  })

  Extent {
    old_size: bytes.size,
    new_size: sizer.new_size(),
    object_count,
    record_count: schemas.before.record_count,
  }
}

// Each old object's new address, by its ordinal. The objects keep their order, and one that doesn't
// survive takes no room.
pub fn Survey.new_addresses(self) -> List<Size> fails Damage {
  claim never panics
  claim if succeeds { @are_new_addresses(result) }

  var addresses = List<Size>(), next = buffer.fingerprint_size + buffer.header_size
  addresses.reserve_exact(@directory.object_count)
  buffer.each_object(@schemas.before, @bytes, (ordinal, object) => {
    invariant addresses.size == ordinal and next == @migration().new_address(ordinal)
    invariant every done, address in addresses { address == @migration().new_address(done) }

    proof is_counted(self, ordinal)
    proof rules.new_objects_are_apart(@migration(), ordinal, @object_count())
    addresses.push(next)
    if object.is_live { next += @new_footprints[object.record] }
  })

  addresses
}

pub spec fn Survey.are_new_addresses(self, addresses: [Size]) -> Bool {
  addresses.size == @object_count()
    and every ordinal, address in addresses { address == @migration().new_address(ordinal) }
}

pub fn Survey.object_count(self) -> Size { @directory.object_count }

// Starts to load what `find` will read.
pub inline fn Survey.prefetch(self, address: u64) {
  if address < u64(@bytes.size) { @directory.prefetch(Int(address)) }
}

// The only object that a link's address could be in.
pub inline fn Survey.find(self, address: u64) -> Entry? {
  if address < u64(@bytes.size) { @directory.find(Int(address)) } else { none }
}

// Finds what becomes of the value of the `wanted` shape at an old address.
pub inline fn Survey.follow(self, address: u64, wanted: ShapeId) -> Target {
  claim never panics

  // Whichever value is there, this is where it belongs.
  claim every name: Name {
    if @migration().old_part(name) == Part { at: address, shape: wanted } {
      @new_part(result) == @migration().new_part(name)
    }
  }

  claim if result is :moved(destination) { @is_inside(destination) }
  claim (result is :moved(_) | :removed)
    == @migration().has_old(Part { at: address, shape: wanted })
  claim (result is :freed) == @migration().has_freed(Part { at: address, shape: wanted })

  found = @find(address)
  prove every name: Name {
    if @migration().old_part(name) == Part { at: address, shape: wanted } {
      found is some(owner) and owner.ordinal == name.object
    }
  } by {
    finds_owner(self, name, Part { at: address, shape: wanted }, found)
  }

  proof is_in_owner(self, Part { at: address, shape: wanted }, found)
  entry = found else return :invalid
  proof rules.new_objects_are_apart(@migration(), entry.ordinal, @object_count())
  prove buffer.is_whole(@schemas.before, @bytes, entry.ordinal)
  object = buffer.read_header(@bytes, entry.address)
  offset = Int(address) - object.address
  if not object.is_live {
    return if @schemas.before.has_part(object.record, offset, wanted) { :freed } else { :invalid }
  }

  match relocate(@plan, @schemas, object.record, offset, wanted) {
    :moved(at, shape) => :moved(Destination { ordinal: entry.ordinal, offset: at, shape })
    :removed => :removed
    :no_such_part => :invalid
  }
}

pub spec fn Survey.is_inside(self, destination: Destination) -> Bool {
  address = @migration().new_address(destination.ordinal) + destination.offset
  destination.ordinal < @object_count()
    and destination.shape < @schemas.after.shapes.size
    and address + @schemas.after.shapes[destination.shape].size <= @new_size
}

pub spec fn Survey.new_part(self, target: Target) -> Part? {
  :moved(Destination { ordinal, offset, shape }) = target else return none
  Part { at: @migration().new_address(ordinal) + offset, shape }
}

// Names a value that's known to be in the old buffer, as in "Board@16.cells[2][3]".
pub fn Survey.describe(self, address: Size, shape: ShapeId) -> Text {
  spec part = Part { at: address, shape }
  proved require @migration().has_old(part) or @migration().has_freed(part)
  claim never panics

  found = @find(u64(address))
  proof is_in_owner(self, part, found)
  entry = found else panic("the value is in an object")
  record = buffer.read_header(@bytes, entry.address).record
  path = @schemas.before.path_to(record, address - entry.address, shape)
    else panic("the value is a part of it")
  "{@schemas.before.shapes[record].name}@{entry.address}{path}"
}
