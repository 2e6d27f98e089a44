// The first pass of a migration, which reads only the objects' headers. After it, any link can be
// followed to its new place without a search, whether or not its target has been built yet.
import ./buffer { Damage, Directory, Entry, Object }
import ./plan { Plan, Schemas }
import ./refusal { Refusal }
import ./schema { ByteCount, Schema, ShapeId }

pub type Survey {
  pub readonly before: read Schema,
  pub readonly after: read Schema,
  pub readonly bytes: [u8],
  pub readonly plan: Plan,
  // How many live objects each old record has.
  pub readonly counts: List<Int>,
  // The bytes that each old record's objects will take, which is 0 if it's removed.
  pub readonly new_footprints: List<Size>,
  pub readonly new_size: ByteCount,
  directory: Directory,
}
  claim @plan.is_for(@before, @after)
  claim identical(@directory.schema, @before) and @directory.bytes == @bytes

// Where a link's target will be. `ordinal` is its object's position in the old buffer.
pub data Destination { ordinal: Size, offset: Size, shape: ShapeId }
pub type Target = moved(Destination) | removed | invalid

pub fn Survey.new(before: Schema, after: Schema, bytes: [u8]) -> Survey fails Damage | Refusal {
  var counts = List.filled(before.record_count, 0)
  directory =
    Directory.build(before, bytes, (_, object) => counts[object.record] += Int(object.is_live))

  plan = Plan(Schemas { before, after })
  new_footprints: List<Size> = plan.objects.map(fate => match fate {
    :kept(id) => buffer.footprint(after.shapes[plan.mappings[id].new_shape])
    :lost(_) => 0
  })

  var total = i128(buffer.fingerprint_size)
  for record, count in counts { total += i128(count) * new_footprints[record] }
  if total > schema.max_bytes { fail Refusal.too_large }
  Survey { before, after, bytes, plan, counts, new_footprints, new_size: Int(total), directory }
}

// The bytes for the new buffer, the directory and the table of new addresses.
pub fn Survey.extra_memory(self) -> Int {
  @new_size + @directory.size_in_bytes() + 8 * @directory.object_count
}

// Each old object's new address, by its ordinal. The objects keep their order, and one that doesn't
// survive takes no room.
pub fn Survey.new_addresses(self) -> List<Size> fails Damage {
  var addresses = List<Size>(), next = buffer.fingerprint_size + buffer.header_size
  addresses.reserve_exact(@directory.object_count)
  buffer.each_object(@before, @bytes, (_, object) => {
    addresses.push(next)
    if object.is_live { next += @new_footprints[object.record] }
  })

  addresses
}

// Starts to load what `find` will read.
pub inline fn Survey.prefetch(self, address: u64) {
  if address < u64(@bytes.size) { @directory.prefetch(Int(address)) }
}

// The only object that a link's address could be in.
pub inline fn Survey.find(self, address: u64) -> Entry? {
  if address < u64(@bytes.size) { @directory.find(Int(address)) } else { none }
}

// Finds what becomes of the value of the `wanted` shape at an old address.
pub inline fn Survey.follow(self, address: u64, wanted: ShapeId) -> Target {
  entry = @find(address) else return :invalid
  object = buffer.read_header(@bytes, entry.address)
  if not object.is_live { return :invalid }

  match @plan.relocate(
    Schemas { before: @before, after: @after },
    object.record,
    Int(address) - object.address,
    wanted,
  ) {
    :moved(offset, shape) => :moved(Destination { ordinal: entry.ordinal, offset, shape })
    :removed => :removed
    :no_such_part => :invalid
  }
}

// Names a value that's known to be in the old buffer, as in "Board@16.cells[2][3]".
pub fn Survey.describe(self, address: Size, shape: ShapeId) -> Text {
  entry = @directory.find(address) else panic("the value is in an object")
  record = buffer.read_header(@bytes, entry.address).record
  path =
    @before.path_to(record, address - entry.address, shape) else panic("the value is a part of it")
  "{@before.shapes[record].name}@{entry.address}{path}"
}
