type Sample = tiny | medium | large

fn samples() -> Schema {
  Schema.parse(
    `record Tiny { x: u8 } record Medium { x: [u8; 100] } record Large { x: [u8; 1200] }`
  )
}

fn buffer_of(objects: [Sample]) -> (List<u8>, List<Size>) {
  var bytes = empty(samples()), addresses = List<Size>()
  for sample in objects {
    address = bytes.size + 8
    bytes.grow_by([16, 112, 1208][Int(sample)], 0)
    write_header(edit bytes, Object { address, record: Int(sample), is_live: true })
    addresses.push(address)
  }

  (bytes, addresses)
}

type Samples = List<Sample> where it.size <= 40

test "the directory agrees with a plain search, at every address" (objects: Samples) {
  (bytes, addresses) = buffer_of(objects)
  var visited = List<Size>()
  directory = Directory.build(samples(), bytes, (_, object) => visited.push(object.address))
  expect visited == addresses and directory.object_count == addresses.size

  for address in 0..bytes.size {
    ordinal = addresses.find_last_where(start => start <= address)
    expect directory.find(address) == ordinal.map(n => Entry { ordinal: n, address: addresses[n] })
  }
}

test "a damaged buffer is reported with the address at fault" {
  var bytes = buffer_of([:tiny, :medium]).0
  (at, value, address, fault): (Int, u8, Int, Fault) = each(
    (0, ~bytes[0], 0, :wrong_definitions),
    (24, 3, 24, :bad_header),
    (28, 0, 24, :bad_header),
    (24, 2, 24, :cut_short),
  )

  bytes[at] = value
  expect damage_in(bytes) == Damage { address, fault }
}

test "a buffer can only end where an object does" {
  bytes = buffer_of([:tiny, :medium]).0
  for size in 0..=bytes.size {
    expect (damage_in(bytes[..size]) is none) == (size is 8 | 24 | 136)
  }
}

fn damage_in(bytes: [u8]) -> Damage? {
  schema = samples() catch _ { panic("the samples are valid") }
  each_object(schema, bytes, (_, _) => {}) catch damage { return damage }
  none
}
