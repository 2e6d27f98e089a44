import ./schema { Schema }

const old_text = `record Pair { left: u32, right: u32 } record Note { x: u8 }`
const new_text = `record Pair { extra: u64, right: u32 }`

// A Pair at 16, a Note at 32, a freed Pair at 48 and a Pair at 64.
fn sample(before: Schema) -> List<u8> {
  var bytes = buffer.empty(before)
  bytes.grow_to(72, 0)
  for (address, record, is_live) in [(16, 0, true), (32, 1, true), (48, 0, false), (64, 0, true)] {
    buffer.write_header(edit bytes, Object { address, record, is_live })
  }

  bytes
}

test "surviving objects are packed in their old order" {
  (before, after) = (Schema.parse(old_text), Schema.parse(new_text))
  bytes = sample(before)
  survey = Survey(Schemas { before, after }, bytes)
  addresses = survey.new_addresses()
  expect survey.object_count() == 4 and survey.new_size == 8 + 2 * 24
  expect addresses[0] == 16 and addresses[3] == 40
}

test "only the address of a value can be followed, and a freed one is told apart" {
  (before, after) = (Schema.parse(old_text), Schema.parse(new_text))
  bytes = sample(before)
  survey = Survey(Schemas { before, after }, bytes)
  for address in 0..100 {
    right = Destination { ordinal: 0, offset: 8, shape: try after.find("u32") }
    expect survey.follow(u64(address), try before.find("u32")) == match address {
      16 | 64 => :removed
      48 | 52 => :freed
      20 => :moved(right)
      68 => :moved(Destination { ..right, ordinal: 3 })
      else => :invalid
    }
  }

  expect survey.describe(68, try before.find("u32")) == "Pair@64.right"
  expect survey.describe(52, try before.find("u32")) == "Pair@48.right"
  expect survey.describe(64, 0) == "Pair@64"
}

test "a new buffer that no list could hold is refused" {
  before = Schema.parse(old_text)
  after = Schema.parse(`record Pair { left: [u8; 200000000000000] }`)
  expect Survey(Schemas { before, after }, sample(before)) fails Refusal.too_large
}
