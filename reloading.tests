fn gems() -> World {
  World(
    Definitions.parse(`record Gem { worth: u16 = 7 } record Bag { gems: [Gem; 5] } enum E { x }`)
  )
}

test "objects are laid out as the README says" {
  var world = gems()
  expect world.create("Gem").address == 16 and world.create("Bag").address == 32
  expect world.bytes()[8..24] == [0, 0, 0, 0, 1, 0, 0, 0, 7, 0, 0, 0, 0, 0, 0, 0]
  expect world.bytes()[24..34] == [1, 0, 0, 0, 1, 0, 0, 0, 7, 0] and world.bytes().size == 48
}

test "only a record can be created" {
  var world = gems()
  name = each("Rock", "u8", "E")
  expect world.create(name) fails Misuse.unknown_type(name)
}

test "a buffer is adopted only under the definitions that it was written with" {
  var world = gems()
  gem = world.create("Gem")
  expect World.adopt(Definitions { schema: world.schema }, copy world.bytes()).objects("Gem")
    == [gem]

  other = Definitions.parse(`record Gem { worth: i16 }`)
  expect World.adopt(other, copy world.bytes()) fails Damage { fault: :wrong_definitions, .. }
}

test "a buffer that's cut between two objects is adopted, as the README warns" {
  definitions = Definitions.parse(`record A { n: u8, p: optional link A }`)
  var world = World(definitions)
  (first, second) = (world.create("A"), world.create("A"))
  world.set(first, "p", :link(second))

  var loaded = World.adopt(definitions, copy world.bytes()[..32])
  stranger = loaded.create("A")
  expect loaded.follow(loaded.objects("A")[0], "p") == stranger
}

test "only whole, live objects can be freed, and a refusal frees none" {
  var world = gems()
  (first, second, bag) = (world.create("Gem"), world.create("Gem"), world.create("Bag"))
  gem_in_bag = world.place_at(bag.address, "Gem")
  expect world.free([first, gem_in_bag]) fails Misuse.not_an_object(bag.address)
  expect world.objects("Gem") == [first, second]

  world.free([first])
  expect world.objects("Gem") == [second]
  expect world.free([first]) fails Misuse.not_an_object(first.address)
}

test "a raw address has to leave room for its type" {
  var world = gems()
  _ = world.create("Gem")
  expect world.place_at(22, "u16") succeeds
  address = each(Int.min_value(), 15, 23, Int.max_value())
  expect world.place_at(address, "u16") fails Misuse.outside_buffer(address)
}

test "roots are kept by name" {
  var world = gems()
  gem = world.create("Gem")
  world.set_root("prize", gem)
  expect world.root("prize") == gem and world.root("other") is none
  world.remove_root("prize")
  expect world.root("prize") is none
}
