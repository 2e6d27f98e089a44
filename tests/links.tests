import reloading { Damage, Refusal, World }
import ./helpers { migrate, preview_of, root, world_with_a }

test "links to a record, its first field and that field's first element part ways" {
  var (world, a) = world_with_a(`
    record A { row: [u8; 2], to_a: link A, to_row: link [u8; 2], to_first: link u8 }
    `)

  for (link, target) in [("to_a", ""), ("to_row", "row"), ("to_first", "row[0]")] {
    expect world.at(a, target).address == a.address
    world.set(a, link, :link(world.at(a, target)))
  }

  _ = migrate(edit world, `
    record A { to_first: link u32, to_row: link [u32; 5], to_a: link A, row: [u32; 5] }
    `)

  new_a = root(world, "a")
  for (link, target) in [("to_a", ""), ("to_row", "row"), ("to_first", "row[0]")] {
    expect world.follow(new_a, link) == world.at(new_a, target)
  }
}

test "a cycle stays a cycle, a shared object stays shared, and its twin stays separate" {
  text = `record A { next: link A, also: link A, tail: link link A }`
  var (world, a) = world_with_a(text)
  (b, twin) = (world.create("A"), world.create("A"))
  for (from, next) in [(a, b), (b, a), (twin, a)] {
    world.set(from, "next", :link(next))
    world.set(from, "also", :link(b))
    world.set(from, "tail", :link(world.at(twin, "next")))
  }

  _ = migrate(edit world, text.replace("next:", "id: u32, next:"))
  [new_a, new_b, new_twin] = world.objects("A") else panic("there were three objects")
  expect world.follow(new_a, "next") == new_b and world.follow(new_b, "next") == new_a
  for from in [new_a, new_b, new_twin] {
    expect world.follow(from, "also") == new_b
    expect world.follow(from, "tail") == world.at(new_twin, "next")
  }
}

const watcher = `record A { watched: link u8 } record B { x: u8, row: [u8; 3] }`

// An A at byte 16, which watches the last element of a B at byte 32.
fn watching() -> World {
  var (world, a) = world_with_a(watcher)
  b = world.create("B")
  world.set(a, "watched", :link(world.at(b, "row[2]")))
  world
}

// Each of these takes the watched element away, or changes its type.
fn each_harmful_edit() -> (Text, Refusal) {
  removed = Refusal.target_removed("A@16.watched", "B@32.row[2]")
  each(
    (watcher.replace("row", "renamed"), removed),
    (watcher.replace("; 3", "; 2"), removed),
    (watcher.replace("[u8; 3]", "u8"), removed),
    (watcher.replace("record B", "record C"), removed),
    (watcher.replace("[u8", "[i8"), Refusal.target_retyped("A@16.watched", "B@32.row[2]")),
  )
}

test "a required link can't lose its target" {
  (edited, refusal) = each_harmful_edit()
  _ = preview_of(watching(), edited) catch Refusal(found) {
    expect found == refusal
    return
  }

  panic("the edit wasn't refused")
}

test "an optional link that loses its target is cleared and listed" {
  var world = watching()
  losses = migrate(edit world, each_harmful_edit().0.replace("link", "optional link"))
  expect losses.has("A.watched: 1 link cleared, as the target is gone or retyped")
  expect world.follow(root(world, "a"), "watched") is none
}

test "a required link may go along with its target" {
  var world = watching()
  expect migrate(edit world, `record A { other: u8 }`).size == 2
}

test "a required link can't be left empty" {
  (world, _) = world_with_a(`record A { next: optional link A, links: [u8; 1] }`)
  (edited, link) = each(
    (`record A { next: link A }`, "A@16.next"),
    (`record A { links: [link A; 1] }`, "the new A.links[]"),
    (`record A { b: B } record B { x: u8, owner: link A }`, "the new A.b.owner"),
  )

  expect preview_of(world, edited) fails Refusal.link_empty(link)
}

test "a required link can be added to a record that has no objects" {
  var world = watching()
  world.free(world.objects("A"))
  world.remove_root("a")
  expect migrate(edit world, watcher.replace("watched", "other")).is_empty()
}

test "a root follows its target, and only a required one can refuse" {
  var (world, a) = world_with_a(`record A { x: u8, y: u8 }`)
  world.set_root("x", world.at(a, "x"))
  world.set_root("y", world.at(a, "y"))
  edited = `record A { z: u64, y: f32 }`
  expect preview_of(world, edited) fails Refusal.target_removed("root x", "A@16.x")

  world.set_root("x", world.at(a, "x"), is_required: false)
  expect migrate(edit world, edited).has("root x: 1 link cleared, as the target is gone or retyped")
  expect world.root("x") is none and world.root("y") == world.at(root(world, "a"), "y")
}

test "a link to a header, to padding, past the end or to another type is damage" {
  var world = watching()
  world.bytes().store_le64(16, each(1, 8, 16, 24, 31, 36, 39, 40, u64.max_value()))
  edited = each(watcher, `record A { watched: optional link u8 }`)
  expect preview_of(world, edited) fails Damage { address: 16, fault: :bad_link }
}

test "a required link or root can't lead into a freed object, unless the link is in one too" {
  var world = watching()
  world.free(world.objects("B"))
  expect preview_of(world, watcher) fails Refusal.target_freed("A@16.watched", "B@32.row[2]")
  world.free(world.objects("A"))
  expect preview_of(world, watcher) fails Refusal.target_freed("root a", "A@16")
  world.remove_root("a")
  expect migrate(edit world, watcher).is_empty()
}

test "a link is repaired at the deepest nesting that's allowed" {
  text = "record A \{ to: link u8, x: {"[".repeat(62)}u8{"; 1]".repeat(62)} }"
  path = "x" + "[0]".repeat(62)
  var (world, a) = world_with_a(text)
  world.set(a, "to", :link(world.at(a, path)))
  _ = migrate(edit world, text.replace("u8", "u32").replace("x:", "y: u64, x:"))
  expect world.follow(root(world, "a"), "to") == world.at(root(world, "a"), path)
}

// Nothing writes to `pad`, so it takes addresses but no real memory.
test "links and roots are repaired beyond 4 GiB, and from there back again" {
  set_time_limit(120s)
  near = `record A { pad: [u8; 1], row: [u16; 3], mark: link u16, next: link B } record B { x: u8 }`
  var (world, a) = world_with_a(near)
  b = world.create("B")
  world.set(a, "mark", :link(world.at(a, "row[2]")))
  world.set(a, "next", :link(b))
  world.set_root("b", b)
  world.set_root("mark", world.at(a, "row[2]"))

  for (text, least_address) in [(near.replace("; 1]", "; 4294967296]"), 1 << 32), (near, 0)] {
    world.commit(preview_of(world, text), memory_limit: 5 << 30)
    (new_a, new_b) = (root(world, "a"), root(world, "b"))
    element = world.at(new_a, "row[2]")
    expect element.address > least_address and world.objects("B") == [new_b]
    expect world.follow(new_a, "mark") == element and root(world, "mark") == element
    expect world.follow(new_a, "next") == new_b
  }
}
