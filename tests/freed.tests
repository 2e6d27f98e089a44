// Links and roots whose targets are in freed objects.
import reloading { Damage, Definitions, Loss, Refusal, World }
import ./helpers { failure_of, preview_of }

const battle = `
  record Enemy { hp: u32 }
  record Turret { aim: optional link Enemy, drain: optional link u32 }
  `

// A Turret at byte 32, whose links lead into a freed Enemy at byte 16, as the root "boss" does.
fn after_a_kill(is_boss_required: Bool = false) -> World {
  var world = World(Definitions.parse(battle))
  (enemy, turret) = (world.create("Enemy"), world.create("Turret"))
  world.set(turret, "aim", :link(enemy))
  world.set(turret, "drain", :link(world.at(enemy, "hp")))
  world.set_root("boss", enemy, is_boss_required)
  world.free([enemy])
  world
}

fn one_cleared(subject: Str) -> Loss { Loss { subject, cause: :link_cleared, count: 1 } }

test "optional links and roots into a freed object are cleared and listed" {
  var world = after_a_kill()
  preview = preview_of(world, battle)
  expect preview.old_size == 48 and preview.new_size == 32
  expect preview.losses == ["Turret.aim", "Turret.drain", "root boss"].map(one_cleared)

  expect world.commit(preview) == preview.losses
  [turret] = world.objects("Turret") else panic("there was one Turret")
  expect turret.address == 16 and world.root("boss") is none
  expect world.get(turret, "aim") == :no_link and world.get(turret, "drain") == :no_link
}

test "a required link or root into a freed object refuses the migration" {
  (edited, is_boss_required, expected) = each(
    (
      battle.replace("optional link Enemy", "link Enemy"),
      false,
      "Turret@32.aim is required, and its target Enemy@16 was freed",
    ),
    (
      battle.replace("optional link u32", "link u32"),
      false,
      "Turret@32.drain is required, and its target Enemy@16.hp was freed",
    ),
    (copy battle, true, "root boss is required, and its target Enemy@16 was freed"),
  )

  world = after_a_kill(is_boss_required)
  expect failure_of(() => preview_of(world, edited)) == expected
  expect world.bytes() == after_a_kill().bytes() and world.root("boss")?.address == 16
}

test "a link to a freed object doesn't lead to the one that takes its place" {
  var world = World(Definitions.parse(battle))
  enemies = [world.create("Enemy"), world.create("Enemy")]
  for i, enemy in enemies {
    world.set(enemy, "hp", :int(i + 1))
    world.set(world.create("Turret"), "aim", :link(enemy))
  }

  early = preview_of(world, battle)
  expect early.losses.is_empty()
  world.free([enemies[0]])
  before = copy world.bytes()
  expect world.commit(early) fails Refusal.loses_more(one_cleared("Turret.aim"))
  expect world.bytes() == before

  preview = preview_of(world, battle)
  expect preview.losses == [one_cleared("Turret.aim")]
  world.commit(preview)
  [first, second] = world.objects("Turret") else panic("there were two Turrets")
  expect world.follow(first, "aim") is none
  survivor = world.follow(second, "aim") else panic("its Enemy is live")
  expect survivor.address == 16 and world.get(survivor, "hp") == :int(2)
}

test "a freed object can be reached, set and read until the next commit" {
  text = `record A { n: u8, p: optional link A }`
  var world = World(Definitions.parse(text))
  (first, second) = (world.create("A"), world.create("A"))
  world.set(first, "p", :link(second))
  world.free([second])
  expect world.objects("A") == [first] and first.address == 16
  expect world.follow(first, "p") == second and second.address == 40
  world.set(second, "n", :int(7))
  expect world.get(second, "n") == :int(7) and world.bytes().size == 56

  expect world.commit(preview_of(world, text)) == [one_cleared("A.p")]
  expect world.bytes().size == 32
}

test "a link into a freed object is damage if no value of its type is there" {
  var world = after_a_kill()
  world.bytes().store_le64(40, each(17, 8, 12, 20, 24))
  expect preview_of(world, battle) fails Damage { address: 40, fault: :bad_link }
}

test "a root into a freed object is damage if no value of its type is there" {
  var world = after_a_kill()
  world.set_root("boss", world.place_at(16, "u8"), is_required: each(false, true))
  expect preview_of(world, battle) fails Damage { address: 16, fault: :bad_root }
}
