#!/bin/sh
# Proves and releases some programs that add the package as a game would. Each has to prove some of
# the package's claims again, without proofs/found, so they can fail there and pass here.
set -e
package=$PWD
folder=$(mktemp -d)
trap 'rm -rf "$folder"' EXIT

# Prints one of README.md's examples, by its number. In `stet` that's the program, and in `text`
# it's the output that follows it.
example() {
  awk -v number="$1" -v fence='```'"$2" '
    is_in && /^```/ { exit }
    is_in
    $0 == "```stet" { count += 1 }
    count == number && $0 == fence { is_in = 1 }
  ' "$package/README.md"
}

# Makes a program of standard input, and compares what its release prints with the second argument.
try_game() (
  stet new "$folder/$1" tool empty > /dev/null
  cd "$folder/$1"
  rm -rf src/* test
  cat > src/main.stet
  stet add "$package" game/reloading > /dev/null
  stet prove
  stet release
  out/main > "$folder/printed"
  echo "$2" | diff - "$folder/printed"
)

example 1 stet | try_game migrate "$(example 1 text)"
example 2 stet | try_game undo "$(example 2 text)"

try_game every_call 'Cell.chg -> Tile.charge: true
0 losses, and 1 root
undone: true
adopted 1 cell' <<'END'
import game/reloading { Definitions, World }

const before = `enum Gem { ruby } record Cell { chg: u8, gem: Gem, next: optional link Cell }`
const after = `
  enum Gem { red (was ruby) }
  record Tile (was Cell) { next: link Tile, gem: Gem, charge (was chg): u16 }
  `

fn main() {
  var world = World(Definitions.parse(before))
  (cell, spare) = (world.create("Cell"), world.create("Cell"))
  world.set_root("cell", cell)
  world.set_root("spare", spare, is_required: false)
  world.remove_root("spare")
  world.free([spare])
  world.set(cell, "next", :link(world.place_at(cell.address, "Cell")))
  charge = world.at(cell, "chg")
  world.bytes()[charge.address] = 90

  preview = world.preview(Definitions.parse(after))
  losses = world.commit(preview, memory_limit: preview.extra_memory, is_undoable: true)
  tile = world.root("cell") else panic("a required root survives")
  next = world.follow(tile, "next") else panic("a required link has a target")
  Console.print("{preview.renames[1]}: {world.get(next, "charge") == :int(90)}")
  root_count = ["cell", "spare"].count(name => world.root(name) is not none)
  Console.print("{losses.size} losses, and {root_count} root")
  Console.print("undone: {world.undo()}")

  loaded = World.adopt(Definitions.parse(before), copy world.bytes())
  Console.print("adopted {loaded.objects("Cell").size} cell")
}
END
