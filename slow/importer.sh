#!/bin/sh
# Proves and releases a program that adds the package as a game would. That has to prove some of
# the package's claims again, without proofs/found, so they can fail there and pass here.
set -e
package=$PWD
folder=$(mktemp -d)
trap 'rm -rf "$folder"' EXIT

# Prints README.md's first block in a language.
first_block() {
  awk -v fence='```'"$1" 'is_in && /^```/ { exit } is_in; $0 == fence { is_in = 1 }' \
    "$package/README.md"
}

# Makes a program of standard input, and compares what its release prints with the second argument.
try_game() (
  stet new "$folder/$1" tool empty > /dev/null
  cd "$folder/$1"
  rm -rf src/* test
  cat > src/main.stet
  stet add "$package" game/reloading > /dev/null
  stet prove
  stet release
  out/main > "$folder/printed"
  echo "$2" | diff - "$folder/printed"
)

first_block stet | try_game example "$(first_block text)"
