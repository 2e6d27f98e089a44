#!/bin/sh
# Migrates 93 MB, with over a million objects and 3 million links, in an optimized build. Then
# it does so again with an undoable commit, and takes that back.
set -e
folder=$(mktemp -d)
trap 'rm -r "$folder"' EXIT
stet build bench/main.stet -o "$folder/bench"
"$folder/bench" 100000 > "$folder/report"
cat "$folder/report"
grep -qx 'The buffer goes from 92,800,008 to 128,000,008 bytes.' "$folder/report"
grep -qx '  Piece.speed: 1,000,000 values dropped with the field' "$folder/report"
grep -qx 'Every link is intact.' "$folder/report"

"$folder/bench" 100000 undo > "$folder/report"
cat "$folder/report"
grep -qx 'Every link is intact.' "$folder/report"
grep -qx 'Every byte is back.' "$folder/report"
