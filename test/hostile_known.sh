#!/bin/sh
# Gives five million keys or rules that were chosen against seed 0, in either order and on one
# thread or eight. The fingerprints are of the bytes that the first versions saved.
set -eu

. test/hostile.inc

outcomes 1 known > "$work/expected"
outcomes 8 known > "$work/threads"
outcomes 8 reversed > "$work/reversed"
cmp "$work/expected" "$work/threads"
cmp "$work/expected" "$work/reversed"

stuck="these keys can't be placed with this seed, so try another"
repeat="there's more than one rule for left glyph 7750 with right glyph 27740"
while read -r line; do grep -qxF "$line" "$work/expected"; done <<END
font, seed 0: 92d1520fa5df46c9
merged font, seed 0: 92d1520fa5df46c9
repeating font, seed 0: $repeat
keys against one salt, seed 0: d1c19951399a7239
keys against all salts, seed 0: $stuck
font, seed 1: 9920d016b2262c8a
merged font, seed 1: 9920d016b2262c8a
repeating font, seed 1: $repeat
keys against one salt, seed 1: c7d8599b68f3d7db
keys against all salts, seed 1: 6e13a53202a8edd2
END
