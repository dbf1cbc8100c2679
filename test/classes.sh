#!/bin/sh
# Makes a table of 90,000 rules between classes on real threads, and then one with five million
# rules between glyphs too. The benchmark checks the answers, the lists and a shuffled copy itself,
# and fails if one is wrong.
set -eu

work=$(mktemp -d)
trap 'rm -r "$work"' EXIT
stet build bench/classes.stet -o "$work/classes"

at_most() {
  awk -v name="$1:" -v limit="$2" '$1 == name && $2 <= limit { ok = 1 } END { exit !ok }' "$work/report"
}

"$work/classes" 0 > "$work/report"
cat "$work/report"
grep -q '^glyph 65535, then 301: 134$' "$work/report"
at_most make 500
at_most size 1769600

for threads in 1 8; do
  STET_CORES=$threads "$work/classes" 5000000 > "$work/report"
  cat "$work/report"
  at_most make 5000
  at_most size 41769600
  grep '^fingerprint: ' "$work/report" > "$work/fingerprint-$threads"
done

cmp "$work/fingerprint-1" "$work/fingerprint-8"
