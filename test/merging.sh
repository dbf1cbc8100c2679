#!/bin/sh
# Merges fonts of five million rules on real threads. The benchmark checks the lists and the saved
# bytes itself, and fails if one is wrong.
set -eu

work=$(mktemp -d)
trap 'rm -r "$work"' EXIT
stet build bench/merging.stet -o "$work/merging"

for threads in 1 8; do
  STET_CORES=$threads "$work/merging" > "$work/report"
  cat "$work/report"
  awk '$3 == "ms" && $2 <= 5000 { in_time++ } END { exit in_time != 3 }' "$work/report"
  grep '^fingerprint: ' "$work/report" > "$work/fingerprint-$threads"
done

cmp "$work/fingerprint-1" "$work/fingerprint-8"
