#!/bin/sh
# Builds five million keys on real threads, which the other tests don't get. The benchmark checks
# every slot, the round trip and the duplicates itself, and fails if one is wrong.
set -eu

work=$(mktemp -d)
trap 'rm -r "$work"' EXIT
stet build bench/main.stet -o "$work/bench"

for threads in 1 2 3 8; do
  STET_CORES=$threads "$work/bench" 5000000 > "$work/report"
  cat "$work/report"
  grep -q '^size: 2\.[0-9]* bits a key$' "$work/report"
  awk '$1 == "build:" && $2 < 10 { is_quick = 1 } END { exit !is_quick }' "$work/report"
  grep '^fingerprint: ' "$work/report" > "$work/fingerprint-$threads"
  cmp "$work/fingerprint-1" "$work/fingerprint-$threads"
done
