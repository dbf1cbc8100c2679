#!/bin/sh
# Builds and arranges five million keys on real threads, which the other tests don't get. The
# benchmark checks every slot, the round trip, another order of the keys and the duplicates itself,
# and fails if one is wrong.
set -eu

work=$(mktemp -d)
trap 'rm -r "$work"' EXIT
stet build bench/main.stet -o "$work/bench"

for threads in 1 2 3 8; do
  STET_CORES=$threads "$work/bench" 5000000 > "$work/report"
  cat "$work/report"
  test "$(grep -c '^size: 2\.[0-9]* bits a key$' "$work/report")" = 2
  awk '$1 ~ /^(build|arrange):$/ && $2 < 10 { quick += 1 } END { exit quick != 2 }' "$work/report"
  grep '^fingerprint: ' "$work/report" > "$work/fingerprint-$threads"
  cmp "$work/fingerprint-1" "$work/fingerprint-$threads"
done

# These are the very bytes that the first version saved for these keys.
grep -q '^fingerprint: 0805cce6e609a634$' "$work/report"

# And these are the bytes that the first version of `arrange` saved.
grep -q '^fingerprint: e094cc4769b58ac4$' "$work/report"
