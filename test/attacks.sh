#!/bin/sh
# However five million keys or rules were chosen, one core has to make or refuse them in seconds.
# The benchmark draws attacks on either layout or both, and fails if a call isn't done in time.
set -eu

work=$(mktemp -d)
trap 'rm -r "$work"' EXIT
stet build bench/hostile.stet -o "$work/hostile"
STET_CORES=1 "$work/hostile" drawn 9
