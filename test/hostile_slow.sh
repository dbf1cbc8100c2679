#!/bin/sh
# Gives five million keys that slow down every part of a layout, so that the search runs out of work.
# Going on to another salt or layout would give other bytes than before, so they have to be refused.
set -eu

. test/hostile.inc

stuck="these keys can't be placed with this seed, so try another"
cat > "$work/expected" <<END
slow partitions: $stuck
slow partitions with a duplicate: the key 36754958 is given more than once
slow blocks: $stuck
slow blocks with a duplicate: the key 18446743682666201088 is given more than once
END

for count in 1 8; do
  outcomes $count slow > "$work/found"
  diff "$work/expected" "$work/found"
done
