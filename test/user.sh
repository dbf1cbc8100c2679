#!/bin/sh
# Adds the package to a new program, with an item type and a key function that its proofs never saw.
# That program mustn't have to prove the package's insides again, as it would if a generic helper
# with a `proved require` were `pub` and not `internal`.
set -eu

package=$(pwd)
work=$(mktemp -d)
trap 'rm -rf "$work"' EXIT
stet new "$work/user" tool empty
cd "$work/user"
rm -f src/*.tests

cat > src/main.stet <<'END'
import fonts/perfecthash

data Kern { pair: Int, adjustment: F64 }

fn main() {
  var kerns = List.filled_by(50_000, i => Kern { pair: 3 * i, adjustment: F64(i) / 2.0 })
  function = perfecthash.arrange(edit kerns, kern => u64(kern.pair))
  Console.print("{kerns[function.slot(21)].adjustment}")
}
END

stet add "$package" fonts/perfecthash > ../added 2>&1
if grep terminate ../added; then exit 1; fi
stet prove --time-limit 60
test "$(stet run src/main.stet)" = 3.5
