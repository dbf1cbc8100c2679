#!/bin/sh
# One program saves a font's table, and another, which is forbidden to panic, loads it from the
# bytes alone. Both have only added the package.
set -eu

package=$(pwd)
work=$(mktemp -d)
trap 'rm -rf "$work"' EXIT

start_program() {
  stet new "$work/$1" tool empty
  cd "$work/$1"
  rm -f src/*.tests
  cat > src/main.stet
  stet add "$package" fonts/perfecthash
  stet needs src/main.stet --fix
  stet prove --time-limit 120
}

start_program foundry <<'END'
import fonts/perfecthash/kerning { KerningTable, Member, Rule }
import io

fn main() {
  left = [u16(65), 193, 196].map(glyph => Member { glyph, class: 1 })
  right = [u16(86), 87, 89].map(glyph => Member { glyph, class: 1 })
  table = KerningTable.new(left, right, [
    Rule { left: :class(1), right: :class(1), adjustment: -80 },
    Rule { left: :class(1), right: :glyph(87), adjustment: -60 },
    Rule { left: :glyph(193), right: :class(1), adjustment: -40 },
    Rule { left: :glyph(193), right: :glyph(89), adjustment: 0 },
    Rule { left: :glyph(1), right: :glyph(1), adjustment: 7 },
  ])

  io.save("font.kern", table.save())
}
END
stet run src/main.stet

start_program typesetter <<'END'
import fonts/perfecthash/kerning { Glyph }
import io

must not panic

const pairs: [(Glyph, Glyph)] =
  [(65, 86), (65, 87), (193, 86), (193, 87), (193, 89), (1, 1), (86, 65), (1, 86), (65, 1)]

fn main() {
  table = kerning.load(io.read("font.kern"))
  for (left, right) in pairs {
    if table.adjustment(left, right) is some(units) { Console.print("{left} {right}: {units}") }
  }

  Console.print("{table.adjustments([65, 86, 193, 87, 1, 1])}")
  for rule in table.rules() { Console.print("{rule.left}, {rule.right}: {rule.adjustment}") }
  for member in table.members(:right) { Console.print("{member.glyph} is in {member.class}") }
}
END
cp ../foundry/font.kern .
stet run src/main.stet > ../printed

diff - ../printed <<'END'
65 86: -80
65 87: -60
193 86: -40
193 87: -40
193 89: 0
1 1: 7
[-80, 0, -40, 0, 7]
glyph 1, glyph 1: 7
glyph 193, glyph 89: 0
glyph 193, class 1: -40
class 1, glyph 87: -60
class 1, class 1: -80
86 is in 1
87 is in 1
89 is in 1
END
