// Makes up a script with millions of kerning pairs, builds its table, and sets a word in it.

import kerning { Glyph, KerningTable, Rule }
import splitmix

fn main() { show_script(3000) }

fn show_script(glyph_count: Glyph) {
  var rules = List<Rule>()
  each_pair(glyph_count, (left, right) => {
    if made_up_adjustment(left, right) is some(adjustment) {
      rules.push(Rule { left: :glyph(left), right: :glyph(right), adjustment })
    }
  })

  Console.print(
    "The script has {Int(glyph_count).with_commas()} glyphs and {rules.size.with_commas()} kerning pairs."
  )

  start = Clock.monotonic()
  table = KerningTable.new([], [], rules)
  Console.print("Its table took {(Clock.monotonic() - start).ms()} ms to build.")

  size = F64(table.save().size) / F64(rules.size)
  Console.print("It saves to {size.to_fixed(2)} bytes a pair.")

  each_pair(glyph_count, (left, right) => {
    if table.adjustment(left, right) != made_up_adjustment(left, right) {
      panic("the table has a wrong answer")
    }
  })

  Console.print("Every pair of glyphs, kerned or not, gets the right answer.")
  print_word(table, [7, 31, 12, 12, 25, 3])
}

fn print_word(table: KerningTable, word: [Glyph]) {
  for i in 1..word.size {
    (left, right) = (word[i - 1], word[i])
    answer = if table.adjustment(left, right) is some(units) {
      "{units} units"
    } else {
      "not kerned"
    }

    Console.print("  glyph {left}, then {right}: {answer}")
  }
}

fn each_pair(glyph_count: Glyph, visit: fn(Glyph, Glyph)) {
  for left in 0..glyph_count {
    for right in 0..glyph_count { visit(u16(left), u16(right)) }
  }
}

// Five pairs in nine are kerned, by -120 to 39 units.
fn made_up_adjustment(left: Glyph, right: Glyph) -> i16? {
  noise = splitmix.mix(u64(left) * 100_003 + u64(right))
  if noise % 9 < 5 { i16((noise >> 32) % 160) - 120 } else { none }
}
