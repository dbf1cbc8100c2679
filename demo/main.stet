// Makes up a script with millions of kerning pairs, builds its table, and sets a word in it.

import splitmix
import ../kerning/pairs { Kern, Pair, PairTable }

type Glyph = u16

fn main() { show_script(3000) }

fn show_script(glyph_count: Glyph) {
  var kerns = List<Kern>()
  each_pair(glyph_count, pair => {
    if made_up_adjustment(pair) is some(adjustment) { kerns.push(Kern { pair, adjustment }) }
  })

  Console.print(
    "The script has {Int(glyph_count).with_commas()} glyphs and {kerns.size.with_commas()} kerning pairs."
  )

  start = Clock.monotonic()
  kerning = PairTable.new(kerns)
  Console.print("Its table took {(Clock.monotonic() - start).ms()} ms to build.")

  bits = F64(kerning.function.save().size * 8) / F64(kerning.kerns.size)
  Console.print("The hash function takes {bits.to_fixed(2)} bits a pair.")

  each_pair(glyph_count, pair => {
    if kerning.adjustment(pair) != made_up_adjustment(pair) {
      panic("the table has a wrong answer")
    }
  })

  Console.print("Every pair of glyphs, kerned or not, gets the right answer.")
  print_word(kerning, [7, 31, 12, 12, 25, 3])
}

fn print_word(kerning: PairTable, word: [Glyph]) {
  for i in 1..word.size {
    pair = Pair(word[i - 1], word[i])
    answer = if kerning.adjustment(pair) is some(units) { "{units} units" } else { "not kerned" }
    Console.print("  glyph {pair.left()}, then {pair.right()}: {answer}")
  }
}

fn each_pair(glyph_count: Glyph, visit: fn(Pair)) {
  for left in 0..glyph_count {
    for right in 0..glyph_count { visit(Pair(u16(left), u16(right))) }
  }
}

// Five pairs in nine are kerned, by -120 to 39 units.
fn made_up_adjustment(pair: Pair) -> i16? {
  noise = splitmix.mix(u64(pair.left()) * 100_003 + u64(pair.right()))
  if noise % 9 < 5 { i16((noise >> 32) % 160) - 120 } else { none }
}
