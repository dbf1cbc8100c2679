// Times the merging of five million rules, for a font where each rule has one rival and for a font
// where all have the same ends. It checks what each table lists, and panics if that's wrong.

import codec
import kerning { KerningTable, Rule }
import random
import sha256

const rule_count = 5_000_000
const grid_size = 3000  // The rules are for the first pairs of these many glyphs.

fn main() {
  gentle = rules_of(-10)
  var rules = rules_of(-20) + gentle
  merge("pairs", rules, gentle)

  var rng = random.new(1)
  rng.shuffle(edit rules)
  merge("shuffled", rules, gentle)

  rules = List.filled_by(rule_count, i => Rule {
    left: :glyph(1),
    right: :glyph(2),
    adjustment: i16(i % 30_000 + 1),
  })

  merge("one-pair", rules, [Rule { left: :glyph(1), right: :glyph(2), adjustment: 1 }])
}

// They're in the order that a table lists them.
fn rules_of(adjustment: i16) -> List<Rule> {
  List.filled_by(rule_count / 2, i => Rule {
    left: :glyph(u16(i / grid_size)),
    right: :glyph(u16(i % grid_size)),
    adjustment,
  })
}

fn merge(name: Str, rules: [Rule], weeded: [Rule]) {
  start = Clock.monotonic()
  table = KerningTable.new([], [], rules, merge_repeats: true)
  Console.print("{name}: {(Clock.monotonic() - start).ms()} ms")

  if table.rules() != weeded { panic("the table lists other rules") }
  saved = table.save()
  if saved != KerningTable.new([], [], weeded).save() { panic("the weeded font gave other bytes") }
  Console.print("fingerprint: {codec.hex(sha256.sha256(saved))}")
}
