// Times the table of a font with classes. Every glyph is in one of 300 classes on each side, and
// every pair of classes has a rule. The argument is the number of rules between glyphs to add.
//
// It checks its answers, the round trip and a shuffled copy of the font, and panics if one is
// wrong.

import codec
import kerning { Glyph, KerningTable, Member, Rule }
import random
import sha256
import splitmix

const glyph_count = 1 << 16
const class_count = 300
const pair_count = 2_000_000  // in the text
const line_size = 80

// The rules between glyphs are for the first pairs of these many glyphs.
const grid_size = 3000

fn main() -> u8 {
  [argument] = Env.args() else return usage()
  exception_count = argument.to_int() else return usage()
  if not 0 <= exception_count <= grid_size * grid_size { return usage() }

  var left = List.filled_by(glyph_count, i => Member { glyph: u16(i), class: u16(i % class_count) })
  var right = copy left, rules = made_up_rules(exception_count)

  var start = Clock.monotonic()
  saved = report("make", start, KerningTable.new(left, right, rules)).save()
  Console.print("size: {saved.size} bytes")
  Console.print("fingerprint: {codec.hex(sha256.sha256(saved))}")

  start = Clock.monotonic()
  table = report("load", start, kerning.load(saved))
  Console.print("glyph 65535, then 301: {table.adjustment(65_535, 301) else 0}")
  check_text(table, exception_count)

  start = Clock.monotonic()
  if report("list", start, table.rules()) != rules { panic("the table lists other rules") }
  if table.members(:left) != left or table.members(:right) != right {
    panic("the table lists other members")
  }

  var rng = random.new(1)
  rng.shuffle(edit left)
  rng.shuffle(edit right)
  rng.shuffle(edit rules)
  if KerningTable.new(left, right, rules).save() != saved {
    panic("another order gave other bytes")
  }

  0
}

fn usage() -> u8 {
  Log.line("usage: classes RULES_BETWEEN_GLYPHS")
  2
}

// Prints how long a step took, and passes its result on.
fn report<T: Owned>(step: Str, start: MonotonicTime, take made: T) -> T {
  Console.print("{step}: {(Clock.monotonic() - start).ms()} ms")
  made
}

// They're in the order that a table lists them.
fn made_up_rules(exception_count: Int) -> List<Rule> {
  exceptions = List.filled_by(exception_count, i => Rule {
    left: :glyph(u16(i / grid_size)),
    right: :glyph(u16(i % grid_size)),
    adjustment: i16.wrap(i),
  })

  exceptions + List.filled_by(class_count * class_count, i => Rule {
    left: :class(u16(i / class_count)),
    right: :class(u16(i % class_count)),
    adjustment: i16(i / class_count - i % class_count),
  })
}

fn expected_adjustment(left: Glyph, right: Glyph, exception_count: Int) -> i16 {
  position = Int(left) * grid_size + right
  if right < grid_size and position < exception_count { return i16.wrap(position) }
  i16(left % class_count) - i16(right % class_count)
}

fn check_text(table: KerningTable, exception_count: Int) {
  // Nine glyphs in ten are among those that may have rules of their own.
  text = List.filled_by(pair_count + 1, i => {
    noise = splitmix.mix(u64(i) + 1)
    u16((noise >> 32) % if noise % 10 == 0 { glyph_count } else { grid_size })
  })

  expected =
    List.filled_by(pair_count, i => expected_adjustment(text[i], text[i + 1], exception_count))

  var start = Clock.monotonic()
  singly = List.filled_by(
    pair_count,
    i => table.adjustment(text[i], text[i + 1]) else panic("a pair isn't kerned"),
  )
  if report("look up singly", start, singly) != expected { panic("a pair has a wrong answer") }

  start = Clock.monotonic()
  var by_line = List<i16>()
  for at in 0..pair_count by line_size {
    by_line.append(table.adjustments(text[at..].first_items(line_size + 1)))
  }

  if report("look up by the line", start, by_line) != expected {
    panic("a line has a wrong answer")
  }
}
