// Times a typesetter's work on a family of fonts. For each font it builds a kerning table, saves
// and loads it, and looks up a text's neighboring pairs, half singly and half by the
// line.
//
// Each font is timed twice: with the package's table, and with a table that a caller makes by hand
// from `build`, `slot` and `slots`, of which only the function is saved. To time just one of them,
// pass `table` or `by-hand`.

import kerning { Glyph, KerningTable, Rule }
import perfecthash { PerfectHash }
import splitmix
import ../kerning/pairs { Kern, Pair }

const font_count = 20
const glyph_count = 3000
const common_glyph_count = 300
const pair_count = 10_000_000  // in the text
const line_size = 80

const steps: [Str] = ["build the table", "save and load", "look up singly", "look up by the line"]

type Stopwatch { times: [Duration; 4] = [0s; 4], last: MonotonicTime }

fn Stopwatch.end_step(edit self, step: Int) {
  now = Clock.monotonic()
  @times[step] += now - @last
  @last = now
}

fn main() -> u8 {
  tables: List<Str> = match Env.args() {
    [] => ["table", "by-hand"]
    ["table"] => ["table"]
    ["by-hand"] => ["by-hand"]
    else => {
      Log.line("usage: typesetter [table | by-hand]")
      return 2
    }
  }

  text = List.filled_by(pair_count + 1, i => made_up_glyph(i))
  for name in tables {
    var watch = Stopwatch { last: Clock.monotonic() }
    for font in 0..font_count {
      total = if name == "table" {
        set_with_table(made_up_kerns(font).map(rule_of), text, edit watch)
      } else {
        set_by_hand(made_up_kerns(font), text, edit watch)
      }

      if total != expected_total(font, text) { panic("the table has a wrong answer") }
    }

    Console.print("{name}: {watch.times.sum(time => time.micros()) / 1000} ms")
    for i, step in steps { Console.print("  {step}: {watch.times[i].ms()} ms") }
  }

  0
}

// Returns the sum of the text's adjustments.
fn set_with_table(rules: [Rule], text: [Glyph], edit watch: Stopwatch) -> Int {
  watch.last = Clock.monotonic()
  built = KerningTable.new([], [], rules) catch _ { panic("the table wasn't built") }
  watch.end_step(0)

  table = kerning.load(built.save()) catch _ { panic("the table wasn't loaded") }
  watch.end_step(1)

  var total = 0
  for i in 0..pair_count / 2 { total += table.adjustment(text[i], text[i + 1]) else 0 }

  watch.end_step(2)

  for start in pair_count / 2..pair_count by line_size {
    for adjustment in table.adjustments(line_at(text, start)) { total += adjustment }
  }

  watch.end_step(3)
  total
}

fn set_by_hand(kerns: [Kern], text: [Glyph], edit watch: Stopwatch) -> Int {
  watch.last = Clock.monotonic()
  keys = kerns.map(kern => key_of(kern.pair.left(), kern.pair.right()))
  built = perfecthash.build(keys) catch _ { panic("the function wasn't built") }
  var in_slots = copy kerns
  for i, slot in built.slots(keys) { in_slots[slot] = kerns[i] }
  watch.end_step(0)

  function = reloaded(built)
  watch.end_step(1)

  var total = 0
  for i in 0..pair_count / 2 {
    kern = in_slots[function.slot(key_of(text[i], text[i + 1]))]
    if kern.pair == Pair(text[i], text[i + 1]) { total += kern.adjustment }
  }

  watch.end_step(2)

  for start in pair_count / 2..pair_count by line_size {
    line = line_at(text, start)
    line_keys = List.filled_by(line.size - 1, i => key_of(line[i], line[i + 1]))
    for i, slot in function.slots(line_keys) {
      kern = in_slots[slot]
      if kern.pair == Pair(line[i], line[i + 1]) { total += kern.adjustment }
    }
  }

  watch.end_step(3)
  total
}

fn rule_of(kern: Kern) -> Rule {
  Rule {
    left: :glyph(kern.pair.left()),
    right: :glyph(kern.pair.right()),
    adjustment: kern.adjustment,
  }
}

fn key_of(left: Glyph, right: Glyph) -> u64 { (u64(left) << 16) | u64(right) }

// A line ends with the next one's first glyph, so that no pair is left out.
fn line_at(text: [Glyph], start: Int) -> [Glyph] { text[start..].first_items(line_size + 1) }

fn reloaded(function: PerfectHash) -> PerfectHash {
  perfecthash.load(function.save()) catch _ { panic("the function wasn't loaded") }
}

// Nine glyphs in ten are common ones, which are spread through the font.
fn made_up_glyph(position: Int) -> Glyph {
  noise = splitmix.mix(u64(position) + 1)
  if noise % 10 == 0 { return u16((noise >> 32) % glyph_count) }
  u16((noise >> 32) % common_glyph_count * (glyph_count / common_glyph_count))
}

fn made_up_kerns(font: Int) -> List<Kern> {
  var kerns = List<Kern>()
  for left in 0..glyph_count {
    for right in 0..glyph_count {
      pair = Pair(u16(left), u16(right))
      if made_up_adjustment(font, pair) is some(adjustment) {
        kerns.push(Kern { pair, adjustment })
      }
    }
  }

  kerns
}

fn expected_total(font: Int, text: [Glyph]) -> Int {
  var total = 0
  for i in 0..pair_count {
    total += made_up_adjustment(font, Pair(text[i], text[i + 1])) else 0
  }

  total
}

// Five pairs in nine are kerned, and each font has its own.
fn made_up_adjustment(font: Int, pair: Pair) -> i16? {
  noise = splitmix.mix((u64(font) << 32) | key_of(pair.left(), pair.right()))
  if noise % 9 < 5 { i16((noise >> 32) % 160) - 120 } else { none }
}
