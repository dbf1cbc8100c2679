// The slow models of a table and of merging, which only search a font's lists.

import ../kerning { End, Glyph, KerningTable, Member, Rule }
import ./fonts { Font }

pub fn slow_adjustment(font: Font, left: Glyph, right: Glyph) -> i16? {
  for left_end in ends_of(left, font.left) {
    for right_end in ends_of(right, font.right) {
      for found in font.rules {
        if found.left == left_end and found.right == right_end { return found.adjustment }
      }
    }
  }

  none
}

fn ends_of(glyph: Glyph, members: [Member]) -> List<End> {
  [End.glyph(glyph)]
    + members.filter(member => member.glyph == glyph).map(member => End.class(member.class))
}

pub fn expect_answers_of(font: Font, kerning: KerningTable, glyphs: [Glyph]) {
  for left in glyphs {
    for right in glyphs {
      expect kerning.adjustment(left, right) == slow_adjustment(font, left, right)
    }
  }

  line = glyphs.flat_map(left => glyphs.flat_map(right => [left, right]))
  expect kerning.adjustments(line)
    == List.filled_by(line.size - 1, i => slow_adjustment(font, line[i], line[i + 1]) else 0)
}

pub fn weeded(font: Font) -> Font {
  var rules = List<Rule>()
  for given in font.rules {
    rivals = font.rules.filter(other => other.left == given.left and other.right == given.right)
    gentlest = rivals.min_by(rival => (Int(rival.adjustment).abs(), rival.adjustment < 0))
    if gentlest == given { rules.push_unique(given) }
  }

  Font { left: Set.of(font.left).keys(), right: Set.of(font.right).keys(), rules }
}
