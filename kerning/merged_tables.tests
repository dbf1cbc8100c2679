// The tables that `merge_repeats` makes.

import random
import ../kerning { Rule, load }
import ./fonts { Drawn, Font, drawn_end, font_f, hostile_rules, in_class, numbers, rule }
import ./slow { slow_adjustment, weeded }

test "a font that's listed twice merges to the same bytes" {
  font = font_f()
  twice = Font {
    left: font.left + font.left,
    right: font.right + font.right,
    rules: font.rules + font.rules,
  }

  seed = each(u64(0), 9)
  expect twice.merged(seed).save() == font.table(seed).save()
  expect twice.refusal() == :duplicate_member(:left, 65)
}

test "merging keeps the gentlest rule for each pair of ends, and every kind" {
  var font = font_f()
  font.rules += [
    rule(:class(1), :class(1), -50),
    rule(:class(1), :class(1), -120),
    rule(:class(1), :glyph(87), -90),
    rule(:glyph(193), :glyph(89), -30),
    rule(:glyph(1), :glyph(1), -3),
  ]

  kerning = font.merged()
  expect kerning.rules() == [
    rule(:glyph(1), :glyph(1), -3),
    rule(:glyph(193), :glyph(89), 0),
    rule(:glyph(193), :class(1), -40),
    rule(:class(1), :glyph(87), -60),
    rule(:class(1), :class(1), -50),
  ]

  expect kerning.adjustments([65, 86, 65, 87, 193, 89, 1, 1]) == [-50, 0, -60, 0, 0, 0, -3]
  expect kerning.adjustment(193, 89) == 0 and kerning.adjustment(86, 65) is none
  expect font.refusal() == :duplicate_rule(:glyph(1), :glyph(1))
}

test "merged adjustments can be at their limits" {
  merged = Font {
    left: in_class(0, [2]),
    right: in_class(0, [2]),
    rules: [
      rule(:glyph(65_535), :glyph(0), -32_768),
      rule(:glyph(65_535), :glyph(0), 32_767),
      rule(:class(0), :class(0), -32_768),
      rule(:class(0), :class(0), -32_768),
    ],
  }.merged()

  kerning = each(merged, load(merged.save()))
  expect kerning.adjustment(65_535, 0) == 32_767 and kerning.adjustment(2, 2) == -32_768
}

test "of two rules that are equally gentle, the positive one is kept in either order" {
  rules: List<Rule> = [rule(:glyph(1), :glyph(2), 30), rule(:glyph(1), :glyph(2), -30)]
  expect Font { rules: each(rules, rules.reversed()) }.merged().rules() == [rules[0]]
}

test "a class number means one class across the sources" {
  kerning = Font {
    left: in_class(1, [65]) + in_class(1, [84]),
    rules: [rule(:class(1), :glyph(86), -80), rule(:class(1), :glyph(111), -60)],
  }.merged()

  for left in [u16(65), 84] {
    expect kerning.adjustment(left, 86) == -80 and kerning.adjustment(left, 111) == -60
  }
}

test "merging refuses a glyph that's in two classes" {
  var font = font_f()
  font.left += in_class(1, [65])
  font.right += in_class(2, [86])
  expect font.merged() fails :duplicate_member(:right, 86)
  expect font.refusal() == :duplicate_member(:left, 65)

  font.left += in_class(2, [196])
  expect font.merged() fails :duplicate_member(:left, 196)
  expect font.refusal() == :duplicate_member(:left, 65)

  font.left += in_class(0, [193])
  expect font.merged() fails :duplicate_member(:left, 193)
}

expect Font {}.merged().save() == Font {}.table().save()

test "merging makes no difference to a font without repeats" (drawn: Drawn, seed: u64) {
  expect drawn.font().merged(seed).save() == drawn.font().table(seed).save()
}

test "overlapping sources merge as the slow model does, in any order" (
  drawn: Drawn,
  overlap: List<(u8, u8, u8)>,
  seed: u64,
  order: u64,
) {
  var font = drawn.font(), rng = random.new(order)
  font.left += font.left.filter(_ => rng.below(2) == 0)
  font.right += font.right.filter(_ => rng.below(2) == 0)
  for (left, right, adjustment) in overlap {
    font.rules.push(rule(drawn_end(left), drawn_end(right), i16(adjustment % 5) - 2))
  }

  saved = weeded(font).table(seed).save()
  rng.shuffle(edit font.left)
  rng.shuffle(edit font.right)
  rng.shuffle(edit font.rules)
  kerning = font.merged(seed)
  expect kerning.save() == saved

  // Just the pairs that matched some rule are still kerned.
  for left in numbers {
    for right in numbers {
      expect (kerning.adjustment(left, right) is none)
        == (slow_adjustment(font, left, right) is none)
    }
  }
}

test "a merged font that was chosen against the seed is refused, and another seed takes it" {
  set_time_limit(120s)

  rules = hostile_rules()
  expect Font { rules: rules + rules }.merged() fails :stuck
  expect Font { rules: rules + rules }.merged(1) == Font { rules }.table(1)
}
