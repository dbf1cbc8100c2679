// A table's answers and lists. Its refusals, merging, saving and forgery are tested in kerning/.

import codec
import random
import sha256
import ./kerning/fonts { Drawn, Font, font_f, in_class, listed, numbers, rule }
import ./kerning/slow { expect_answers_of }

test "a pair gets the adjustment of the first kind of rule that matches" {
  kerning = font_f().each_table()
  expect kerning.adjustment(65, 86) == -80
  expect kerning.adjustment(65, 87) == -60
  expect kerning.adjustment(193, 86) == -40 and kerning.adjustment(193, 87) == -40
  expect kerning.adjustment(193, 89) == 0
  expect kerning.adjustment(1, 1) == 7
  expect kerning.adjustment(86, 65) is none
  expect kerning.adjustment(1, 86) is none and kerning.adjustment(65, 1) is none
  expect kerning.adjustments([65, 86, 193, 87, 1, 1]) == [-80, 0, -40, 0, 7]
}

test "a table lists its members by glyph, and its rules by kind and numbers" {
  kerning = font_f().each_table()
  expect kerning.members(:left) == in_class(1, [65, 193, 196])
  expect kerning.members(:right) == in_class(1, [86, 87, 89])
  expect kerning.rules() == font_f().rules.reversed()
}

test "numbers and adjustments can be at their limits, and a class can be empty" {
  kerning = Font {
    left: in_class(0, [65_535]),
    right: in_class(65_535, [0]),
    rules: [
      rule(:class(0), :class(65_535), -32_768),
      rule(:glyph(65_535), :glyph(65_535), 32_767),
      rule(:class(9), :glyph(0), 5),
    ],
  }.each_table()

  expect kerning.adjustment(65_535, 0) == -32_768
  expect kerning.adjustment(65_535, 65_535) == 32_767
  expect kerning.adjustment(0, 0) is none and kerning.adjustment(9, 0) is none
  expect kerning.adjustment(0, 65_535) is none
}

test "a font with 40,000 rules of each kind keeps its answers and bytes, under the largest seed" {
  set_time_limit(120s)

  var font = Font { left: in_class(7, [1000]), right: in_class(7, [1000]) }
  for left in u16(0)..200 {
    for right in u16(0)..200 {
      font.rules += [
        rule(:glyph(left), :glyph(right), 1),
        rule(:glyph(left), :class(right), 2),
        rule(:class(left), :glyph(right), 3),
        rule(:class(left), :class(right), 4),
      ]
    }
  }

  table = font.table(u64.max_value())
  expect table.adjustments([5, 5, 1000, 1000, 5, 200]) == [1, 2, 4, 3, 0]
  expect table.adjustment(5, 200) is none

  saved = table.save()
  expect saved.size == 858_304 and codec.hex(sha256.sha256(saved)).starts_with("2275842887ae1ae8")
}

test "a font with no rules kerns nothing" {
  kerning = each(Font {}, Font { ..font_f(), rules: [] }).each_table()
  expect kerning.adjustment(65, 86) is none and kerning.adjustment(0, 0) is none
  expect kerning.adjustments([1, 2, 3]) == [0, 0]
  expect kerning.adjustments([1]) == [] and kerning.adjustments([]) == []
  expect kerning.rules() == []
}

test "the table agrees with the slow model" (drawn: Drawn, seed: u64) {
  var font = drawn.font()
  if each(false, true) { font.left = [] }
  if each(false, true) { font.right = [] }
  expect_answers_of(font, font.each_table(seed), numbers)
}

test "the order of the lists makes no difference to the bytes" (
  drawn: Drawn,
  seed: u64,
  order: u64,
) {
  var font = each(drawn.font(), font_f()), rng = random.new(order)
  saved = font.table(seed).save()
  expect listed(load(saved)).table(seed).save() == saved

  rng.shuffle(edit font.left)
  rng.shuffle(edit font.right)
  rng.shuffle(edit font.rules)
  expect font.table(seed).save() == saved
}
