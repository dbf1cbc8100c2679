// The fonts that `KerningTable.new` refuses, and its messages.

import ../kerning { Class, FontError, Glyph, KerningTable }
import ./fonts { Font, font_f, hostile_rules, in_class, rule }

test "only the first thing that's wrong with a font is reported" {
  var font = font_f()
  font.rules += [rule(:class(1), :glyph(87), -60), rule(:glyph(193), :class(1), 5)]
  expect font.refusal() == :duplicate_rule(:glyph(193), :class(1))

  if each(false, true) {
    font.rules += [rule(:glyph(200), :glyph(2), 1), rule(:glyph(200), :glyph(2), 1)]
    expect font.refusal() == :duplicate_rule(:glyph(200), :glyph(2))
  }

  font.right += in_class(2, [86])
  expect font.refusal() == :duplicate_member(:right, 86)
  font.left += in_class(1, [196])
  expect font.refusal() == :duplicate_member(:left, 196)
}

expect "{FontError.duplicate_member(:left, 196)}"
  == "glyph 196 is listed more than once on the left, where it can have only one class"

expect "{FontError.duplicate_rule(:glyph(193), :class(1))}"
  == "there's more than one rule for left glyph 193 with right class 1"

test "a repeated member's message says that a glyph has one class, with merging or without" {
  two_classes = Font { left: in_class(1, [1]) + in_class(2, [1]) }
  on_the_left = "glyph 1 is listed more than once on the left, where it can have only one class"
  expect two_classes.table() fails FontError(e) and "{e}" == on_the_left
  expect two_classes.merged() fails FontError(e) and "{e}" == on_the_left

  twice = Font { right: in_class(0, [65_535, 65_535]) }
  expect twice.table() fails FontError(e)
    and "{e}"
      == "glyph 65535 is listed more than once on the right, where it can have only one class"
  expect twice.merged().members(:right) == in_class(0, [65_535])
}

test "any glyph in two classes, on either side, is named in the message" (
  glyph: Glyph,
  class: Class,
) {
  members = in_class(class, [glyph]) + in_class(class +% 1, [glyph])
  (font, side) = each((Font { left: members }, "left"), (Font { right: members }, "right"))
  merge_repeats = each(false, true)
  expect KerningTable.new(font.left, font.right, [], 0, merge_repeats) fails FontError(e)
    and "{e}"
      == "glyph {glyph} is listed more than once on the {side}, where it can have only one class"
}

test "a font that was chosen against the seed is refused, and another seed takes it" {
  set_time_limit(120s)

  font = Font { rules: hostile_rules() }
  expect font.refusal() == :stuck
  expect font.table() fails FontError(e)
    and "{e}" == "this font's rules can't be placed with this seed, so try another"
  expect font.table(1).rules().size == font.rules.size
}

test "one font can defeat several fixed seeds, but a random one takes it" {
  set_time_limit(120s)

  font = Font { rules: Set.of(hostile_rules(0) + hostile_rules(1)).keys() }
  expect font.table(0) fails :stuck
  expect font.table(1) fails :stuck

  seed = Random.bytes(8).load_le64(0)
  expect font.table(seed).rules().size == font.rules.size
  expect font.table(seed).save() == font.table(seed).save()
}

test "a repeated rule is reported even if an earlier kind was chosen against the seed" {
  set_time_limit(120s)

  font = Font { rules: hostile_rules() + List.filled(2, rule(:class(1), :class(2), 0)) }
  expect font.refusal() == :duplicate_rule(:class(1), :class(2))
}
