// With so few numbers, generated members and rules often repeat, or differ only in their kind.
const numbers: [u16] = [0, 1, 0xffff]
const adjustments: [i16] = [0, 1, -1, 2, -2, 32_767, -32_767, -32_768]

fn drawn_end(drawn: u8) -> End {
  if drawn % 6 < 3 { :glyph(numbers[drawn % 3]) } else { :class(numbers[drawn % 3]) }
}

test "one of each member is kept" (drawn: List<(u8, u8)>) {
  members =
    drawn.map(((glyph, class)) => Member { glyph: numbers[glyph % 3], class: numbers[class % 3] })

  kept = merge_members(members)
  expect Set.of(kept) == Set.of(members) and kept.size == Set.of(members).size
}

test "a rule is kept, once, unless a gentler one has the same ends" (drawn: List<(u8, u8, u8)>) {
  rules = drawn.map(((left, right, adjustment)) => Rule {
    left: drawn_end(left),
    right: drawn_end(right),
    adjustment: adjustments[adjustment % 8],
  })

  // The list of adjustments has the gentlest first.
  gentlest = rules.filter(
    rule => adjustments.first_where(adjustment => rules.has(Rule { ..rule, adjustment }))
      == rule.adjustment
  )

  kept = merge_rules(rules)
  expect Set.of(kept) == Set.of(gentlest) and kept.size == Set.of(gentlest).size
}

test "the harshest rule stays apart from the gentlest one of the next ends" {
  rules: List<Rule> = [
    Rule { left: :glyph(0), right: :glyph(1), adjustment: 0 },
    Rule { left: :glyph(0), right: :glyph(0), adjustment: -32_768 },
    Rule { left: :glyph(0), right: :glyph(1), adjustment: 5 },
  ]

  expect merge_rules(rules) == [rules[1], rules[0]]
}
