// With so few ends, generated rules often repeat, or differ only in their kind.
const ends: List<End> = [
  :glyph(0),
  :glyph(1),
  :glyph(256),
  :glyph(0xffff),
  :class(0),
  :class(1),
  :class(256),
  :class(0xffff),
]

// Rules are ordered by kind, then by left number, then by right number.
fn order_of(rule: Rule) -> (Bool, Bool, u16, u16) {
  (rule.left is :class(_), rule.right is :class(_), rule.left.number(), rule.right.number())
}

test "the rules agree with a plain list" (drawn: List<(u8, u8, i16)>, seed: u64) {
  var given = drawn.map(((left, right, adjustment)) => Rule {
    left: ends[left % 8],
    right: ends[right % 8],
    adjustment,
  })

  sorted = given.sorted_by(order_of)
  if sorted.first_where(rule => sorted.count(other => order_of(other) == order_of(rule)) > 1)
      is some(first) {
    expect Rules.new(given, seed) fails RepeatedEnds { left, right }
      and left == first.left
      and right == first.right

    // The rest of the test has one rule for each pair of ends.
    given = Map.of(given, rule => (order_of(rule), rule)).values()
  }

  rules = Rules.new(given, seed) else panic("they're stuck")
  expect rules.list() == given.sorted_by(order_of)
  for left in ends {
    for right in ends {
      expect rules.adjustment(left, right)
        == given.first_where(rule => rule.left == left and rule.right == right)?.adjustment
    }
  }
}
