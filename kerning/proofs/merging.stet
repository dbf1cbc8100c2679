part of merging

// Once each member is only listed once, a glyph can only be repeated by being in another class.
proof fn repeats_are_conflicts(members: [Member], glyph: Glyph) {
  require members.all_distinct(member => member)
  claim is_repeated(members, glyph) == is_in_two_classes(members, glyph)

  if members.last() is some(last) {
    before = members[..members.size - 1]
    repeats_are_conflicts(before, glyph)
    prove members == before + [last]
    prove not before.has(last)
    count_range(before, member => member.glyph == glyph)
  }
}

proof fn distinct_ends_are_not_repeated(rules: [Rule], left: End, right: End) {
  require every j in 0..rules.size {
    every i in 0..j { not have_same_ends(rules[i], rules[j]) }
  }

  claim not are_repeated(rules, left, right)

  if rules.size > 0 {
    before = rules[..rules.size - 1]
    distinct_ends_are_not_repeated(before, left, right)
    count_range(before, rule => rule.left == left and rule.right == right)
  }
}
