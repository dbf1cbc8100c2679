part of merging

// Once each member is only listed once, a glyph can only be repeated by being in another class.
proof fn repeats_are_conflicts(members: [Member], glyph: Glyph) {
  require members.all_distinct(member => member)
  claim is_repeated(members, glyph) == is_in_two_classes(members, glyph)

  if members.last() is some(last) {
    before = members[..members.size - 1]
    repeats_are_conflicts(before, glyph)
    prove not before.has(last)  // So an earlier member with its glyph has another class.
  }
}

proof fn distinct_ends_are_not_repeated(rules: [Rule], left: End, right: End) {
  require every j in 0..rules.size {
    every i in 0..j { not have_same_ends(rules[i], rules[j]) }
  }

  claim not are_repeated(rules, left, right)

  if rules.size > 0 {
    before = rules[..rules.size - 1]
    distinct_ends_are_not_repeated(before, left, right)
  }
}

// A font can only be weeded one way, apart from the order.
pub proof fn weeding_ignores_order(a: Lists, b: Lists, given: Lists) {
  require a.is_weeded_from(given), b.is_weeded_from(given)
  claim a.is_reordering_of(b)
}

// A font without repeats is already weeded.
pub proof fn nothing_to_weed(lists: Lists) {
  require has_no_repeat(lists.left), has_no_repeat(lists.right), has_no_repeated_ends(lists.rules)
  claim lists.is_weeded_from(lists)

  unrepeated_members_are_distinct(lists.left)
  unrepeated_members_are_distinct(lists.right)  // The same goes for this side.

  // Each rule is alone with its ends, so it's the gentlest.
  rules = lists.rules
  prove every j in 0..rules.size {
    every i in 0..j { not have_same_ends(rules[i], rules[j]) }
  }
}

proof fn unrepeated_members_are_distinct(members: [Member]) {
  require has_no_repeat(members)
  claim members.all_distinct(member => member)

  prove every j in 0..members.size {
    every i in 0..j { members[i] != members[j] }
  } by {
    glyph = members[j].glyph
    counts_both(members, i, j, member => member.glyph == glyph)
  }
}

proof fn counts_both<T: Exact>(items: [T], i: Int, j: Int, is_counted: fn(T) -> Bool) {
  require 0 <= i < j < items.size
  claim if is_counted(items[i]) and is_counted(items[j]) { items.count(is_counted) >= 2 }
}
