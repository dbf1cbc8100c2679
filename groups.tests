test "each group has its own items, in their first order" (items: List<u8>) {
  groups = group(items, 5, item => item % 5)
  expect groups.items == items.sorted_by(item => item % 5)
  for g in 0..5 {
    expected = items.filter(item => item % 5 == g)
    expect groups.at(g) == expected
    expect groups.size_at(g) == expected.size
  }
}

test "no items need no groups" { expect group(List<Int>(), 0, item => item).items.is_empty() }

test "the largest groups come first, and ties go by number" {
  items = [3, 1, 3, 0, 4, 3, 4]
  expect group(items, 5, item => item).largest_first() == [3, 4, 0, 1, 2]
}
