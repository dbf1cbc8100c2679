// Finds a number that's in a list more than once.

import sorted/numbers

pub spec fn is_duplicate(values: [u64], value: u64) -> Bool {
  values.count(each => each == value) >= 2
}

pub spec fn has_no_duplicate(values: [u64]) -> Bool {
  every value in values { not is_duplicate(values, value) }
}

pub spec fn is_smallest_duplicate(values: [u64], value: u64) -> Bool {
  is_duplicate(values, value) and every other in values {
    if other < value { not is_duplicate(values, other) }
  }
}

pub fn smallest_duplicate(values: [u64]) -> u64? {
  claim if result is some(value) { is_smallest_duplicate(values, value) }
  claim if result is none { has_no_duplicate(values) }

  var sorted = copy values
  numbers.sort_u64s(edit sorted)
  prove every value in values {
    if is_duplicate(values, value) { is_next_to_itself(sorted, value) }
  } by {
    sorting_joins_duplicates(sorted, value)
  }

  for i in 1..sorted.size {
    if sorted[i - 1] == sorted[i] { return sorted[i] }
  }

  none
}

spec fn is_next_to_itself(values: [u64], value: u64) -> Bool {
  any i in 1..values.size { values[i - 1] == value and values[i] == value }
}

proof fn sorting_joins_duplicates(sorted: [u64], value: u64) {
  require every i in 1..sorted.size { sorted[i - 1] <= sorted[i] }
  claim if is_duplicate(sorted, value) { is_next_to_itself(sorted, value) }

  if sorted.size > 0 { sorting_joins_duplicates(sorted[..sorted.size - 1], value) }
}

pub proof fn distinct_has_no_duplicate(values: [u64]) {
  require values.all_distinct(value => value)
  claim has_no_duplicate(values)
}

pub proof fn order_keeps_duplicates<T: Exact>(items: [T], given: [T], key_of: fn(T) -> u64) {
  require is_permutation(items, given)
  claim if has_no_duplicate(items.map(key_of)) { has_no_duplicate(given.map(key_of)) }
  claim every key: u64 {
    if is_smallest_duplicate(items.map(key_of), key) {
      is_smallest_duplicate(given.map(key_of), key)
    }
  }

  // Reordering the items only reorders their keys.
  same_duplicates(items.map(key_of), given.map(key_of))
}

pub proof fn same_duplicates(a: [u64], b: [u64]) {
  require is_permutation(a, b)
  claim every value: u64 { is_duplicate(a, value) == is_duplicate(b, value) }
  claim every value in b { a.has(value) }
  claim every value in a { b.has(value) }
  claim has_no_duplicate(a) == has_no_duplicate(b)
}
