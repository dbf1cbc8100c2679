part of groups

// Where each group starts, once the items are sorted.
pub spec fn bounds_of<T: Exact>(items: [T], group_of: fn(T) -> Int, group_count: Int) -> [Int] {
  opaque

  claim result.size == max(group_count + 1, 0)

  range_list(0, group_count + 1).map(g => count_before(items, group_of, g))
}

pub spec fn count_before<T: Exact>(items: [T], group_of: fn(T) -> Int, g: Int) -> Int {
  items.count(item => group_of(item) < g)
}

// Each item has a group, and each group has just the room for its members.
pub spec fn fits_groups<T: Exact>(bounds: [Int], items: [T], group_of: fn(T) -> Int) -> Bool {
  are_bounds(bounds, items.size)
    and (every item in items { 0 <= group_of(item) < bounds.size - 1 })
    and every g in 0..bounds.size - 1 {
      bounds[g + 1] == bounds[g] + members(items, group_of, g).size
    }
}

proof fn next_bound<T: Exact>(items: [T], group_of: fn(T) -> Int, g: Int) {
  claim count_before(items, group_of, g + 1)
    == count_before(items, group_of, g) + members(items, group_of, g).size
}

proof fn later_bound<T: Exact>(items: [T], group_of: fn(T) -> Int, g: Int, h: Int) {
  require g <= h
  claim count_before(items, group_of, g) <= count_before(items, group_of, h)
}

pub proof fn bounds_fit<T: Exact>(items: [T], group_of: fn(T) -> Int, group_count: Int) {
  require group_count >= 0, every item in items { 0 <= group_of(item) < group_count }
  claim fits_groups(bounds_of(items, group_of, group_count), items, group_of)
  claim members(items, group_of, group_count).size == 0

  bounds = bounds_of(items, group_of, group_count)
  prove bounds[0] == 0
  prove count_before(items, group_of, group_count) == items.size
  prove every g in 0..group_count {
    bounds[g + 1] == bounds[g] + members(items, group_of, g).size
  } by {
    next_bound(items, group_of, g)
  }

  prove every j in 0..bounds.size {
    every i in 0..j { bounds[i] <= bounds[j] }
  } by {
    later_bound(items, group_of, i, j)
  }
}

pub proof fn members_join<T: Exact>(front: [T], back: [T], group_of: fn(T) -> Int, g: Int) {
  claim identical(
    members(front + back, group_of, g),
    members(front, group_of, g) + members(back, group_of, g),
  )

  filter_join(front, back, item => group_of(item) == g)
}

pub proof fn members_of_one<T: Exact>(item: T, group_of: fn(T) -> Int, g: Int) {
  claim identical(members([item], group_of, g), if group_of(item) == g { [item] } else { [] })
}

// How many of the first `end` items are in group g.
spec fn rank<T: Exact>(items: [T], group_of: fn(T) -> Int, g: Int, end: Int) -> Int {
  decreases end
  claim 0 <= result <= max(end, 0)

  if end <= 0 or end > items.size { return 0 }
  rank(items, group_of, g, end - 1) + Int(group_of(items[end - 1]) == g)
}

// An item's place in its group is its rank.
proof fn places_are_ranks<T: Exact>(items: [T], group_of: fn(T) -> Int, g: Int, end: Int) {
  require 0 <= end <= items.size
  decreases end
  claim members(items[..end], group_of, g).size == rank(items, group_of, g, end)
  claim every i in 0..end {
    if group_of(items[i]) == g {
      rank(items, group_of, g, i) < rank(items, group_of, g, end)
        and identical(members(items[..end], group_of, g)[rank(items, group_of, g, i)], items[i])
    }
  }

  if end > 0 {
    places_are_ranks(items, group_of, g, end - 1)
    prove identical(items[..end], items[..end - 1] + [items[end - 1]])
    members_join(items[..end - 1], [items[end - 1]], group_of, g)
  }
}

proof fn place_in_group<T: Exact>(items: [T], group_of: fn(T) -> Int, g: Int, i: Int) {
  require 0 <= i < items.size, group_of(items[i]) == g
  claim rank(items, group_of, g, i) < members(items, group_of, g).size
    and identical(members(items, group_of, g)[rank(items, group_of, g, i)], items[i])

  places_are_ranks(items, group_of, g, items.size)
}

proof fn size_of_group<T: Exact>(items: [T], group_of: fn(T) -> Int, g: Int) {
  claim rank(items, group_of, g, items.size) == members(items, group_of, g).size

  places_are_ranks(items, group_of, g, items.size)
}

// The given items from number `from` on are in their places.
spec fn is_filled_from<T: Exact>(
  from: Int,
  given: [T],
  group_of: fn(T) -> Int,
  bounds: [Int],
  starts: [Int],
  items: [T],
) -> Bool {
  opaque

  0 <= from <= given.size
    and starts.size == bounds.size
    and items.size == given.size
    and fits_groups(bounds, given, group_of)
    and starts[bounds.size - 1] == given.size
    and (every g in 0..bounds.size - 1 { starts[g] == bounds[g] + rank(given, group_of, g, from) })
    and every g in 0..bounds.size - 1 {
      every at in starts[g]..bounds[g + 1] {
        identical(items[at], members(given, group_of, g)[at - bounds[g]])
      }
    }
}

proof fn filling_starts<T: Exact>(
  given: [T],
  group_of: fn(T) -> Int,
  bounds: [Int],
  starts: [Int],
  items: [T],
) {
  require fits_groups(bounds, given, group_of), starts.size == bounds.size, items.size == given.size
  require starts[bounds.size - 1] == given.size
  require every g in 0..bounds.size - 1 {
    starts[g] == bounds[g] + members(given, group_of, g).size
  }

  claim is_filled_from(given.size, given, group_of, bounds, starts, items)

  prove every g in 0..bounds.size - 1 {
    starts[g] == bounds[g] + rank(given, group_of, g, given.size)
  } by {
    size_of_group(given, group_of, g)
  }
}

proof fn filling_ends<T: Exact>(
  given: [T],
  group_of: fn(T) -> Int,
  bounds: [Int],
  starts: [Int],
  items: [T],
) {
  require is_filled_from(0, given, group_of, bounds, starts, items)
  claim starts == bounds and are_bounds(starts, items.size)
  claim every g in 0..bounds.size - 1 {
    identical(items[starts[g]..starts[g + 1]], members(given, group_of, g))
  }
}

proof fn filling_step<T: Exact>(
  i: Int,
  given: [T],
  group_of: fn(T) -> Int,
  bounds: [Int],
  starts: [Int],
  items: [T],
) {
  require i >= 0, is_filled_from(i + 1, given, group_of, bounds, starts, items)

  spec g = group_of(given[i])
  claim 0 < starts[g] <= items.size
  claim is_filled_from(
    i,
    given,
    group_of,
    bounds,
    starts.with_item_at(g, starts[g] - 1),
    items.with_item_at(starts[g] - 1, given[i]),
  )

  place_in_group(given, group_of, g, i)
  prove bounds[g] < starts[g] <= bounds[g + 1]
  prove every h in 0..bounds.size - 1 {
    h == g or bounds[h + 1] <= bounds[g] or bounds[g + 1] <= bounds[h] <= starts[h]
  }
}

// If each piece of a list has just its group's members, no item was lost or repeated.
pub proof fn groups_make_the_whole<T: Exact>(
  items: [T],
  given: [T],
  group_of: fn(T) -> Int,
  bounds: [Int],
) {
  require are_bounds(bounds, items.size)
  require every item in given { 0 <= group_of(item) < bounds.size - 1 }
  require every g in 0..bounds.size - 1 {
    is_permutation(items[bounds[g]..bounds[g + 1]], members(given, group_of, g))
  }

  claim is_permutation(items, given)

  prove every item in items + given { items.count_of(item) == given.count_of(item) } by {
    count_in_first_groups(items, given, group_of, bounds, item, bounds.size - 1)
  }
}

proof fn count_in_first_groups<T: Exact>(
  items: [T],
  given: [T],
  group_of: fn(T) -> Int,
  bounds: [Int],
  item: T,
  end: Int,
) {
  require are_bounds(bounds, items.size), 0 <= end < bounds.size
  require every g in 0..bounds.size - 1 {
    is_permutation(items[bounds[g]..bounds[g + 1]], members(given, group_of, g))
  }

  decreases end
  claim items[..bounds[end]].count_of(item)
    == if 0 <= group_of(item) < end { given.count_of(item) } else { 0 }

  if end > 0 {
    count_in_first_groups(items, given, group_of, bounds, item, end - 1)
    count_in_group(given, group_of, end - 1, item)
  }
}

proof fn count_in_group<T: Exact>(items: [T], group_of: fn(T) -> Int, g: Int, item: T) {
  claim members(items, group_of, g).count_of(item)
    == if group_of(item) == g { items.count_of(item) } else { 0 }
}

// Items have different slots if those in one group do, and those in different groups do.
pub proof fn distinct_by_groups<T: Exact>(
  items: [T],
  group_of: fn(T) -> Int,
  slot_of: fn(T) -> Int,
) {
  require every item in items {
    members(items, group_of, group_of(item)).all_distinct(slot_of)
  }

  require every a in items {
    every b in items { group_of(a) == group_of(b) or slot_of(a) != slot_of(b) }
  }

  claim items.all_distinct(slot_of)

  prove every j in 0..items.size {
    every i in 0..j { slot_of(items[j]) != slot_of(items[i]) }
  } by {
    if group_of(items[j]) == group_of(items[i]) {
      distinct_in_group(items, group_of, slot_of, i, j)
    }
  }
}

pub proof fn distinct_in_group<T: Exact>(
  items: [T],
  group_of: fn(T) -> Int,
  slot_of: fn(T) -> Int,
  i: Int,
  j: Int,
) {
  require 0 <= i < j < items.size, group_of(items[i]) == group_of(items[j])
  require members(items, group_of, group_of(items[i])).all_distinct(slot_of)
  claim slot_of(items[i]) != slot_of(items[j])

  g = group_of(items[i])
  place_in_group(items, group_of, g, i)
  place_in_group(items, group_of, g, j)

  // The two items have different places in the group.
  prove rank(items, group_of, g, i) < rank(items, group_of, g, j)
}

// A list can be sorted a batch at a time. Group g is then a piece from each batch.
pub proof fn pieces_make_the_group<T: Exact, B: Exact>(
  items: [T],
  bounds: [Int],
  batches: [B],
  piece_of: fn(B) -> [T],
  group_of: fn(T) -> Int,
  g: Int,
) {
  require batches.size < bounds.size, are_bounds(bounds, items.size)
  require every b in 0..batches.size {
    identical(piece_of(batches[b]), members(items[bounds[b]..bounds[b + 1]], group_of, g))
  }

  decreases batches.size
  claim identical(batches.flat_map(piece_of), members(items[..bounds[batches.size]], group_of, g))

  last = batches.size - 1
  if last >= 0 {
    pieces_make_the_group(items, bounds, batches[..last], piece_of, group_of, g)
    members_join(items[..bounds[last]], items[bounds[last]..bounds[last + 1]], group_of, g)
  }
}

// The numbers of groups with these sizes, largest first. Ties go by number.
pub spec fn by_size(sizes: [Int]) -> [Int] {
  opaque

  largest = largest_of(sizes, sizes.size)
  of_top_sizes(sizes, largest, largest + 1)
}

spec fn largest_of(sizes: [Int], end: Int) -> Int {
  decreases end

  if 0 < end <= sizes.size { max(largest_of(sizes, end - 1), sizes[end - 1]) } else { 0 }
}

// The groups that have one of the `count` sizes from `largest` down.
spec fn of_top_sizes(sizes: [Int], largest: Int, count: Int) -> [Int] {
  decreases count

  if count <= 0 { return [] }
  of_top_sizes(sizes, largest, count - 1) + of_size(sizes, largest - (count - 1), sizes.size)
}

spec fn of_size(sizes: [Int], size: Int, end: Int) -> [Int] {
  decreases end

  if not (0 < end <= sizes.size) { return [] }
  of_size(sizes, size, end - 1) + if sizes[end - 1] == size { [end - 1] } else { [] }
}

proof fn sorts_by_size(sizes: [GroupSize], sorted: Groups<GroupSize>, largest: Size, count: Int) {
  require 0 <= count < sorted.starts.size, every g in 0..sizes.size { sizes[g].number == g }
  require every g in 0..sorted.starts.size - 1 {
    sorted.at(g) == sizes.filter(entry => largest - entry.size == g)
  }

  decreases count
  claim sorted.items[..sorted.starts[count]].map(entry => entry.number)
    == of_top_sizes(sizes.map(entry => Int(entry.size)), largest, count)

  if count > 0 {
    sorts_by_size(sizes, sorted, largest, count - 1)
    finds_one_size(sizes, largest, count - 1, sizes.size)
  }
}

proof fn finds_one_size(sizes: [GroupSize], largest: Size, g: Int, end: Int) {
  require 0 <= end <= sizes.size, every i in 0..sizes.size { sizes[i].number == i }
  decreases end
  claim sizes[..end].filter(entry => largest - entry.size == g).map(entry => entry.number)
    == of_size(sizes.map(entry => Int(entry.size)), largest - g, end)

  if end > 0 { finds_one_size(sizes, largest, g, end - 1) }
}

pub proof fn members_ignore_order<T: Exact>(a: [T], b: [T], group_of: fn(T) -> Int, g: Int) {
  require is_permutation(a, b)
  claim is_permutation(members(a, group_of, g), members(b, group_of, g))

  permutation_filter(a, b, item => group_of(item) == g)
}

pub proof fn bounds_ignore_order<T: Exact>(a: [T], b: [T], group_of: fn(T) -> Int, count: Int) {
  require is_permutation(a, b)
  claim bounds_of(a, group_of, count) == bounds_of(b, group_of, count)
}
