// A counting sort. It puts keys in partitions, keys in buckets, and buckets in order of size.

part proofs/groups

// Group g is items[starts[g]..starts[g + 1]].
pub type Groups<T: Plain> { pub readonly items: List<T>, pub readonly starts: List<Size> }
  claim are_bounds(@starts, @items.size)

// The bounds cut a list of this size into pieces, and leave none of it out.
pub spec fn are_bounds(bounds: [Int], size: Int) -> Bool {
  bounds.size > 0
    and bounds[0] == 0
    and bounds[bounds.size - 1] == size
    and (every j in 0..bounds.size { 0 <= bounds[j] <= size })
    and every j in 0..bounds.size {
      every i in 0..j { bounds[i] <= bounds[j] }
    }
}

// Cuts a list of this size into `count` pieces, as evenly as it can.
pub fn even_bounds(size: Size, count: Size) -> List<Int> {
  require 1 <= count <= 64
  claim result.size == count + 1 and are_bounds(result, size)

  List.filled_by(count + 1, k => k * size / count)
}

pub spec fn members<T: Exact>(items: [T], group_of: fn(T) -> Int, g: Int) -> [T] {
  opaque

  claim every item in result {
    group_of(item) == g and any given in items { identical(given, item) }
  }

  claim every item in items { group_of(item) != g or result.has(item) }
  claim result.size <= items.size

  proof filter_is(items, item => group_of(item) == g)

  items.filter(item => group_of(item) == g)
}

// Sorts the items into groups, and keeps their order within each group.
internal inline fn group<T: Plain>(
  items: [T],
  group_count: Size,
  group_of: pure fn(T) -> Int,
) -> Groups<T> {
  proved require every item in items { 0 <= group_of(item) < group_count }
  claim result.starts.size == group_count + 1 and result.items.size == items.size
  claim every g in 0..group_count {
    identical(result.at(g), items.filter(item => group_of(item) == g))
  }

  group_mapped(items, item => item, group_count, group_of)
}

// The same, for an item that's made from each source. Both functions are called twice for each,
// which is quicker than storing what they return.
internal inline fn group_mapped<T: Plain>(
  sources: [T],
  item_of: pure fn(T) -> T,
  group_count: Size,
  group_of: pure fn(T) -> Int,
) -> Groups<T> {
  proved require every source in sources { 0 <= group_of(item_of(source)) < group_count }
  claim result.starts.size == group_count + 1 and result.items.size == sources.size
  claim every g in 0..group_count {
    identical(result.at(g), sources.map(item_of).filter(item => group_of(item) == g))
  }

  var starts = List<Size>.filled(group_count + 1, 0)
  if sources.is_empty() { return Groups { items: [], starts } }
  for i, source in sources {
    invariant every g in 0..group_count + 1 {
      starts[g] == rank(sources.map(item_of), group_of, g, i)
    }

    starts[group_of(item_of(source))] += 1
  }

  proof bounds_fit(sources.map(item_of), group_of, group_count)
  prove every g in 0..group_count + 1 {
    starts[g] == members(sources.map(item_of), group_of, g).size
  } by {
    size_of_group(sources.map(item_of), group_of, g)
  }

  // Each entry becomes its group's end, and moves back to the start as the group is filled.
  for g in 0..group_count {
    invariant every h in 0..group_count + 1 {
      starts[h]
        == (if h <= g { bounds_of(sources.map(item_of), group_of, group_count)[h] } else { 0 })
          + members(sources.map(item_of), group_of, h).size
    }

    starts[g + 1] += starts[g]
  }

  var items = List.filled(sources.size, item_of(sources[0]))
  proof filling_starts(
    sources.map(item_of),
    group_of,
    bounds_of(sources.map(item_of), group_of, group_count),
    starts,
    items,
  )
  for i in reverse 0..sources.size {
    invariant is_filled_from(
      i,
      sources.map(item_of),
      group_of,
      bounds_of(sources.map(item_of), group_of, group_count),
      starts,
      items,
    )

    proof filling_step(
      i,
      sources.map(item_of),
      group_of,
      bounds_of(sources.map(item_of), group_of, group_count),
      starts,
      items,
    )
    item = item_of(sources[i])
    edit start = starts[group_of(item)]
    start -= 1
    items[start] = item
  }

  proof filling_ends(
    sources.map(item_of),
    group_of,
    bounds_of(sources.map(item_of), group_of, group_count),
    starts,
    items,
  )
  Groups { items, starts }
}

pub inline fn Groups.at(self, g: Int) -> [T] { @items[@starts[g]..@starts[g + 1]] }

pub inline fn Groups.size_at(self, g: Int) -> Size { @starts[g + 1] - @starts[g] }

pub spec fn Groups.lists(self) -> [[T]] {
  opaque

  claim result.size == @starts.size - 1
  claim every g in 0..result.size { identical(result[g], @items[@starts[g]..@starts[g + 1]]) }

  range_list(0, @starts.size - 1).map(g => @items[@starts[g]..@starts[g + 1]])
}

// Returns the groups' numbers. Ties go by number, so that the items' order makes no difference.
pub fn Groups.largest_first(self) -> List<Int> {
  claim result.size == @starts.size - 1 and result.all_distinct(g => g)
  claim every g in result { 0 <= g < result.size }
  claim every g in 0..result.size { result.has(g) }
  claim result == by_size(@lists().map(list => list.size))

  sizes = List.filled_by(@starts.size - 1, g => GroupSize { number: g, size: @size_at(g) })
  var largest: Size = 0
  for i, entry in sizes {
    invariant every g in 0..i { sizes[g].size <= largest }
    invariant largest <= @items.size and largest == largest_of(sizes.map(each => Int(each.size)), i)

    largest = max(largest, entry.size)
  }

  sorted = group(sizes, largest + 1, entry => largest - entry.size)
  proof groups_make_the_whole(sorted.items, sizes, entry => largest - entry.size, sorted.starts)
  proof permutation_distinct(sorted.items, sizes, entry => entry.number)
  proof permutation_has_same_items(sorted.items, sizes)
  order = sorted.items.map(entry => entry.number)
  prove sizes.map(each => Int(each.size)) == @lists().map(list => list.size)
  proof sorts_by_size(sizes, sorted, largest, largest + 1)
  order
}

data GroupSize { number: Int, size: Size }
