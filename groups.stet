// A counting sort. It puts keys in partitions, keys in buckets, and buckets in order of size.

// Group g is items[starts[g]..starts[g + 1]].
pub type Groups<T: Plain> { pub readonly items: List<T>, pub readonly starts: List<Size> }

// Sorts the items numbered 0..count into groups, and keeps their order within each group. Both
// functions are called twice for each item, which is quicker than storing what they return.
pub inline fn group<T: Plain>(
  count: Size,
  item_at: fn(Int) -> T,
  group_count: Size,
  group_of: fn(T) -> Int,
) -> Groups<T> {
  var starts = List<Size>.filled(group_count + 1, 0)
  if count == 0 { return Groups { items: [], starts } }
  for i in 0..count { starts[group_of(item_at(i))] += 1 }

  // Each entry becomes its group's end, and moves back to the start as the group is filled.
  for g in 0..group_count { starts[g + 1] += starts[g] }
  var items = List.filled(count, item_at(0))
  for i in reverse 0..count {
    item = item_at(i)
    edit start = starts[group_of(item)]
    start -= 1
    items[start] = item
  }

  Groups { items, starts }
}

pub inline fn Groups.at(self, g: Int) -> [T] { @items[@starts[g]..@starts[g + 1]] }

pub inline fn Groups.size_at(self, g: Int) -> Size { @starts[g + 1] - @starts[g] }

// Returns the groups' numbers. Ties go by number, so that the items' order makes no difference.
pub fn Groups.largest_first(self) -> List<Int> {
  count = @starts.size - 1
  var largest = 0
  for g in 0..count { largest = max(largest, @size_at(g)) }
  group(count, g => g, largest + 1, g => largest - @size_at(g)).items
}
