// A lemma for the code that moves items to their slots.

// If each item is stored in a place of its own, all the places are filled and no item is lost.
pub proof fn only_reordered<T: Exact>(items: [T], places: [Int], placed: [T]) {
  require places.size == items.size, placed.size == items.size, places.all_distinct(place => place)
  require every i, place in places {
    0 <= place < placed.size and identical(placed[place], items[i])
  }

  claim every place in 0..placed.size {
    any i in 0..items.size { places[i] == place }
  }

  claim is_permutation(placed, items)

  pigeonhole_in_range(places, place => place, 0, placed.size)
  in_order = range_list(0, placed.size)
  prove every place in in_order + places { in_order.count_of(place) == places.count_of(place) } by {
    prove 0 <= place < placed.size and in_order[place] == place
  }

  if items.first() is some(spare) {
    permutation_map(in_order, places, place => placed.get(place) else spare)
    prove identical(in_order.map(place => placed.get(place) else spare), placed)
    prove identical(places.map(place => placed.get(place) else spare), items)
  }
}
