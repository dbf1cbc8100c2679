part of quick

spec fn rest_for(key: u64, salt: u64, block_count: Size) -> u64 {
  opaque

  rest_of(hash_of(key, salt), block_count)
}

// The slots have just the block's items, and if it was solved, each is where its pilot sends it.
spec fn is_filled<T: Plain>(
  found: Block?,
  first_slot: Int,
  items: [T],
  slots: [T],
  key_of: fn(T) -> u64,
  salt: u64,
  block_count: Size,
) -> Bool {
  opaque

  is_permutation(slots, items)
    and if found is some(block) {
      block.first_slot == first_slot and block.size == slots.size and every slot in 0..slots.size {
        slot_by(block.pilots, block.size, rest_for(key_of(slots[slot]), salt, block_count)) == slot
      }
    } else {
      true
    }
}

// Part p's place among the items has been filled.
spec fn is_finished<T: Plain>(
  deck: Deck<T>,
  p: Int,
  found: Block?,
  items: [T],
  key_of: fn(T) -> u64,
  salt: u64,
  block_count: Size,
) -> Bool {
  0 <= p < deck.starts.size - 1
    and items.size == deck.sorted.size
    and is_filled(
      found,
      deck.starts[p],
      deck.part(p),
      items[deck.starts[p]..deck.starts[p + 1]],
      key_of,
      salt,
      block_count,
    )
}

// Which of the first `end` parts has position i.
spec fn part_holding(starts: [Int], i: Int, end: Int) -> Int {
  require 0 <= end < starts.size, starts[0] <= i < starts[end]
  decreases end
  claim 0 <= result < end and starts[result] <= i < starts[result + 1]

  if starts[end - 1] <= i { end - 1 } else { part_holding(starts, i, end - 1) }
}

proof fn blocks_keep_the_items<T: Plain>(
  deck: Deck<T>,
  found: [Block?],
  items: [T],
  given: [T],
  key_of: fn(T) -> u64,
  salt: u64,
  block_count: Size,
) {
  require found.size == block_count > 0,
    deck.starts.size == block_count + 1,
    items.size == deck.sorted.size
  require every p in 0..block_count {
    is_finished(deck, p, found[p], items, key_of, salt, block_count)
  }

  require every p in 0..block_count {
    identical(
      deck.part(p),
      members(given, item => block_of(hash_of(key_of(item), salt), block_count), p),
    )
  }

  claim is_permutation(items, given)
  claim every each in found {
    if each is some(block) { block.first_slot + block.size <= items.size }
  }

  prove every p in 0..block_count {
    is_permutation(items[deck.starts[p]..deck.starts[p + 1]], deck.part(p))
      and (found[p] is none
        or found[p] is some(block) and block.first_slot + block.size <= items.size)
  } by {
    prove is_finished(deck, p, found[p], items, key_of, salt, block_count)
  }

  groups_make_the_whole(
    items,
    given,
    item => block_of(hash_of(key_of(item), salt), block_count),
    deck.starts,
  )
}

proof fn item_is_in_its_slot<T: Plain>(
  tables: Quick,
  deck: Deck<T>,
  p: Int,
  items: [T],
  key_of: fn(T) -> u64,
  i: Int,
) {
  require 0 <= p < tables.blocks.size
  require is_finished(deck, p, tables.blocks[p], items, key_of, tables.salt, tables.blocks.size)
  require deck.starts[p] <= i < deck.starts[p + 1]
  require every item in deck.part(p) {
    block_of(hash_of(key_of(item), tables.salt), tables.blocks.size) == p
  }

  claim tables.slot(key_of(items[i])) == i

  (block, place) = (tables.blocks[p], items[deck.starts[p]..deck.starts[p + 1]])
  prove identical(place[i - deck.starts[p]], items[i])
  permutation_has_same_items(place, deck.part(p))
  prove block_of(hash_of(key_of(items[i]), tables.salt), tables.blocks.size) == p
  prove block.first_slot + slot_by(
    block.pilots,
    block.size,
    rest_for(key_of(items[i]), tables.salt, tables.blocks.size),
  ) == i
}
