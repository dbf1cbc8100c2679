part of quick

spec fn rest_for(key: u64, salt: u64, block_count: Size) -> u64 {
  opaque

  rest_of(hash_of(key, salt), block_count)
}

// The slots have just the block's items, and if it was solved, each is where its pilot sends it.
// Otherwise they're as they came.
spec fn is_filled<T: Plain>(
  found: Block?,
  first_slot: Int,
  items: [T],
  slots: [T],
  key_of: fn(T) -> u64,
  salt: u64,
  block_count: Size,
) -> Bool {
  opaque

  is_permutation(slots, items)
    and if found is some(block) {
      is_plain_block(block, first_slot, rests_of(items, key_of, salt, block_count))
        and block.size == slots.size
        and every slot in 0..slots.size {
          slot_by(block.pilots, block.size, rest_for(key_of(slots[slot]), salt, block_count))
            == slot
        }
    } else {
      identical(slots, items)
    }
}

spec fn rests_of<T: Plain>(
  items: [T],
  key_of: fn(T) -> u64,
  salt: u64,
  block_count: Size,
) -> [u64] {
  items.map(item => rest_for(key_of(item), salt, block_count))
}

// Says whether a first search solves the block.
spec fn is_easy(rests: [u64]) -> Bool {
  plain_work(rests) <= allowance and not are_plain_pilots(none, rests)
}

spec fn effort_in(p: Int, keys: [u64], salt: u64, count: Size) -> Effort {
  rests = rests_in(p, keys, salt, count)
  effort_of(plain_work(rests), are_plain_pilots(none, rests), true)
}

spec fn efforts_of(keys: [u64], salt: u64, count: Size) -> [Effort] {
  opaque

  claim result.size == count
    and every p in 0..count { result[p] == effort_in(p, keys, salt, count) }

  range_list(0, count).map(p => effort_in(p, keys, salt, count))
}

// What `arrange` takes from its budget.
pub spec fn arrange_work(keys: [u64], salt: u64) -> Int {
  opaque

  total_work(efforts_of(keys, salt, blocks_for(keys)))
}

pub proof fn arrange_work_ignores_order(a: [u64], b: [u64], salt: u64) {
  require is_permutation(a, b)
  claim arrange_work(a, salt) == arrange_work(b, salt)

  count = blocks_for(a)
  prove every p in 0..count { effort_in(p, a, salt, count) == effort_in(p, b, salt, count) } by {
    block_ignores_order(p, a, b, salt, count)
    search_ignores_order(rests_in(p, a, salt, count), rests_in(p, b, salt, count))
  }
}

// If any block isn't solved, then one is stuck.
spec fn is_settled(found: [Block?], keys: [u64], salt: u64, count: Size) -> Bool {
  (every each in found { each is not none })
    or any p in 0..count { are_plain_pilots(none, rests_in(p, keys, salt, count)) }
}

// Part p's place among the items has been filled.
spec fn is_finished<T: Plain>(
  deck: Deck<T>,
  p: Int,
  found: Block?,
  items: [T],
  key_of: fn(T) -> u64,
  salt: u64,
  block_count: Size,
) -> Bool {
  0 <= p < deck.starts.size - 1
    and items.size == deck.sorted.size
    and is_filled(
      found,
      deck.starts[p],
      deck.part(p),
      items[deck.starts[p]..deck.starts[p + 1]],
      key_of,
      salt,
      block_count,
    )
}

// That goes for each of the first parts, whose results are `found`.
spec fn are_finished<T: Plain>(
  deck: Deck<T>,
  found: [Block?],
  items: [T],
  key_of: fn(T) -> u64,
  salt: u64,
  block_count: Size,
) -> Bool {
  every p in 0..found.size {
    is_finished(deck, p, found[p], items, key_of, salt, block_count)
  }
}

// Each of the deck's parts has the given items of one block.
spec fn is_split<T: Plain>(
  deck: Deck<T>,
  given: [T],
  key_of: fn(T) -> u64,
  salt: u64,
  block_count: Size,
) -> Bool {
  deck.starts.size == block_count + 1 and every p in 0..block_count {
    identical(
      deck.part(p),
      members(given, item => block_of(hash_of(key_of(item), salt), block_count), p),
    )
  }
}

// The layout has the blocks that were found, or it's none if one is missing.
spec fn is_made_of(made: Quick?, found: [Block?], size: Int, salt: u64) -> Bool {
  layout = made else return any each in found { each is none }
  layout.size == size
    and layout.salt == salt
    and layout.blocks.size == found.size
    and every p in 0..found.size { found[p] == layout.blocks[p] }
}

// Which of the first `end` parts has position i.
spec fn part_holding(starts: [Int], i: Int, end: Int) -> Int {
  require 0 <= end < starts.size, starts[0] <= i < starts[end]
  decreases end
  claim 0 <= result < end and starts[result] <= i < starts[result + 1]

  if starts[end - 1] <= i { end - 1 } else { part_holding(starts, i, end - 1) }
}

proof fn blocks_keep_the_items<T: Plain>(
  deck: Deck<T>,
  found: [Block?],
  items: [T],
  given: [T],
  key_of: fn(T) -> u64,
  salt: u64,
  block_count: Size,
) {
  require found.size == block_count > 0, items.size == deck.sorted.size
  require is_split(deck, given, key_of, salt, block_count)
  require are_finished(deck, found, items, key_of, salt, block_count)
  claim is_permutation(items, given)
  claim every each in found {
    if each is some(block) { block.first_slot + block.size <= items.size }
  }

  groups_make_the_whole(
    items,
    given,
    item => block_of(hash_of(key_of(item), salt), block_count),
    deck.starts,
  )
}

proof fn item_is_in_its_slot<T: Plain>(
  layout: Quick,
  deck: Deck<T>,
  p: Int,
  items: [T],
  key_of: fn(T) -> u64,
  i: Int,
) {
  require 0 <= p < layout.blocks.size
  require is_finished(deck, p, layout.blocks[p], items, key_of, layout.salt, layout.blocks.size)
  require deck.starts[p] <= i < deck.starts[p + 1]
  require every item in deck.part(p) {
    block_of(hash_of(key_of(item), layout.salt), layout.blocks.size) == p
  }

  claim layout.slot(key_of(items[i])) == i

  (block, place) = (layout.blocks[p], items[deck.starts[p]..deck.starts[p + 1]])
  permutation_has_same_items(place, deck.part(p))
  prove block_of(hash_of(key_of(items[i]), layout.salt), layout.blocks.size) == p
  prove block.first_slot + slot_by(
    block.pilots,
    block.size,
    rest_for(key_of(items[i]), layout.salt, layout.blocks.size),
  ) == i
}

// Its blocks are those that the plain search makes of these keys, or it's none if one is stuck.
pub spec fn is_plain_quick(found: Quick?, keys: [u64], salt: u64) -> Bool {
  opaque

  count = blocks_for(keys)
  layout = found
    else return any p in 0..count { are_plain_pilots(none, rests_in(p, keys, salt, count)) }
  layout.size == keys.size
    and layout.salt == salt
    and layout.blocks.size == count
    and every p in 0..count {
      is_plain_block(layout.blocks[p], end_of(layout.blocks, p - 1), rests_in(p, keys, salt, count))
    }
}

spec fn blocks_for(keys: [u64]) -> Size { real_size(keys).ceil_div(mean_block_size) }

spec fn end_of(blocks: [Block], p: Int) -> Int {
  if blocks.get(p) is some(block) { block.first_slot + block.size } else { 0 }
}

spec fn is_plain_block(block: Block, first_slot: Int, rests: [u64]) -> Bool {
  block.first_slot == first_slot
    and block.size == rests.size
    and are_plain_pilots(block.pilots, rests)
}

spec fn keys_in(p: Int, keys: [u64], salt: u64, count: Size) -> [u64] {
  members(keys, key => block_of(hash_of(key, salt), count), p)
}

spec fn rests_in(p: Int, keys: [u64], salt: u64, count: Size) -> [u64] {
  opaque

  keys_in(p, keys, salt, count).map(key => rest_for(key, salt, count))
}

// Only the items' keys decide what's in a block.
proof fn rests_go_by_keys<T: Plain>(
  p: Int,
  items: [T],
  key_of: fn(T) -> u64,
  salt: u64,
  count: Size,
) {
  claim members(items, item => block_of(hash_of(key_of(item), salt), count), p)
      .map(item => rest_for(key_of(item), salt, count))
    == rests_in(p, items.map(key_of), salt, count)

  members_go_by_keys(p, items, key_of, salt, count)
}

proof fn members_go_by_keys<T: Plain>(
  p: Int,
  items: [T],
  key_of: fn(T) -> u64,
  salt: u64,
  count: Size,
) {
  decreases items.size
  claim members(items, item => block_of(hash_of(key_of(item), salt), count), p).map(key_of)
    == keys_in(p, items.map(key_of), salt, count)

  if items.last() is some(last) {
    front = items[..items.size - 1]
    members_go_by_keys(p, front, key_of, salt, count)
    prove identical(items, front + [last])
      and items.map(key_of) == front.map(key_of) + [key_of(last)]
    members_join(front, [last], item => block_of(hash_of(key_of(item), salt), count), p)
    members_join(front.map(key_of), [key_of(last)], key => block_of(hash_of(key, salt), count), p)
    members_of_one(last, item => block_of(hash_of(key_of(item), salt), count), p)
    members_of_one(key_of(last), key => block_of(hash_of(key, salt), count), p)
  }
}

spec fn are_plain_blocks(
  found: [Block?],
  starts: [Int],
  keys: [u64],
  salt: u64,
  count: Size,
) -> Bool {
  found.size == count and starts.size == count + 1 and starts[0] == 0 and every p in 0..count {
    if found[p] is some(block) {
      is_plain_block(block, starts[p], rests_in(p, keys, salt, count))
        and block.size == starts[p + 1] - starts[p]
    }
  }
}

proof fn blocks_are_plain<T: Plain>(
  deck: Deck<T>,
  found: [Block?],
  items: [T],
  given: [T],
  key_of: fn(T) -> u64,
  salt: u64,
  count: Size,
) {
  require found.size == count, is_split(deck, given, key_of, salt, count)
  require are_finished(deck, found, items, key_of, salt, count)
  claim are_plain_blocks(found, deck.starts, given.map(key_of), salt, count)

  prove every p in 0..count {
    if found[p] is some(block) {
      is_plain_block(block, deck.starts[p], rests_in(p, given.map(key_of), salt, count))
        and block.size == deck.starts[p + 1] - deck.starts[p]
    }
  } by {
    rests_go_by_keys(p, given, key_of, salt, count)
  }
}

// Once the searches are over, their blocks make the layout that `arrange` claims.
proof fn finished_blocks_make_it<T: Plain>(
  made: Quick?,
  deck: Deck<T>,
  found: [Block?],
  items: [T],
  given: [T],
  key_of: fn(T) -> u64,
  salt: u64,
  count: Size,
) {
  require found.size == count == blocks_for(given.map(key_of)), items.size == given.size
  require is_split(deck, given, key_of, salt, count)
  require are_finished(deck, found, items, key_of, salt, count)
  require is_settled(found, given.map(key_of), salt, count),
    is_made_of(made, found, items.size, salt)
  claim is_plain_quick(made, given.map(key_of), salt)
  claim if made is some(layout) {
    every i in 0..items.size { layout.slot(key_of(items[i])) == i }
  }

  blocks_are_plain(deck, found, items, given, key_of, salt, count)
  if made is some(layout) {
    prove every i in 0..items.size { layout.slot(key_of(items[i])) == i } by {
      p = part_holding(deck.starts, i, count)
      item_is_in_its_slot(layout, deck, p, items, key_of, i)
    }
  }
}

pub proof fn quick_ignores_order(of_a: Quick?, of_b: Quick?, a: [u64], b: [u64], salt: u64) {
  require is_permutation(a, b), is_plain_quick(of_a, a, salt), is_plain_quick(of_b, b, salt)
  claim of_a == of_b

  count = blocks_for(a)
  if of_a is some(layout) { no_block_is_stuck(layout, a, b, salt) }
  if of_b is some(layout) { no_block_is_stuck(layout, b, a, salt) }
  if of_a is some(first) and of_b is some(second) {
    prove every p in 0..count {
      first.blocks[p].size == second.blocks[p].size
        and first.blocks[p].pilots == second.blocks[p].pilots
    } by {
      block_ignores_order(p, a, b, salt, count)
      search_ignores_order(rests_in(p, a, salt, count), rests_in(p, b, salt, count))
    }

    prove every p in 0..count { first.blocks[p].first_slot == second.blocks[p].first_slot }
  }
}

proof fn no_block_is_stuck(layout: Quick, a: [u64], b: [u64], salt: u64) {
  require is_permutation(a, b), is_plain_quick(layout, a, salt)
  claim not is_plain_quick(none, b, salt)

  count = blocks_for(a)
  prove every p in 0..count { not are_plain_pilots(none, rests_in(p, b, salt, count)) } by {
    block_ignores_order(p, a, b, salt, count)
    search_ignores_order(rests_in(p, a, salt, count), rests_in(p, b, salt, count))
  }
}

proof fn block_ignores_order(p: Int, a: [u64], b: [u64], salt: u64, count: Size) {
  require is_permutation(a, b)
  claim is_permutation(rests_in(p, a, salt, count), rests_in(p, b, salt, count))

  members_ignore_order(a, b, key => block_of(hash_of(key, salt), count), p)
}
