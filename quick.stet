// The layout that `arrange` makes for a large set, which takes the fewest instructions to look up.
//
// The keys are split into blocks, and each block into buckets. All that's kept of a bucket is a
// 16-bit pilot, which sends its keys to slots that no other bucket uses.

import bytes { Bytes }
import ./budget { Budget, Effort, OverBudget, allowance, effort_of, second_work, total_work }
import ./dealing { Deck, Moved, wave_count }
import ./groups {
  groups_make_the_whole, members, members_ignore_order, members_join, members_of_one,
}
import ./quick/hashing { BlockSize, Pilots, block_of, bucket_of, hash_of, rest_of, slot_of }
import ./quick/search { are_plain_pilots, plain_work, slot_by, search_ignores_order }
import ./reordering { only_reordered }
import ./sizes { real_size }

part proofs/quick

// That's six keys to a bucket, or 2.67 bits a key. The largest size is eight standard deviations
// away, which leaves chance no real way to overfill a block.
const mean_block_size = 3600

// `find_slots` asks for this many pilots before it reads the first.
const lookup_batch_size = 128

pub type Quick { pub readonly size: Size, salt: u64, blocks: List<Block> }
  where blocks.size > 0 and every block in blocks { block.first_slot + block.size <= size }

pub Quick is Equal
pub Quick is Bytes { is_saved = true }

data Block { first_slot: Size, size: BlockSize, pilots: Pilots }

// Moves each item to its key's slot. Returns none if a block is stuck, or too large or too small,
// and fails if the searches take more work than the budget has. The items are then in no useful
// order. The salt should be odd, or the hash loses a key's top bits.
pub inline fn arrange<T: Plain>(
  edit items: [T],
  key_of: pure fn(T) -> u64,
  salt: u64,
  edit budget: Budget,
) -> Quick? fails OverBudget {
  require items.size > 0
  claim is_permutation(items, old items)
  claim if succeeds and result is some(layout) {
    layout.size == items.size and every i in 0..items.size { layout.slot(key_of(items[i])) == i }
  }

  claim if succeeds { is_plain_quick(result, (old items).map(key_of), salt) }
  claim budget.has_paid(arrange_work((old items).map(key_of), salt), old budget, fails)

  block_count: Size = items.size.ceil_div(mean_block_size)
  budget.spend(block_count * allowance)
  deck = split_into_blocks(edit items, key_of, salt, block_count)
  var found = first_searches(deck, edit items, key_of, salt, block_count)

  // No item may be lost even if the next step fails.
  proof blocks_keep_the_items(deck, found, items, old items, key_of, salt, block_count)
  second_searches(
    deck,
    edit found,
    edit items,
    key_of,
    salt,
    block_count,
    edit budget,
    proof_only(old items),
  )
  proof blocks_keep_the_items(deck, found, items, old items, key_of, salt, block_count)
  made = of_blocks(found, items.size, salt)
  proof finished_blocks_make_it(made, deck, found, items, old items, key_of, salt, block_count)
  made
}

inline fn split_into_blocks<T: Plain>(
  edit items: [T],
  key_of: pure fn(T) -> u64,
  salt: u64,
  block_count: Size,
) -> Deck<T> {
  require block_count > 0
  claim identical(result.sorted, items) and is_split(result, old items, key_of, salt, block_count)
  claim every p in 0..block_count {
    rests_of(result.part(p), key_of, salt, block_count)
      == rests_in(p, (old items).map(key_of), salt, block_count)
  } by {
    rests_go_by_keys(p, old items, key_of, salt, block_count)
  }

  deck =
    Deck.new(edit items, block_count, item => block_of(hash_of(key_of(item), salt), block_count))
  prove every p in 0..block_count {
    identical(
      deck.part(p),
      members(old items, item => block_of(hash_of(key_of(item), salt), block_count), p),
    )
  } by {
    // This step is only needed where `key_of` is a named function.
    prove identical(
      deck.part(p),
      (old items).filter(item => block_of(hash_of(key_of(item), salt), block_count) == p),
    )
  }

  deck
}

// Gives each block its first search, on all cores. That goes a wave at a time, since the items are
// sorted in place.
inline fn first_searches<T: Plain>(
  deck: Deck<T>,
  edit items: [T],
  key_of: pure fn(T) -> u64,
  salt: u64,
  block_count: Size,
) -> List<Block?> {
  proved require identical(deck.sorted, items) and deck.starts.size == block_count + 1
  claim result.size == block_count and are_finished(deck, result, items, key_of, salt, block_count)
  claim every p in 0..block_count {
    (result[p] is not none) == is_easy(rests_of(deck.part(p), key_of, salt, block_count))
  }

  var found = List<Block?>(), moved = Moved<T>()
  found.reserve_exact(block_count)
  for wave in 0..wave_count {
    invariant deck.keeps_the_rest(wave, deck.wave_start(wave), items, moved)
    invariant found.size == deck.waves[wave]
    invariant are_finished(deck, found, items, key_of, salt, block_count)
    invariant every p in 0..found.size {
      (found[p] is not none) == is_easy(rests_of(deck.part(p), key_of, salt, block_count))
    }

    deck.make_room(wave, items, edit moved)
    spec before = items
    filled = search_wave(deck, wave, edit items, moved, key_of, salt, block_count)
    prove every p in 0..found.size {
      is_finished(deck, p, found[p], items, key_of, salt, block_count)
    } by {
      prove identical(
        items[deck.starts[p]..deck.starts[p + 1]],
        before[deck.starts[p]..deck.starts[p + 1]],
      )
    }

    found.append(filled)
  }

  found
}

inline fn search_wave<T: Plain>(
  deck: Deck<T>,
  wave: Int,
  edit items: [T],
  moved: Moved<T>,
  key_of: pure fn(T) -> u64,
  salt: u64,
  block_count: Size,
) -> List<Block?> {
  proved require 0 <= wave < wave_count
    and deck.keeps_the_rest(wave, deck.wave_start(wave + 1), items, moved)
  claim result.size == deck.waves[wave + 1] - deck.waves[wave]
  claim every k in 0..result.size {
    is_finished(deck, deck.waves[wave] + k, result[k], items, key_of, salt, block_count)
  }

  claim every k in 0..result.size {
    (result[k] is not none)
      == is_easy(rests_of(deck.part(deck.waves[wave] + k), key_of, salt, block_count))
  }

  claim identical(items[..deck.wave_start(wave)], (old items)[..deck.wave_start(wave)])
  claim identical(items[deck.wave_start(wave + 1)..], (old items)[deck.wave_start(wave + 1)..])

  deck.deal(wave, edit items, moved, (first_slot, dealt, edit place) => {
    first_search(first_slot, dealt, edit place, key_of, salt, block_count)
  })
}

// Returns none if the block is left for a second search, so that needn't mean that it's stuck.
fn first_search<T: Plain>(
  first_slot: Size,
  items: [T],
  edit slots: [T],
  key_of: pure fn(T) -> u64,
  salt: u64,
  block_count: Size,
) -> Block? {
  require slots.size == items.size
  claim is_filled(result, first_slot, items, slots, key_of, salt, block_count)
  claim (result is not none) == is_easy(rests_of(items, key_of, salt, block_count))

  var own = Budget.for_first_search()
  fill_block(first_slot, items, edit slots, key_of, salt, block_count, edit own) catch _ { none }
}

// Searches again for each block that's unsolved, until one is stuck. So if any is still none
// afterward, the first of those is stuck.
inline fn second_searches<T: Plain>(
  deck: Deck<T>,
  edit found: [Block?],
  edit items: [T],
  key_of: pure fn(T) -> u64,
  salt: u64,
  block_count: Size,
  edit budget: Budget,
  given: ProofOnly<List<T>>,
) fails OverBudget {
  spec efforts = efforts_of(given.map(key_of), salt, block_count)

  proved require found.size == block_count and deck.starts.size == block_count + 1
  proved require are_finished(deck, found, items, key_of, salt, block_count)
  proved require every p in 0..block_count {
    rests_of(deck.part(p), key_of, salt, block_count)
        == rests_in(p, given.map(key_of), salt, block_count)
      and (found[p] is not none) == is_easy(rests_in(p, given.map(key_of), salt, block_count))
  }

  claim is_permutation(items, old items)
  claim if succeeds { are_finished(deck, found, items, key_of, salt, block_count) }
  claim if succeeds { is_settled(found, given.map(key_of), salt, block_count) }
  claim budget.has_paid(second_work(efforts, 0), old budget, fails)

  for p in 0..block_count {
    invariant are_finished(deck, found, items, key_of, salt, block_count)

    // The blocks still to come are as their first searches left them.
    invariant every later in p..block_count { found[later] == (old found)[later] }
    invariant budget.left - second_work(efforts, p) == old budget.left - second_work(efforts, 0)

    if found[p] is not none { continue }
    (start, end) = (deck.starts[p], deck.starts[p + 1])
    dealt = copy items[start..end]
    prove identical(dealt, deck.part(p))
    found[p] =
      fill_block(start, dealt, edit items[start..end], key_of, salt, block_count, edit budget)

    if found[p] is none { return }
  }
}

pub fn Quick.slot(self, key: u64) -> Size {
  claim result < @size
  claim never panics

  hash = hash_of(key, @salt)
  block = @blocks[block_of(hash, @blocks.size)]
  rest = rest_of(hash, @blocks.size)
  block.first_slot + slot_of(rest, block.pilots[bucket_of(rest)], block.size)
}

pub fn Quick.find_slots(self, keys: [u64], edit slots: [Size]) {
  require slots.size == keys.size
  claim every i in 0..keys.size { slots[i] == @slot(keys[i]) }

  for start in 0..keys.size by lookup_batch_size {
    end = min(start + lookup_batch_size, keys.size)
    for i in start..end {
      hash = hash_of(keys[i], @salt)
      block = @blocks[block_of(hash, @blocks.size)]
      block.pilots.prefetch(bucket_of(rest_of(hash, @blocks.size)))
      block.pilots.prefetch(0)  // The block's other fields are beside this one.
    }

    for i in start..end { slots[i] = @slot(keys[i]) }
  }
}

// Solves a block, and stores its items in their slots. If it can't, it stores them as they came.
simd fn fill_block<T: Plain>(
  first_slot: Size,
  items: [T],
  edit slots: [T],
  key_of: pure fn(T) -> u64,
  salt: u64,
  block_count: Size,
  edit budget: Budget,
) -> Block? fails OverBudget {
  require slots.size == items.size
  claim is_filled(
    if succeeds { result } else { none },
    first_slot,
    items,
    slots,
    key_of,
    salt,
    block_count,
  )

  // `is_filled` allows none for any block, as a first search needs. Here it has to be a stuck one.
  claim if succeeds {
    (result is none) == are_plain_pilots(none, rests_of(items, key_of, salt, block_count))
  }

  claim budget.has_paid(plain_work(rests_of(items, key_of, salt, block_count)), old budget, fails)

  rests = List.filled_by(items.size, i => rest_of(hash_of(key_of(items[i]), salt), block_count))
  prove rests == items.map(item => rest_for(key_of(item), salt, block_count))
  if BlockSize.of(items.size) is some(size) {
    found = search.solve(rests, size, edit budget) catch e {
      slots.copy_from(items)
      fail e
    }

    if found is some(pilots) {
      store_in_slots(items, rests, pilots, size, edit slots)
      return Block { first_slot, size, pilots }
    }
  }

  slots.copy_from(items)
  none
}

inline fn store_in_slots<T: Plain>(
  items: [T],
  rests: [u64],
  pilots: Pilots,
  size: BlockSize,
  edit slots: [T],
) {
  proved require items.size == size and rests.size == size and slots.size == size
  proved require rests.all_distinct(rest => slot_by(pilots, size, rest))
  claim is_permutation(slots, items)
  claim every slot in 0..size {
    any i in 0..size {
      slot_by(pilots, size, rests[i]) == slot and identical(slots[slot], items[i])
    }
  }

  spec places = rests.map(rest => slot_by(pilots, size, rest))
  for i, rest in rests {
    slot = slot_of(rest, pilots[bucket_of(rest)], size)
    slots[slot] = items[i]
  }

  proof only_reordered(items, places, slots)
}

fn of_blocks(found: [Block?], size: Size, salt: u64) -> Quick? {
  proved require found.size > 0 and every each in found {
    if each is some(block) { block.first_slot + block.size <= size }
  }

  claim is_made_of(result, found, size, salt)
  claim never panics

  var blocks = List<Block>()
  blocks.reserve_exact(found.size)
  for block in found { blocks.push(try block) }

  // allow(slow-guard): it's one pass over the blocks in each build.
  Quick { size, salt, blocks }
}
