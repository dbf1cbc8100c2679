// The layout that `arrange` makes for a large set, which takes the fewest instructions to look up.
//
// The keys are split into blocks, and each block into buckets. All that's kept of a bucket is a
// 16-bit pilot, which sends its keys to slots that no other bucket uses.

import bytes { Bytes }
import ./quick/dealing { Deck, Moved, wave_count }
import ./quick/hashing { BlockSize, Pilots, block_of, bucket_of, hash_of, rest_of, slot_of }
import ./quick/search

// That's six keys to a bucket, or 2.67 bits a key. The largest size is eight standard deviations
// away, which leaves chance no real way to overfill a block.
const mean_block_size = 3600

// `find_slots` asks for this many pilots before it reads the first.
const lookup_batch_size = 128

pub type Quick { pub readonly size: Size, salt: u64, blocks: List<Block> }
  where blocks.size > 0 and every block in blocks { block.first_slot + block.size <= size }

pub Quick is Equal
pub Quick is Bytes { is_saved = true }

data Block { first_slot: Size, size: BlockSize, pilots: Pilots }

// Moves each item to its key's slot. Returns none if a block is stuck, or too large or too small,
// and the items are then in no useful order.
pub inline fn arrange<T: Plain>(edit items: [T], key_of: pure fn(T) -> u64, seed: u64) -> Quick? {
  require items.size > 0

  // Multiplying by an even salt would lose a key's top bits.
  salt = seed | 1
  block_count: Size = items.size.ceil_div(mean_block_size)
  deck =
    Deck.new(edit items, block_count, item => block_of(hash_of(key_of(item), salt), block_count))
  var found = List<Block?>(), moved = Moved<T>()
  found.reserve_exact(block_count)
  for wave in 0..wave_count {
    invariant deck.keeps_the_rest(wave, deck.wave_start(wave), items, moved)

    deck.make_room(wave, items, edit moved)
    found.append(deck.deal(wave, edit items, moved, (first_slot, dealt, edit place) => {
      fill_block(first_slot, dealt, edit place, item => {
        rest_of(hash_of(key_of(item), salt), block_count)
      })
    }))
  }

  of_blocks(found, items.size, salt)
}

pub fn Quick.slot(self, key: u64) -> Size {
  claim result < @size
  claim never panics

  hash = hash_of(key, @salt)
  block = @blocks[block_of(hash, @blocks.size)]
  rest = rest_of(hash, @blocks.size)
  block.first_slot + slot_of(rest, block.pilots[bucket_of(rest)], block.size)
}

pub fn Quick.find_slots(self, keys: [u64], edit slots: [Size]) {
  require slots.size == keys.size
  claim every i in 0..keys.size { slots[i] == @slot(keys[i]) }

  for start in 0..keys.size by lookup_batch_size {
    end = min(start + lookup_batch_size, keys.size)
    for i in start..end {
      hash = hash_of(keys[i], @salt)
      block = @blocks[block_of(hash, @blocks.size)]
      block.pilots.prefetch(bucket_of(rest_of(hash, @blocks.size)))
      block.pilots.prefetch(0)  // The block's other fields are beside this one.
    }

    for i in start..end { slots[i] = @slot(keys[i]) }
  }
}

// Solves a block, and stores its items in their slots. If it can't, it stores them as they came.
simd fn fill_block<T: Plain>(
  first_slot: Size,
  items: [T],
  edit slots: [T],
  rest_of_item: pure fn(T) -> u64,
) -> Block? {
  require slots.size == items.size

  rests = List.filled_by(items.size, i => rest_of_item(items[i]))
  if BlockSize.of(items.size) is some(size) and search.solve(rests, size) is some(pilots) {
    for i, rest in rests {
      slots[slot_of(rest, pilots[bucket_of(rest)], size)] = items[i]
    }

    return Block { first_slot, size, pilots }
  }

  slots.copy_from(items)
  none
}

fn of_blocks(found: [Block?], size: Size, salt: u64) -> Quick? {
  var blocks = List<Block>()
  blocks.reserve_exact(found.size)
  for block in found { blocks.push(try block) }

  // allow(slow-guard): it's one pass over the blocks in each build.
  Quick { size, salt, blocks }
}
