// Tracks which of a partition's slots are taken, and finds where a bucket fits among them.

import ./hashing { PartitionSize, home_of, landing, max_partition_size, shift_count }

// The words that hold a bit for each shift.
const lane_count = shift_count / 64

const word_count = max_partition_size / 64 + lane_count

// Bit i is set if slot i % size is taken. The bits go on repeating past the last slot, so that the
// slots of all a key's shifts can be read in one piece.
pub type Occupancy { pub readonly size: PartitionSize, words: Words }

type Words = [u64; word_count]

pub fn Occupancy.new(size: PartitionSize) -> Occupancy {
  Occupancy { size, words: [0; word_count] }
}

pub spec fn Occupancy.holds(self, slot: Int) -> Bool { is_set(@words, slot) }

// Takes slots for the hashes at the smallest shift that fits them all, and returns that shift.
// Returns none, and takes nothing, if there's no such shift.
pub inline fn Occupancy.place(edit self, hashes: [u64], multiplier: u64) -> u8? {
  claim @size == old @size
  claim every slot in 0..@size {
    if (old self).holds(slot) { @holds(slot) }
  }

  claim if result is some(shift) {
    every j in 0..hashes.size {
      not (old self).holds(landing(hashes[j], multiplier, shift, @size))
        and @holds(landing(hashes[j], multiplier, shift, @size))
    }
  }

  claim if result is some(shift) {
    every j in 0..hashes.size {
      every i in 0..j {
        landing(hashes[i], multiplier, shift, @size) != landing(hashes[j], multiplier, shift, @size)
      }
    }
  }

  shift = try @first_free_shift(hashes, multiplier)
  for placed, hash in hashes {
    invariant every slot in 0..@size {
      if (old self).holds(slot) { @holds(slot) }
    }

    invariant every j in 0..placed {
      not (old self).holds(landing(hashes[j], multiplier, shift, @size))
        and @holds(landing(hashes[j], multiplier, shift, @size))
    }

    invariant every j in 0..placed {
      every i in 0..j {
        landing(hashes[i], multiplier, shift, @size) != landing(hashes[j], multiplier, shift, @size)
      }
    }

    slot = landing(hash, multiplier, shift, @size)
    if @is_taken(slot) {
      // The slot was free, so two of these hashes share a home, and no shift would part them.
      for earlier in hashes[..placed] {
        invariant every other in 0..@size {
          if (old self).holds(other) { @holds(other) }
        }

        @flip(landing(earlier, multiplier, shift, @size))
      }

      return none
    }

    @flip(slot)
  }

  shift
}

// Tests all the shifts at once, with a bit for each. In a `simd fn`, `blocked` is one vector.
inline fn Occupancy.first_free_shift(self, hashes: [u64], multiplier: u64) -> u8? {
  claim never panics

  var blocked = [u64(0); lane_count]
  for hash in hashes {
    home = home_of(hash, multiplier, @size)
    (word, bit) = (home >> 6, home & 63)
    for k in 0..lane_count {
      // The upper word is shifted in two steps, since a shift by 64 isn't allowed.
      blocked[k] |= (@words[word + k] >> bit) | ((@words[word + k + 1] <<% 1) <<% (63 - bit))
    }
  }

  var open_lanes: u32 = 0
  for k in 0..lane_count {
    open_lanes |= if blocked[k] != u64.max_value() { u32(1) << k } else { 0 }
  }

  if open_lanes == 0 { return none }

  // Indexing `blocked` itself by a variable would keep it in memory throughout the loop above.
  lanes = copy blocked
  lane = open_lanes.trailing_zeros()
  u8(lane * 64 + (~lanes[lane]).trailing_zeros())
}

inline fn Occupancy.is_taken(self, slot: Size) -> Bool {
  require slot < @size
  claim result == @holds(slot)

  (@words[slot >> 6] >> (slot & 63)) & 1 == 1
}

inline fn Occupancy.flip(edit self, slot: Size) {
  require slot < @size
  claim every other in 0..@size {
    @holds(other) == ((old self).holds(other) != (other == slot))
  }

  flip_bit(edit @words, slot)
  var repeat = slot + @size
  while repeat < @size + shift_count {
    invariant repeat >= @size
    invariant every other in 0..@size {
      @holds(other) == ((old self).holds(other) != (other == slot))
    }

    flip_bit(edit @words, repeat)
    repeat += @size
  }
}

spec fn is_set(words: Words, bit: Int) -> Bool {
  opaque

  0 <= bit < 64 * word_count and has_bit(words[bit >> 6], bit & 63)
}

inline fn flip_bit(edit words: Words, bit: Size) {
  require bit < 64 * word_count
  claim every other in 0..64 * word_count {
    is_set(words, other) == (is_set(old words, other) != (other == bit))
  }

  proof flips_one_bit(words[bit >> 6], bit & 63)
  words[bit >> 6] ^= u64(1) << (bit & 63)
}

proof fn flips_one_bit(word: u64, bit: Int) {
  require 0 <= bit < 64
  claim every k in 0..64 {
    has_bit(word ^ (u64(1) <<% bit), k) == (has_bit(word, k) != (k == bit))
  }
}
