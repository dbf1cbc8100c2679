// Tracks which of a partition's slots are taken, and finds where a bucket fits among them.

import ../lanes { bits_of_a_union, first_open, is_blocked }
import ./hashing { PartitionSize, home_of, landing, max_partition_size, shift_count, shifted }
import ./model { first_free, is_free, plain_shift }

// The words that hold a bit for each shift.
const lane_count = shift_count / 64

const word_count = max_partition_size / 64 + lane_count

// Bit i is set if slot i % size is taken. The bits go on repeating past the last slot, so that the
// slots of all a key's shifts can be read in one piece.
pub type Occupancy { pub readonly size: PartitionSize, words: Words }
  claim every bit in 0..@size + shift_count {
    is_set(@words, bit) == is_set(@words, around(bit, @size))
  }

type Words = [u64; word_count]

pub fn Occupancy.new(size: PartitionSize) -> Occupancy {
  claim result.size == size and result.taken() == range_list(0, size).map(_ => false)

  Occupancy { size, words: [0; word_count] }
}

pub spec fn Occupancy.holds(self, slot: Int) -> Bool { is_set(@words, slot) }

pub spec fn Occupancy.taken(self) -> [Bool] {
  opaque

  claim result.size == @size and every slot in 0..@size { result[slot] == @holds(slot) }

  range_list(0, @size).map(slot => @holds(slot))
}

// Takes slots for the hashes at the smallest shift that fits them all, and returns that shift.
// Returns none, and takes nothing, if there's no such shift.
pub inline fn Occupancy.place(edit self, hashes: [u64], multiplier: u64) -> u8? {
  claim @size == old @size
  claim every slot in 0..@size {
    if (old self).holds(slot) { @holds(slot) }
  }

  claim if result is some(shift) {
    every j in 0..hashes.size {
      not (old self).holds(landing(hashes[j], multiplier, shift, @size))
        and @holds(landing(hashes[j], multiplier, shift, @size))
    }
  }

  claim if result is some(shift) {
    every j in 0..hashes.size {
      every i in 0..j {
        landing(hashes[i], multiplier, shift, @size) != landing(hashes[j], multiplier, shift, @size)
      }
    }
  }

  claim result == plain_shift((old self).taken(), hashes, multiplier, @size)
  claim every slot in 0..@size {
    if @holds(slot) and not (old self).holds(slot) {
      result is some(shift)
        and any hash in hashes { landing(hash, multiplier, shift, @size) == slot }
    }
  }

  shift = try @first_free_shift(hashes, multiplier)
  for placed, hash in hashes {
    invariant every j in 0..placed {
      not (old self).holds(landing(hashes[j], multiplier, shift, @size))
        and @holds(landing(hashes[j], multiplier, shift, @size))
    }

    invariant every j in 0..placed {
      every i in 0..j {
        landing(hashes[i], multiplier, shift, @size) != landing(hashes[j], multiplier, shift, @size)
      }
    }

    invariant every slot in 0..@size {
      if @holds(slot) and not (old self).holds(slot) {
        any j in 0..placed { landing(hashes[j], multiplier, shift, @size) == slot }
      }
    }

    slot = landing(hash, multiplier, shift, @size)
    if @is_taken(slot) {
      // The slot was free, so two of these hashes share a home, and no shift would part them.
      for undone, earlier in hashes[..placed] {
        invariant every j in undone..placed { @holds(landing(hashes[j], multiplier, shift, @size)) }
        invariant every other in 0..@size {
          if @holds(other) and not (old self).holds(other) {
            any j in undone..placed { landing(hashes[j], multiplier, shift, @size) == other }
          }
        }

        @flip(landing(earlier, multiplier, shift, @size))
      }

      return none
    }

    @flip(slot)
  }

  shift
}

// Tests all the shifts at once, with a bit for each. In a `simd fn`, `blocked` is one vector.
inline fn Occupancy.first_free_shift(self, hashes: [u64], multiplier: u64) -> u8? {
  claim result == first_free(@taken(), hashes, multiplier, @size, 0)
  claim never panics

  var blocked = [u64(0); lane_count]
  for done, hash in hashes {
    invariant every shift: u8 {
      is_blocked(blocked, shift)
        == any j in 0..done { @holds(landing(hashes[j], multiplier, shift, @size)) }
    }

    @block_shifts(home_of(hash, multiplier, @size), edit blocked)
  }

  prove every shift: u8 {
    is_blocked(blocked, shift) != is_free(@taken(), hashes, multiplier, shift, @size)
  }

  u8(try first_open(blocked))
}

// Blocks each shift that moves this home to a taken slot.
inline fn Occupancy.block_shifts(self, home: Size, edit blocked: [u64; lane_count]) {
  require home < @size
  claim every shift: u8 {
    is_blocked(blocked, shift)
      == (is_blocked(old blocked, shift) or @holds(shifted(home, shift, @size)))
  }

  (word, bit) = (home >> 6, home & 63)
  for k in 0..lane_count {
    blocked[k] |= window(@words[word + k], @words[word + k + 1], bit)
  }

  prove every shift: u8 {
    is_blocked(blocked, shift)
      == (is_blocked(old blocked, shift) or @holds(shifted(home, shift, @size)))
  } by {
    k = Int(shift) / 64
    bits_of_a_union((old blocked)[k], window(@words[word + k], @words[word + k + 1], bit))
    prove has_bit(window(@words[word + k], @words[word + k + 1], bit), shift % 64)
      == is_set(@words, home + shift)
    prove around(home + shift, @size) == shifted(home, shift, @size)
  }
}

// Returns the 64 bits from `bit` on. The upper word is shifted in two steps, since a shift by 64
// isn't allowed.
inline fn window(lower: u64, upper: u64, bit: Size) -> u64 {
  require bit < 64

  (lower >> bit) | ((upper <<% 1) <<% (63 - bit))
}

inline fn Occupancy.is_taken(self, slot: Size) -> Bool {
  require slot < @size
  claim result == @holds(slot)

  (@words[slot >> 6] >> (slot & 63)) & 1 == 1
}

inline fn Occupancy.flip(edit self, slot: Size) {
  require slot < @size
  claim every other in 0..@size {
    @holds(other) == ((old self).holds(other) != (other == slot))
  }

  flip_bit(edit @words, slot)
  prove every bit in 0..@size { around(bit, @size) == bit }
  var repeat = slot + @size
  while repeat < @size + shift_count {
    invariant repeat >= @size and around(repeat, @size) == slot
    invariant every bit in 0..@size + shift_count {
      is_set(@words, bit)
        == (is_set(old @words, bit) != (bit < repeat and around(bit, @size) == slot))
    }

    proof next_repeat(repeat, @size)
    flip_bit(edit @words, repeat)
    repeat += @size
  }
}

spec fn around(bit: Int, size: PartitionSize) -> Int {
  opaque

  claim if bit >= 0 { 0 <= result < size }

  bit % size
}

proof fn next_repeat(bit: Size, size: PartitionSize) {
  claim around(bit + size, size) == around(bit, size)
  claim every other in bit + 1..bit + size { around(other, size) != around(bit, size) }
}

spec fn is_set(words: Words, bit: Int) -> Bool {
  opaque

  0 <= bit < 64 * word_count and has_bit(words[bit >> 6], bit & 63)
}

inline fn flip_bit(edit words: Words, bit: Size) {
  require bit < 64 * word_count
  claim every other in 0..64 * word_count {
    is_set(words, other) == (is_set(old words, other) != (other == bit))
  }

  words[bit >> 6] ^= u64(1) << (bit & 63)
}
