// Tracks which of a partition's slots are taken, and finds where a bucket fits among them.

import ./hashing { PartitionSize, home_of, max_partition_size, shift_count, shifted }

// The words that hold a bit for each shift.
const lane_count = shift_count / 64

// Bit i is set if slot i % size is taken. The bits go on repeating past the last slot, so that the
// slots of all a key's shifts can be read in one piece.
pub type Occupancy { size: PartitionSize, words: [u64; max_partition_size / 64 + lane_count] }

pub fn Occupancy.new(size: PartitionSize) -> Occupancy {
  Occupancy { size, words: [0; max_partition_size / 64 + lane_count] }
}

// Takes slots for the hashes at the smallest shift that fits them all, and returns that shift.
// Returns none, and takes nothing, if there's no such shift.
pub inline fn Occupancy.place(edit self, hashes: [u64], multiplier: u64) -> u8? {
  shift = try @first_free_shift(hashes, multiplier)
  for placed, hash in hashes {
    slot = shifted(home_of(hash, multiplier, @size), shift, @size)
    if @is_taken(slot) {
      // The slot was free, so two of these hashes share a home, and no shift would part them.
      for earlier in hashes[..placed] {
        @flip(shifted(home_of(earlier, multiplier, @size), shift, @size))
      }

      return none
    }

    @flip(slot)
  }

  shift
}

// Tests all the shifts at once, with a bit for each. In a `simd fn`, `blocked` is one vector.
inline fn Occupancy.first_free_shift(self, hashes: [u64], multiplier: u64) -> u8? {
  var blocked = [u64(0); lane_count]
  for hash in hashes {
    home = home_of(hash, multiplier, @size)
    (word, bit) = (home >> 6, home & 63)
    for k in 0..lane_count {
      // The upper word is shifted in two steps, since a shift by 64 isn't allowed.
      blocked[k] |= (@words[word + k] >> bit) | ((@words[word + k + 1] <<% 1) <<% (63 - bit))
    }
  }

  var open_lanes: u32 = 0
  for k in 0..lane_count {
    open_lanes |= if blocked[k] != u64.max_value() { u32(1) << k } else { 0 }
  }

  if open_lanes == 0 { return none }

  // Indexing `blocked` itself by a variable would keep it in memory throughout the loop above.
  lanes = copy blocked
  lane = open_lanes.trailing_zeros()
  u8(lane * 64 + (~lanes[lane]).trailing_zeros())
}

inline fn Occupancy.is_taken(self, slot: Size) -> Bool {
  require slot < @size

  (@words[slot >> 6] >> (slot & 63)) & 1 == 1
}

inline fn Occupancy.flip(edit self, slot: Size) {
  require slot < @size

  @words[slot >> 6] ^= u64(1) << (slot & 63)
  var repeat = slot + @size
  while repeat < @size + shift_count {
    @words[repeat >> 6] ^= u64(1) << (repeat & 63)
    repeat += @size
  }
}
