// Searches for one block's pilots.

import ../duplicates { smallest_duplicate }
import ../groups { Groups, group }
import ./hashing { BlockSize, Pilots, bucket_count, bucket_of, round_count, slot_of }
import ./ring { Ring }

// Few blocks need a second try. Each try starts from another round.
const try_count = 16

// Returns pilots that give each of a block's keys its own slot. Returns none if two have the same
// rest, or the block is stuck on every try.
pub simd fn solve(rests: [u64], size: BlockSize) -> Pilots? {
  require rests.size == size
  tested claim if result is some(pilots) {
    rests.map(rest => slot_of(rest, pilots[bucket_of(rest)], size)).sorted() == range_list(0, size)
  }

  buckets = group(rests, bucket_count, rest => bucket_of(rest))
  order = buckets.largest_first()
  for first_round in 0..try_count {
    if find_pilots(buckets, order, size, first_round) is some(pilots) { return pilots }

    // Every other try would be stuck too, and a bad set can have a duplicate in each block.
    if first_round == 0 and smallest_duplicate(rests) is not none { return none }
  }

  none
}

// Gives each bucket in turn the first pilot that fits, or returns none if one has no such pilot.
simd fn find_pilots(
  buckets: Groups<u64>,
  order: [Int],
  size: BlockSize,
  first_round: Int,
) -> Pilots? {
  require 0 <= first_round < round_count

  var ring = Ring.new(size), pilots = [u16(0); bucket_count]
  for bucket in order {
    pilots[bucket] = try place_bucket(edit ring, buckets.at(bucket), first_round)
  }

  pilots
}

inline fn place_bucket(edit ring: Ring, rests: [u64], first_round: Int) -> u16? {
  require 0 <= first_round < round_count
  claim terminates

  // A `for` would be unrolled 64 times.
  var round = first_round
  loop {
    decreases (first_round - round - 1).floor_mod(round_count)

    if ring.place(rests, round) is some(pilot) { return pilot }
    round = (round + 1) % round_count
    if round == first_round { return none }
  }
}
