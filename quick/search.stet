// Searches for one block's pilots.

import ../duplicates { smallest_duplicate }
import ../groups { Groups, distinct_by_groups, group, members }
import ./hashing { BlockSize, Pilots, bucket_count, bucket_of, round_count, sent_to }
import ./ring { Ring, were_taken }

// Few blocks need a second try. Each try starts from another round.
const try_count = 16

pub spec fn slot_by(pilots: Pilots, size: BlockSize, rest: u64) -> Int {
  opaque

  claim 0 <= result < size

  sent_to(rest, pilots[bucket_of(rest)], size)
}

// Returns pilots that give each of a block's keys its own slot. Returns none if two have the same
// rest, or the block is stuck on every try.
pub simd fn solve(rests: [u64], size: BlockSize) -> Pilots? {
  require rests.size == size
  claim if result is some(pilots) { rests.all_distinct(rest => slot_by(pilots, size, rest)) }
  claim never panics

  buckets = group(rests, bucket_count, rest => bucket_of(rest))
  prove every g in 0..bucket_count { buckets.at(g) == members(rests, rest => bucket_of(rest), g) }
  order = buckets.largest_first()
  for first_round in 0..try_count {
    if find_pilots(buckets, order, size, first_round) is some(pilots) {
      prove every g in 0..bucket_count {
        buckets.at(g).all_distinct(rest => slot_by(pilots, size, rest))
      } by {
        prove is_spread(buckets.at(g), pilots[g], size)
        prove every rest in buckets.at(g) {
          slot_by(pilots, size, rest) == sent_to(rest, pilots[g], size)
        }
      }

      proof distinct_by_groups(rests, rest => bucket_of(rest), rest => slot_by(pilots, size, rest))
      return pilots
    }

    // Every other try would be stuck too, and a bad set can have a duplicate in each block.
    if first_round == 0 and smallest_duplicate(rests) is not none { return none }
  }

  none
}

// Gives each bucket in turn the first pilot that fits, or returns none if one has no such pilot.
simd fn find_pilots(
  buckets: Groups<u64>,
  order: [Int],
  size: BlockSize,
  first_round: Int,
) -> Pilots? {
  require 0 <= first_round < round_count
  proved require order.size == bucket_count and buckets.starts.size == bucket_count + 1
  proved require order.all_distinct(g => g) and every g in order { 0 <= g < bucket_count }
  proved require every g in 0..order.size { order.has(g) }
  claim if result is some(pilots) {
    every g in 0..order.size { is_spread(buckets.at(g), pilots[g], size) }
  }

  claim if result is some(pilots) {
    every g in 0..order.size {
      every h in 0..order.size {
        g == h or every a in buckets.at(g) {
          every b in buckets.at(h) { sent_to(a, pilots[g], size) != sent_to(b, pilots[h], size) }
        }
      }
    }
  }

  var ring = Ring.new(size), pilots = [u16(0); bucket_count]
  for done, bucket in order {
    invariant ring.size == size
    invariant every j in 0..done { is_spread(buckets.at(order[j]), pilots[order[j]], size) }
    invariant every j in 0..done {
      every rest in buckets.at(order[j]) { ring.taken[sent_to(rest, pilots[order[j]], size)] }
    }

    invariant every j in 0..done {
      every i in 0..j {
        every a in buckets.at(order[i]) {
          every b in buckets.at(order[j]) {
            sent_to(a, pilots[order[i]], size) != sent_to(b, pilots[order[j]], size)
          }
        }
      }
    }

    pilots[bucket] = try place_bucket(edit ring, buckets.at(bucket), first_round)
  }

  pilots
}

spec fn is_spread(rests: [u64], pilot: u16, size: BlockSize) -> Bool {
  rests.all_distinct(rest => sent_to(rest, pilot, size))
}

inline fn place_bucket(edit ring: Ring, rests: [u64], first_round: Int) -> u16? {
  require 0 <= first_round < round_count
  claim ring.size == old ring.size
  claim every slot in 0..ring.size {
    if (old ring.taken)[slot] { ring.taken[slot] }
  }

  claim if result is some(pilot) {
    were_taken(rests, pilot, ring.size, old ring.taken, ring.taken)
  }

  claim terminates

  // A `for` would be unrolled 64 times.
  var round = first_round
  loop {
    invariant ring.size == old ring.size
    invariant every slot in 0..ring.size {
      if (old ring.taken)[slot] { ring.taken[slot] }
    }

    decreases (first_round - round - 1).floor_mod(round_count)

    if ring.place(rests, round) is some(pilot) { return pilot }
    round = (round + 1) % round_count
    if round == first_round { return none }
  }
}
