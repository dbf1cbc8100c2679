// Searches for one block's pilots.

import ../budget { Budget, OverBudget }
import ../duplicates { distinct_has_no_duplicate, has_no_duplicate, smallest_duplicate }
import ../groups { Groups, by_size, distinct_by_groups, group, members, members_ignore_order }
import ../sizes { real_size }
import ./hashing {
  BlockSize, Pilots, Round, bucket_count, bucket_of, round_count, sent_to, work_of_round,
}
import ./model {
  bucket_work, is_spread, pilots_from, plain_pilot, plain_try, taken_after, try_ignores_order,
  try_work, work_from,
}
import ./ring { Ring, were_taken }

part proofs/search

// Few blocks need a second try. Each try starts from another round.
const try_count = 16

pub spec fn slot_by(pilots: Pilots, size: BlockSize, rest: u64) -> Int {
  opaque

  claim 0 <= result < size

  sent_to(rest, pilots[bucket_of(rest)], size)
}

// Returns pilots that give each of a block's keys its own slot. Returns none if two have the same
// rest, or the block is stuck on every try.
pub simd fn solve(rests: [u64], size: BlockSize, edit budget: Budget) -> Pilots? fails OverBudget {
  require rests.size == size
  claim if succeeds and result is some(pilots) {
    rests.all_distinct(rest => slot_by(pilots, size, rest))
  }

  claim if succeeds { are_plain_pilots(result, rests) }
  claim budget.has_paid(plain_work(rests), old budget, fails)
  claim never panics

  buckets = group(rests, bucket_count, rest => bucket_of(rest))
  prove every g in 0..bucket_count { buckets.at(g) == members(rests, rest => bucket_of(rest), g) }
  order = buckets.largest_first()
  prove buckets.lists() == buckets_of(rests)
  for first_round in 0..try_count {
    invariant are_tries_stuck(first_round, buckets.lists(), size)
    invariant if first_round == 0 {
      budget.left == old budget.left
    } else {
      has_no_duplicate(rests)
        and budget.left - work_of_tries(first_round, buckets.lists(), size)
          == old budget.left - work_of_tries(0, buckets.lists(), size)
    }

    if find_pilots(buckets, order, size, first_round, edit budget) is some(pilots) {
      prove every g in 0..bucket_count {
        buckets.at(g).all_distinct(rest => slot_by(pilots, size, rest))
      } by {
        prove is_spread(buckets.at(g), pilots[g], size)
        prove every rest in buckets.at(g) {
          slot_by(pilots, size, rest) == sent_to(rest, pilots[g], size)
        }
      }

      // Without this step, the proof only passes by the longest search.
      prove every a in rests {
        every b in rests {
          bucket_of(a) == bucket_of(b) or slot_by(pilots, size, a) != slot_by(pilots, size, b)
        }
      } by {
        prove buckets.at(bucket_of(a)).has(a) and buckets.at(bucket_of(b)).has(b)
        prove slot_by(pilots, size, a) == sent_to(a, pilots[bucket_of(a)], size)
        prove slot_by(pilots, size, b) == sent_to(b, pilots[bucket_of(b)], size)
      }

      proof distinct_by_groups(rests, rest => bucket_of(rest), rest => slot_by(pilots, size, rest))
      proof distinct_has_no_duplicate(rests)
      prove is_first_try(first_round, pilots, buckets_of(rests), size)
      return pilots
    }

    // Every other try would be stuck too, and a bad set can have a duplicate in each block.
    if first_round == 0 and smallest_duplicate(rests) is not none { return none }
  }

  none
}

// Gives each bucket in turn the first pilot that fits, or returns none if one has no such pilot.
simd fn find_pilots(
  buckets: Groups<u64>,
  order: [Int],
  size: BlockSize,
  first_round: Round,
  edit budget: Budget,
) -> Pilots? fails OverBudget {
  proved require order.size == bucket_count and buckets.starts.size == bucket_count + 1
  proved require order.all_distinct(g => g) and every g in order { 0 <= g < bucket_count }
  proved require every g in 0..order.size { order.has(g) }
  proved require order == by_size(buckets.lists().map(bucket => bucket.size))
  claim budget.has_paid(try_work(buckets.lists(), first_round, size), old budget, fails)
  claim if succeeds and result is some(pilots) {
    plain_try(buckets.lists(), first_round, size) == pilots[..]
  }

  claim if succeeds and result is none { plain_try(buckets.lists(), first_round, size) is none }

  claim if succeeds and result is some(pilots) {
    every g in 0..order.size { is_spread(buckets.at(g), pilots[g], size) }
  }

  claim if succeeds and result is some(pilots) {
    every g in 0..order.size {
      every h in 0..order.size {
        g == h or every a in buckets.at(g) {
          every b in buckets.at(h) { sent_to(a, pilots[g], size) != sent_to(b, pilots[h], size) }
        }
      }
    }
  }

  var ring = Ring.new(size), pilots = [u16(0); bucket_count]
  for done, bucket in order {
    invariant pilots_from(done, buckets.lists(), order, ring.taken, pilots, first_round, size)
      == plain_try(buckets.lists(), first_round, size)
    invariant budget.left - work_from(done, buckets.lists(), order, ring.taken, first_round, size)
      == old budget.left - try_work(buckets.lists(), first_round, size)
    invariant every j in 0..done { is_spread(buckets.at(order[j]), pilots[order[j]], size) }
    invariant every j in 0..done {
      every rest in buckets.at(order[j]) { ring.taken[sent_to(rest, pilots[order[j]], size)] }
    }

    invariant every j in 0..done {
      every i in 0..j {
        every a in buckets.at(order[i]) {
          every b in buckets.at(order[j]) {
            sent_to(a, pilots[order[i]], size) != sent_to(b, pilots[order[j]], size)
          }
        }
      }
    }

    pilots[bucket] = try place_bucket(edit ring, buckets.at(bucket), first_round, edit budget)
  }

  pilots
}

inline fn place_bucket(
  edit ring: Ring,
  rests: [u64],
  first_round: Round,
  edit budget: Budget,
) -> u16? fails OverBudget {
  spec work = bucket_work(old ring.taken, rests, first_round, old ring.size, first_round)

  claim ring.size == old ring.size
  claim budget.has_paid(work, old budget, fails)
  claim if succeeds {
    result == plain_pilot(old ring.taken, rests, first_round, ring.size, first_round)
  }

  claim if succeeds and result is some(pilot) {
    ring.taken == taken_after(old ring.taken, rests, pilot, ring.size)
  }

  claim every slot in 0..ring.size {
    if (old ring.taken)[slot] { ring.taken[slot] }
  }

  claim if succeeds and result is some(pilot) {
    were_taken(rests, pilot, ring.size, old ring.taken, ring.taken)
  }

  claim terminates

  // A `for` would be unrolled 64 times.
  var round: Round = first_round
  loop {
    invariant ring.size == old ring.size and ring.taken == old ring.taken
    invariant plain_pilot(old ring.taken, rests, first_round, ring.size, round)
      == plain_pilot(old ring.taken, rests, first_round, ring.size, first_round)
    invariant budget.left - bucket_work(old ring.taken, rests, first_round, ring.size, round)
      == old budget.left - work

    decreases (first_round - round - 1).floor_mod(round_count)

    budget.spend(work_of_round(rests.size))
    if ring.place(rests, round) is some(pilot) { return pilot }
    round = (round + 1) % round_count
    if round == first_round { return none }
  }
}
