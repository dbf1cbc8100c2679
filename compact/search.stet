// Searches for one partition's pilots.

import ../budget { Budget, OverBudget }
import ../duplicates { distinct_has_no_duplicate, has_no_duplicate, smallest_duplicate }
import ../groups { Groups, by_size, distinct_by_groups, group, members, members_ignore_order }
import ../sizes { real_size }
import ./hashing {
  PartitionSize, bucket_of, landing, multiplier_of, pilot_of, round_count, sent_to, work_of_round,
}
import ./model {
  bucket_work, pilots_from, plain_pilot, plain_try, taken_after, try_ignores_order, try_work,
  work_from,
}
import ./occupancy { Occupancy }

part proofs/search

// About one full-sized partition in 2,000 needs a second try, and a small one needs more.
const try_count = 32

// Has a pilot for each bucket, and says which try found them.
pub data Solution { size: PartitionSize, retry: u8, pilots: List<u16> }

pub spec fn Solution.solves(
  self,
  hashes: [u64],
  partition_count: Size,
  bucket_count: Size,
) -> Bool {
  @size == hashes.size
    and @pilots.size == bucket_count
    and hashes.all_distinct(hash => @slot(hash, partition_count, bucket_count))
}

pub spec fn Solution.slot(self, hash: u64, partition_count: Size, bucket_count: Size) -> Int {
  opaque

  claim 0 <= result < @size

  sent_to(hash, @pilots.get(bucket_of(hash, partition_count, bucket_count)) else 0, @retry, @size)
}

// Returns pilots that give each of a partition's hashes its own slot. Returns none if the partition
// is empty or too large, has two equal hashes, or is stuck on every try.
pub fn solve(
  hashes: [u64],
  partition_count: Size,
  bucket_count: Size,
  edit budget: Budget,
) -> Solution? fails OverBudget {
  require partition_count > 0, bucket_count > 0
  claim if succeeds and result is some(solution) {
    solution.solves(hashes, partition_count, bucket_count)
  }

  claim if succeeds {
    is_plain_solution(result, hashes, partition_count, bucket_count)
  }

  claim budget.has_paid(plain_work(hashes, partition_count, bucket_count), old budget, fails)
  claim never panics

  size = try PartitionSize.of(hashes.size)
  buckets = group(hashes, bucket_count, hash => { bucket_of(hash, partition_count, bucket_count) })

  prove every g in 0..bucket_count {
    buckets.at(g) == members(hashes, hash => bucket_of(hash, partition_count, bucket_count), g)
  } by {
    prove buckets.at(g)
      == hashes.filter(hash => bucket_of(hash, partition_count, bucket_count) == g)
  }

  order = buckets.largest_first()
  prove buckets.lists() == buckets_of(hashes, partition_count, bucket_count)
  for retry in 0..try_count {
    invariant every earlier: u8 {
      earlier >= retry or plain_try(buckets.lists(), earlier, size) is none
    }

    invariant if retry == 0 {
      budget.left == old budget.left
    } else {
      has_no_duplicate(hashes)
        and budget.left - work_of_tries(retry, buckets.lists(), size)
          == old budget.left - work_of_tries(0, buckets.lists(), size)
    }

    invariant budget.left <= old budget.left

    if find_pilots(buckets, order, size, u8(retry), edit budget) is some(pilots) {
      solution = Solution { size, retry: u8(retry), pilots }
      prove every g in 0..bucket_count {
        buckets.at(g).all_distinct(hash => solution.slot(hash, partition_count, bucket_count))
      } by {
        prove is_spread(buckets.at(g), solution.pilots[g], u8(retry), size)
        prove every hash in buckets.at(g) {
          solution.slot(hash, partition_count, bucket_count)
            == sent_to(hash, solution.pilots[g], u8(retry), size)
        }
      }

      proof distinct_by_groups(
        hashes,
        hash => bucket_of(hash, partition_count, bucket_count),
        hash => solution.slot(hash, partition_count, bucket_count),
      )
      proof distinct_has_no_duplicate(hashes)
      return solution
    }

    // Every other try would be stuck too, and a bad set can have a duplicate in each partition.
    if retry == 0 and smallest_duplicate(hashes) is not none { return none }
  }

  none
}

// Gives each bucket in turn the smallest pilot that fits, or returns none if one has no such pilot.
simd fn find_pilots(
  buckets: Groups<u64>,
  order: [Int],
  size: PartitionSize,
  retry: u8,
  edit budget: Budget,
) -> List<u16>? fails OverBudget {
  proved require order.size == buckets.starts.size - 1 and order.all_distinct(g => g)
  proved require every g in order { 0 <= g < order.size }
  proved require every g in 0..order.size { order.has(g) }
  proved require order == by_size(buckets.lists().map(bucket => bucket.size))
  claim budget.has_paid(try_work(buckets.lists(), retry, size), old budget, fails)
  claim if succeeds { result == plain_try(buckets.lists(), retry, size) }
  claim if succeeds and result is some(pilots) { pilots.size == order.size }
  claim if succeeds and result is some(pilots) {
    every g in 0..order.size { is_spread(buckets.at(g), pilots[g], retry, size) }
  }

  claim if succeeds and result is some(pilots) {
    every g in 0..order.size {
      every h in 0..order.size {
        g == h or every a in buckets.at(g) {
          every b in buckets.at(h) {
            sent_to(a, pilots[g], retry, size) != sent_to(b, pilots[h], retry, size)
          }
        }
      }
    }
  }

  var occupancy = Occupancy.new(size), pilots = List.filled(order.size, u16(0))
  for done, bucket in order {
    invariant pilots_from(done, buckets.lists(), order, occupancy.taken(), pilots, retry, size)
      == plain_try(buckets.lists(), retry, size)
    invariant budget.left - work_from(done, buckets.lists(), order, occupancy.taken(), retry, size)
      == old budget.left - try_work(buckets.lists(), retry, size)
    invariant every j in 0..done {
      is_spread(buckets.at(order[j]), pilots[order[j]], retry, size)
    }

    invariant every j in 0..done {
      every hash in buckets.at(order[j]) {
        occupancy.holds(sent_to(hash, pilots[order[j]], retry, size))
      }
    }

    invariant every j in 0..done {
      every i in 0..j {
        every a in buckets.at(order[i]) {
          every b in buckets.at(order[j]) {
            sent_to(a, pilots[order[i]], retry, size) != sent_to(b, pilots[order[j]], retry, size)
          }
        }
      }
    }

    pilots[bucket] = try place_bucket(edit occupancy, buckets.at(bucket), retry, edit budget)
  }

  pilots
}

spec fn is_spread(hashes: [u64], pilot: u16, retry: u8, size: PartitionSize) -> Bool {
  hashes.all_distinct(hash => sent_to(hash, pilot, retry, size))
}

inline fn place_bucket(
  edit occupancy: Occupancy,
  hashes: [u64],
  retry: u8,
  edit budget: Budget,
) -> u16? fails OverBudget {
  claim occupancy.size == old occupancy.size
  claim budget.has_paid(
    bucket_work((old occupancy).taken(), hashes, retry, occupancy.size, 0),
    old budget,
    fails,
  )
  claim if succeeds {
    result == plain_pilot((old occupancy).taken(), hashes, retry, occupancy.size, 0)
  }

  claim if succeeds and result is some(pilot) {
    occupancy.taken() == taken_after((old occupancy).taken(), hashes, pilot, retry, occupancy.size)
  }

  claim every slot in 0..occupancy.size {
    if (old occupancy).holds(slot) { occupancy.holds(slot) }
  }

  claim if succeeds and result is some(pilot) {
    is_spread(hashes, pilot, retry, occupancy.size) and every hash in hashes {
      slot = sent_to(hash, pilot, retry, occupancy.size)
      occupancy.holds(slot) and not (old occupancy).holds(slot)
    }
  }

  for round in 0..round_count {
    invariant occupancy.size == old occupancy.size and occupancy.taken() == (old occupancy).taken()
    invariant plain_pilot((old occupancy).taken(), hashes, retry, occupancy.size, round)
      == plain_pilot((old occupancy).taken(), hashes, retry, occupancy.size, 0)
    invariant budget.left
        - bucket_work((old occupancy).taken(), hashes, retry, occupancy.size, round)
      == old budget.left - bucket_work((old occupancy).taken(), hashes, retry, occupancy.size, 0)

    budget.spend(work_of_round(hashes.size, occupancy.size))
    if occupancy.place(hashes, multiplier_of(retry, u8(round))) is some(shift) {
      prove every hash in hashes {
        sent_to(hash, pilot_of(u8(round), shift), retry, occupancy.size)
          == landing(hash, multiplier_of(retry, u8(round)), shift, occupancy.size)
      }

      return pilot_of(u8(round), shift)
    }
  }

  none
}
