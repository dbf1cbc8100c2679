// Searches for one partition's pilots.

import ../duplicates { smallest_duplicate }
import ../groups { Groups, group }
import ./hashing { PartitionSize, bucket_of, multiplier_of, pilot_of, round_count, slot_of }
import ./occupancy { Occupancy }

// About one full-sized partition in 2,000 needs a second try, and a small one needs more.
const try_count = 32

// Has a pilot for each bucket, and says which try found them.
pub data Solution { size: PartitionSize, retry: u8, pilots: List<u16> }

// Returns pilots that give each of a partition's hashes its own slot. Returns none if the partition
// is empty or too large, has two equal hashes, or is stuck on every try.
pub fn solve(hashes: [u64], partition_count: Size, bucket_count: Size) -> Solution? {
  require partition_count > 0, bucket_count > 0
  tested claim if result is some(solution) {
    slots = hashes.map(hash => {
      pilot = solution.pilots[bucket_of(hash, partition_count, bucket_count)]
      slot_of(hash, pilot, solution.retry, solution.size)
    })

    slots.sorted() == range_list(0, hashes.size)
  }

  size = try PartitionSize.of(hashes.size)
  buckets = group(hashes, bucket_count, hash => { bucket_of(hash, partition_count, bucket_count) })

  order = buckets.largest_first()
  for retry in 0..try_count {
    if find_pilots(buckets, order, size, u8(retry)) is some(pilots) {
      return Solution { size, retry: u8(retry), pilots }
    }

    // Every other try would be stuck too, and a bad set can have a duplicate in each partition.
    if retry == 0 and smallest_duplicate(hashes) is not none { return none }
  }

  none
}

// Gives each bucket in turn the smallest pilot that fits, or returns none if one has no such pilot.
simd fn find_pilots(
  buckets: Groups<u64>,
  order: [Int],
  size: PartitionSize,
  retry: u8,
) -> List<u16>? {
  var occupancy = Occupancy.new(size), pilots = List.filled(order.size, u16(0))
  for bucket in order {
    pilots[bucket] = try place_bucket(edit occupancy, buckets.at(bucket), retry)
  }

  pilots
}

inline fn place_bucket(edit occupancy: Occupancy, hashes: [u64], retry: u8) -> u16? {
  for round in 0..round_count {
    if occupancy.place(hashes, multiplier_of(retry, u8(round))) is some(shift) {
      return pilot_of(u8(round), shift)
    }
  }

  none
}
