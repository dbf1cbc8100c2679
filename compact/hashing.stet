// The arithmetic that takes a key to its slot. Building and looking up both go through it.
//
//   key -> hash -> partition -> bucket -> the bucket's pilot -> slot in the partition
//
// A pilot is 16 bits. Its high byte picks a round, which scatters the bucket's keys afresh, and its
// low byte is a shift, which moves them all along by that many slots. The search can then try all
// the shifts of a round at once.
//
// Saved functions depend on every formula here but `work_of_round`, so changing one needs a new
// saved version. That one changes no slot, and only decides which keys are refused.

import splitmix
import ../budget { round_work }

must not panic

pub const round_count = 256
pub const shift_count = 256

// A partition's hashes take at most 64 KB, so its search stays in the processor's cache.
pub const max_partition_size = 8192

pub type PartitionSize = u16 where 1 <= it <= max_partition_size

// No two keys have the same hash, so only a duplicate can be impossible to tell apart.
pub inline fn hash_of(key: u64, salt: u64) -> u64 { splitmix.mix(key ^ salt) }

pub fn partition_of(hash: u64, partition_count: Size) -> Size {
  claim result < max(partition_count, 1)

  scale(hash, partition_count)
}

// Returns the hash's bucket within its partition. The early buckets get many keys, which are easy
// to place while the partition is nearly empty, and the late ones get few, to fill the last gaps.
pub fn bucket_of(hash: u64, partition_count: Size, bucket_count: Size) -> Size {
  claim result < max(bucket_count, 1)

  // Choosing the partition left this fraction over, and the curve is (7x³ + x) / 8.
  x = hash *% u64(partition_count)
  cube = x.mul_high(x).mul_high(x)
  scale(cube - (cube >> 3) + (x >> 3), bucket_count)
}

// Each retry of a stuck partition has rounds of its own.
pub inline fn multiplier_of(retry: u8, round: u8) -> u64 {
  if retry == 0 { first_multipliers[Int(round)] } else { mix_multiplier(retry, round) }
}

inline fn mix_multiplier(retry: u8, round: u8) -> u64 {
  splitmix.mix(u64(retry) * round_count + u64(round) + 1) | 1
}

// Nearly every partition is solved at the first try, so those multipliers are worked out ahead.
const first_multipliers: List<u64> =
  List.filled_by(round_count, round => mix_multiplier(0, u8(round)))

// Returns the slot that a round gives the hash before any shift.
pub inline fn home_of(hash: u64, multiplier: u64, size: PartitionSize) -> Size {
  claim result < size

  scale(hash *% multiplier, size)
}

// Moves a slot along by `shift`, around the end of the partition if need be.
pub inline fn shifted(home: Size, shift: u8, size: PartitionSize) -> Size {
  require home < size
  claim result == (home + shift) % size

  if size < shift_count { return Int(u32(home + shift) % u32(size)) }

  // It goes around once at most. Before the end, subtracting the size wraps to a huge number.
  moved = u64(home + shift)
  Int(min(moved, moved -% u64(size)))
}

// Returns the slot that a round and a shift give the hash.
pub inline fn landing(hash: u64, multiplier: u64, shift: u8, size: PartitionSize) -> Size {
  claim result < size

  shifted(home_of(hash, multiplier, size), shift, size)
}

pub inline fn pilot_of(round: u8, shift: u8) -> u16 { u16(round) * shift_count + u16(shift) }

// Returns the slot, within its partition, that a pilot sends a hash to.
pub fn slot_of(hash: u64, pilot: u16, retry: u8, size: PartitionSize) -> Size {
  claim result < size

  multiplier = multiplier_of(retry, u8(pilot / shift_count))
  landing(hash, multiplier, u8(pilot % shift_count), size)
}

// Returns what a round costs for a bucket of `key_count` keys. A partition with fewer slots than
// shifts has to mark each slot several times.
pub inline fn work_of_round(key_count: Size, size: PartitionSize) -> Int {
  // Any real bucket is within this, but the product below could overflow for the largest Size.
  require key_count <= Size.max_items()
  claim result > 0

  round_work + key_count * (1 + shift_count / size)
}

// Takes a fraction of 2^64 to the same fraction of `count`, with no division.
fn scale(fraction: u64, count: Size) -> Size {
  claim result < max(count, 1)

  Int(fraction.mul_high(u64(count)))
}

// This keeps `slot_of`'s arithmetic out of the proofs that don't need it.
pub spec fn sent_to(hash: u64, pilot: u16, retry: u8, size: PartitionSize) -> Int {
  opaque

  claim 0 <= result < size

  slot_of(hash, pilot, retry, size)
}
