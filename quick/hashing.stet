// The arithmetic that takes a key to its slot in the quick layout.
//
//   key -> hash -> block, and the rest of the hash -> bucket -> its pilot -> cell -> slot in the block
//
// A lookup in a large table waits for memory twice, first for the pilot and then for the slot. The
// processor overlaps as many lookups as it has room for their waiting instructions, so each one
// here costs about 3% of a lookup, and those that follow the pilot cost the most.
//
// A pilot is 16 bits. Its low six are a round, which picks the bits of the hash that give a key its
// cell, and its high ten are a shift, which moves all the bucket's keys along by that many cells.
//
// Saved functions depend on every formula here but `work_of_round`, so changing one needs a new
// saved version. That one changes no slot, and only decides which keys are refused.

import ../budget { round_work }

must not panic

const round_bits = 6
pub const round_count = 1 << round_bits
pub const shift_count = 1024

pub const bucket_count = 600  // in each block

// A block's cells form a ring, and each of its slots has one or two cells in a row. Their number is
// a power of two, so a shift needs no test to go around the end.
const cell_bits = 12
pub const cell_count = 1 << cell_bits

pub type BlockSize = Int where cell_count / 2 < it <= cell_count
pub type Bucket = u16 where it < bucket_count
pub type Cell = Int where 0 <= it < cell_count
pub type Round = Int where 0 <= it < round_count
pub type Pilots = [u16; bucket_count]

// Two keys have the same hash about once in 2^64 pairs, and their block is then stuck.
pub inline fn hash_of(key: u64, salt: u64) -> u64 { ((key *% salt) ^ key.mul_high(salt)) *% salt }

pub fn block_of(hash: u64, block_count: Size) -> Size {
  claim result < max(block_count, 1)

  Int(hash.mul_high(u64(block_count)))
}

// Returns the fraction that choosing the block left over.
pub inline fn rest_of(hash: u64, block_count: Size) -> u64 { hash *% u64(block_count) }

// The early buckets get many keys, which are easy to place while the block is nearly empty, and the
// late ones get few, to fill the last gaps.
pub inline fn bucket_of(rest: u64) -> Bucket { curve[Int(rest >> 52)] }

// This is (5x³ + x) / 6.
const curve = tabulate_curve()

fn tabulate_curve() -> [Bucket; 4096] {
  var buckets: [Bucket; 4096] = [0; 4096]
  for x in 0..4096 {
    buckets[x] = u16(((5 * x * x * x + (x << 24)) * bucket_count / 6) >> 36)
  }

  buckets
}

pub inline fn pilot_of(round: Int, shift: Int) -> u16 {
  require 0 <= round < round_count, 0 <= shift < shift_count

  u16(shift * round_count + round)
}

// Returns what a round costs for a bucket of `key_count` keys. Each takes twice as long here as in
// the compact layout.
pub inline fn work_of_round(key_count: Size) -> Int {
  claim result > 0

  round_work + 2 * key_count
}

pub fn cell_of(rest: u64, pilot: u16) -> Cell { scaled_cell_of(rest, pilot) >> round_bits }

pub spec fn slot_at(cell: Int, size: BlockSize) -> Int {
  opaque

  claim if 0 <= cell < cell_count { 0 <= result < size }

  cell * size / cell_count
}

// This keeps `slot_of`'s arithmetic out of the proofs that don't need it.
pub spec fn sent_to(rest: u64, pilot: u16, size: BlockSize) -> Int {
  opaque

  claim 0 <= result < size

  slot_of(rest, pilot, size)
}

// Returns the slot, within its block, that a pilot sends a key to.
pub fn slot_of(rest: u64, pilot: u16, size: BlockSize) -> Size {
  claim result == slot_at(cell_of(rest, pilot), size)
  claim result < size

  (scaled_cell_of(rest, pilot) * size) >> (round_bits + cell_bits)
}

// Returns the cell times `round_count`. That lets the pilot be added whole, and since a processor
// takes a shift's count from its low six bits, the pilot is never taken apart.
fn scaled_cell_of(rest: u64, pilot: u16) -> Int {
  claim 0 <= result < cell_count * round_count and result % round_count == 0

  moved = (rest >> Int(pilot % round_count)) +% u64(pilot)
  Int(moved & ((cell_count - 1) * round_count))
}
