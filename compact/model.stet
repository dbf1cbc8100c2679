// What the search works out, said plainly: one pilot at a time, on a list of the taken slots. It's
// only for proofs, which show that the real search agrees, and that the keys' order doesn't matter.

import ../groups { by_size }
import ../sizes { real_size }
import ./hashing {
  PartitionSize, landing, multiplier_of, pilot_of, round_count, sent_to, shift_count, work_of_round,
}

pub spec fn is_free(
  taken: [Bool],
  hashes: [u64],
  multiplier: u64,
  shift: u8,
  size: PartitionSize,
) -> Bool {
  opaque

  every hash in hashes { taken.get(landing(hash, multiplier, shift, size)) == false }
}

// The first shift, from `from` on, that finds all the hashes' slots free.
pub spec fn first_free(
  taken: [Bool],
  hashes: [u64],
  multiplier: u64,
  size: PartitionSize,
  from: Int,
) -> u8? {
  require from >= 0
  decreases shift_count - from
  claim if result is some(shift) {
    shift >= from and is_free(taken, hashes, multiplier, shift, size)
  }

  claim every shift: u8 {
    if shift >= from and is_free(taken, hashes, multiplier, shift, size) {
      result is some(first) and first <= shift
    }
  }

  if from >= shift_count { return none }
  if is_free(taken, hashes, multiplier, u8(from), size) { return u8(from) }
  first_free(taken, hashes, multiplier, size, from + 1)
}

pub spec fn plain_shift(taken: [Bool], hashes: [u64], multiplier: u64, size: PartitionSize) -> u8? {
  opaque

  shift = first_free(taken, hashes, multiplier, size, 0) else return none
  if hashes.all_distinct(hash => landing(hash, multiplier, shift, size)) { shift } else { none }
}

pub spec fn plain_pilot(
  taken: [Bool],
  hashes: [u64],
  retry: u8,
  size: PartitionSize,
  round: Int,
) -> u16? {
  decreases round_count - round

  if not (0 <= round < round_count) { return none }
  if plain_shift(taken, hashes, multiplier_of(retry, u8(round)), size) is some(shift) {
    return pilot_of(u8(round), shift)
  }

  plain_pilot(taken, hashes, retry, size, round + 1)
}

pub spec fn taken_after(
  taken: [Bool],
  hashes: [u64],
  pilot: u16,
  retry: u8,
  size: PartitionSize,
) -> [Bool] {
  opaque

  claim result.size == taken.size
  claim every slot in 0..taken.size {
    result[slot]
      == (taken[slot] or any hash in hashes { sent_to(hash, pilot, retry, size) == slot })
  }

  range_list(0, taken.size)
    .map(slot => taken[slot] or hashes.any(hash => sent_to(hash, pilot, retry, size) == slot))
}

// Gives pilots to the buckets from `order[done]` on.
pub spec fn pilots_from(
  done: Int,
  buckets: [[u64]],
  order: [Int],
  taken: [Bool],
  pilots: [u16],
  retry: u8,
  size: PartitionSize,
) -> [u16]? {
  decreases order.size - done

  bucket = order.get(done) else return pilots
  if not (0 <= bucket < min(buckets.size, pilots.size)) { return none }
  pilot = plain_pilot(taken, buckets[bucket], retry, size, 0) else return none
  now_taken = taken_after(taken, buckets[bucket], pilot, retry, size)
  pilots_from(done + 1, buckets, order, now_taken, pilots.with_item_at(bucket, pilot), retry, size)
}

pub spec fn plain_try(buckets: [[u64]], retry: u8, size: PartitionSize) -> [u16]? {
  opaque

  order = by_size(buckets.map(bucket => bucket.size))
  pilots_from(
    0,
    buckets,
    order,
    range_list(0, size).map(_ => false),
    order.map(_ => u16(0)),
    retry,
    size,
  )
}

// The work of `plain_pilot`.
pub spec fn bucket_work(
  taken: [Bool],
  hashes: [u64],
  retry: u8,
  size: PartitionSize,
  round: Int,
) -> Int {
  decreases round_count - round
  claim result >= 0

  if not (0 <= round < round_count) { return 0 }
  work = work_of_round(real_size(hashes), size)
  if plain_shift(taken, hashes, multiplier_of(retry, u8(round)), size) is not none { return work }
  work + bucket_work(taken, hashes, retry, size, round + 1)
}

// The work of `pilots_from`.
pub spec fn work_from(
  done: Int,
  buckets: [[u64]],
  order: [Int],
  taken: [Bool],
  retry: u8,
  size: PartitionSize,
) -> Int {
  decreases order.size - done
  claim result >= 0

  number = order.get(done) else return 0
  bucket = buckets.get(number) else return 0
  work = bucket_work(taken, bucket, retry, size, 0)
  pilot = plain_pilot(taken, bucket, retry, size, 0) else return work
  work + work_from(
    done + 1,
    buckets,
    order,
    taken_after(taken, bucket, pilot, retry, size),
    retry,
    size,
  )
}

pub spec fn try_work(buckets: [[u64]], retry: u8, size: PartitionSize) -> Int {
  opaque

  claim result >= 0

  order = by_size(buckets.map(bucket => bucket.size))
  work_from(0, buckets, order, range_list(0, size).map(_ => false), retry, size)
}

pub proof fn try_ignores_order(a: [[u64]], b: [[u64]], retry: u8, size: PartitionSize) {
  require a.size == b.size, every g in 0..a.size { is_permutation(a[g], b[g]) }
  claim plain_try(a, retry, size) == plain_try(b, retry, size)
  claim try_work(a, retry, size) == try_work(b, retry, size)

  order = by_size(a.map(bucket => bucket.size))
  pilots_ignore_order(
    0,
    a,
    b,
    order,
    range_list(0, size).map(_ => false),
    order.map(_ => u16(0)),
    retry,
    size,
  )
}

proof fn pilots_ignore_order(
  done: Int,
  a: [[u64]],
  b: [[u64]],
  order: [Int],
  taken: [Bool],
  pilots: [u16],
  retry: u8,
  size: PartitionSize,
) {
  require a.size == b.size, every g in 0..a.size { is_permutation(a[g], b[g]) }
  decreases order.size - done
  claim pilots_from(done, a, order, taken, pilots, retry, size)
    == pilots_from(done, b, order, taken, pilots, retry, size)
  claim work_from(done, a, order, taken, retry, size)
    == work_from(done, b, order, taken, retry, size)

  if order.get(done) is some(g) and 0 <= g < a.size {
    pilot_ignores_order(taken, a[g], b[g], retry, size, 0)
    if plain_pilot(taken, a[g], retry, size, 0) is some(pilot) {
      now_taken = taken_after(taken, a[g], pilot, retry, size)
      prove now_taken == taken_after(taken, b[g], pilot, retry, size)

      now_pilots = if g < pilots.size { pilots.with_item_at(g, pilot) } else { pilots }
      pilots_ignore_order(done + 1, a, b, order, now_taken, now_pilots, retry, size)
    }
  }
}

proof fn pilot_ignores_order(
  taken: [Bool],
  a: [u64],
  b: [u64],
  retry: u8,
  size: PartitionSize,
  round: Int,
) {
  require is_permutation(a, b)
  decreases round_count - round
  claim plain_pilot(taken, a, retry, size, round) == plain_pilot(taken, b, retry, size, round)
  claim bucket_work(taken, a, retry, size, round) == bucket_work(taken, b, retry, size, round)

  if 0 <= round < round_count {
    shift_ignores_order(taken, a, b, multiplier_of(retry, u8(round)), size)
    pilot_ignores_order(taken, a, b, retry, size, round + 1)
  }
}

proof fn shift_ignores_order(
  taken: [Bool],
  a: [u64],
  b: [u64],
  multiplier: u64,
  size: PartitionSize,
) {
  require is_permutation(a, b)
  claim plain_shift(taken, a, multiplier, size) == plain_shift(taken, b, multiplier, size)

  prove every shift: u8 {
    is_free(taken, a, multiplier, shift, size) == is_free(taken, b, multiplier, shift, size)
  }
}
