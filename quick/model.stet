// What the search works out, said plainly: one pilot at a time, on a list of the taken slots. It's
// only for proofs, which show that the real search agrees, and that the keys' order doesn't matter.

import ../groups { by_size }
import ../sizes { real_size }
import ./hashing { BlockSize, Round, pilot_of, round_count, sent_to, shift_count, work_of_round }

pub spec fn is_free(taken: [Bool], rests: [u64], pilot: u16, size: BlockSize) -> Bool {
  opaque

  every rest in rests { taken.get(sent_to(rest, pilot, size)) == false }
}

// The last eight shifts of every 64 are passed over.
pub spec fn is_open(
  shift: Int,
  taken: [Bool],
  rests: [u64],
  round: Round,
  size: BlockSize,
) -> Bool {
  opaque

  0 <= shift < shift_count
    and shift % 64 < 56
    and is_free(taken, rests, pilot_of(round, shift), size)
}

pub spec fn first_free(
  taken: [Bool],
  rests: [u64],
  round: Round,
  size: BlockSize,
  from: Int,
) -> Int? {
  decreases shift_count - from
  claim if result is some(shift) {
    from <= shift < shift_count and is_open(shift, taken, rests, round, size)
  }

  claim every shift in from..(result else shift_count) {
    not is_open(shift, taken, rests, round, size)
  }

  if from >= shift_count { return none }
  if is_open(from, taken, rests, round, size) { return from }
  first_free(taken, rests, round, size, from + 1)
}

pub spec fn pilot_in_round(taken: [Bool], rests: [u64], round: Round, size: BlockSize) -> u16? {
  opaque

  shift = first_free(taken, rests, round, size, 0) else return none
  pilot = pilot_of(round, shift)
  if is_spread(rests, pilot, size) { pilot } else { none }
}

pub spec fn is_spread(rests: [u64], pilot: u16, size: BlockSize) -> Bool {
  rests.all_distinct(rest => sent_to(rest, pilot, size))
}

// Tries the rounds from `round` on, and around the end, until it's back at the first.
pub spec fn plain_pilot(
  taken: [Bool],
  rests: [u64],
  first: Round,
  size: BlockSize,
  round: Round,
) -> u16? {
  decreases (first - round - 1).floor_mod(round_count)

  if pilot_in_round(taken, rests, round, size) is some(pilot) { return pilot }
  next = (round + 1) % round_count
  if next == first { none } else { plain_pilot(taken, rests, first, size, next) }
}

pub spec fn taken_after(taken: [Bool], rests: [u64], pilot: u16, size: BlockSize) -> [Bool] {
  opaque

  claim result.size == taken.size
  claim every slot in 0..taken.size {
    result[slot] == (taken[slot] or any rest in rests { sent_to(rest, pilot, size) == slot })
  }

  range_list(0, taken.size)
    .map(slot => taken[slot] or rests.any(rest => sent_to(rest, pilot, size) == slot))
}

// Gives pilots to the buckets from `order[done]` on.
pub spec fn pilots_from(
  done: Int,
  buckets: [[u64]],
  order: [Int],
  taken: [Bool],
  pilots: [u16],
  first: Round,
  size: BlockSize,
) -> [u16]? {
  decreases order.size - done

  bucket = order.get(done) else return pilots
  if not (0 <= bucket < min(buckets.size, pilots.size)) { return none }
  pilot = plain_pilot(taken, buckets[bucket], first, size, first) else return none
  now_taken = taken_after(taken, buckets[bucket], pilot, size)
  pilots_from(done + 1, buckets, order, now_taken, pilots.with_item_at(bucket, pilot), first, size)
}

pub spec fn plain_try(buckets: [[u64]], first: Round, size: BlockSize) -> [u16]? {
  opaque

  order = by_size(buckets.map(bucket => bucket.size))
  none_taken = range_list(0, size).map(_ => false)
  pilots_from(0, buckets, order, none_taken, order.map(_ => u16(0)), first, size)
}

// The work of `plain_pilot`.
pub spec fn bucket_work(
  taken: [Bool],
  rests: [u64],
  first: Round,
  size: BlockSize,
  round: Round,
) -> Int {
  decreases (first - round - 1).floor_mod(round_count)
  claim result >= 0

  work = work_of_round(real_size(rests))
  next = (round + 1) % round_count
  if pilot_in_round(taken, rests, round, size) is not none or next == first { return work }
  work + bucket_work(taken, rests, first, size, next)
}

// The work of `pilots_from`.
pub spec fn work_from(
  done: Int,
  buckets: [[u64]],
  order: [Int],
  taken: [Bool],
  first: Round,
  size: BlockSize,
) -> Int {
  decreases order.size - done
  claim result >= 0

  number = order.get(done) else return 0
  bucket = buckets.get(number) else return 0
  work = bucket_work(taken, bucket, first, size, first)
  pilot = plain_pilot(taken, bucket, first, size, first) else return work
  work + work_from(done + 1, buckets, order, taken_after(taken, bucket, pilot, size), first, size)
}

pub spec fn try_work(buckets: [[u64]], first: Round, size: BlockSize) -> Int {
  opaque

  claim result >= 0

  order = by_size(buckets.map(bucket => bucket.size))
  work_from(0, buckets, order, range_list(0, size).map(_ => false), first, size)
}

pub proof fn try_ignores_order(a: [[u64]], b: [[u64]], first: Round, size: BlockSize) {
  require a.size == b.size, every g in 0..a.size { is_permutation(a[g], b[g]) }
  claim plain_try(a, first, size) == plain_try(b, first, size)
  claim try_work(a, first, size) == try_work(b, first, size)

  order = by_size(a.map(bucket => bucket.size))
  none_taken = range_list(0, size).map(_ => false)
  pilots_ignore_order(0, a, b, order, none_taken, order.map(_ => u16(0)), first, size)
}

proof fn pilots_ignore_order(
  done: Int,
  a: [[u64]],
  b: [[u64]],
  order: [Int],
  taken: [Bool],
  pilots: [u16],
  first: Round,
  size: BlockSize,
) {
  require a.size == b.size, every g in 0..a.size { is_permutation(a[g], b[g]) }
  decreases order.size - done
  claim pilots_from(done, a, order, taken, pilots, first, size)
    == pilots_from(done, b, order, taken, pilots, first, size)
  claim work_from(done, a, order, taken, first, size)
    == work_from(done, b, order, taken, first, size)

  if order.get(done) is some(g) and 0 <= g < a.size {
    pilot_ignores_order(taken, a[g], b[g], first, size, first)
    if plain_pilot(taken, a[g], first, size, first) is some(pilot) {
      now = taken_after(taken, a[g], pilot, size)
      prove now == taken_after(taken, b[g], pilot, size)

      now_pilots = if g < pilots.size { pilots.with_item_at(g, pilot) } else { pilots }
      pilots_ignore_order(done + 1, a, b, order, now, now_pilots, first, size)
    }
  }
}

proof fn pilot_ignores_order(
  taken: [Bool],
  a: [u64],
  b: [u64],
  first: Round,
  size: BlockSize,
  round: Round,
) {
  require is_permutation(a, b)
  decreases (first - round - 1).floor_mod(round_count)
  claim plain_pilot(taken, a, first, size, round) == plain_pilot(taken, b, first, size, round)
  claim bucket_work(taken, a, first, size, round) == bucket_work(taken, b, first, size, round)

  round_ignores_order(taken, a, b, round, size)
  next = (round + 1) % round_count
  if next != first { pilot_ignores_order(taken, a, b, first, size, next) }
}

proof fn round_ignores_order(taken: [Bool], a: [u64], b: [u64], round: Round, size: BlockSize) {
  require is_permutation(a, b)
  claim pilot_in_round(taken, a, round, size) == pilot_in_round(taken, b, round, size)

  prove every pilot: u16 {
    is_free(taken, a, pilot, size) == is_free(taken, b, pilot, size)
  }
}
