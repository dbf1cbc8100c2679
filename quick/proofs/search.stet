part of search

// They're from the plain search's first try that isn't stuck, or none if the block can't be solved.
pub spec fn are_plain_pilots(found: Pilots?, rests: [u64]) -> Bool {
  opaque

  size = BlockSize.of(real_size(rests)) else return found is none
  if not has_no_duplicate(rests) { return found is none }
  pilots = found else return are_tries_stuck(try_count, buckets_of(rests), size)
  any first in 0..try_count { is_first_try(first, pilots, buckets_of(rests), size) }
}

// Each try before `end` left a bucket without a pilot.
spec fn are_tries_stuck(end: Int, buckets: [[u64]], size: BlockSize) -> Bool {
  every first: Round { first >= end or plain_try(buckets, first, size) is none }
}

spec fn is_first_try(first: Round, pilots: Pilots, buckets: [[u64]], size: BlockSize) -> Bool {
  are_tries_stuck(first, buckets, size) and plain_try(buckets, first, size) == pilots[..]
}

// The work of the plain search, which only makes one try if there's a duplicate.
pub spec fn plain_work(rests: [u64]) -> Int {
  opaque

  claim result >= 0

  size = BlockSize.of(real_size(rests)) else return 0
  buckets = buckets_of(rests)
  if has_no_duplicate(rests) { work_of_tries(0, buckets, size) } else { try_work(buckets, 0, size) }
}

spec fn work_of_tries(first: Int, buckets: [[u64]], size: BlockSize) -> Int {
  decreases try_count - first
  claim result >= 0

  if not (0 <= first < try_count) { return 0 }
  work = try_work(buckets, first, size)
  if plain_try(buckets, first, size) is not none { return work }
  work + work_of_tries(first + 1, buckets, size)
}

// The plain search takes the same work in any order, and ends the same way.
pub proof fn search_ignores_order(a: [u64], b: [u64]) {
  require is_permutation(a, b)
  claim plain_work(a) == plain_work(b)
  claim are_plain_pilots(none, a) == are_plain_pilots(none, b)
  claim every of_a: Pilots? {
    every of_b: Pilots? {
      if are_plain_pilots(of_a, a) and are_plain_pilots(of_b, b) { of_a == of_b }
    }
  }

  prove every g in 0..bucket_count { is_permutation(buckets_of(a)[g], buckets_of(b)[g]) } by {
    members_ignore_order(a, b, rest => bucket_of(rest), g)
  }

  if BlockSize.of(real_size(a)) is some(size) {
    prove every first: Round {
      plain_try(buckets_of(a), first, size) == plain_try(buckets_of(b), first, size)
    } by {
      try_ignores_order(buckets_of(a), buckets_of(b), first, size)
    }

    tries_ignore_order(0, buckets_of(a), buckets_of(b), size)
  }
}

proof fn tries_ignore_order(first: Int, a: [[u64]], b: [[u64]], size: BlockSize) {
  require a.size == b.size, every g in 0..a.size { is_permutation(a[g], b[g]) }
  decreases try_count - first
  claim work_of_tries(first, a, size) == work_of_tries(first, b, size)

  if 0 <= first < try_count {
    try_ignores_order(a, b, first, size)
    tries_ignore_order(first + 1, a, b, size)
  }
}

spec fn buckets_of(rests: [u64]) -> [[u64]] {
  opaque

  claim result.size == bucket_count
  claim every g in 0..bucket_count { result[g] == members(rests, rest => bucket_of(rest), g) }

  range_list(0, bucket_count).map(g => members(rests, rest => bucket_of(rest), g))
}
