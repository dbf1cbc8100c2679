part of search

// They're from the plain search's first try that isn't stuck, or none if the block can't be solved.
pub spec fn are_plain_pilots(found: Pilots?, rests: [u64]) -> Bool {
  opaque

  size = BlockSize.of(min(rests.size, 1 << 16)) else return found is none
  if not has_no_duplicate(rests) { return found is none }
  pilots = found else return is_stuck_until(try_count, buckets_of(rests), size)
  any first in 0..try_count { is_first_try(first, pilots, buckets_of(rests), size) }
}

spec fn is_stuck_until(end: Int, buckets: [[u64]], size: BlockSize) -> Bool {
  every first: Round { first >= end or plain_try(buckets, first, size) is none }
}

spec fn is_first_try(first: Round, pilots: Pilots, buckets: [[u64]], size: BlockSize) -> Bool {
  is_stuck_until(first, buckets, size) and plain_try(buckets, first, size) == pilots[..]
}

spec fn buckets_of(rests: [u64]) -> [[u64]] {
  opaque

  claim result.size == bucket_count
  claim every g in 0..bucket_count { result[g] == members(rests, rest => bucket_of(rest), g) }

  range_list(0, bucket_count).map(g => members(rests, rest => bucket_of(rest), g))
}

pub proof fn solution_ignores_order(of_a: Pilots?, of_b: Pilots?, a: [u64], b: [u64]) {
  require is_permutation(a, b)
  claim if are_plain_pilots(of_a, a) and are_plain_pilots(of_b, b) { of_a == of_b }

  prove every g in 0..bucket_count { is_permutation(buckets_of(a)[g], buckets_of(b)[g]) } by {
    members_ignore_order(a, b, rest => bucket_of(rest), g)
  }

  if BlockSize.of(min(a.size, 1 << 16)) is some(size) {
    prove every first: Round {
      plain_try(buckets_of(a), first, size) == plain_try(buckets_of(b), first, size)
    } by {
      try_ignores_order(buckets_of(a), buckets_of(b), first, size)
    }
  }
}
