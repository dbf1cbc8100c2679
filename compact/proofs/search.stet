part of search

// It's from the plain search's first try that isn't stuck, or none if the hashes can't be solved.
pub spec fn is_plain_solution(
  found: Solution?,
  hashes: [u64],
  partition_count: Size,
  bucket_count: Size,
) -> Bool {
  opaque

  size = PartitionSize.of(real_size(hashes)) else return found is none
  if not has_no_duplicate(hashes) { return found is none }
  buckets = buckets_of(hashes, partition_count, bucket_count)
  solution = found else return every retry: u8 {
    retry >= try_count or plain_try(buckets, retry, size) is none
  }

  solution.size == size
    and solution.retry < try_count
    and plain_try(buckets, solution.retry, size) == solution.pilots
    and every retry: u8 {
      retry >= solution.retry or plain_try(buckets, retry, size) is none
    }
}

// The work of the plain search, which only makes one try if there's a duplicate.
pub spec fn plain_work(hashes: [u64], partition_count: Size, bucket_count: Size) -> Int {
  opaque

  claim result >= 0

  size = PartitionSize.of(real_size(hashes)) else return 0
  buckets = buckets_of(hashes, partition_count, bucket_count)
  if has_no_duplicate(hashes) {
    work_of_tries(0, buckets, size)
  } else {
    try_work(buckets, 0, size)
  }
}

spec fn work_of_tries(retry: Int, buckets: [[u64]], size: PartitionSize) -> Int {
  decreases try_count - retry
  claim result >= 0

  if not (0 <= retry < try_count) { return 0 }
  work = try_work(buckets, u8(retry), size)
  if plain_try(buckets, u8(retry), size) is not none { return work }
  work + work_of_tries(retry + 1, buckets, size)
}

spec fn buckets_of(hashes: [u64], partition_count: Size, bucket_count: Size) -> [[u64]] {
  opaque

  claim result.size == bucket_count
  claim every g in 0..bucket_count {
    result[g] == members(hashes, hash => bucket_of(hash, partition_count, bucket_count), g)
  }

  range_list(0, bucket_count)
    .map(g => members(hashes, hash => bucket_of(hash, partition_count, bucket_count), g))
}

// The plain search takes the same work in any order, and ends the same way.
pub proof fn search_ignores_order(a: [u64], b: [u64], partition_count: Size, bucket_count: Size) {
  require is_permutation(a, b)
  claim plain_work(a, partition_count, bucket_count) == plain_work(b, partition_count, bucket_count)
  claim is_plain_solution(none, a, partition_count, bucket_count)
    == is_plain_solution(none, b, partition_count, bucket_count)
  claim every of_a: Solution? {
    every of_b: Solution? {
      if is_plain_solution(of_a, a, partition_count, bucket_count)
          and is_plain_solution(of_b, b, partition_count, bucket_count) {
        of_a == of_b
      }
    }
  }

  in_a = buckets_of(a, partition_count, bucket_count)
  in_b = buckets_of(b, partition_count, bucket_count)
  prove every g in 0..bucket_count { is_permutation(in_a[g], in_b[g]) } by {
    members_ignore_order(a, b, hash => bucket_of(hash, partition_count, bucket_count), g)
  }

  if PartitionSize.of(real_size(a)) is some(size) {
    prove every retry: u8 {
      plain_try(in_a, retry, size) == plain_try(in_b, retry, size)
        and try_work(in_a, retry, size) == try_work(in_b, retry, size)
    } by {
      try_ignores_order(in_a, in_b, retry, size)
    }
  }
}
