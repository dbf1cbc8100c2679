part of compact

// The partition is the solution's, and its pilots begin at `pilots[start]`.
spec fn stores(
  partition: Partition,
  pilots: [u16],
  start: Int,
  found: Solution?,
  first_slot: Int,
) -> Bool {
  found is some(solution)
    and partition.first_slot == first_slot
    and partition.size == solution.size
    and partition.retry == solution.retry
    and 0 <= start <= pilots.size - solution.pilots.size
    and every bucket in 0..solution.pilots.size {
      pilots[start + bucket] == solution.pilots[bucket]
    }
}

spec fn Compact.is_made_of(self, solutions: [Solution?], bounds: [Int]) -> Bool {
  opaque

  @partitions.size == solutions.size
    and bounds.size == solutions.size + 1
    and (every found in solutions {
      found is some(solution) and solution.pilots.size == @bucket_count
    })
    and every number in 0..solutions.size {
      stores(
        @partitions[number],
        @pilots,
        number * @bucket_count,
        solutions[number],
        bounds[number],
      )
    }
}

proof fn slot_is_the_solutions(layout: Compact, solutions: [Solution?], bounds: [Int], key: u64) {
  require layout.size > 0, layout.is_made_of(solutions, bounds)

  spec hash = hash_of(key, layout.salt)
  spec number = partition_of(hash, layout.partitions.size)
  claim layout.partitions.size == solutions.size
    and solutions[number] is some(solution)
    and layout.slot(key)
      == bounds[number] + solution.slot(hash, layout.partitions.size, layout.bucket_count)
}

// These are the counts that `build` chooses.
spec fn partition_count_for(keys: [u64]) -> Size { real_size(keys).ceil_div(mean_partition_size) }

spec fn bucket_count_for(keys: [u64]) -> Size {
  buckets_for(real_size(keys) / max(partition_count_for(keys), 1))
}

// It's put together from the plain search's solutions.
pub spec fn is_plain_build(found: Compact?, keys: [u64], salt: u64) -> Bool {
  opaque

  any solutions: List<Solution?> { is_built_by(found, solutions, keys, salt) }
}

spec fn is_built_by(found: Compact?, solutions: [Solution?], keys: [u64], salt: u64) -> Bool {
  opaque

  (partition_count, bucket_count) = (partition_count_for(keys), bucket_count_for(keys))
  if not are_plain_solutions(solutions, keys, salt, partition_count, bucket_count) { return false }
  layout = found else return any each in solutions { each is none }
  layout.size == keys.size
    and layout.salt == salt
    and layout.bucket_count == bucket_count
    and layout.pilots == all_pilots(solutions)
    and layout.is_made_of(
      solutions,
      bounds_of(
        keys.map(key => hash_of(key, salt)),
        hash => partition_of(hash, partition_count),
        partition_count,
      ),
    )
}

spec fn all_pilots(solutions: [Solution?]) -> [u16] {
  solutions.flat_map(found => if found is some(solution) { solution.pilots } else { [] })
}

// Each partition that's solved has the plain search's solution. If any isn't, then one is stuck.
spec fn are_plain_solutions(
  solutions: [Solution?],
  keys: [u64],
  salt: u64,
  partition_count: Size,
  bucket_count: Size,
) -> Bool {
  solutions.size == partition_count
    and (every number in 0..partition_count {
      solutions[number] is none
        or is_plain_solution(
          solutions[number],
          hashes_in(number, keys, salt, partition_count),
          partition_count,
          bucket_count,
        )
    })
    and ((every found in solutions { found is not none }) or any number in 0..partition_count {
      is_plain_solution(
        none,
        hashes_in(number, keys, salt, partition_count),
        partition_count,
        bucket_count,
      )
    })
}

spec fn hashes_in(number: Int, keys: [u64], salt: u64, partition_count: Size) -> [u64] {
  members(keys.map(key => hash_of(key, salt)), hash => partition_of(hash, partition_count), number)
}

// A first search finds the plain search's solution, just if there's one within the allowance.
spec fn is_first_result(
  found: Solution?,
  hashes: [u64],
  partition_count: Size,
  bucket_count: Size,
) -> Bool {
  is_easy = partition_count != 1
    and plain_work(hashes, partition_count, bucket_count) <= allowance
    and not is_plain_solution(none, hashes, partition_count, bucket_count)
  solution = found else return not is_easy
  is_easy
    and solution.solves(hashes, partition_count, bucket_count)
    and is_plain_solution(solution, hashes, partition_count, bucket_count)
}

spec fn effort_in(
  number: Int,
  keys: [u64],
  salt: u64,
  partition_count: Size,
  bucket_count: Size,
) -> Effort {
  hashes = hashes_in(number, keys, salt, partition_count)
  effort_of(
    plain_work(hashes, partition_count, bucket_count),
    is_plain_solution(none, hashes, partition_count, bucket_count),
    partition_count != 1,
  )
}

spec fn efforts_of(keys: [u64], salt: u64, partition_count: Size, bucket_count: Size) -> [Effort] {
  opaque

  claim result.size == partition_count
  claim every number in 0..partition_count {
    result[number] == effort_in(number, keys, salt, partition_count, bucket_count)
  }

  range_list(0, partition_count)
    .map(number => effort_in(number, keys, salt, partition_count, bucket_count))
}

// What `build` takes from its budget.
pub spec fn build_work(keys: [u64], salt: u64) -> Int {
  opaque

  total_work(efforts_of(keys, salt, partition_count_for(keys), bucket_count_for(keys)))
}

pub proof fn build_work_ignores_order(a: [u64], b: [u64], salt: u64) {
  require is_permutation(a, b)
  claim build_work(a, salt) == build_work(b, salt)

  (count, bucket_count) = (partition_count_for(a), bucket_count_for(a))
  prove every p in 0..count {
    effort_in(p, a, salt, count, bucket_count) == effort_in(p, b, salt, count, bucket_count)
  } by {
    partition_ignores_order(p, a, b, salt, count)
    search_ignores_order(
      hashes_in(p, a, salt, count),
      hashes_in(p, b, salt, count),
      count,
      bucket_count,
    )
  }
}

proof fn partition_ignores_order(p: Int, a: [u64], b: [u64], salt: u64, count: Size) {
  require is_permutation(a, b)
  claim is_permutation(hashes_in(p, a, salt, count), hashes_in(p, b, salt, count))

  members_ignore_order(
    a.map(key => hash_of(key, salt)),
    b.map(key => hash_of(key, salt)),
    hash => partition_of(hash, count),
    p,
  )
}

pub proof fn compact_ignores_order(of_a: Compact?, of_b: Compact?, a: [u64], b: [u64], salt: u64) {
  require is_permutation(a, b)
  claim if is_plain_build(of_a, a, salt) and is_plain_build(of_b, b, salt) { of_a == of_b }

  prove every for_a: List<Solution?> {
    every for_b: List<Solution?> {
      if is_built_by(of_a, for_a, a, salt) and is_built_by(of_b, for_b, b, salt) { of_a == of_b }
    }
  } by {
    builds_agree(of_a, of_b, for_a, for_b, a, b, salt)
  }
}

proof fn builds_agree(
  of_a: Compact?,
  of_b: Compact?,
  for_a: [Solution?],
  for_b: [Solution?],
  a: [u64],
  b: [u64],
  salt: u64,
) {
  require is_permutation(a, b), is_built_by(of_a, for_a, a, salt), is_built_by(of_b, for_b, b, salt)
  claim of_a == of_b

  (count, bucket_count) = (partition_count_for(a), bucket_count_for(a))
  in_a = a.map(key => hash_of(key, salt))
  in_b = b.map(key => hash_of(key, salt))
  if of_a is not none { nothing_is_stuck(for_a, a, b, salt, count, bucket_count) }
  if of_b is not none { nothing_is_stuck(for_b, b, a, salt, count, bucket_count) }
  if of_a is some(first) and of_b is some(second) {
    prove every p in 0..count { for_a[p] == for_b[p] } by {
      partition_ignores_order(p, a, b, salt, count)
      search_ignores_order(
        hashes_in(p, a, salt, count),
        hashes_in(p, b, salt, count),
        count,
        bucket_count,
      )
    }

    prove for_a == for_b
    bounds_ignore_order(in_a, in_b, hash => partition_of(hash, count), count)
  }
}

proof fn nothing_is_stuck(
  solutions: [Solution?],
  a: [u64],
  b: [u64],
  salt: u64,
  count: Size,
  bucket_count: Size,
) {
  require is_permutation(a, b), are_plain_solutions(solutions, a, salt, count, bucket_count)
  require every found in solutions { found is not none }
  claim every p in 0..count {
    not is_plain_solution(none, hashes_in(p, b, salt, count), count, bucket_count)
  } by {
    partition_ignores_order(p, a, b, salt, count)
    search_ignores_order(
      hashes_in(p, a, salt, count),
      hashes_in(p, b, salt, count),
      count,
      bucket_count,
    )
  }
}
