part of compact

// The partition is the solution's, and its pilots begin at `pilots[start]`.
spec fn stores(
  partition: Partition,
  pilots: [u16],
  start: Int,
  found: Solution?,
  first_slot: Int,
) -> Bool {
  found is some(solution)
    and partition.first_slot == first_slot
    and partition.size == solution.size
    and partition.retry == solution.retry
    and 0 <= start <= pilots.size - solution.pilots.size
    and every bucket in 0..solution.pilots.size {
      pilots[start + bucket] == solution.pilots[bucket]
    }
}

spec fn Compact.is_made_of(self, solutions: [Solution?], bounds: [Int]) -> Bool {
  opaque

  @partitions.size == solutions.size
    and bounds.size == solutions.size + 1
    and (every found in solutions {
      found is some(solution) and solution.pilots.size == @bucket_count
    })
    and every number in 0..solutions.size {
      stores(
        @partitions[number],
        @pilots,
        number * @bucket_count,
        solutions[number],
        bounds[number],
      )
    }
}

proof fn slot_is_the_solutions(tables: Compact, solutions: [Solution?], bounds: [Int], key: u64) {
  require tables.size > 0, tables.is_made_of(solutions, bounds)

  spec hash = hash_of(key, tables.salt)
  spec number = partition_of(hash, tables.partitions.size)
  claim tables.partitions.size == solutions.size
    and solutions[number] is some(solution)
    and tables.slot(key)
      == bounds[number] + solution.slot(hash, tables.partitions.size, tables.bucket_count)

  prove stores(
    tables.partitions[number],
    tables.pilots,
    number * tables.bucket_count,
    solutions[number],
    bounds[number],
  )
}
