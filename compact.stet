// The layout that `build` makes, which is small at any size.
//
// The keys are split into partitions, and each partition into buckets. All that's kept of a bucket
// is a 16-bit pilot, which sends its keys to slots that no other bucket uses.

import bytes { Bytes }
import parallel
import ./budget { Budget, Effort, OverBudget, allowance, effort_of, second_work, total_work }
import ./compact/hashing { PartitionSize, bucket_of, hash_of, partition_of, slot_of }
import ./compact/partitions { Partitions }
import ./compact/search { Solution, is_plain_solution, plain_work, search_ignores_order }
import ./groups {
  are_bounds, bounds_fit, bounds_ignore_order, bounds_of, distinct_in_group, members,
  members_ignore_order,
}
import ./sizes { real_size }

part proofs/compact

// This is half of the largest size, which leaves chance no real way to overfill a partition.
const mean_partition_size = 4096

// `find_slots` asks for this many pilots before it reads the first.
const lookup_batch_size = 64

pub type Compact {
  pub readonly size: Size,
  pub readonly salt: u64,
  partitions: List<Partition>,
  bucket_count: Size,  // in each partition
  pilots: List<u16>,
}
  where bucket_count > 0
    and pilots.size == partitions.size * bucket_count
    and (size == 0 or partitions.size > 0)
    and every partition in partitions { partition.first_slot + partition.size <= size }

pub Compact is Equal
pub Compact is Bytes { is_saved = true }

data Partition { first_slot: Size, size: PartitionSize, retry: u8 }

// Returns none if a partition is stuck, and another salt would then deal all the keys out afresh.
// Fails if the searches take more work than the budget has.
pub fn build(keys: [u64], salt: u64, edit budget: Budget) -> Compact? fails OverBudget {
  claim if succeeds and result is some(layout) {
    layout.size == keys.size and every j in 0..keys.size {
      every i in 0..j { layout.slot(keys[i]) != layout.slot(keys[j]) }
    }
  }

  claim if succeeds { is_plain_build(result, keys, salt) }
  claim budget.has_paid(build_work(keys, salt), old budget, fails)
  claim never panics

  partition_count: Size = keys.size.ceil_div(mean_partition_size)
  bucket_count = buckets_for(keys.size / max(partition_count, 1))
  budget.spend(partition_count * allowance)
  split = Partitions.new(keys, salt, partition_count)
  var solutions = first_searches(split, bucket_count)
  second_searches(split, edit solutions, salt, bucket_count, edit budget, proof_only(keys))

  spec hashes = keys.map(key => hash_of(key, salt))
  spec bounds = bounds_of(hashes, hash => partition_of(hash, partition_count), partition_count)
  proof bounds_fit(hashes, hash => partition_of(hash, partition_count), partition_count)
  found = of_solutions(solutions, keys.size, salt, bucket_count, proof_only(bounds))
  layout = try found

  // Two keys of one partition were parted by its search, and no two partitions share a slot.
  prove every j in 0..keys.size {
    every i in 0..j { layout.slot(keys[i]) != layout.slot(keys[j]) }
  } by {
    // Each key's slot is its partition's first, plus the one that the search gave it.
    slot_is_the_solutions(layout, solutions, bounds, keys[i])
    slot_is_the_solutions(layout, solutions, bounds, keys[j])
    number = partition_of(hashes[i], partition_count)
    if partition_of(hashes[j], partition_count) == number and solutions[number] is some(solution) {
      distinct_in_group(
        hashes,
        hash => partition_of(hash, partition_count),
        hash => solution.slot(hash, partition_count, bucket_count),
        i,
        j,
      )
    }
  }

  layout
}

// Gives each partition its first search, on all cores.
fn first_searches(split: Partitions, bucket_count: Size) -> List<Solution?> {
  require bucket_count > 0
  claim result.size == split.count and every p in 0..split.count {
    is_first_result(result[p], split.held_at(p), split.count, bucket_count)
  }

  parallel.filled_by(split.count, p => first_search(split, p, bucket_count))
}

// Returns none if the partition is left for a second search, so that needn't mean that it's stuck.
fn first_search(split: Partitions, p: Int, bucket_count: Size) -> Solution? {
  require 0 <= p < split.count, bucket_count > 0
  claim is_first_result(result, split.held_at(p), split.count, bucket_count)

  // A lone partition gains nothing from a first search, and a small one would often outrun it.
  if split.count == 1 { return none }

  var own = Budget.for_first_search()
  search.solve(split.hashes_at(p), split.count, bucket_count, edit own) catch _ { none }
}

// Searches again for each partition that's unsolved, until one is stuck. So if any is still none
// afterward, the first of those is stuck.
fn second_searches(
  split: Partitions,
  edit solutions: [Solution?],
  salt: u64,
  bucket_count: Size,
  edit budget: Budget,
  keys: ProofOnly<List<u64>>,
) fails OverBudget {
  spec efforts = efforts_of(keys, salt, split.count, bucket_count)

  require solutions.size == split.count, bucket_count > 0
  proved require every p in 0..split.count {
    split.held_at(p) == hashes_in(p, keys, salt, split.count)
      and is_first_result(solutions[p], split.held_at(p), split.count, bucket_count)
  }

  claim fails or every p in 0..split.count {
    if solutions[p] is some(solution) {
      solution.solves(hashes_in(p, keys, salt, split.count), split.count, bucket_count)
    }
  }

  claim if succeeds {
    are_plain_solutions(solutions, keys, salt, split.count, bucket_count)
  }

  claim budget.has_paid(second_work(efforts, 0), old budget, fails)

  for p in 0..split.count {
    // A stuck partition ends the loop, so all those before this one are solved.
    invariant every done in 0..p { solutions[done] is not none }
    invariant every later in p..split.count { solutions[later] == (old solutions)[later] }
    invariant budget.left - second_work(efforts, p) == old budget.left - second_work(efforts, 0)

    if solutions[p] is not none { continue }
    solutions[p] = search.solve(split.hashes_at(p), split.count, bucket_count, edit budget)
    if solutions[p] is none { return }
  }
}

// `bounds` has each partition's first slot.
fn of_solutions(
  solutions: [Solution?],
  size: Size,
  salt: u64,
  bucket_count: Size,
  bounds: ProofOnly<List<Int>>,
) -> Compact? {
  proved require bounds.size == solutions.size + 1 and are_bounds(bounds, size)

  // The number of pilots has to be a Size, so that room can be made for them.
  proved require bucket_count > 0 and solutions.size * bucket_count <= Size.largest()
  proved require every number in 0..solutions.size {
    if solutions[number] is some(solution) {
      solution.pilots.size == bucket_count and solution.size == bounds[number + 1] - bounds[number]
    }
  }

  claim if result is some(layout) {
    layout.size == size
      and layout.salt == salt
      and layout.bucket_count == bucket_count
      and layout.is_made_of(solutions, bounds)
  }

  claim (result is none) == any found in solutions { found is none }
  claim if result is some(layout) { layout.pilots == all_pilots(solutions) }
  claim never panics

  var partitions = List<Partition>(), pilots = List<u16>(), first_slot = 0
  pilots.reserve_exact(solutions.size * bucket_count)
  for done, found in solutions {
    invariant first_slot == bounds[done]
      and partitions.size == done
      and pilots.size == done * bucket_count

    solution = try found
    partitions.push(Partition { first_slot, size: solution.size, retry: solution.retry })
    pilots.extend(solution.pilots)
    first_slot += solution.size
  }

  // allow(slow-guard): it's one pass over the partitions in each build.
  Compact { size, salt, partitions, bucket_count, pilots }
}

pub fn Compact.slot(self, key: u64) -> Size {
  require @size > 0
  claim result < @size
  claim never panics

  hash = hash_of(key, @salt)
  @slot_by_pilot(hash, @pilots[@pilot_index(hash)])
}

pub fn Compact.find_slots(self, keys: [u64], edit slots: [Size]) {
  require @size > 0, slots.size == keys.size
  claim every i in 0..keys.size { slots[i] == @slot(keys[i]) }

  var hashes = [u64(0); lookup_batch_size], indexes = [0; lookup_batch_size]
  for start in 0..keys.size by lookup_batch_size {
    count = min(keys.size - start, lookup_batch_size)
    for i in 0..count {
      hashes[i] = hash_of(keys[start + i], @salt)
      indexes[i] = @pilot_index(hashes[i])
      @pilots.prefetch(indexes[i])
    }

    for i in 0..count {
      slots[start + i] = @slot_by_pilot(hashes[i], @pilots[indexes[i]])
    }
  }
}

fn Compact.pilot_index(self, hash: u64) -> Size {
  require @size > 0
  claim result < @pilots.size

  first_bucket = partition_of(hash, @partitions.size) * @bucket_count
  first_bucket + bucket_of(hash, @partitions.size, @bucket_count)
}

fn Compact.slot_by_pilot(self, hash: u64, pilot: u16) -> Size {
  require @size > 0
  claim result < @size

  partition = @partitions[partition_of(hash, @partitions.size)]
  partition.first_slot + slot_of(hash, pilot, partition.retry, partition.size)
}

// At 6.5 keys to a bucket, the pilots take 2.46 bits a key. Much fuller buckets run out of pilots.
// The few spare buckets are for small sets, whose bucket sizes vary more.
fn buckets_for(key_count: Size) -> Size { key_count * 2 / 13 + 3 }
