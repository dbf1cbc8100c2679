import ../helpers { budget_with, measure_work }
import ./hashing { hash_of, max_partition_size, slot_of }

fn made_up_hashes(count: Size, salt: u64) -> List<u64> {
  List.filled_by(count, key => hash_of(u64(key), salt))
}

fn solved(hashes: [u64], bucket_count: Size) -> Solution? {
  var budget = Budget.for_keys(hashes.size)
  solve(hashes, 1, bucket_count, edit budget)
}

// The search as SPEC.md words it: the largest buckets first, and one pilot at a time.
fn plain_pilots(hashes: [u64], bucket_count: Size, retry: u8) -> List<u16>? {
  size = u16(hashes.size)
  buckets = List.filled_by(bucket_count, bucket => {
    hashes.filter(hash => bucket_of(hash, 1, bucket_count) == bucket)
  })

  var taken = List.filled(size, false), pilots = List.filled(bucket_count, u16(0))
  for bucket in List.filled_by(bucket_count, i => i).sorted_by(i => -buckets[i].size) {
    var pilot = u16(0)
    loop {
      if buckets[bucket].all(hash => not taken[slot_of(hash, pilot, retry, size)]) {
        slots = Set.of(buckets[bucket].map(hash => slot_of(hash, pilot, retry, size)))
        if slots.size == buckets[bucket].size { break }
      }

      pilot = try pilot.checked_add(1)
    }

    for hash in buckets[bucket] { taken[slot_of(hash, pilot, retry, size)] = true }
    pilots[bucket] = pilot
  }

  pilots
}

fn expect_plain_pilots(hashes: [u64], bucket_count: Size) {
  solution = solved(hashes, bucket_count) else panic("the partition is stuck")
  expect solution.pilots == plain_pilots(hashes, bucket_count, solution.retry)
}

test "the pilots are those of a plain search" (extra: u8, salt: u64) {
  expect_plain_pilots(made_up_hashes(1 + Int(extra), salt), 2 + extra / 3)
}

test "a partition with more slots than shifts gets the pilots of a plain search" {
  expect_plain_pilots(made_up_hashes(700, 1), 120)
}

test "a stuck partition is tried again with other rounds" {
  // Ten keys in one bucket have to land on all ten slots, which few rounds manage.
  hashes = made_up_hashes(10, 0)
  solution = solved(hashes, 1) else panic("the partition is stuck")
  expect solution.retry > 0
  expect plain_pilots(hashes, 1, solution.retry - 1) is none
  expect solution.pilots == plain_pilots(hashes, 1, solution.retry)
}

test "the largest partition is solved, and a larger one isn't" {
  expect solved(made_up_hashes(max_partition_size, 0), 2000) is not none
  expect solved(made_up_hashes(max_partition_size + 1, 0), 2000) is none
}

expect solved([], 4) is none
expect solved([5, 9, 5], 4) is none

test "a search takes the same work in any order, and fails with any less" (extra: u8, salt: u64) {
  hashes = made_up_hashes(1 + Int(extra), salt)
  (found, work) = measure_work((edit ample) => solve(hashes, 1, 2 + extra / 3, edit ample))
  var exact = budget_with(work), short = budget_with(work - 1)
  expect solve(hashes.reversed(), 1, 2 + extra / 3, edit exact) == found and exact.left == 0
  expect solve(hashes, 1, 2 + extra / 3, edit short) fails OverBudget {}
}
