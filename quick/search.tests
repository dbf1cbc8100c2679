import splitmix
import ../helpers { budget_with, measure_work }
import ./hashing { slot_of }
import ./plain { plain_place }

fn made_up_rests(count: Size, seed: u64) -> List<u64> {
  var state = seed
  List.filled_by(count, _ => splitmix.next(edit state))
}

fn solved(rests: [u64]) -> Pilots? {
  var budget = Budget.for_keys(rests.size)
  solve(rests, rests.size, edit budget)
}

// The search as SPEC.md words it: the largest buckets first, and one pilot at a time.
fn plain_pilots(rests: [u64], first_round: Int) -> Pilots? {
  var buckets = List.filled(bucket_count, List<u64>())
  for rest in rests { buckets[bucket_of(rest)].push(rest) }

  var taken = List.filled(rests.size, false), pilots = [u16(0); bucket_count]
  for bucket in List.filled_by(bucket_count, i => i).sorted_by(i => -buckets[i].size) {
    var found: u16? = none
    for step in 0..round_count {
      found = plain_place(edit taken, buckets[bucket], (first_round + step) % round_count)
      if found is not none { break }
    }

    pilots[bucket] = try found
  }

  pilots
}

test "the pilots are those of a plain search" {
  set_time_limit(120s)

  size = each(2049, 3072, 3600)
  rests = made_up_rests(size, u64(size))
  pilots = solved(rests) else panic("the block is stuck")
  expect pilots == plain_pilots(rests, 0)
}

fn is_stuck_at_first(rests: [u64]) -> Bool {
  buckets = group(rests, bucket_count, rest => bucket_of(rest))
  var budget = Budget.for_keys(rests.size)
  find_pilots(buckets, buckets.largest_first(), rests.size, 0, edit budget) is none
}

test "a stuck block is tried again from another round" {
  // A block this full is far beyond what chance makes, and its buckets often run out of pilots.
  var seed = u64(0)
  while not is_stuck_at_first(made_up_rests(4096, seed)) { seed += 1 }

  rests = made_up_rests(4096, seed)
  pilots = solved(rests) else panic("the block is stuck")
  expect Set.of(rests.map(rest => slot_of(rest, pilots[bucket_of(rest)], 4096))).size == 4096
}

test "a block with a duplicate isn't solved" {
  var rests = made_up_rests(2100, 0)
  rests[2099] = rests[0]
  expect solved(rests) is none
}

test "a block whose keys crowd a bucket isn't solved" {
  expect solved(made_up_rests(2100, 0).map(rest => rest >> 12)) is none
}

test "a search takes the same work in any order, and fails with any less" {
  rests = made_up_rests(each(2049, 4096), 1)
  (found, work) = measure_work((edit ample) => solve(rests, rests.size, edit ample))
  var exact = budget_with(work), short = budget_with(work - 1)
  expect solve(rests.reversed(), rests.size, edit exact) == found and exact.left == 0
  expect solve(rests, rests.size, edit short) fails OverBudget {}
}
