// Helpers that the tests of several modules share. Keys that are chosen against a seed come from
// bench/attacker.stet, since the benchmark needs them too.

import ./budget { Budget, OverBudget }

pub fn keys_by(count: Size, key_at: fn(Int) -> Int) -> List<u64> {
  List.filled_by(count, i => u64.wrap(key_at(i)))
}

// Runs a search with more than it needs, and returns its result and the work that it took.
pub fn measure_work<T: Owned>(search: fn(edit Budget) -> T fails OverBudget) -> (T, Int) {
  var ample = Budget.for_keys(0)
  before = ample.left
  found = search(edit ample)
  (found, before - ample.left)
}

// Returns a budget that covers just this much work. Only its own module can set what's left, so
// this spends the rest of a larger one.
pub fn budget_with(work: Int) -> Budget {
  var budget = Budget.for_keys(0)
  budget.spend(budget.left - work)
  budget
}
