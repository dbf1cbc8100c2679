// Limits the search for pilots, so that keys chosen against the seed can't hold up their caller.
//
// It counts work and not time, so the keys alone decide whether it runs out. A unit is about what
// it takes to try one key in one round, which is a few nanoseconds.
//
// Each part of the keys, which is a partition or a block, gets up to two searches. Both layouts pay
// for all the allowances, and then take the same steps under the same names:
//
// `first_searches` gives each part a `first_search`, on any core, with an allowance of its own. A
// part that gets none there is only unsolved, since it may be stuck or just over its allowance.
//
// `second_searches` takes the unsolved parts one at a time, with all that's left, so a part that's
// hard by chance gets all that it needs. A part that gets none there is stuck, which ends the step.
//
// If the budget runs out, the whole call has to fail. Going on to another salt or layout would give
// other slots than a full search does, and callers rely on those.

must not panic

// An ordinary partition takes about 30,000, and a block 17,000.
pub const allowance = 80_000

// A round takes this much, apart from its keys.
pub const round_work = 4

// An ordinary large set hardly ever needs a second salt, and this covers three.
const budget_per_key = 60

// This covers all 16 salts of a small set, or a partition that's stuck in the slowest way.
const min_budget = 50_000_000

pub type Budget { pub readonly left: Int }
  claim @left >= 0

pub data OverBudget {}

pub fn Budget.for_keys(count: Size) -> Budget {
  Budget { left: min_budget + count * budget_per_key }
}

pub fn Budget.for_first_search() -> Budget { Budget { left: allowance } }

pub inline fn Budget.spend(edit self, work: Int) fails OverBudget {
  require work >= 0
  claim @has_paid(work, old self, fails)

  if work > @left { fail OverBudget {} }
  @left -= work
}

// A call fails just if its work is more than there was, and otherwise spends exactly that.
pub spec fn Budget.has_paid(self, work: Int, before: Budget, has_failed: Bool) -> Bool {
  has_failed == (work > before.left) and (has_failed or @left == before.left - work)
}

// This is what a part's second search takes, which is 0 if it needs none.
pub spec data Effort { work: Int, is_stuck: Bool }

pub spec fn effort_of(work: Int, is_stuck: Bool, has_first_search: Bool) -> Effort {
  is_done = has_first_search and work <= allowance and not is_stuck
  Effort { work: if is_done { 0 } else { work }, is_stuck }
}

// The work of the second searches from this part on. They end with the first part that's stuck.
pub spec fn second_work(efforts: [Effort], from: Int) -> Int {
  decreases efforts.size - from
  claim result >= 0

  effort = efforts.get(from) else return 0
  max(effort.work, 0) + if effort.is_stuck { 0 } else { second_work(efforts, from + 1) }
}

pub spec fn total_work(efforts: [Effort]) -> Int {
  efforts.size * allowance + second_work(efforts, 0)
}
