// Limits the search for pilots, so that keys chosen against the seed can't hold up their caller.
//
// It counts work and not time, so the keys alone decide whether it runs out. A unit is about what
// it takes to try one key in one round, which is a few nanoseconds.
//
// Each part of the keys, which is a partition or a block, is first searched on any core with an
// allowance of its own. The parts that this leaves unsolved are then searched again, one at a time,
// with all that's left. So a part that's hard by chance gets all that it needs.
//
// A budget that runs out has to end the whole call. Going on to another salt or layout would give
// other slots than a full search does, and callers rely on those.

must not panic

// An ordinary partition takes about 30,000, and a block 17,000.
pub const allowance = 80_000

// A round takes this much, apart from its keys.
pub const round_work = 4

// An ordinary large set hardly ever needs a second salt, and this covers three.
const budget_per_key = 60

// This covers all 16 salts of a small set, or a partition that's stuck in the slowest way.
const min_budget = 50_000_000

pub type Budget { pub readonly left: Int }

pub data OverBudget {}

pub fn Budget.for_keys(count: Size) -> Budget {
  Budget { left: min_budget + count * budget_per_key }
}

pub fn Budget.for_first_search() -> Budget { Budget { left: allowance } }

pub inline fn Budget.spend(edit self, work: Int) fails OverBudget {
  require work >= 0
  claim fails == (work > old @left)
  claim if succeeds { @left == old @left - work }

  if work > @left { fail OverBudget {} }
  @left -= work
}
