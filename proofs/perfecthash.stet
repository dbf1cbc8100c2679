part of perfecthash

proof fn fills_every_slot(function: PerfectHash, keys: [u64]) {
  require function.size == keys.size
  require every j in 0..keys.size {
    every i in 0..j { function.slot(keys[i]) != function.slot(keys[j]) }
  }

  claim every slot in 0..function.size {
    any key in keys { function.slot(key) == slot }
  }

  pigeonhole_in_range(keys, key => function.slot_or_zero(key), 0, keys.size)
}

// A lemma can only take a closure that never panics.
spec fn PerfectHash.slot_or_zero(self, key: u64) -> Int {
  if @size > 0 { @slot(key) } else { 0 }
}

// Returns the generator's next state and its salt, since a proof can't make a call that edits.
fn draw(take state: u64) -> (u64, u64) {
  salt = splitmix.next(edit state)
  (state, salt)
}

spec fn state_at(seed: u64, attempt: Int) -> u64 {
  decreases attempt

  if attempt <= 0 { seed } else { draw(state_at(seed, attempt - 1)).0 }
}

spec fn salt_at(seed: u64, attempt: Int) -> u64 {
  opaque

  draw(state_at(seed, attempt)).1
}

spec fn quick_salt_of(seed: u64) -> u64 { salt_at(seed, 0) | 1 }

// Each salt before `end` was searched within the budget, and left a partition stuck.
spec fn are_salts_stuck(end: Int, keys: [u64], seed: u64) -> Bool {
  every attempt in 0..end {
    is_affordable(attempt, keys, seed) and is_plain_build(none, keys, salt_at(seed, attempt))
  }
}

// The work of the salts before `end`.
spec fn work_until(end: Int, keys: [u64], seed: u64) -> Int {
  decreases end

  if end <= 0 { return 0 }
  work_until(end - 1, keys, seed) + build_work(keys, salt_at(seed, end - 1))
}

spec fn budget_of(keys: [u64]) -> Int { Budget.for_keys(real_size(keys)).left }

spec fn is_affordable(attempt: Int, keys: [u64], seed: u64) -> Bool {
  work_until(attempt + 1, keys, seed) <= budget_of(keys)
}

proof fn salts_ignore_order(end: Int, a: [u64], b: [u64], seed: u64) {
  require is_permutation(a, b)
  decreases end
  claim work_until(end, a, seed) == work_until(end, b, seed)

  if end > 0 {
    build_work_ignores_order(a, b, salt_at(seed, end - 1))
    salts_ignore_order(end - 1, a, b, seed)
  }
}

// Every salt is stuck, or the budget runs out first.
spec fn is_refused(keys: [u64], seed: u64) -> Bool {
  are_salts_stuck(salt_count, keys, seed)
    or any attempt in 0..salt_count { runs_out_at(attempt, keys, seed) }
}

spec fn runs_out_at(attempt: Int, keys: [u64], seed: u64) -> Bool {
  are_salts_stuck(attempt, keys, seed) and not is_affordable(attempt, keys, seed)
}

spec fn is_built_at(attempt: Int, function: PerfectHash, keys: [u64], seed: u64) -> Bool {
  opaque

  are_salts_stuck(attempt, keys, seed)
    and is_affordable(attempt, keys, seed)
    and function.layout is :compact(layout)
    and is_plain_build(layout, keys, salt_at(seed, attempt))
}

spec fn is_first_build(function: PerfectHash, keys: [u64], seed: u64) -> Bool {
  any attempt in 0..salt_count { is_built_at(attempt, function, keys, seed) }
}

internal proof fn first_builds_agree(
  a: [u64],
  b: [u64],
  seed: u64,
  of_a: PerfectHash,
  of_b: PerfectHash,
) {
  require is_permutation(a, b), is_first_build(of_a, a, seed)
  claim not is_refused(b, seed)
  claim if is_first_build(of_b, b, seed) { of_a == of_b }

  // Each salt takes the same work in either order.
  prove every i in 0..salt_count { is_affordable(i, a, seed) == is_affordable(i, b, seed) } by {
    salts_ignore_order(i + 1, a, b, seed)
  }

  // The salt that works for one order isn't stuck for the other.
  prove every i in 0..salt_count {
    if is_built_at(i, of_a, a, seed) { not is_plain_build(none, b, salt_at(seed, i)) }
  } by {
    if of_a.layout is :compact(layout) {
      compact_ignores_order(layout, none, a, b, salt_at(seed, i))
    }
  }

  // That goes both ways, so they stop at the same salt.
  prove every i in 0..salt_count {
    if is_built_at(i, of_b, b, seed) { not is_plain_build(none, a, salt_at(seed, i)) }
  } by {
    // One salt can't give a layout for b and none for a.
    if of_b.layout is :compact(layout) {
      compact_ignores_order(none, layout, a, b, salt_at(seed, i))
    }
  }

  // With that salt they make the same layout.
  prove every i in 0..salt_count {
    if is_built_at(i, of_a, a, seed) and is_built_at(i, of_b, b, seed) { of_a == of_b }
  } by {
    // A function is just its layout, and that ignores the keys' order.
    if of_a.layout is :compact(first) and of_b.layout is :compact(second) {
      compact_ignores_order(first, second, a, b, salt_at(seed, i))
    }
  }
}

// It's the quick layout if that works, and otherwise what `build` makes of the keys in some order.
// None stands for `:stuck`, which is also the answer if the quick layout runs out of work.
internal spec fn is_arrangement(found: PerfectHash?, keys: [u64], seed: u64) -> Bool {
  opaque

  if quick_runs_out(keys, seed) { return found is none }
  if found is some(function) and function.layout is :quick(layout) {
    return keys.size >= min_quick_size and is_plain_quick(layout, keys, quick_salt_of(seed))
  }

  falls_back(keys, seed)
    and any order: List<u64> { is_permutation(order, keys) and is_build(found, order, seed) }
}

spec fn quick_runs_out(keys: [u64], seed: u64) -> Bool {
  keys.size >= min_quick_size and arrange_work(keys, quick_salt_of(seed)) > budget_of(keys)
}

spec fn falls_back(keys: [u64], seed: u64) -> Bool {
  keys.size < min_quick_size or is_plain_quick(none, keys, quick_salt_of(seed))
}

spec fn is_build(found: PerfectHash?, keys: [u64], seed: u64) -> Bool {
  function = found else return is_refused(keys, seed)
  is_first_build(function, keys, seed)
}

proof fn falling_back_arranges(order: [u64], keys: [u64], seed: u64) {
  // Only a real list can be the `order` that `is_arrangement` asks for.
  require order.size <= Size.max_items(), is_permutation(order, keys), falls_back(keys, seed)
  require not quick_runs_out(keys, seed)
  claim if is_refused(order, seed) { is_arrangement(none, keys, seed) }
  claim every function: PerfectHash {
    if is_first_build(function, order, seed) { is_arrangement(function, keys, seed) }
  }
}

// So `arrange` too gives the same function for any order of the same keys, or is stuck on both.
internal proof fn arrange_ignores_order(
  of_a: PerfectHash?,
  of_b: PerfectHash?,
  a: [u64],
  b: [u64],
  seed: u64,
) {
  require is_permutation(a, b), is_arrangement(of_a, a, seed)
  claim if is_arrangement(of_b, b, seed) { of_a == of_b }

  arrange_work_ignores_order(a, b, quick_salt_of(seed))
  if a.size >= min_quick_size and not quick_runs_out(a, seed) and is_arrangement(of_b, b, seed) {
    quick_ignores_order(quick_of(of_a), quick_of(of_b), a, b, quick_salt_of(seed))
  }

  prove every c: List<u64> {
    every d: List<u64> {
      if is_permutation(c, a)
          and is_permutation(d, b)
          and is_build(of_a, c, seed)
          and is_build(of_b, d, seed) {
        of_a == of_b
      }
    }
  } by {
    if of_a is some(function) { first_builds_agree(c, d, seed, function, of_b else function) }
    if of_b is some(function) { first_builds_agree(d, c, seed, function, function) }
  }
}

spec fn quick_of(found: PerfectHash?) -> Quick? {
  if found is some(function) and function.layout is :quick(layout) { layout } else { none }
}
