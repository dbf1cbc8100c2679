part of perfecthash

proof fn fills_every_slot(function: PerfectHash, keys: [u64]) {
  require function.size == keys.size
  require every j in 0..keys.size {
    every i in 0..j { function.slot(keys[i]) != function.slot(keys[j]) }
  }

  claim every slot in 0..function.size {
    any key in keys { function.slot(key) == slot }
  }

  pigeonhole_in_range(keys, key => function.slot_or_zero(key), 0, keys.size)
}

// A lemma can only take a closure that never panics.
spec fn PerfectHash.slot_or_zero(self, key: u64) -> Int {
  if @size > 0 { @slot(key) } else { 0 }
}

// Returns the generator's next state and its salt, since a proof can't make a call that edits.
fn draw(take state: u64) -> (u64, u64) {
  salt = splitmix.next(edit state)
  (state, salt)
}

spec fn state_at(seed: u64, attempt: Int) -> u64 {
  decreases attempt

  if attempt <= 0 { seed } else { draw(state_at(seed, attempt - 1)).0 }
}

spec fn salt_at(seed: u64, attempt: Int) -> u64 {
  opaque

  draw(state_at(seed, attempt)).1
}

spec fn is_stuck_until(end: Int, keys: [u64], seed: u64) -> Bool {
  every attempt in 0..end { is_plain_build(none, keys, salt_at(seed, attempt)) }
}

spec fn is_built_at(attempt: Int, function: PerfectHash, keys: [u64], seed: u64) -> Bool {
  opaque

  is_stuck_until(attempt, keys, seed)
    and function.layout is :compact(tables)
    and is_plain_build(tables, keys, salt_at(seed, attempt))
}

spec fn is_first_build(function: PerfectHash, keys: [u64], seed: u64) -> Bool {
  any attempt in 0..salt_count { is_built_at(attempt, function, keys, seed) }
}

proof fn first_builds_agree(a: [u64], b: [u64], seed: u64, of_a: PerfectHash, of_b: PerfectHash) {
  require is_permutation(a, b), is_first_build(of_a, a, seed)
  claim not is_stuck_until(salt_count, b, seed)
  claim if is_first_build(of_b, b, seed) { of_a == of_b }

  prove every i in 0..salt_count {
    if is_built_at(i, of_a, a, seed) { not is_plain_build(none, b, salt_at(seed, i)) }
  } by {
    if of_a.layout is :compact(tables) { tables_ignore_order(tables, none, a, b, salt_at(seed, i)) }
  }

  prove every i in 0..salt_count {
    if is_built_at(i, of_b, b, seed) { not is_plain_build(none, a, salt_at(seed, i)) }
  } by {
    if of_b.layout is :compact(tables) { tables_ignore_order(none, tables, a, b, salt_at(seed, i)) }
  }

  prove every i in 0..salt_count {
    if is_built_at(i, of_a, a, seed) and is_built_at(i, of_b, b, seed) { of_a == of_b }
  } by {
    if of_a.layout is :compact(first) and of_b.layout is :compact(second) {
      tables_ignore_order(first, second, a, b, salt_at(seed, i))
    }
  }
}

// The same keys and seed give the same function, in any order.
pub proof fn build_ignores_order(a: [u64], b: [u64], seed: u64) {
  require is_permutation(a, b)
  claim if build(a, seed) returns function { build(b, seed) == function }

  same_duplicates(a, b)
  if build(a, seed) returns function {
    first_builds_agree(a, b, seed, function, function)
    if build(b, seed) returns other { first_builds_agree(a, b, seed, function, other) }
  }
}
