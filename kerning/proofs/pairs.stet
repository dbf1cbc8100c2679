part of pairs

// It's what `PairTable.new` makes of the kerns, where none stands for `:stuck`.
pub spec fn are_pairs_of(found: PairTable?, kerns: [Kern], seed: u64) -> Bool {
  opaque

  is_arrangement(found?.function, kerns.map(kern => u64(kern.pair.key)), seed)
    and if found is some(table) { is_permutation(table.kerns, kerns) }
}

pub proof fn pairs_ignore_order(
  of_a: PairTable?,
  of_b: PairTable?,
  a: [Kern],
  b: [Kern],
  seed: u64,
) {
  require is_permutation(a, b), are_pairs_of(of_a, a, seed), are_pairs_of(of_b, b, seed)
  claim of_a == of_b

  // Reordering the kerns only reorders their keys.
  permutation_map(a, b, kern => u64(kern.pair.key))
  arrange_ignores_order(
    of_a?.function,
    of_b?.function,
    a.map(kern => u64(kern.pair.key)),
    b.map(kern => u64(kern.pair.key)),
    seed,
  )

  // The same function puts the same kerns in the same slots.
  if of_a is some(first) and of_b is some(second) {
    prove is_permutation(first.kerns, second.kerns)
    prove every i in 0..first.kerns.size { first.kerns[i] == second.kerns[i] } by {
      prove second.kerns.has(first.kerns[i])
    }
  }
}
