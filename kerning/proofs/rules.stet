part of rules

proof fn kern_keeps_rule(rule: Rule) {
  claim kind_of(rule.left, rule.right).rule(rule.kern()) == rule
}

spec fn kerns_in(rules: [Rule], kind: Kind) -> [Kern] {
  rules.filter(rule => kind_of(rule.left, rule.right) == kind).map(rule => rule.kern())
}

// It's what `Rules.new` makes of the list, where none stands for rules that are stuck.
pub spec fn are_rules_of(found: Rules?, rules: [Rule], seed: u64) -> Bool {
  opaque

  if found is none {
    return any kind: Kind { are_pairs_of(none, kerns_in(rules, kind), seed) }
  }

  every kind: Kind {
    are_pairs_of(pairs_in(found, kind), kerns_in(rules, kind), seed)
  }
}

pub proof fn rules_ignore_order(of_a: Rules?, of_b: Rules?, a: [Rule], b: [Rule], seed: u64) {
  require is_permutation(a, b), are_rules_of(of_a, a, seed), are_rules_of(of_b, b, seed)
  claim of_a == of_b

  prove every kind: Kind {
    if are_pairs_of(pairs_in(of_a, kind), kerns_in(a, kind), seed)
        and are_pairs_of(pairs_in(of_b, kind), kerns_in(b, kind), seed) {
      pairs_in(of_a, kind) == pairs_in(of_b, kind)
    }
  } by {
    pairs_ignore_order(
      pairs_in(of_a, kind),
      pairs_in(of_b, kind),
      kerns_in(a, kind),
      kerns_in(b, kind),
      seed,
    )
  }
}

spec fn pairs_in(found: Rules?, kind: Kind) -> PairTable? {
  if found is some(placed) { placed.by_kind[Int(kind)] } else { none }
}
