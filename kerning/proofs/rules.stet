part of rules

proof fn kern_keeps_rule(rule: Rule) {
  claim kind_of(rule.left, rule.right).rule(rule.kern()) == rule
}

spec fn plain_kerns(rules: [Rule], kind: Kind) -> [Kern] {
  rules.filter(rule => kind_of(rule.left, rule.right) == kind).map(rule => rule.kern())
}

// It's what `Rules.new` makes of the list, where none stands for rules that are stuck.
pub spec fn are_rules_of(found: Rules?, rules: [Rule], seed: u64) -> Bool {
  opaque

  if found is none {
    return any kind: Kind { is_table_of(none, plain_kerns(rules, kind), seed) }
  }

  every kind: Kind {
    is_table_of(table_in(found, kind), plain_kerns(rules, kind), seed)
  }
}

pub proof fn rules_ignore_order(of_a: Rules?, of_b: Rules?, a: [Rule], b: [Rule], seed: u64) {
  require is_permutation(a, b), are_rules_of(of_a, a, seed), are_rules_of(of_b, b, seed)
  claim of_a == of_b

  prove every kind: Kind {
    if is_table_of(table_in(of_a, kind), plain_kerns(a, kind), seed)
        and is_table_of(table_in(of_b, kind), plain_kerns(b, kind), seed) {
      table_in(of_a, kind) == table_in(of_b, kind)
    }
  } by {
    table_ignores_order(
      table_in(of_a, kind),
      table_in(of_b, kind),
      plain_kerns(a, kind),
      plain_kerns(b, kind),
      seed,
    )
  }
}

spec fn table_in(found: Rules?, kind: Kind) -> PairTable? {
  if found is some(placed) { placed.by_kind[Int(kind)] } else { none }
}
