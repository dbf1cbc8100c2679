part of kerning

// Says that the table has just these members and rules.
internal spec fn KerningTable.holds(self, lists: Lists) -> Bool {
  @left.holds(lists.left) and @right.holds(lists.right) and @rules.holds(lists.rules)
}

internal proof fn answers_follow(table: KerningTable, lists: Lists, left: Glyph, right: Glyph) {
  require table.holds(lists)
  claim lists.is_answer(table.adjustment(left, right), left, right)

  // A rule that matches is found by one of the four lookups.
  prove every rule in lists.rules {
    if lists.matches(rule, left, right) {
      table.rules.adjustment(rule.left, rule.right) == rule.adjustment
        and (rule.left == :glyph(left)
          or rule.left is :class(class) and table.left.class_of(left) == class)
        and (rule.right == :glyph(right)
          or rule.right is :class(class) and table.right.class_of(right) == class)
    }
  }

  found_rule_matches(table, lists, :glyph(left), :glyph(right), left, right)
  if table.right.class_of(right) is some(right_class) {
    found_rule_matches(table, lists, :glyph(left), :class(right_class), left, right)
  }

  if table.left.class_of(left) is some(left_class) {
    found_rule_matches(table, lists, :class(left_class), :glyph(right), left, right)
    if table.right.class_of(right) is some(right_class) {
      found_rule_matches(table, lists, :class(left_class), :class(right_class), left, right)
    }
  }
}

proof fn found_rule_matches(
  table: KerningTable,
  lists: Lists,
  left_end: End,
  right_end: End,
  left: Glyph,
  right: Glyph,
) {
  require table.holds(lists)
  require left_end == :glyph(left)
    or left_end is :class(class) and table.left.class_of(left) == class
  require right_end == :glyph(right)
    or right_end is :class(class) and table.right.class_of(right) == class
  claim if table.rules.adjustment(left_end, right_end) is some(adjustment) {
    rule = Rule { left: left_end, right: right_end, adjustment }
    lists.rules.has(rule)
      and lists.matches(rule, left, right)
      and if lists.is_first_match(rule, left, right) { lists.is_answer(adjustment, left, right) }
  }
}

// None stands for `:stuck`.
internal spec fn is_table_of(found: KerningTable?, lists: Lists, seed: u64) -> Bool {
  are_rules_of(found?.rules, lists.rules, seed) and if found is some(table) { table.holds(lists) }
}

internal proof fn table_ignores_order(
  of_a: KerningTable?,
  of_b: KerningTable?,
  a: Lists,
  b: Lists,
  seed: u64,
) {
  require a.is_reordering_of(b)
  claim if is_table_of(of_a, a, seed) and is_table_of(of_b, b, seed) { of_a == of_b }

  if is_table_of(of_a, a, seed) and is_table_of(of_b, b, seed) {
    rules_ignore_order(of_a?.rules, of_b?.rules, a.rules, b.rules, seed)
    if of_a is some(first) and of_b is some(second) {
      same_members_same_classes(first.left, second.left, a.left)
      same_members_same_classes(first.right, second.right, a.right)
    }
  }
}
