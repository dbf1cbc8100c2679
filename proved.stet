// This file is only here for its proofs. The package's users can't import it.

import ./duplicates { same_duplicates }
import ./kerning {
  FontError, Glyph, KerningTable, Member, Rule, answers_follow, table_ignores_order,
}
import ./kerning/classes { is_repeated }
import ./kerning/model { Lists }
import ./perfecthash {
  PerfectHash, arrange, arrange_ignores_order, build, first_builds_agree, load,
}

// Whatever is saved can be loaded, and gives every key, known or not, the slot that it had.
pub fn answers_alike_after_loading(function: PerfectHash, key: u64) -> Bool {
  claim succeeds and result

  loaded = load(function.save())
  loaded == function and (function.size == 0 or loaded.slot(key) == function.slot(key))
}

// Whatever set a function was built for, a caller can look up all of it, either way, with no case
// to check for first.
pub fn answers_for_its_own_keys(keys: [u64], seed: u64) -> Bool {
  claim result
  claim never panics

  function = build(keys, seed) catch _ { return true }
  slots = function.slots(keys)
  for i, key in keys {
    if slots[i] != function.slot(key) { return false }
  }

  slots.size == keys.size
}

// If some keys build, then in any other order they build too, and give the same function.
pub fn builds_alike_in_any_order(a: [u64], b: [u64], seed: u64) -> Bool {
  proved require is_permutation(a, b)
  claim result

  first = build(a, seed) catch _ { return true }
  proof same_duplicates(a, b)
  proof first_builds_agree(a, b, seed, first, first)
  second = build(b, seed) catch _ { return false }
  proof first_builds_agree(a, b, seed, first, second)
  first == second
}

pub data Item { key: u64, value: Int }

// The kerning table and the benchmark pass closures, so this has `arrange` proved for a named
// function too.
fn key_of(item: Item) -> u64 { item.key }

// The same goes for `arrange`, whatever else the items hold.
pub fn arranges_alike_in_any_order(edit a: [Item], edit b: [Item], seed: u64) -> Bool {
  spec keys_a = (old a).map(key_of)
  spec keys_b = (old b).map(key_of)

  proved require is_permutation(keys_a, keys_b)
  claim result

  first = arrange(edit a, key_of, seed) catch _ { return true }
  proof same_duplicates(keys_a, keys_b)
  proof arrange_ignores_order(first, none, keys_a, keys_b, seed)
  second = arrange(edit b, key_of, seed) catch _ { return false }
  proof arrange_ignores_order(first, second, keys_a, keys_b, seed)
  first == second
}

// Every pair gets the adjustment of its first matching rule, or none if none matches.
pub fn kerns_by_the_first_match(
  left_members: [Member],
  right_members: [Member],
  rules: [Rule],
  seed: u64,
  left: Glyph,
  right: Glyph,
) -> ProofOnly<Bool> {
  claim if succeeds { result }

  table = KerningTable.new(left_members, right_members, rules, seed)
  spec given = Lists { left: left_members, right: right_members, rules }
  proof answers_follow(table, given, left, right)
  proof_only(given.is_answer(table.adjustment(left, right), left, right))
}

// Any table's answers follow from what it lists, even if it was loaded from forged bytes.
pub fn answers_follow_from_its_lists(
  table: KerningTable,
  left: Glyph,
  right: Glyph,
) -> ProofOnly<Bool> {
  claim result

  (left_members, right_members, rules) =
    (table.members(:left), table.members(:right), table.rules())
  spec listed = Lists { left: left_members, right: right_members, rules }
  proof answers_follow(table, listed, left, right)
  proof_only(listed.is_answer(table.adjustment(left, right), left, right))
}

// A table lists a member or a rule just if it was given.
pub fn lists_what_it_was_given(
  left: [Member],
  right: [Member],
  rules: [Rule],
  seed: u64,
  member: Member,
  rule: Rule,
) -> Bool {
  claim if succeeds { result }

  table = KerningTable.new(left, right, rules, seed)
  table.members(:left).has(member) == left.has(member)
    and table.members(:right).has(member) == right.has(member)
    and table.rules().has(rule) == rules.has(rule)
}

// Whatever table is saved can be loaded, and is the same table, with the same answers and lists.
pub fn is_the_same_after_loading(table: KerningTable) -> Bool {
  claim succeeds and result

  kerning.load(table.save()) == table
}

pub data Font { left: List<Member>, right: List<Member>, rules: List<Rule> }

type Outcome = made(KerningTable) | refused(FontError)

fn Font.outcome(self, seed: u64) -> Outcome {
  :made(KerningTable.new(@left, @right, @rules, seed) catch e { return :refused(e) })
}

spec fn Font.lists(self) -> Lists { Lists { left: @left, right: @right, rules: @rules } }

spec fn Outcome.table(self) -> KerningTable? {
  if self is :made(table) { table } else { none }
}

// The same members, rules and seed give the same table, or the same refusal, in any order.
pub fn is_alike_in_any_order(a: Font, b: Font, seed: u64) -> Bool {
  proved require a.lists().is_reordering_of(b.lists())
  claim result

  prove every glyph: Glyph { is_repeated(a.left, glyph) == is_repeated(b.left, glyph) }
  prove every glyph: Glyph { is_repeated(a.right, glyph) == is_repeated(b.right, glyph) }

  (first, second) = (a.outcome(seed), b.outcome(seed))
  proof table_ignores_order(first.table(), second.table(), a.lists(), b.lists(), seed)
  first == second
}
