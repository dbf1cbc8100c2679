// This file is only here for its proofs. The package's users can't import it.

import ./duplicates { same_duplicates }
import ./kerning {
  FontError, Glyph, KerningTable, Member, Rule, answers_follow, table_ignores_order,
}
import ./kerning/classes { has_no_repeat, is_repeated }
import ./kerning/merging { merge_members, merge_rules, nothing_to_weed, weeding_ignores_order }
import ./kerning/model { Lists, is_gentlest, is_in_two_classes }
import ./kerning/rules { has_no_repeated_ends }
import ./perfecthash {
  PerfectHash, arrange, arrange_ignores_order, build, first_builds_agree, load,
}

// Whatever is saved can be loaded, and gives every key, known or not, the slot that it had.
pub fn answers_alike_after_loading(function: PerfectHash, key: u64) -> Bool {
  claim succeeds and result

  loaded = load(function.save())
  loaded == function and (function.size == 0 or loaded.slot(key) == function.slot(key))
}

// Whatever set a function was built for, a caller can look up all of it, either way, with no case
// to check for first.
pub fn answers_for_its_own_keys(keys: [u64], seed: u64) -> Bool {
  claim result
  claim never panics

  function = build(keys, seed) catch _ { return true }
  slots = function.slots(keys)
  for i, key in keys {
    if slots[i] != function.slot(key) { return false }
  }

  slots.size == keys.size
}

// If some keys build, then in any other order they build too, and give the same function.
pub fn builds_alike_in_any_order(a: [u64], b: [u64], seed: u64) -> Bool {
  proved require is_permutation(a, b)
  claim result

  first = build(a, seed) catch _ { return true }
  proof same_duplicates(a, b)
  proof first_builds_agree(a, b, seed, first, first)
  second = build(b, seed) catch _ { return false }
  proof first_builds_agree(a, b, seed, first, second)
  first == second
}

pub data Item { key: u64, value: Int }

// The kerning table and the benchmark pass closures, so this has `arrange` proved for a named
// function too.
fn key_of(item: Item) -> u64 { item.key }

// The same goes for `arrange`, whatever else the items hold.
pub fn arranges_alike_in_any_order(edit a: [Item], edit b: [Item], seed: u64) -> Bool {
  spec keys_a = (old a).map(key_of)
  spec keys_b = (old b).map(key_of)

  proved require is_permutation(keys_a, keys_b)
  claim result

  first = arrange(edit a, key_of, seed) catch _ { return true }
  proof same_duplicates(keys_a, keys_b)
  proof arrange_ignores_order(first, none, keys_a, keys_b, seed)
  second = arrange(edit b, key_of, seed) catch _ { return false }
  proof arrange_ignores_order(first, second, keys_a, keys_b, seed)
  first == second
}

// Every pair gets the adjustment of its first matching rule, or none if none matches.
pub fn kerns_by_the_first_match(
  left_members: [Member],
  right_members: [Member],
  rules: [Rule],
  seed: u64,
  left: Glyph,
  right: Glyph,
) -> ProofOnly<Bool> {
  claim if succeeds { result }

  table = KerningTable.new(left_members, right_members, rules, seed)
  spec given = Lists { left: left_members, right: right_members, rules }
  proof answers_follow(table, given, left, right)
  proof_only(given.is_answer(table.adjustment(left, right), left, right))
}

// Any table's answers follow from what it lists, even if it was loaded from forged bytes.
pub fn answers_follow_from_its_lists(
  table: KerningTable,
  left: Glyph,
  right: Glyph,
) -> ProofOnly<Bool> {
  claim result

  (left_members, right_members, rules) =
    (table.members(:left), table.members(:right), table.rules())
  spec listed = Lists { left: left_members, right: right_members, rules }
  proof answers_follow(table, listed, left, right)
  proof_only(listed.is_answer(table.adjustment(left, right), left, right))
}

// A table lists a member or a rule just if it was given.
pub fn lists_what_it_was_given(
  left: [Member],
  right: [Member],
  rules: [Rule],
  seed: u64,
  member: Member,
  rule: Rule,
) -> Bool {
  claim if succeeds { result }

  table = KerningTable.new(left, right, rules, seed)
  table.members(:left).has(member) == left.has(member)
    and table.members(:right).has(member) == right.has(member)
    and table.rules().has(rule) == rules.has(rule)
}

// Whatever table is saved can be loaded, and is the same table, with the same answers and lists.
pub fn is_the_same_after_loading(table: KerningTable) -> Bool {
  claim succeeds and result

  kerning.load(table.save()) == table
}

pub data Font { left: List<Member>, right: List<Member>, rules: List<Rule> }

type Outcome = made(KerningTable) | refused(FontError)

fn Font.outcome(self, seed: u64, merge_repeats: Bool = false) -> Outcome {
  :made(KerningTable.new(@left, @right, @rules, seed, merge_repeats) catch e { return :refused(e) })
}

spec fn Font.lists(self) -> Lists { Lists { left: @left, right: @right, rules: @rules } }

spec fn Outcome.table(self) -> KerningTable? {
  if self is :made(table) { table } else { none }
}

// The same members, rules and seed give the same table, or the same refusal, in any order.
pub fn is_alike_in_any_order(a: Font, b: Font, seed: u64) -> Bool {
  proved require a.lists().is_reordering_of(b.lists())
  claim result

  prove every glyph: Glyph { is_repeated(a.left, glyph) == is_repeated(b.left, glyph) }
  prove every glyph: Glyph { is_repeated(a.right, glyph) == is_repeated(b.right, glyph) }

  (first, second) = (a.outcome(seed), b.outcome(seed))
  proof table_ignores_order(first.table(), second.table(), a.lists(), b.lists(), seed)
  first == second
}

// A merged table lists each member that was given, and just the gentlest rule for each pair of
// ends.
pub fn lists_what_merging_keeps(
  font: Font,
  seed: u64,
  member: Member,
  rule: Rule,
) -> ProofOnly<Bool> {
  claim if succeeds { result }

  table = KerningTable.new(font.left, font.right, font.rules, seed, merge_repeats: true)
  (left, right, rules) = (table.members(:left), table.members(:right), table.rules())
  proof_only(
    left.has(member) == font.left.has(member)
      and right.has(member) == font.right.has(member)
      and rules.has(rule) == is_gentlest(font.rules, rule)
  )
}

// A pair is kerned just if some given rule matches it. It then gets the adjustment of a given rule
// of the earliest kind that matches, and that's the gentlest with its ends.
pub fn merging_loses_no_pair(font: Font, seed: u64, left: Glyph, right: Glyph) -> ProofOnly<Bool> {
  claim if succeeds { result }

  table = KerningTable.new(font.left, font.right, font.rules, seed, merge_repeats: true)
  kept = font.merged()
  answer = table.adjustment(left, right)
  proof answers_follow(table, kept.lists(), left, right)
  proof_only(font.lists().is_merged_answer(answer, left, right))
}

// With merging, the only repeat that's refused is a glyph in two classes, and it always is.
pub fn merging_only_refuses_two_classes(font: Font, seed: u64, other: Glyph) -> ProofOnly<Bool> {
  claim result

  outcome = font.outcome(seed, merge_repeats: true)
  proof_only(
    match outcome {
      :refused(:duplicate_member(:left, glyph)) => is_in_two_classes(font.left, glyph)
        and if other < glyph { not is_in_two_classes(font.left, other) }
      :refused(:duplicate_member(:right, glyph)) => not is_in_two_classes(font.left, other)
        and is_in_two_classes(font.right, glyph)
        and if other < glyph { not is_in_two_classes(font.right, other) }
      :refused(:duplicate_rule(_, _)) => false
      :refused(:stuck) | :made(_) =>
        not is_in_two_classes(font.left, other) and not is_in_two_classes(font.right, other)
    }
  )
}

fn Font.merged(self) -> Font {
  Font { left: merge_members(@left), right: merge_members(@right), rules: merge_rules(@rules) }
}

// Merging gives the same table, or the same refusal, as the font does with its repeats weeded out.
pub fn merges_as_if_weeded(font: Font, weeded: Font, seed: u64) -> Bool {
  proved require weeded.lists().is_weeded_from(font.lists())
  claim result

  kept = font.merged()
  proof weeding_ignores_order(kept.lists(), weeded.lists(), font.lists())
  prove every glyph: Glyph {
    is_repeated(kept.left, glyph) == is_repeated(weeded.left, glyph)
  }

  prove every glyph: Glyph {
    is_repeated(kept.right, glyph) == is_repeated(weeded.right, glyph)
  }

  (first, second) = (font.outcome(seed, merge_repeats: true), weeded.outcome(seed))
  proof table_ignores_order(first.table(), second.table(), kept.lists(), weeded.lists(), seed)
  first == second
}

// If a font has no repeats, it gives the same table or refusal with merging as without.
pub fn merging_needs_a_repeat(font: Font, seed: u64) -> Bool {
  proved require has_no_repeat(font.left),
    has_no_repeat(font.right),
    has_no_repeated_ends(font.rules)
  claim result

  proof nothing_to_weed(font.lists())
  merges_as_if_weeded(font, font, seed)
}

// The order makes no difference to merging either, even between rules that are equally gentle.
pub fn merges_alike_in_any_order(a: Font, b: Font, seed: u64) -> Bool {
  proved require a.lists().is_reordering_of(b.lists())
  claim result

  // Both fonts are weeded to this one.
  weeded = a.merged()
  merges_as_if_weeded(a, weeded, seed)
    and merges_as_if_weeded(b, weeded, seed)
    and a.outcome(seed, merge_repeats: true) == b.outcome(seed, merge_repeats: true)
}
