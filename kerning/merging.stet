// Weeds the repeats out of a font's lists. The order that they came in makes no difference.

import ./classes { Member }
import ./rules as rule_book { Rule }

// Keeps one of each member. A glyph that's in two classes stays in both, for the table to refuse.
pub fn merge_members(members: [Member]) -> List<Member> {
  var kept = copy members
  kept.sort_by_int(member => Int(member.glyph) * 65_536 + member.class)
  kept.dedup()
  kept
}

// Of the rules that have the same ends, this keeps the gentlest.
pub fn merge_rules(rules: [Rule]) -> List<Rule> {
  var kept = copy rules
  kept.sort_by_int(rule => rule.ends_key() * harshness_count + harshness(rule.adjustment))
  kept.dedup_by(rule => rule.ends_key())
  kept
}

const harshness_count = 65_537

// Puts the adjustments in the order 0, 1, -1, 2, -2 and so on. Two that are equally near 0 mustn't
// tie, or the order of the list would decide. The positive one wins, as it can't make glyphs
// collide.
fn harshness(adjustment: i16) -> Int {
  if adjustment > 0 { 2 * Int(adjustment) - 1 } else { -2 * Int(adjustment) }
}
