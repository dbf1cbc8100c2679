// Weeds the repeats out of a font's lists. The order that they came in makes no difference.

import ./classes { Glyph, Member, has_no_repeat, is_repeated, number_count }
import ./model { Lists, are_weeded_members, are_weeded_rules, have_same_ends, is_in_two_classes }
import ./rules { End, Rule, are_repeated, has_no_repeated_ends }

part proofs/merging

// Keeps one of each member. A glyph that's in two classes stays in both, for the table to refuse.
pub fn merge_members(members: [Member]) -> List<Member> {
  claim are_weeded_members(result, members)
  claim every glyph: Glyph {
    is_repeated(result, glyph) == is_in_two_classes(members, glyph)
  }

  claim never panics

  var kept = copy members
  kept.sort_by_int(member => Int(member.glyph) * number_count + member.class)
  kept.dedup()
  prove every glyph: Glyph { is_repeated(kept, glyph) == is_in_two_classes(kept, glyph) } by {
    repeats_are_conflicts(kept, glyph)
  }

  kept
}

// Of the rules that have the same ends, this keeps the gentlest.
pub fn merge_rules(rules: [Rule]) -> List<Rule> {
  claim are_weeded_rules(result, rules) and has_no_repeated_ends(result)
  claim every rule in rules {
    any kept in result { have_same_ends(kept, rule) }
  }

  claim never panics

  // This sorts by ends and then by harshness, so the first of each run is the one to keep.
  var kept = copy rules
  kept.sort_by_int(rule => rule.ends_key() * harshness_count + harshness(rule.adjustment))
  kept.dedup_by(rule => rule.ends_key())
  prove every left: End {
    every right: End { not are_repeated(kept, left, right) }
  } by {
    distinct_ends_are_not_repeated(kept, left, right)
  }

  kept
}

// A harshness goes from 0 to 65,536, which is that of -32,768. That's one more value than an i16
// has, since the order leaves a place for a 32,768 that doesn't exist.
const harshness_count = 65_537

// Puts the adjustments in the order 0, 1, -1, 2, -2 and so on. Two that are equally near 0 mustn't
// tie, or the order of the list would decide. The positive one wins, as it can't make glyphs
// collide.
fn harshness(adjustment: i16) -> Int {
  if adjustment > 0 { 2 * Int(adjustment) - 1 } else { -2 * Int(adjustment) }
}
