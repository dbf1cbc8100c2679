// Says what a font's lists mean, for the table's claims. It doesn't follow the table's steps: any
// rule may match, and the earliest kind wins.

import ./classes { Glyph, Member }
import ./rules { End, Rule, kind_number }

pub spec data Lists { left: List<Member>, right: List<Member>, rules: List<Rule> }

spec fn covers(end: End, members: [Member], glyph: Glyph) -> Bool {
  match end {
    :glyph(named) => named == glyph
    :class(class) => members.has(Member { glyph, class })
  }
}

pub spec fn Lists.matches(self, rule: Rule, left: Glyph, right: Glyph) -> Bool {
  covers(rule.left, @left, left) and covers(rule.right, @right, right)
}

pub spec fn Lists.is_first_match(self, rule: Rule, left: Glyph, right: Glyph) -> Bool {
  @rules.has(rule) and @matches(rule, left, right) and every other in @rules {
    if @matches(other, left, right) {
      kind_number(rule.left, rule.right) <= kind_number(other.left, other.right)
    }
  }
}

// It's the adjustment of the first matching rule, or none if no rule matches.
pub spec fn Lists.is_answer(self, answer: i16?, left: Glyph, right: Glyph) -> Bool {
  adjustment = answer else return every rule in @rules { not @matches(rule, left, right) }
  any rule: Rule {
    rule.adjustment == adjustment and @is_first_match(rule, left, right)
  }
}

pub spec fn have_same_ends(a: Rule, b: Rule) -> Bool { a.left == b.left and a.right == b.right }

// No rule with the same ends is nearer to 0, or as near and greater.
pub spec fn is_gentlest(rules: [Rule], rule: Rule) -> Bool {
  rules.has(rule) and every other in rules {
    if have_same_ends(other, rule) {
      distance(rule) < distance(other)
        or distance(rule) == distance(other) and rule.adjustment >= other.adjustment
    }
  }
}

pub spec fn distance(rule: Rule) -> Int { Int(rule.adjustment).abs() }

// It's the gentlest adjustment of the first kind of rule that matches, or none if no rule matches.
pub spec fn Lists.is_merged_answer(self, answer: i16?, left: Glyph, right: Glyph) -> Bool {
  adjustment = answer else return every rule in @rules { not @matches(rule, left, right) }
  any rule: Rule {
    rule.adjustment == adjustment
      and @is_first_match(rule, left, right)
      and is_gentlest(@rules, rule)
  }
}

pub spec fn is_in_two_classes(members: [Member], glyph: Glyph) -> Bool {
  any a in members {
    any b in members { a.glyph == glyph and b.glyph == glyph and a.class != b.class }
  }
}

pub spec fn are_weeded_members(kept: [Member], given: [Member]) -> Bool {
  kept.all_distinct(member => member)
    and every member: Member { kept.has(member) == given.has(member) }
}

pub spec fn are_weeded_rules(kept: [Rule], given: [Rule]) -> Bool {
  kept.all_distinct(rule => rule)
    and every rule: Rule { kept.has(rule) == is_gentlest(given, rule) }
}

// It has one of each member, and one of each gentlest rule, in any order.
pub spec fn Lists.is_weeded_from(self, given: Lists) -> Bool {
  are_weeded_members(@left, given.left)
    and are_weeded_members(@right, given.right)
    and are_weeded_rules(@rules, given.rules)
}

pub spec fn Lists.is_reordering_of(self, other: Lists) -> Bool {
  is_permutation(@left, other.left)
    and is_permutation(@right, other.right)
    and is_permutation(@rules, other.rules)
}
