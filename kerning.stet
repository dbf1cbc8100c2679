// A kerning table: how much to adjust the space between two glyphs, by rules on glyphs and classes.
//
//     left = [Member { glyph: 65, class: 1 }]
//     rules = [Rule { left: :class(1), right: :glyph(86), adjustment: -80 }]
//     KerningTable.new(left, [], rules).adjustment(65, 86)   // This is -80.

pub module

import bytes { Bytes }
import ./checksum
import ./kerning/classes { Classes, has_no_repeat, is_smallest_repeat, same_members_same_classes }
import ./kerning/merging { merge_members, merge_rules }
import ./kerning/model { Lists }
import ./kerning/rules {
  Rules, are_repeated, are_rules_of, has_no_repeat_below, has_no_repeated_ends, is_in_order,
  ends_rank, rules_ignore_order,
}

part proofs/kerning

// A saved table begins with this byte, which std/bytes reserves, and no saved function begins with.
internal const table_tag: u8 = 0xfe

pub type Glyph = classes.Glyph
pub type Class = classes.Class
pub type Member = classes.Member
pub type End = rules.End
pub type Rule = rules.Rule

// Each side of a pair has classes of its own.
pub type Side = left | right

pub type KerningTable { left: Classes, right: Classes, rules: Rules }

pub KerningTable is Equal
KerningTable is Bytes { is_saved = true }

// Only the first of these that applies is reported.
pub type FontError =
  | duplicate_member(Side, Glyph)  // The left side comes first, and then the smallest glyph.
  | duplicate_rule(End, End)  // These are the first such ends, in the order that rules are listed.
  | stuck  // The rules were chosen against the seed, so use one that can't be foreseen.

FontError is Shown {
  fn text(self) -> Text {
    match self {
      :duplicate_member(side, glyph) => "glyph {glyph} is listed more than once on the {side.name}, where it can have only one class"
      :duplicate_rule(left, right) =>
        "there's more than one rule for left {left} with right {right}"
      :stuck => "this font's rules can't be placed with this seed, so try another"
    }
  }
}

pub type LoadError =
  | damaged      // The bytes don't match their checksum.
  | not_a_table  // They do, but they hold something else.

LoadError is Shown {
  fn text(self) -> Text {
    match self {
      :damaged => "the saved table is damaged or cut short"
      :not_a_table => "the bytes aren't a kerning table that this version can read"
    }
  }
}

// Makes a table, on all cores. Neither the order of the lists nor the number of threads matters.
//
// With `merge_repeats`, a member that's listed more than once counts once, and rules with the same
// ends become one. Its adjustment is the nearest to 0, or the positive one if two are equally near.
// A class number means one class, whichever source it came from.
pub fn KerningTable.new(
  left_members: [Member],
  right_members: [Member],
  rules: [Rule],
  seed: u64 = 0,
  merge_repeats: Bool = false,
) -> KerningTable fails FontError uses nothing {
  spec kept = Lists {
    left: if merge_repeats { merge_members(left_members) } else { left_members },
    right: if merge_repeats { merge_members(right_members) } else { right_members },
    rules: if merge_repeats { merge_rules(rules) } else { rules },
  }

  claim if succeeds { result.holds(kept) }

  // Anything that's still repeated is refused as such, and the first of those is named.
  claim if fails :duplicate_member(:left, glyph) { is_smallest_repeat(kept.left, glyph) }
  claim if fails :duplicate_member(:right, glyph) {
    has_no_repeat(kept.left) and is_smallest_repeat(kept.right, glyph)
  }

  claim if fails :duplicate_rule(left_end, right_end) {
    has_no_repeat(kept.left)
      and has_no_repeat(kept.right)
      and are_repeated(kept.rules, left_end, right_end)
      and has_no_repeat_below(kept.rules, ends_rank(left_end, right_end))
  }

  claim if succeeds or fails :stuck {
    has_no_repeat(kept.left) and has_no_repeat(kept.right) and has_no_repeated_ends(kept.rules)
  }

  // It's what the plain searches make of the rules, which ignore their order.
  claim if succeeds { is_table_of(result, kept, seed) }
  claim if fails :stuck { is_table_of(none, kept, seed) }

  claim never panics

  // These are slices so that, without merging, the caller's lists are only borrowed. As Lists, they
  // would be copied.
  kept_left: [Member] = if merge_repeats { merge_members(left_members) } else { left_members }
  kept_right: [Member] = if merge_repeats { merge_members(right_members) } else { right_members }
  kept_rules: [Rule] = if merge_repeats { merge_rules(rules) } else { rules }

  left = Classes.new(kept_left) catch e { fail :duplicate_member(:left, e.glyph) }
  right = Classes.new(kept_right) catch e { fail :duplicate_member(:right, e.glyph) }
  placed = Rules.new(kept_rules, seed) catch e { fail :duplicate_rule(e.left, e.right) }
  KerningTable { left, right, rules: placed else fail :stuck }
}

// Returns the adjustment of the first rule that matches, in constant time, or none if the pair
// isn't kerned. The order is glyph and glyph, glyph and class, class and glyph, and then class and
// class.
pub fn KerningTable.adjustment(self, left: Glyph, right: Glyph) -> i16? {
  claim never panics

  if @kerns_only_by_glyph() { return @rules.glyph_adjustment(left, right) }
  @any_adjustment(left, right)
}

// Returns the adjustment between each glyph of a line and the next, which is 0 if they aren't
// kerned.
pub fn KerningTable.adjustments(self, line: [Glyph]) -> List<i16> {
  claim result.size == max(line.size - 1, 0)
  claim every i in 0..result.size { result[i] == (@adjustment(line[i], line[i + 1]) else 0) }
  claim never panics

  if @kerns_only_by_glyph() { return @rules.glyph_adjustments(line, (_, _) => 0) }
  @rules.glyph_adjustments(line, (left, right) => @class_adjustment(left, right) else 0)
}

// A font without classes needs no branch on whether a pair was found, which is often mispredicted.
// With `&`, this is one test, which the compiler moves out of a caller's loop. With `and`, a lookup
// takes nearly twice as long.
fn KerningTable.kerns_only_by_glyph(self) -> Bool {
  @left.is_empty() & @right.is_empty() & @rules.has_glyph_rules()
}

// A `simd` function is never inlined, which keeps a caller's loop small enough for the compiler to
// make a copy of it for fonts without classes.
simd fn KerningTable.any_adjustment(self, left: Glyph, right: Glyph) -> i16? {
  @rules.adjustment(:glyph(left), :glyph(right)) else @class_adjustment(left, right)
}

// This only tries the rules that name a class.
fn KerningTable.class_adjustment(self, left: Glyph, right: Glyph) -> i16? {
  right_class = @right.class_of(right)
  if right_class is some(class) and @rules.adjustment(:glyph(left), :class(class)) is some(found) {
    return found
  }

  left_class = try @left.class_of(left)
  @rules.adjustment(:class(left_class), :glyph(right))
    else @rules.adjustment(:class(left_class), :class(try right_class))
}

// Lists a side's members, by glyph.
pub fn KerningTable.members(self, side: Side) -> List<Member> {
  claim if side == :left { @left.holds(result) } else { @right.holds(result) }
  claim result.strictly_sorted((a, b) => a.glyph < b.glyph)
  claim never panics

  match side {
    :left => @left.members()
    :right => @right.members()
  }
}

// Lists the rules by kind, in the order that they're tried, then by left number and right number.
pub fn KerningTable.rules(self) -> List<Rule> {
  claim @rules.holds(result) and is_in_order(result)
  claim never panics

  @rules.list()
}

// Returns bytes for `load`, which are the same on every machine.
pub fn KerningTable.save(self) -> List<u8> {
  var saved: List<u8> = [table_tag]
  bytes.encode_to(self, edit saved)
  checksum.append(edit saved)
  saved
}

// Reads what `save` wrote. It never builds a function, so forged bytes can't make it search.
pub fn load(saved: [u8]) -> KerningTable fails LoadError {
  claim never panics

  encoded = checksum.checked(saved) else fail :damaged
  if encoded.first() != table_tag { fail :not_a_table }
  bytes.try_decode<KerningTable>(encoded[1..]) else fail :not_a_table
}
