// Holds a font's rules, with a perfect hash for each kind, and finds one by its ends.

import bytes { Bytes }
import ./classes { Class, Glyph, number_count }
import ./pairs { Kern, Pair, PairTable, are_pairs_of, pairs_ignore_order }

part proofs/rules

pub type End = glyph(Glyph) | class(Class)

pub End is Shown {
  fn text(self) -> Text {
    match self {
      :glyph(glyph) => "glyph {glyph}"
      :class(class) => "class {class}"
    }
  }
}

// The adjustment is in font units, and a negative one brings the glyphs closer.
pub data Rule { left: End, right: End, adjustment: i16 }

// Says what a rule's left and right ends are. Rules are listed and refused in this order.
table Kind    | has_left_class: Bool | has_right_class: Bool {
  glyph_glyph | false                | false
  glyph_class | false                | true
  class_glyph | true                 | false
  class_class | true                 | true
}

pub type Rules { by_kind: [PairTable; 4] }

pub Rules is Equal
pub Rules is Bytes

// More than one rule has these ends.
pub data RepeatedEnds { left: End, right: End }

// Returns 0 for a rule between two glyphs, and so on to 3 for one between two classes.
pub spec fn kind_number(left: End, right: End) -> Int {
  (if left is :class(_) { 2 } else { 0 }) + (if right is :class(_) { 1 } else { 0 })
}

// Ends are ordered by kind, then by left number, and then by right number. Each number is below
// 65,536, so it never carries into the one before.
pub spec fn ends_rank(left: End, right: End) -> Int {
  (kind_number(left, right) * 65_536 + left.number()) * 65_536 + right.number()
}

pub spec fn is_in_order(rules: [Rule]) -> Bool {
  every j in 0..rules.size {
    every i in 0..j {
      ends_rank(rules[i].left, rules[i].right) < ends_rank(rules[j].left, rules[j].right)
    }
  }
}

pub spec fn are_repeated(rules: [Rule], left: End, right: End) -> Bool {
  rules.count(rule => rule.left == left and rule.right == right) >= 2
}

pub spec fn has_no_repeat_below(rules: [Rule], limit: Int) -> Bool {
  every left: End {
    every right: End {
      if ends_rank(left, right) < limit { not are_repeated(rules, left, right) }
    }
  }
}

pub spec fn has_no_repeated_ends(rules: [Rule]) -> Bool {
  every left: End {
    every right: End { not are_repeated(rules, left, right) }
  }
}

// Says that a rule is found by its ends just if it's in the list.
pub spec fn Rules.holds(self, rules: [Rule]) -> Bool {
  every rule: Rule {
    rules.has(rule) == (@adjustment(rule.left, rule.right) == rule.adjustment)
  }
}

// Returns none if the rules were chosen against the seed.
pub fn Rules.new(rules: [Rule], seed: u64) -> Rules? fails RepeatedEnds {
  claim if succeeds and result is some(placed) { placed.holds(rules) }
  claim if succeeds {
    has_no_repeated_ends(rules) and are_rules_of(result, rules, seed)
  }

  claim if fails RepeatedEnds { left, right } {
    are_repeated(rules, left, right) and has_no_repeat_below(rules, ends_rank(left, right))
  }

  claim never panics

  // A kind that's stuck mustn't hide a repeat in a later one, so all four are tried first.
  first = pairs_of(rules, :glyph_glyph, seed)
  second = pairs_of(rules, :glyph_class, seed)
  third = pairs_of(rules, :class_glyph, seed)
  fourth = pairs_of(rules, :class_class, seed)
  placed = Rules { by_kind: [try first, try second, try third, try fourth] }
  prove every rule: Rule {
    rules.has(rule) == (placed.adjustment(rule.left, rule.right) == rule.adjustment)
  } by {
    kern_keeps_rule(rule)
  }

  placed
}

fn pairs_of(rules: [Rule], kind: Kind, seed: u64) -> PairTable? fails RepeatedEnds {
  claim if succeeds { are_pairs_of(result, kerns_in(rules, kind), seed) }
  claim if succeeds and result is some(table) {
    every kern: Kern { table.kerns.has(kern) == rules.has(kind.rule(kern)) }
  }

  claim if succeeds {
    every left: End {
      every right: End {
        if kind_of(left, right) == kind { not are_repeated(rules, left, right) }
      }
    }
  }

  claim if fails RepeatedEnds { left, right } {
    kind_of(left, right) == kind and are_repeated(rules, left, right)
  }

  claim if fails RepeatedEnds { left, right } {
    every a: End {
      every b: End {
        if kind_of(a, b) == kind and ends_rank(a, b) < ends_rank(left, right) {
          not are_repeated(rules, a, b)
        }
      }
    }
  }

  claim never panics

  kerns = kerns_of(rules, kind)
  prove every left: End {
    every right: End {
      if kind_of(left, right) == kind {
        are_repeated(rules, left, right)
          == (kerns.count(kern => kern.pair == Pair(left.number(), right.number())) >= 2)
      }
    }
  } by {
    kern_keeps_rule(Rule { left, right, adjustment: 0 })
  }

  PairTable.new(kerns, seed) catch e {
    :duplicate(key) = e else return none
    pair = Pair { key: u32(key) }
    fail RepeatedEnds { left: kind.left(pair), right: kind.right(pair) }
  }
}

fn kerns_of(rules: [Rule], kind: Kind) -> List<Kern> {
  claim result == kerns_in(rules, kind)
  claim every kern: Kern { result.has(kern) == rules.has(kind.rule(kern)) }
  claim every pair: Pair {
    result.count(kern => kern.pair == pair)
      == rules.count(rule => rule.left == kind.left(pair) and rule.right == kind.right(pair))
  }

  claim never panics

  var kerns = List<Kern>()
  for done, rule in rules {
    invariant every pair: Pair {
      kerns.count(kern => kern.pair == pair) == rules[..done].count(
        seen => seen.left == kind.left(pair) and seen.right == kind.right(pair)
      )
    }

    if kind_of(rule.left, rule.right) == kind { kerns.push(rule.kern()) }
  }

  kerns
}

// Returns the adjustment of the rule with just these ends, if there is one.
pub inline fn Rules.adjustment(self, left: End, right: End) -> i16? {
  @by_kind[Int(kind_of(left, right))].adjustment(Pair(left.number(), right.number()))
}

pub fn Rules.has_glyph_rules(self) -> Bool { @by_kind[Int(Kind.glyph_glyph)].function.size > 0 }

// This is `adjustment` for two glyphs, with one test fewer.
pub inline fn Rules.glyph_adjustment(self, left: Glyph, right: Glyph) -> i16? {
  require @has_glyph_rules()

  @by_kind[Int(Kind.glyph_glyph)].adjustment_in_slot(Pair(left, right))
}

// Returns the adjustment between each glyph of a line and the next, by the rules between two
// glyphs. For a pair that has no such rule, it's what `otherwise` gives.
pub inline fn Rules.glyph_adjustments(
  self,
  line: [Glyph],
  otherwise: pure fn(Glyph, Glyph) -> i16,
) -> List<i16> {
  @by_kind[Int(Kind.glyph_glyph)].adjustments(line, otherwise)
}

// Lists them by kind, then by left number, and then by right number.
pub fn Rules.list(self) -> List<Rule> {
  claim @holds(result) and is_in_order(result)
  claim never panics

  @list_of(:glyph_glyph) + @list_of(:glyph_class) + @list_of(:class_glyph) + @list_of(:class_class)
}

fn Rules.list_of(self, kind: Kind) -> List<Rule> {
  claim is_in_order(result)
  claim every rule: Rule {
    result.has(rule)
      == (kind_of(rule.left, rule.right) == kind
        and @adjustment(rule.left, rule.right) == rule.adjustment)
  }

  @by_kind[Int(kind)].list().map(kern => kind.rule(kern))
}

table kind_of(left: End, right: End) -> Kind {
  :glyph(_) | :glyph(_) => :glyph_glyph
  :glyph(_) | :class(_) => :glyph_class
  :class(_) | :glyph(_) => :class_glyph
  :class(_) | :class(_) => :class_class
}

fn End.number(self) -> u16 {
  match self {
    :glyph(number) | :class(number) => number
  }
}

// Packs the kind and the two numbers, so two rules have the same key just if they have the same
// ends.
internal fn Rule.ends_key(self) -> Int {
  (Int(kind_of(@left, @right)) * number_count + @left.number()) * number_count + @right.number()
}

fn Rule.kern(self) -> Kern {
  Kern { pair: Pair(@left.number(), @right.number()), adjustment: @adjustment }
}

fn Kind.rule(self, kern: Kern) -> Rule {
  Rule { left: @left(kern.pair), right: @right(kern.pair), adjustment: kern.adjustment }
}

fn Kind.left(self, pair: Pair) -> End {
  if @has_left_class { :class(pair.left()) } else { :glyph(pair.left()) }
}

fn Kind.right(self, pair: Pair) -> End {
  if @has_right_class { :class(pair.right()) } else { :glyph(pair.right()) }
}
