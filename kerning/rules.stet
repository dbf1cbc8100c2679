// Holds a font's rules, with a perfect hash for each kind, and finds one by its ends.

import bytes { Bytes }
import ./classes { Class, Glyph }
import ./pairs { Kern, Pair, PairTable }

pub type End = glyph(Glyph) | class(Class)

pub End is Shown {
  fn text(self) -> Text {
    match self {
      :glyph(glyph) => "glyph {glyph}"
      :class(class) => "class {class}"
    }
  }
}

// The adjustment is in font units, and a negative one brings the glyphs closer.
pub data Rule { left: End, right: End, adjustment: i16 }

// Says what a rule's left and right ends are. Rules are listed and refused in this order.
table Kind    | has_left_class: Bool | has_right_class: Bool {
  glyph_glyph | false                | false
  glyph_class | false                | true
  class_glyph | true                 | false
  class_class | true                 | true
}

pub type Rules { by_kind: [PairTable; 4] }

pub Rules is Equal
pub Rules is Bytes

// More than one rule has these ends.
pub data RepeatedEnds { left: End, right: End }

// Returns none if the rules were chosen against the seed.
pub fn Rules.new(rules: [Rule], seed: u64) -> Rules? fails RepeatedEnds {
  // A kind that's stuck mustn't hide a repeat in a later one, so all four are tried first.
  first = table_of(rules, :glyph_glyph, seed)
  second = table_of(rules, :glyph_class, seed)
  third = table_of(rules, :class_glyph, seed)
  fourth = table_of(rules, :class_class, seed)
  Rules { by_kind: [try first, try second, try third, try fourth] }
}

fn table_of(rules: [Rule], kind: Kind, seed: u64) -> PairTable? fails RepeatedEnds {
  kerns = rules.filter_map(rule => if kind_of(rule.left, rule.right) == kind {
    rule.kern()
  } else {
    none
  })

  PairTable.new(kerns, seed) catch e {
    :duplicate(key) = e else return none
    pair = Pair { key: u32(key) }
    fail RepeatedEnds { left: kind.left(pair), right: kind.right(pair) }
  }
}

// Returns the adjustment of the rule with just these ends, if there is one.
pub inline fn Rules.adjustment(self, left: End, right: End) -> i16? {
  @by_kind[Int(kind_of(left, right))].adjustment(Pair(left.number(), right.number()))
}

pub fn Rules.has_glyph_rules(self) -> Bool { @by_kind[Int(Kind.glyph_glyph)].function.size > 0 }

// This is `adjustment` for two glyphs, with one test fewer.
pub inline fn Rules.glyph_adjustment(self, left: Glyph, right: Glyph) -> i16? {
  require @has_glyph_rules()

  @by_kind[Int(Kind.glyph_glyph)].adjustment_in_slot(Pair(left, right))
}

// Returns the adjustment between each glyph of a line and the next, by the rules between two
// glyphs. For a pair that has no such rule, it's what `otherwise` gives.
pub inline fn Rules.glyph_adjustments(
  self,
  line: [Glyph],
  otherwise: pure fn(Glyph, Glyph) -> i16,
) -> List<i16> {
  @by_kind[Int(Kind.glyph_glyph)].adjustments(line, otherwise)
}

// Lists them by kind, then by left number, and then by right number.
pub fn Rules.list(self) -> List<Rule> {
  Kind.all.flat_map(kind => {
    var kerns = copy @by_kind[Int(kind)].kerns
    kerns.sort_by_int(kern => Int(kern.pair.key))
    kerns.map(kern => kind.rule(kern))
  })
}

table kind_of(left: End, right: End) -> Kind {
  :glyph(_) | :glyph(_) => :glyph_glyph
  :glyph(_) | :class(_) => :glyph_class
  :class(_) | :glyph(_) => :class_glyph
  :class(_) | :class(_) => :class_class
}

fn End.number(self) -> u16 {
  match self {
    :glyph(number) | :class(number) => number
  }
}

fn Rule.kern(self) -> Kern {
  Kern { pair: Pair(@left.number(), @right.number()), adjustment: @adjustment }
}

fn Kind.rule(self, kern: Kern) -> Rule {
  Rule { left: @left(kern.pair), right: @right(kern.pair), adjustment: kern.adjustment }
}

fn Kind.left(self, pair: Pair) -> End {
  if @has_left_class { :class(pair.left()) } else { :glyph(pair.left()) }
}

fn Kind.right(self, pair: Pair) -> End {
  if @has_right_class { :class(pair.right()) } else { :glyph(pair.right()) }
}
