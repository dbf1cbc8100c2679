// The fonts that the kerning table's tests share.

import ../bench/attacker { keys_against_every_salt }
import ../kerning { Class, End, FontError, Glyph, KerningTable, Member, Rule, load }

pub data Font { left: List<Member> = [], right: List<Member> = [], rules: List<Rule> = [] }

pub fn Font.table(self, seed: u64 = 0) -> KerningTable {
  KerningTable.new(@left, @right, @rules, seed)
}

pub fn Font.refusal(self) -> FontError? {
  _ = @table() catch e { return e }
  none
}

pub fn Font.merged(self, seed: u64 = 0) -> KerningTable {
  KerningTable.new(@left, @right, @rules, seed, merge_repeats: true)
}

// Gives the table as it was made, and then as it is after saving and loading.
pub fn Font.each_table(self, seed: u64 = 0) -> KerningTable {
  if each(false, true) { load(@table(seed).save()) } else { @table(seed) }
}

pub fn listed(kerning: KerningTable) -> Font {
  Font { left: kerning.members(:left), right: kerning.members(:right), rules: kerning.rules() }
}

pub fn rule(left: End, right: End, adjustment: i16) -> Rule { Rule { left, right, adjustment } }

pub fn in_class(class: Class, glyphs: [Glyph]) -> List<Member> {
  glyphs.map(glyph => Member { glyph, class })
}

pub fn font_f() -> Font {
  Font {
    left: in_class(1, [196, 65, 193]),
    right: in_class(1, [86, 89, 87]),
    rules: [
      rule(:class(1), :class(1), -80),
      rule(:class(1), :glyph(87), -60),
      rule(:glyph(193), :class(1), -40),
      rule(:glyph(193), :glyph(89), 0),
      rule(:glyph(1), :glyph(1), 7),
    ],
  }
}

pub fn hostile_rules(seed: u64 = 0) -> List<Rule> {
  keys_against_every_salt(seed)
    .map(key => rule(:glyph(u16(key >> 16)), :glyph(u16(key & 0xffff)), 1))
}

// Glyphs and classes share these few numbers, so that generated rules often compete for a pair.
pub const numbers: [u16] = [0, 1, 256, 0xffff]

pub fn drawn_end(drawn: u8) -> End {
  if drawn % 8 < 4 { :glyph(numbers[drawn % 4]) } else { :class(numbers[drawn % 4]) }
}

fn drawn_members(classes: [u8; 4]) -> List<Member> {
  var members = List<Member>()
  for i, class in classes {
    if class % 5 < 4 {
      members.push(Member { glyph: numbers[i], class: numbers[class % 5] })
    }
  }

  members
}

// This stands for a font with nothing repeated.
pub data Drawn { left: [u8; 4], right: [u8; 4], rules: List<(u8, u8, i16)> }

pub fn Drawn.font(self) -> Font {
  rules =
    @rules.map(((left, right, adjustment)) => rule(drawn_end(left), drawn_end(right), adjustment))
  Font {
    left: drawn_members(@left),
    right: drawn_members(@right),
    rules: Map.of(rules, each_rule => ((each_rule.left, each_rule.right), each_rule)).values(),
  }
}
