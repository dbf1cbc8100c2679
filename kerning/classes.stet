// Holds the class of each glyph, on one side of a pair.

pub type Glyph = u16
pub type Class = u16

pub data Member { glyph: Glyph, class: Class }

// A glyph's number is its slot, so there's no hashing to do, and none to get stuck. The list ends
// with the last glyph that has a class, and takes 256 KB at most.
pub type Classes { by_glyph: List<Class?> } where by_glyph.size <= 1 << 16

pub Classes is Equal

pub Classes is StandIn {
  fn stand_in(self) -> List<Member> { @members() }

  fn from_stand_in(take members: List<Member>) -> Classes? {
    Classes.new(members) catch _ { none }
  }
}

// This is the smallest glyph that was listed more than once.
pub data Repeated { glyph: Glyph }

pub fn Classes.new(members: [Member]) -> Classes fails Repeated {
  var size = 0
  for member in members { size = max(size, Int(member.glyph) + 1) }

  var by_glyph = List<Class?>.filled(size, none), smallest: Glyph? = none
  for member in members {
    glyph = member.glyph
    if by_glyph[glyph] is not none { smallest = min(glyph, smallest else glyph) }
    by_glyph[glyph] = member.class
  }

  if smallest is some(glyph) { fail Repeated { glyph } }
  Classes { by_glyph }
}

pub fn Classes.is_empty(self) -> Bool { @by_glyph.is_empty() }

pub fn Classes.class_of(self, glyph: Glyph) -> Class? { try @by_glyph.get(glyph) }

// Lists them by glyph.
pub fn Classes.members(self) -> List<Member> {
  var members = List<Member>()
  for glyph, found in @by_glyph {
    if found is some(class) { members.push(Member { glyph: u16(glyph), class }) }
  }

  members
}
