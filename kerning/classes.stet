// Holds the class of each glyph, on one side of a pair.

part proofs/classes

pub type Glyph = u16
pub type Class = u16

// There are this many glyphs, and as many classes. So `a * number_count + b` packs two numbers into
// one that sorts by a, and then by b.
pub const number_count = 1 << 16

pub data Member { glyph: Glyph, class: Class }

// A glyph's number is its slot, so there's no hashing to do, and none to get stuck. The list ends
// with the last glyph that has a class, and takes 256 KB at most.
pub type Classes { by_glyph: List<Class?> } where by_glyph.size <= 1 << 16
  claim @by_glyph.is_empty() or @by_glyph[@by_glyph.size - 1] is not none

pub Classes is Equal

pub Classes is StandIn {
  fn stand_in(self) -> List<Member> {
    claim Classes.from_stand_in(result) == self by { reads_back(self, result) }

    @members()
  }

  fn from_stand_in(take members: List<Member>) -> Classes? {
    Classes.new(members) catch _ { none }
  }
}

// This is the smallest glyph that was listed more than once.
pub data Repeated { glyph: Glyph }

pub spec fn is_repeated(members: [Member], glyph: Glyph) -> Bool {
  members.count(member => member.glyph == glyph) >= 2
}

pub spec fn has_no_repeat(members: [Member]) -> Bool {
  every glyph: Glyph { not is_repeated(members, glyph) }
}

pub spec fn is_smallest_repeat(members: [Member], glyph: Glyph) -> Bool {
  is_repeated(members, glyph) and every other: Glyph {
    if other < glyph { not is_repeated(members, other) }
  }
}

// Says that a glyph is in a class just if the list puts it there.
pub spec fn Classes.holds(self, members: [Member]) -> Bool {
  every member: Member {
    members.has(member) == (@class_of(member.glyph) == member.class)
  }
}

pub fn Classes.new(members: [Member]) -> Classes fails Repeated {
  claim if succeeds { result.holds(members) and has_no_repeat(members) }
  claim if fails Repeated { glyph } { is_smallest_repeat(members, glyph) }
  claim never panics

  var size = 0
  for done, member in members {
    invariant size == 0 or any seen in members[..done] { seen.glyph == size - 1 }

    size = max(size, Int(member.glyph) + 1)
  }

  var by_glyph = List<Class?>.filled(size, none), smallest: Glyph? = none
  for done, member in members {
    invariant every glyph in 0..size {
      (by_glyph[glyph] is not none) == (members[..done].count(seen => seen.glyph == glyph) >= 1)
    }

    invariant if smallest is some(glyph) {
      is_smallest_repeat(members[..done], glyph)
    } else {
      has_no_repeat(members[..done])
    }

    invariant if smallest is none {
      every seen in members[..done] { by_glyph[seen.glyph] == seen.class }
    }

    glyph = member.glyph
    if by_glyph[glyph] is not none { smallest = min(glyph, smallest else glyph) }
    by_glyph[glyph] = member.class
  }

  if smallest is some(glyph) { fail Repeated { glyph } }
  Classes { by_glyph }
}

pub fn Classes.is_empty(self) -> Bool { @by_glyph.is_empty() }

pub fn Classes.class_of(self, glyph: Glyph) -> Class? { try @by_glyph.get(glyph) }

// Lists them by glyph.
pub fn Classes.members(self) -> List<Member> {
  claim @holds(result) and result.strictly_sorted((a, b) => a.glyph < b.glyph)
  claim never panics

  var members = List<Member>()
  for glyph, found in @by_glyph {
    // So far, the list has just the members whose glyphs come before this one.
    invariant every member: Member {
      members.has(member) == (member.glyph < glyph and @class_of(member.glyph) == member.class)
    }

    if found is some(class) { members.push(Member { glyph: u16(glyph), class }) }
  }

  members
}
