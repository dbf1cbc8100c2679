part of classes

// The members decide all that's stored.
pub proof fn same_members_same_classes(a: Classes, b: Classes, members: [Member]) {
  require a.holds(members), b.holds(members)
  claim a == b

  prove every glyph: Glyph { a.class_of(glyph) == b.class_of(glyph) } by {
    if a.class_of(glyph) is some(class) { prove members.has(Member { glyph, class }) }
    if b.class_of(glyph) is some(class) { prove members.has(Member { glyph, class }) }
  }
}

proof fn reads_back(classes: Classes, members: [Member]) {
  require classes.holds(members), members.strictly_sorted((a, b) => a.glyph < b.glyph)
  claim has_no_repeat(members)
  claim every other: Classes {
    if other.holds(members) { other == classes }
  } by {
    same_members_same_classes(other, classes, members)
  }
}
