// With so few numbers, generated members often repeat.
const numbers: [u16] = [0, 1, 2, 3, 255, 256, 0xfffe, 0xffff]

test "the classes agree with a plain list" (drawn: List<(u8, u8)>) {
  members =
    drawn.map(((glyph, class)) => Member { glyph: numbers[glyph % 8], class: numbers[class % 8] })

  glyphs = members.map(member => member.glyph)
  if glyphs.filter(glyph => glyphs.count(other => other == glyph) > 1).min() is some(smallest) {
    expect Classes.new(members) fails Repeated { glyph } and glyph == smallest
    return
  }

  classes = Classes.new(members)
  expect classes.members() == members.sorted_by(member => member.glyph)
  expect classes.is_empty() == members.is_empty()
  for glyph in numbers {
    expect classes.class_of(glyph) == members.first_where(member => member.glyph == glyph)?.class
  }
}

test "every glyph can have a class of its own" {
  members = List.filled_by(1 << 16, i => Member { glyph: u16(i), class: u16(0xffff - i) })
  expect Classes.new(members.reversed()).members() == members
}
