// A table's saved bytes, and what `load` makes of damaged ones.

import codec
import ../kerning { LoadError, Member, load }
import ../perfecthash
import ./fonts { Font, font_f, rule }

test "a table takes at most 8 bytes for each rule or member, plus 1 KB" {
  set_time_limit(120s)

  // These are the widest numbers, and the last size is the first to get the quick layout.
  count = each(0, 1, 1000, 32_768)
  members = List.filled_by(count, i => Member { glyph: u16(0xffff - i), class: 0xffff })
  rules = members.map(member => rule(:glyph(member.glyph), :class(0xffff), -32_768))
  expect Font { rules }.table().save().size <= 8 * count + 1000
  expect Font { left: members, right: members }.table().save().size <= 8 * 2 * count + 1000
}

test "any flipped bit, missing end or extra byte is refused" {
  saved = font_f().table().save()
  for size in 0..saved.size { expect load(saved[..size]) fails :damaged }
  expect load(saved + [0]) fails :damaged
  for bit in 0..saved.size * 8 {
    var flipped = copy saved
    flipped[bit / 8] ^= u8(1) << (bit % 8)
    expect load(flipped) fails :damaged
  }
}

test "a saved function isn't a table, nor the reverse" {
  var keys = List.filled_by(each(0, 5, 32_768), i => u64(i))
  expect load(perfecthash.arrange(edit keys, key => key).save()) fails :not_a_table
  expect perfecthash.load(each(Font {}, font_f()).table().save()) fails :not_a_function
}

test "a refusal to load says whether the bytes are damaged or hold something else" {
  expect load([]) fails LoadError(e) and "{e}" == "the saved table is damaged or cut short"
  expect load(perfecthash.build([]).save()) fails LoadError(e)
    and "{e}" == "the bytes aren't a kerning table that this version can read"
  expect perfecthash.load(Font {}.table().save()) fails perfecthash.LoadError(e)
    and "{e}" == "the bytes aren't a function that this version can read"
}

const first_saved_f: [Str] = [
  "fe832f2706553afe81e0616483bc399fdc87f1420007582985cf0f57a28fb5a1dffcfa43000000031fafcd1d7b39",
  "a820e2a103c070c3cbfcfa0000020268a0ba10ea025900c1000100010083bc399fdc87f1ec01d8582985cf0f57a2",
  "8fb5a1dffcfa43000000031fafcd1d7b39a820e2a103c070c3cbfcfa0000010105fb0d37ea010100c10083bc399f",
  "dc87f1ec01c4582985cf0f57a28fb5a1dffcfa43000000031fafcd1d7b39a820e2a103c070c3cbfcfa0000010105",
  "fb0d37ea015700010083bc399fdc87f1ec01b0582985cf0f57a28fb5a1dffcfa43000000031fafcd1d7b39a820e2",
  "a103c070c3cbfcfa0000010105fb0d37ea0101000100a302c1a081c9011856011857011859a302c1a081c9011841",
  "0118c10118c410a6556d",
]

// A round trip would still pass if the format changed. If this fails, the change needs a new saved
// version.
test "a table that the first version saved still loads" {
  saved = codec.from_hex(first_saved_f.join("")) else panic("that isn't hex")
  expect load(saved) == font_f().table()
}
