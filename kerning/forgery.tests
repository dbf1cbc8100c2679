// What `load` makes of bytes that were forged, and given a good checksum.

import bytes { Bytes }
import ../checksum
import ../kerning { KerningTable, Member, load, table_tag }
import ../perfecthash
import ./pairs { SavedPairs }
import ./fonts { font_f, in_class, listed }
import ./slow { expect_answers_of }

fn load_forged(take body: List<u8>) -> KerningTable {
  checksum.append(edit body)
  load(body)
}

// These have a saved table's fields and none of its rules.
data Forged is Bytes { left: List<Member> = [], right: List<Member> = [], rules: ForgedRules }

// A list of plain records would be written as rows, and the real one isn't.
data ForgedRules { by_kind: List<SavedPairs?> }

fn Forged.load(self) -> KerningTable { load_forged([table_tag] + bytes.encode(self)) }

fn with_pairs(pairs: SavedPairs, kind_count: Size = 4) -> Forged {
  Forged { rules: ForgedRules { by_kind: List<SavedPairs?>.filled(kind_count, pairs) } }
}

// This has the fields of a function's compact layout, and no keys to go with its size.
data HugeFunction is Bytes {
  size: Int = 1 << 56,
  salt: u64 = 0,
  partitions: List<HugePartition> = [HugePartition {}],
  bucket_count: Int = 1,
  pilots: List<u16> = [0],
}

data HugePartition { first_slot: Int = 0, size: Int = 1, retry: u8 = 0 }

// This tries every pair of the numbers that the table mentions.
fn expect_answers_follow_from_lists(kerning: KerningTable) {
  font = listed(kerning)
  expect font.refusal() is none

  mentioned = (font.left + font.right).flat_map(member => [member.glyph, member.class])
    + font.rules.flat_map(found => [found.left, found.right].map(end => match end {
      :glyph(number) | :class(number) => number
    }))

  expect_answers_of(font, kerning, Set.of(mentioned).keys())
}

test "a good checksum doesn't let in a table whose parts disagree" {
  var keys: List<u32> = [1, 2]
  function = perfecthash.arrange(edit keys, key => key).save()
  good = SavedPairs { function, keys, adjustments: [5, 5] }
  expect with_pairs(good).load().adjustment(0, 2) == 5

  forged = each(
    with_pairs(SavedPairs { ..good, keys: keys.reversed() }),
    with_pairs(SavedPairs { ..good, keys: [keys[0], keys[0]] }),
    with_pairs(SavedPairs { ..good, keys: [keys[0]], adjustments: [5] }),
    with_pairs(SavedPairs { ..good, adjustments: [5] }),
    with_pairs(SavedPairs { ..good, adjustments: [5, 5, 5] }),
    with_pairs(SavedPairs { ..good, function: perfecthash.build([]).save() }),
    with_pairs(SavedPairs { ..good, function: [] }),
    with_pairs(good, 3),
    with_pairs(good, 5),
    Forged { ..with_pairs(good), left: in_class(1, [7, 7]) },
    Forged { ..with_pairs(good), right: in_class(1, [7]) + in_class(2, [7]) },
  )

  expect forged.load() fails :not_a_table
}

test "a function that claims a huge size is refused before anything is allocated for it" {
  var function = bytes.encode(HugeFunction {})
  checksum.append(edit function)
  expect perfecthash.load(function).size == 1 << 56
  expect with_pairs(SavedPairs { function, keys: [1], adjustments: [5] }).load() fails :not_a_table
}

test "a huge count anywhere is refused" {
  saved = font_f().table().save()
  for at in 0..saved.size - 4 {
    // This keeps the kind of value that begins here, and gives it a number of seven bytes.
    huge = [(saved[at] & 0xe0) | 30] + List.filled(7, u8(0x7f))
    expect load_forged(saved[..at] + huge + saved[at + 1..saved.size - 4]) fails :not_a_table
  }
}

test "with any byte forged, a table is refused or its answers follow from what it lists" {
  set_time_limit(120s)

  saved = font_f().table().save()
  var accepted = 0
  for at in 0..saved.size - 4 {
    for change in [u8(1), 2, 0x20, 0xff] {
      var body = copy saved[..saved.size - 4]
      body[at] ^= change
      kerning = load_forged(body) catch :not_a_table { continue }
      expect_answers_follow_from_lists(kerning)
      accepted += 1
    }
  }

  expect accepted > 100
}

test "with its function forged, a table is refused or its answers follow from what it lists" (
  at: u8,
  change: u8,
  keys: (u8, u8),
) {
  var function = perfecthash.build([1, 2]).save()
  function.truncate(function.size - 4)
  function[Int(at) % function.size] ^= change
  checksum.append(edit function)
  pairs = SavedPairs { function, keys: [keys.0 % 4, keys.1 % 4], adjustments: [5, 6] }
  forged = Forged { ..with_pairs(pairs), left: in_class(0, [1]), right: in_class(1, [3]) }
  expect_answers_follow_from_lists(forged.load() catch :not_a_table { return })
}
