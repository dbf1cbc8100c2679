// Each part is stored backward, to show that `finish` has the last word.
fn expect_plain_deal(items: [u16], part_count: Size, part_of: pure fn(u16) -> Int) {
  var dealt = copy items
  deck = Deck.new(edit dealt, part_count, part_of)
  var starts = List<Int>(), moved = Moved<u16>()
  for wave in 0..wave_count {
    deck.make_room(wave, dealt, edit moved)
    starts.append(deck.deal(wave, edit dealt, moved, (start, part, edit place) => {
      place.copy_from(part.reversed())
      Int(start)
    }))
  }

  var expected = List<u16>()
  expect starts.size == part_count
  for part in 0..part_count {
    expect starts[part] == expected.size
    expected.append(items.filter(item => part_of(item) == part).reversed())
  }

  expect dealt == expected
}

test "each part gets exactly its own items, in its own place" (items: List<u16>, extra: u8) {
  part_count = 1 + extra % 20
  expect_plain_deal(items, part_count, item => item % part_count)
}

test "each part gets its own items when batches hold many parts, however the items lie" {
  items = List.filled_by(each(63, 64, 65, 1000), i => u16(i))
  match each(0..5) {
    0 => expect_plain_deal(items, 21, item => item % 21)
    1 => expect_plain_deal(items, 21, item => item / 48)
    2 => expect_plain_deal(items, 21, item => 20 - item / 48)
    3 => expect_plain_deal(items, 21, _ => 0)
    else => expect_plain_deal(items, 21, _ => 20)
  }
}
