// With so few glyphs, generated pairs often repeat, or differ only in their order.
const glyphs: [u16] = [0, 1, 256, 0xffff]

test "the table agrees with a plain list" (drawn: List<(u8, u8, i16)>, seed: u64) {
  kerns = drawn.map(((left, right, adjustment)) => Kern {
    pair: Pair(glyphs[left % 4], glyphs[right % 4]),
    adjustment,
  })

  repeated = kerns.filter(kern => kerns.count(other => other.pair == kern.pair) > 1)
  if repeated.map(kern => u64(kern.pair.key)).min() is some(key) {
    expect PairTable.new(kerns, seed) fails :duplicate(key_found) and key_found == key
    return
  }

  kerning = PairTable.new(kerns, seed)
  for left in glyphs {
    for right in glyphs {
      pair = Pair(left, right)
      expect kerning.adjustment(pair) == kerns.first_where(kern => kern.pair == pair)?.adjustment
    }
  }
}

test "a line gets the adjustments of its pairs" (drawn: List<u8>) {
  kerning = PairTable.new(List.filled_by(each(0, 1, 9), i => Kern {
    pair: Pair(glyphs[i / 4], glyphs[i % 4]),
    adjustment: i16(i) - 4,
  }))

  line = drawn.map(number => glyphs[number % 4])
  expect kerning.adjustments(line, (left, right) => i16.wrap(left -% right))
    == List.filled_by(max(line.size - 1, 0), i => {
      kerning.adjustment(Pair(line[i], line[i + 1])) else i16.wrap(line[i] -% line[i + 1])
    })
}

test "an unknown pair doesn't get the adjustment in its slot" {
  kerning = PairTable.new([Kern { pair: Pair(1, 2), adjustment: -40 }])
  expect kerning.adjustment(Pair(1, 2)) == -40
  expect kerning.adjustment(Pair(2, 1)) is none
}

expect PairTable.new([]).adjustment(Pair(0, 0)) is none

test "a pair keeps both its glyphs" (left: u16, right: u16) {
  expect Pair(left, right).left() == left and Pair(left, right).right() == right
}

test "keys sort by the left number, and then by the right" (a: (u16, u16), b: (u16, u16)) {
  expect (Pair(a.0, a.1).key < Pair(b.0, b.1).key) == (a < b)
}
