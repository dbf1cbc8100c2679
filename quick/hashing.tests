test "a pilot is a round and a shift" (rest: u64, round: u8, shift: u16) {
  home = cell_of(rest, pilot_of(round % round_count, 0))
  moved = cell_of(rest, pilot_of(round % round_count, shift % shift_count))
  expect moved == (home + shift % shift_count) % cell_count
}

test "every slot has one or two cells" {
  size = each(2049, 3600, 4096)
  var cells = List.filled(size, 0)
  for cell in 0..cell_count { cells[slot_of(u64(cell * round_count), 0, size)] += 1 }
  expect cells.all(count => 1 <= count <= 2)
}

test "keys in a pattern fill the blocks evenly" {
  step = each(0, 16, 32, 50)
  var sizes = [0; 10]
  for i in 0..10_000 {
    sizes[block_of(hash_of(u64(i) << step, 0x9e37_79b9_7f4a_7c15), 10)] += 1
  }

  expect sizes.all(size => 900 < size < 1100)
}

test "every bucket gets keys, and earlier ones get more" {
  var shares = [0; bucket_count]
  for bucket in curve { shares[bucket] += 1 }
  expect shares.all(share => share > 0)
  expect shares[0] > shares[100] > shares[300] > shares[599]
}
