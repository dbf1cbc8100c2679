import ./plain { plain_place }

// In round 0, this key's cell is the given one.
fn rest_at(cell: Int) -> u64 { u64(cell * round_count) }

test "buckets go where a plain search puts them" (buckets: List<(List<u64>, u8)>, extra: u16) {
  size = cell_count - extra % (cell_count / 2)
  var ring = Ring.new(size), taken = List.filled(size, false)
  for (rests, number) in buckets {
    round = number % round_count
    expect ring.place(rests, round) == plain_place(edit taken, rests, round)
  }
}

test "a slot takes its own cells in both laps, and no others" {
  size = each(2049, 3072, 3600, 4095, 4096)
  var ring = Ring.new(size)
  for cell in 0..cell_count {
    is_new_slot = cell == 0 or (cell - 1) * size / cell_count < cell * size / cell_count
    if is_new_slot { expect ring.flip(cell) == 0 }
  }

  expect ring.bits[0] == 0xfe and ring.bits[2 * lap_size] == 1
  expect ring.bits[1..2 * lap_size].all(byte => byte == 0xff)
}

test "shifts go around the end of the ring, until there are none left" {
  var ring = Ring.new(cell_count)
  for shift in 0..shift_count {
    if shift % 64 < 56 { expect ring.place([rest_at(4000)], 0) == pilot_of(0, shift) }
  }

  expect ring.place([rest_at(4000)], 0) is none
  expect ring.place([rest_at(0)], 0) == pilot_of(0, 24)
}

test "a bucket whose keys share a slot takes nothing" {
  // Cells 0 and 1 are both in slot 0.
  var ring = Ring.new(3600)
  expect ring.place([rest_at(0), rest_at(99), rest_at(each(0, 1))], 0) is none
  expect ring.bits.all(byte => byte == 0)
}
