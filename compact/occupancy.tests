// Places the hashes as `place` should, trying one shift at a time on a plain list.
fn plain_place(edit taken: [Bool], hashes: [u64], multiplier: u64) -> u8? {
  for shift in 0..shift_count {
    slots = hashes.map(hash => (home_of(hash, multiplier, u16(taken.size)) + shift) % taken.size)
    if Set.of(slots).size == slots.size and slots.all(slot => not taken[slot]) {
      for slot in slots { taken[slot] = true }
      return u8(shift)
    }
  }

  none
}

// With a multiplier of 1, this hash's home is the given slot.
fn hash_at(slot: Int, size: PartitionSize) -> u64 { u64.max_value() / u64(size) * u64(slot + 1) }

test "buckets go where a plain search puts them" (buckets: List<List<u64>>, multiplier: u64) {
  size = each(u16(1), 7, 64, 257)
  var occupancy = Occupancy.new(size), taken = List.filled(size, false)
  for hashes in buckets {
    expect occupancy.place(hashes, multiplier) == plain_place(edit taken, hashes, multiplier)
  }

  for slot in 0..size { expect occupancy.is_taken(slot) == taken[slot] }
}

test "every shift is reached, even around the end of the partition" {
  size = each(u16(1), 2, 63, 64, 65, 255, 256, 257, 1000, 8191, 8192)
  last = hash_at(size - 1, size)
  var occupancy = Occupancy.new(size)
  for shift in 0..min(size, shift_count) { expect occupancy.place([last], 1) == u8(shift) }
  expect occupancy.place([last], 1) is none
}

test "a bucket whose keys share a home takes nothing" {
  var occupancy = Occupancy.new(10)
  expect occupancy.place([hash_at(2, 10), hash_at(9, 10), hash_at(2, 10) - 1], 1) is none
  expect occupancy.words == Occupancy.new(10).words
}
