test scale {
  0, 10                     => 0
  0x7fff_ffff_ffff_ffff, 10 => 4
  0x8000_0000_0000_0000, 10 => 5
  0xffff_ffff_ffff_ffff, 10 => 9
}

test shifted {
  3, 4, 8       => 7
  3, 5, 8       => 0
  3, 255, 8     => 2
  0, 255, 1     => 0
  254, 255, 255 => 254
  255, 0, 256   => 255
  255, 1, 256   => 0
  255, 255, 256 => 254
}

test "a pilot is a round and a shift" (hash: u64, retry: u8, round: u8, shift: u8) {
  home = home_of(hash, multiplier_of(retry, round), 1000)
  expect slot_of(hash, pilot_of(round, shift), retry, 1000) == (home + shift) % 1000
}

test "consecutive keys fill the partitions evenly" {
  var sizes = [0; 10]
  for key in 0..10_000 { sizes[partition_of(hash_of(u64(key), 0), 10)] += 1 }
  expect sizes.all(size => 900 < size < 1100)
}

test "in any partition, earlier buckets get more keys" {
  partition = each(0..3)
  var sizes = [0; 4]
  for key in 0..10_000 {
    hash = hash_of(u64(key), 0)
    if partition_of(hash, 3) == partition { sizes[bucket_of(hash, 3, 4)] += 1 }
  }

  expect sizes[0] > sizes[1] > sizes[2] > sizes[3] > 0
}

test "the multipliers that are worked out ahead are the formula's" {
  for round in 0..round_count {
    expect multiplier_of(0, u8(round)) == mix_multiplier(0, u8(round))
  }
}
