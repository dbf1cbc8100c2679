fn expect_plain_split(keys: [u64], salt: u64, partition_count: Size) {
  partitions = Partitions.new(keys, salt, partition_count)
  hashes = keys.map(key => hash_of(key, salt))
  for partition in 0..partition_count {
    expected = hashes.filter(hash => partition_of(hash, partition_count) == partition)
    expect partitions.hashes_at(partition) == expected
  }
}

test "each partition gets exactly its own hashes" (keys: List<u64>, salt: u64) {
  expect_plain_split(keys, salt, each(1, 2, 7))
}

test "no key is lost at the edge of a batch" {
  count = each(min_batch_size - 1, min_batch_size, min_batch_size + 1, 3 * min_batch_size + 5)
  expect_plain_split(List.filled_by(count, key => u64(key)), 9, 3)
}
