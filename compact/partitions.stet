// Hashes the keys and splits them into partitions, on several threads.

import parallel
import ../groups { Groups, group_mapped }
import ./hashing { hash_of, partition_of }

// There are enough batches to keep many threads busy, but few enough that each holds a good run of
// a partition's hashes. A batch under the minimum wouldn't be worth a thread.
const max_batch_count = 64
const min_batch_size = 4096

// Each batch of keys is sorted by partition on its own, so the threads share no memory to write to.
pub type Partitions { batches: List<Groups<u64>> }

pub fn Partitions.new(keys: [u64], salt: u64, partition_count: Size) -> Partitions {
  require partition_count > 0 or keys.is_empty()

  batch_size = max(keys.size.ceil_div(max_batch_count), min_batch_size)
  batches = parallel.map(keys.chunks(batch_size).list(), batch => {
    group_mapped(batch, key => hash_of(key, salt), partition_count, hash => {
      partition_of(hash, partition_count)
    })
  })

  Partitions { batches }
}

// Gathers one partition's hashes from all the batches.
pub fn Partitions.hashes_at(self, partition: Int) -> List<u64> {
  var hashes = List<u64>()
  hashes.reserve(@batches.sum(batch => batch.size_at(partition)))
  for batch in @batches { hashes.extend(batch.at(partition)) }
  hashes
}
