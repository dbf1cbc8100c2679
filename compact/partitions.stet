// Hashes the keys and splits them into partitions, on several threads.

import parallel
import ../groups { Groups, even_bounds, group_mapped, members, pieces_make_the_group }
import ./hashing { hash_of, partition_of }

// There are enough batches to keep many threads busy, but few enough that each holds a good run of
// a partition's hashes. A batch under the minimum wouldn't be worth a thread.
const max_batch_count = 64
const min_batch_size = 4096

// Each batch of keys is sorted by partition on its own, so the threads share no memory to write to.
pub type Partitions { pub readonly count: Size, batches: List<Groups<u64>> }
  claim @batches.size <= max_batch_count
  claim every batch in @batches { batch.starts.size == @count + 1 }

pub spec fn Partitions.held_at(self, partition: Int) -> [u64] {
  @batches.flat_map(batch => piece_of(batch, partition))
}

spec fn piece_of(batch: Groups<u64>, partition: Int) -> [u64] {
  if 0 <= partition < batch.starts.size - 1 { batch.lists()[partition] } else { [] }
}

pub fn Partitions.new(keys: [u64], salt: u64, partition_count: Size) -> Partitions {
  require partition_count > 0 or keys.is_empty()
  claim result.count == partition_count
  claim every partition in 0..partition_count {
    result.held_at(partition) == members(
      keys.map(key => hash_of(key, salt)),
      hash => partition_of(hash, partition_count),
      partition,
    )
  }

  bounds = even_bounds(keys.size, (keys.size / min_batch_size).clamp(1, max_batch_count))
  batches = parallel.filled_by(
    bounds.size - 1,
    b => split_batch(keys[bounds[b]..bounds[b + 1]], salt, partition_count),
  )

  spec hashes = keys.map(key => hash_of(key, salt))
  prove every b in 0..batches.size {
    keys[bounds[b]..bounds[b + 1]].map(key => hash_of(key, salt))
      == hashes[bounds[b]..bounds[b + 1]]
  }

  prove every partition in 0..partition_count {
    batches.flat_map(batch => piece_of(batch, partition))
      == members(hashes, hash => partition_of(hash, partition_count), partition)
  } by {
    pieces_make_the_group(
      hashes,
      bounds,
      batches,
      batch => piece_of(batch, partition),
      hash => partition_of(hash, partition_count),
      partition,
    )
  }

  Partitions { count: partition_count, batches }
}

fn split_batch(keys: [u64], salt: u64, partition_count: Size) -> Groups<u64> {
  require partition_count > 0 or keys.is_empty()
  claim result.starts.size == partition_count + 1
  claim every partition in 0..partition_count {
    piece_of(result, partition) == members(
      keys.map(key => hash_of(key, salt)),
      hash => partition_of(hash, partition_count),
      partition,
    )
  }

  claim never panics

  batch = group_mapped(
    keys,
    key => hash_of(key, salt),
    partition_count,
    hash => partition_of(hash, partition_count),
  )
  prove every partition in 0..partition_count {
    piece_of(batch, partition) == keys
      .map(key => hash_of(key, salt))
      .filter(hash => partition_of(hash, partition_count) == partition)
  }

  batch
}

// Gathers one partition's hashes from all the batches.
pub fn Partitions.hashes_at(self, partition: Int) -> List<u64> {
  require 0 <= partition < @count
  claim result == @held_at(partition)

  var hashes = List<u64>()
  hashes.reserve(@batches.sum(batch => batch.size_at(partition)))
  for batch in @batches { hashes.extend(batch.at(partition)) }

  hashes
}
