// The layout that `build` makes, which is small at any size.
//
// The keys are split into partitions, and each partition into buckets. All that's kept of a bucket
// is a 16-bit pilot, which sends its keys to slots that no other bucket uses.

import bytes { Bytes }
import parallel
import ./compact/hashing { PartitionSize, bucket_of, hash_of, partition_of, slot_of }
import ./compact/partitions { Partitions }
import ./compact/search

// This is half of the largest size, which leaves chance no real way to overfill a partition.
const mean_partition_size = 4096

// `find_slots` asks for this many pilots before it reads the first.
const lookup_batch_size = 64

pub type Compact {
  pub readonly size: Size,
  pub readonly salt: u64,
  partitions: List<Partition>,
  bucket_count: Size,  // in each partition
  pilots: List<u16>,
}
  where bucket_count > 0
    and pilots.size == partitions.size * bucket_count
    and (size == 0 or partitions.size > 0)
    and every partition in partitions { partition.first_slot + partition.size <= size }

pub Compact is Equal
pub Compact is Bytes { is_saved = true }

data Partition { first_slot: Size, size: PartitionSize, retry: u8 }

// Returns none if a partition is stuck. Another salt would deal all the keys out afresh.
pub fn build(keys: [u64], salt: u64) -> Compact? {
  partition_count = keys.size.ceil_div(mean_partition_size)
  bucket_count = buckets_for(keys.size / max(partition_count, 1))
  split = Partitions.new(keys, salt, partition_count)
  solutions = parallel.filled_by(partition_count, number => {
    search.solve(split.hashes_at(number), partition_count, bucket_count)
  })

  var partitions = List<Partition>(), pilots = List<u16>(), first_slot = 0
  pilots.reserve_exact(partition_count * bucket_count)
  for found in solutions {
    solution = try found
    partitions.push(Partition { first_slot, size: solution.size, retry: solution.retry })
    pilots.extend(solution.pilots)
    first_slot += solution.size
  }

  // allow(slow-guard): it's one pass over the partitions in each build.
  Compact { size: keys.size, salt, partitions, bucket_count, pilots }
}

pub fn Compact.slot(self, key: u64) -> Size {
  require @size > 0
  claim result < @size
  claim never panics

  hash = hash_of(key, @salt)
  @slot_by_pilot(hash, @pilots[@pilot_index(hash)])
}

pub fn Compact.find_slots(self, keys: [u64], edit slots: [Size]) {
  require @size > 0, slots.size == keys.size
  claim every i in 0..keys.size { slots[i] == @slot(keys[i]) }

  var hashes = [u64(0); lookup_batch_size], indexes = [0; lookup_batch_size]
  for start in 0..keys.size by lookup_batch_size {
    count = min(keys.size - start, lookup_batch_size)
    for i in 0..count {
      hashes[i] = hash_of(keys[start + i], @salt)
      indexes[i] = @pilot_index(hashes[i])
      @pilots.prefetch(indexes[i])
    }

    for i in 0..count {
      slots[start + i] = @slot_by_pilot(hashes[i], @pilots[indexes[i]])
    }
  }
}

fn Compact.pilot_index(self, hash: u64) -> Size {
  require @size > 0
  claim result < @pilots.size

  first_bucket = partition_of(hash, @partitions.size) * @bucket_count
  first_bucket + bucket_of(hash, @partitions.size, @bucket_count)
}

fn Compact.slot_by_pilot(self, hash: u64, pilot: u16) -> Size {
  require @size > 0
  claim result < @size

  partition = @partitions[partition_of(hash, @partitions.size)]
  partition.first_slot + slot_of(hash, pilot, partition.retry, partition.size)
}

// At 6.5 keys to a bucket, the pilots take 2.46 bits a key. Much fuller buckets run out of pilots.
// The few spare buckets are for small sets, whose bucket sizes vary more.
fn buckets_for(key_count: Size) -> Size { key_count * 2 / 13 + 3 }
