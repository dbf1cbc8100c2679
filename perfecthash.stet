// Builds minimal perfect hashes: functions that give each key of a fixed set its own slot.
//
//     function = perfecthash.build([30, 10, 20])
//     slot = function.slot(10)   // This is 0, 1 or 2, and no other of the three keys has it.
//
// The keys are split into partitions, and each partition into buckets. All that's kept of a bucket
// is a 16-bit pilot, which sends its keys to slots that no other bucket uses.

pub module

import bytes { Bytes }
import crc
import parallel
import splitmix
import ./duplicates { is_duplicate, is_smallest_duplicate, smallest_duplicate }
import ./hashing { PartitionSize, bucket_of, hash_of, partition_of, slot_of }
import ./partitions { Partitions }
import ./search

// This is half of the largest size, which leaves chance no real way to overfill a partition.
const mean_partition_size = 4096

// A salt fails by chance for about one small set in a hundred, and hardly ever for a large set.
const salt_count = 16

// `slots` asks for this many pilots before it reads the first.
const lookup_batch_size = 64

// Gives each of `size` keys a different slot in 0..size. It doesn't hold the keys themselves.
pub type PerfectHash {
  pub readonly size: Size,
  salt: u64,
  partitions: List<Partition>,
  bucket_count: Size,  // in each partition
  pilots: List<u16>,
}
  where bucket_count > 0
    and pilots.size == partitions.size * bucket_count
    and (size == 0 or partitions.size > 0)
    and every partition in partitions { partition.first_slot + partition.size <= size }

pub PerfectHash is Equal
PerfectHash is Bytes { is_saved = true }

data Partition { first_slot: Size, size: PartitionSize, retry: u8 }

pub type BuildError =
  | duplicate(u64)  // This is the smallest key that was given more than once.
  | stuck           // It takes keys that were chosen against the seed.

BuildError is Shown {
  fn text(self) -> Text {
    match self {
      :duplicate(key) => "the key {key} is given more than once"
      :stuck => "these keys can't be placed with this seed, so try another"
    }
  }
}

pub type LoadError =
  | damaged         // The bytes don't match their checksum.
  | not_a_function  // They do, but they hold something else.

LoadError is Shown {
  fn text(self) -> Text {
    match self {
      :damaged => "the saved function is damaged or cut short"
      :not_a_function => "the bytes aren't a function that this version can read"
    }
  }
}

// Builds a function for the keys, on all cores. The result depends only on the set of keys and the
// seed, and not on the keys' order or the number of threads.
pub fn build(keys: [u64], seed: u64 = 0) -> PerfectHash fails BuildError {
  claim if succeeds { result.size == keys.size }
  tested claim if succeeds {
    keys.map(key => result.slot(key)).sorted() == range_list(0, keys.size)
  }

  claim if fails :duplicate(key) { is_smallest_duplicate(keys, key) }
  claim if fails :stuck {
    every key in keys { not is_duplicate(keys, key) }
  }

  var state = seed
  for attempt in 0..salt_count {
    if build_with_salt(keys, splitmix.next(edit state)) is some(function) { return function }

    // A duplicate always leaves its partition stuck, so a good set needn't pay to be searched.
    if attempt == 0 and smallest_duplicate(keys) is some(key) { fail :duplicate(key) }
  }

  fail :stuck
}

// Returns the key's slot, in constant time. A key that the function wasn't built for gets an
// arbitrary one, so keep the keys in their slots if you need to tell.
pub inline fn PerfectHash.slot(self, key: u64) -> Size {
  require @size > 0
  claim result < @size
  claim never panics

  hash = hash_of(key, @salt)
  @slot_by_pilot(hash, @pilots[@pilot_index(hash)])
}

// Returns each key's slot. Once a function has outgrown the cache, this is two or more times as
// fast as calling `slot` for each key, since it waits for a batch of pilots at once.
pub fn PerfectHash.slots(self, keys: [u64]) -> List<Size> {
  require @size > 0
  claim result.size == keys.size and every i in 0..keys.size { result[i] == @slot(keys[i]) }

  var slots = List<Size>.filled(keys.size, 0)
  var hashes = [u64(0); lookup_batch_size], indexes = [0; lookup_batch_size]
  for start in 0..keys.size by lookup_batch_size {
    count = min(keys.size - start, lookup_batch_size)
    for i in 0..count {
      hashes[i] = hash_of(keys[start + i], @salt)
      indexes[i] = @pilot_index(hashes[i])
      @pilots.prefetch(indexes[i])
    }

    for i in 0..count {
      slots[start + i] = @slot_by_pilot(hashes[i], @pilots[indexes[i]])
    }
  }

  slots
}

// Returns bytes for `load`, which are the same on every machine. They end with a checksum, since a
// damaged pilot would still look like a pilot, and would silently give two keys one slot.
pub fn PerfectHash.save(self) -> List<u8> {
  var saved = bytes.encode(self)
  saved.put_le32(crc.crc32c(0, saved))
  saved
}

// Reads what `save` wrote.
pub fn load(saved: [u8]) -> PerfectHash fails LoadError {
  claim never panics

  end = saved.size - 4
  checksum = saved.le32(end) else fail :damaged
  if crc.crc32c(0, saved[..end]) != checksum { fail :damaged }
  bytes.try_decode<PerfectHash>(saved[..end]) else fail :not_a_function
}

inline fn PerfectHash.pilot_index(self, hash: u64) -> Size {
  require @size > 0

  first_bucket = partition_of(hash, @partitions.size) * @bucket_count
  first_bucket + bucket_of(hash, @partitions.size, @bucket_count)
}

inline fn PerfectHash.slot_by_pilot(self, hash: u64, pilot: u16) -> Size {
  require @size > 0

  partition = @partitions[partition_of(hash, @partitions.size)]
  partition.first_slot + slot_of(hash, pilot, partition.retry, partition.size)
}

// Returns none if a partition is stuck. Another salt would deal all the keys out afresh.
fn build_with_salt(keys: [u64], salt: u64) -> PerfectHash? {
  partition_count = keys.size.ceil_div(mean_partition_size)
  bucket_count = buckets_for(keys.size / max(partition_count, 1))
  split = Partitions.new(keys, salt, partition_count)
  solutions = parallel.filled_by(partition_count, number => {
    search.solve(split.hashes_at(number), partition_count, bucket_count)
  })

  var partitions = List<Partition>(), pilots = List<u16>(), first_slot = 0
  pilots.reserve_exact(partition_count * bucket_count)
  for found in solutions {
    solution = try found
    partitions.push(Partition { first_slot, size: solution.size, retry: solution.retry })
    pilots.extend(solution.pilots)
    first_slot += solution.size
  }

  // allow(slow-guard): it's one pass over the partitions in each build.
  PerfectHash { size: keys.size, salt, partitions, bucket_count, pilots }
}

// At 6.5 keys to a bucket, the pilots take 2.46 bits a key. Much fuller buckets run out of pilots.
// The few spare buckets are for small sets, whose bucket sizes vary more.
fn buckets_for(key_count: Size) -> Size { key_count * 2 / 13 + 3 }
