// Chooses keys against a seed, as someone who knew it might. The tests use this too.

import splitmix
import ../compact/hashing { hash_of }
import ../perfecthash { salt_count }

// Returns the salts that `build` would try, in order.
pub fn salts_of(seed: u64) -> List<u64> {
  var state = seed
  List.filled_by(salt_count, _ => splitmix.next(edit state))
}

// Counts up from 0. `is_wanted` is also told how many keys have been found.
pub fn first_keys(count: Size, is_wanted: fn(Size, u64) -> Bool) -> List<u64> {
  var keys = List<u64>(), key = u64(0)
  while keys.size < count {
    if is_wanted(keys.size, key) { keys.push(key) }
    key += 1
  }

  keys
}

// Returns the first keys whose hashes in the compact layout pass a test.
pub fn keys_against(salt: u64, count: Size, is_wanted: fn(u64) -> Bool) -> List<u64> {
  first_keys(count, (_, key) => is_wanted(hash_of(key, salt)))
}

// For each of the seed's salts, these have 500 keys that crowd one bucket. No round can give so
// many keys different homes among some 4,000 slots, so every salt is stuck.
pub fn keys_against_every_salt(seed: u64) -> List<u64> {
  Set.of(salts_of(seed).flat_map(salt => keys_against(salt, 500, hash => hash < 1 << 56))).keys()
}
