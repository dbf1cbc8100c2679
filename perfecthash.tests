import random

fn keys_by(count: Size, key_at: fn(Int) -> Int) -> List<u64> {
  List.filled_by(count, i => u64.wrap(key_at(i)))
}

fn is_perfect(function: PerfectHash, keys: [u64]) -> Bool {
  var is_used = List.filled(function.size, false)
  for key in keys {
    if replace(edit is_used[function.slot(key)], true) { return false }
  }

  is_used.all(used => used)
}

// Returns keys whose hashes under the salt are the first that pass a test, as an attacker might.
fn keys_against(salt: u64, count: Size, is_wanted: fn(u64) -> Bool) -> List<u64> {
  var keys = List<u64>(), key = u64(0)
  while keys.size < count {
    if is_wanted(hash_of(key, salt)) { keys.push(key) }
    key += 1
  }

  keys
}

fn salts_of(seed: u64) -> List<u64> {
  var state = seed
  List.filled_by(salt_count, _ => splitmix.next(edit state))
}

test "every key gets its own slot, and none is left empty" (keys: Set<u64>, seed: u64) {
  expect is_perfect(build(keys.keys(), seed), keys.keys())
}

test "so it is for every small size" {
  for count in 0..=300 {
    keys = keys_by(count, i => i)
    expect is_perfect(build(keys, u64(count)), keys)
  }
}

test "so it is at the edges of a partition, and for keys in a pattern" {
  count = each(4095, 4096, 4097, 13_000)
  keys = match each(0..4) {
    0 => keys_by(count, i => i)
    1 => keys_by(count, i => -i)
    2 => keys_by(count, i => i << 48)
    else => keys_by(count, i => ((i / 100) << 32) | (i % 100))
  }

  expect is_perfect(build(keys), keys)
}

test "the order of the keys makes no difference, but the seed does" {
  keys = keys_by(9000, i => i * i)
  var shuffled = copy keys, rng = random.new(1)
  rng.shuffle(edit shuffled)
  expect build(shuffled, 7) == build(keys, 7)

  (first, second) = (build(keys, 7), build(keys, 8))
  expect keys.count(key => first.slot(key) == second.slot(key)) < 10
}

test "an unknown key lands on some slot" (unknown: u64) {
  count = each(1, 2, 100)
  expect build(keys_by(count, i => i)).slot(unknown) < count
}

test "keys that crowd one bucket or leave a partition empty get another salt" {
  salts = salts_of(0)
  keys = if each(true, false) {
    keys_against(salts[0], 100, hash => hash < 1 << 60)
  } else {
    keys_against(salts[0], 5000, hash => partition_of(hash, 2) == 0)
  }

  function = build(keys)
  expect function.salt == salts[1]
  expect is_perfect(function, keys)
}

test "keys that defeat every salt are refused, and another seed takes them" {
  set_time_limit(120s)

  // No round can give 500 keys of one bucket different homes among some 4,000 slots.
  crowds = salts_of(0).flat_map(salt => keys_against(salt, 500, hash => hash < 1 << 56))
  keys = Set.of(crowds).keys()
  expect build(keys, 0) fails :stuck
  expect is_perfect(build(keys, 1), keys)
}

test "the smallest duplicate is reported, if there is one" (small_keys: List<u8>, seed: u64) {
  keys = small_keys.map(key => u64(key))
  repeated = keys.filter(key => keys.count(other => other == key) > 1)
  if repeated.min() is some(key) {
    expect build(keys, seed) fails :duplicate(key_found) and key_found == key
  } else {
    expect is_perfect(build(keys, seed), keys)
  }
}

test "one duplicate is found among many keys" {
  var keys = keys_by(9000, i => -i)
  keys.push(u64.max_value())
  expect build(keys) fails :duplicate(0xffff_ffff_ffff_ffff)
}

test "so is a key that overfills its partition" {
  expect build(keys_by(9000, _ => 7)) fails :duplicate(7)
}

expect "{BuildError.duplicate(7)}" == "the key 7 is given more than once"

test "looking up many keys gives the same slots as looking up each" {
  function = build(keys_by(5000, i => i))
  keys = keys_by(each(0, 1, 63, 64, 65, 200), i => i * 50)
  expect function.slots(keys) == keys.map(key => function.slot(key))
}
