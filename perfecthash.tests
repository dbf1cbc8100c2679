import bytes { Bytes }
import codec
import crc
import random
import ./bench/attacker { keys_against, keys_against_every_salt, salts_of }
import ./compact/hashing { partition_of }
import ./helpers { budget_with, keys_by, measure_work }
import ./quick/hashing as quick_hashing

fn is_perfect(function: PerfectHash, keys: [u64]) -> Bool {
  var is_used = List.filled(function.size, false)
  for key in keys {
    if replace(edit is_used[function.slot(key)], true) { return false }
  }

  is_used.all(used => used)
}

test "every key gets its own slot, and none is left empty" (keys: Set<u64>, seed: u64) {
  expect is_perfect(build(keys.keys(), seed), keys.keys())
}

test "a set of any size up to 300 gets a perfect function" {
  for count in 0..=300 {
    keys = keys_by(count, i => i)
    expect is_perfect(build(keys, u64(count)), keys)
  }
}

test "keys in a pattern get a perfect function, at the edges of a partition too" {
  count = each(4095, 4096, 4097, 13_000)
  keys = match each(0..4) {
    0 => keys_by(count, i => i)
    1 => keys_by(count, i => -i)
    2 => keys_by(count, i => i << 48)
    else => keys_by(count, i => ((i / 100) << 32) | (i % 100))
  }

  expect is_perfect(build(keys), keys)
}

test "the order of the keys makes no difference, but the seed does" {
  keys = keys_by(9000, i => i * i)
  var shuffled = copy keys, rng = random.new(1)
  rng.shuffle(edit shuffled)
  expect build(shuffled, 7) == build(keys, 7)

  (first, second) = (build(keys, 7), build(keys, 8))
  expect keys.count(key => first.slot(key) == second.slot(key)) < 10
}

test "the items' order makes no difference to `arrange`" (keys: Set<u64>, seed: u64, order: u64) {
  var items = items_of(keys.keys()), rng = random.new(order)
  var shuffled = copy items
  rng.shuffle(edit shuffled)
  function = arrange(edit items, item => item.key, seed)
  expect arrange(edit shuffled, item => item.key, seed) == function
  expect shuffled == items
}

test "an unknown key lands on some slot" (unknown: u64) {
  count = each(1, 2, 100)
  expect build(keys_by(count, i => i)).slot(unknown) < count
}

test "keys that crowd one bucket or leave a partition empty get another salt" {
  salts = salts_of(0)
  keys = if each(true, false) {
    keys_against(salts[0], 100, hash => hash < 1 << 60)
  } else {
    keys_against(salts[0], 5000, hash => partition_of(hash, 2) == 0)
  }

  function = build(keys)
  expect function.layout is :compact(layout) and layout.salt == salts[1]
  expect is_perfect(function, keys)
}

test "keys that defeat every salt are refused, and another seed takes them" {
  set_time_limit(120s)

  keys = keys_against_every_salt(0)
  expect build(keys, 0) fails :stuck
  expect is_perfect(build(keys, 1), keys)
}

// Under the first salt of seed 0, each of three partitions has some 240 keys in its first bucket.
// That takes a few tries, and far more than a first search's allowance.
fn slow_keys() -> List<u64> {
  crowds = keys_against(salts_of(0)[0], 570, hash => hash *% 3 < u64.max_value() / 100)
  crowds + keys_by(11_400, i => -1 - i)
}

test "partitions that outrun their allowance are finished, with the first version's pilots" {
  function = build(slow_keys())
  expect function.layout is :compact(layout) and layout.salt == salts_of(0)[0]

  saved = function.save()
  expect crc.crc32c(0, saved[..saved.size - 4]) == 629_242_423
}

test "a salt whose search runs out of work isn't taken to be stuck" {
  (keys, salt) = (slow_keys(), salts_of(0)[0])
  (found, work) = measure_work((edit ample) => compact.build(keys, salt, edit ample))
  expect work > 6 * budget.allowance

  var exact = budget_with(work), short = budget_with(work - 1)
  expect compact.build(keys.reversed(), salt, edit exact) == found and exact.left == 0
  expect compact.build(keys, salt, edit short) fails budget.OverBudget {}
}

test "the smallest duplicate is reported, if there is one" (small_keys: List<u8>, seed: u64) {
  keys = small_keys.map(key => u64(key))
  repeated = keys.filter(key => keys.count(other => other == key) > 1)
  if repeated.min() is some(key) {
    expect build(keys, seed) fails :duplicate(key_found) and key_found == key
  } else {
    expect is_perfect(build(keys, seed), keys)
  }
}

test "one duplicate is found among many keys" {
  var keys = keys_by(9000, i => -i)
  keys.push(u64.max_value())
  expect build(keys) fails :duplicate(0xffff_ffff_ffff_ffff)
}

test "a key that overfills its partition is reported as a duplicate" {
  expect build(keys_by(9000, _ => 7)) fails :duplicate(7)
}

expect "{BuildError.duplicate(7)}" == "the key 7 is given more than once"

test "looking up many keys gives the same slots as looking up each" {
  function = build(keys_by(5000, i => i))
  keys = keys_by(each(0, 1, 63, 64, 65, 200, lookup_part_size + 1), i => i * 50)
  expect function.slots(keys) == keys.map(key => function.slot(key))
}

test "looking up all the keys of an empty set gives no slots" {
  keys = List<u64>()
  expect build(keys).slots(keys) == []
}

fn with_checksum(take body: List<u8>) -> List<u8> {
  body.put_le32(crc.crc32c(0, body))
  body
}

test "a loaded function gives the same answers" {
  keys = keys_by(each(0, 1, 50, 9000), i => i * 3)
  function = build(keys, 5)
  loaded = load(function.save())
  expect loaded == function
  expect keys.all(key => loaded.slot(key) == function.slot(key))
}

test "a function takes under three bits a key" {
  expect build(keys_by(9000, i => i)).save().size * 8 < 3 * 9000
}

test "any flipped bit, missing end or extra byte is refused" {
  saved = build(keys_by(50, i => i)).save()
  for size in 0..saved.size { expect load(saved[..size]) fails :damaged }
  expect load(saved + [0]) fails :damaged
  for bit in 0..saved.size * 8 {
    var flipped = copy saved
    flipped[bit / 8] ^= u8(1) << (bit % 8)
    expect load(flipped) fails :damaged
  }
}

// This has Compact's fields and none of its rules.
data Forged is Bytes {
  size: Int = 2,
  salt: u64 = 0,
  partitions: List<ForgedPartition> = [ForgedPartition {}],
  bucket_count: Int = 2,
  pilots: List<u16> = [0, 0xffff],
}

data ForgedPartition { first_slot: Int = 0, size: Int = 2, retry: u8 = 0 }

fn load_forged(forged: Forged) -> PerfectHash { load(with_checksum(bytes.encode(forged))) }

test "a good checksum doesn't let in a function that could point outside the table" {
  expect load_forged(Forged {}).slot(9) < 2

  forged = each(
    Forged { pilots: [0] },
    Forged { bucket_count: 0, pilots: [] },
    Forged { partitions: [], pilots: [] },
    Forged { partitions: [ForgedPartition { first_slot: 1 }] },
    Forged { partitions: [ForgedPartition { first_slot: -1 }] },
    Forged { partitions: [ForgedPartition { size: 0 }] },
    Forged { partitions: List.filled(256, ForgedPartition {}), bucket_count: 1 << 56, pilots: [] },
  )

  expect load_forged(forged) fails :not_a_function
}

expect load(with_checksum([1, 2, 3])) fails :not_a_function
expect load([]) fails LoadError(e) and "{e}" == "the saved function is damaged or cut short"

// A round trip would still pass if a formula changed, but every function saved before then would
// give wrong slots. So if one of these two fails, the change needs a new saved version.
test "a function that the first version saved still gives its answers" {
  saved = codec.from_hex(
    "85cf0f57a28fb5a1dffcfae9060009020005000e0012080400061fc15c0289ec2d0a91a103c070c3cbfcfa0000141466bd4cf9"
  ) else panic("that isn't hex")

  slots = load(saved).slots(keys_by(20, i => i * 1000))
  expect slots == [19, 4, 6, 5, 3, 1, 9, 12, 0, 2, 7, 18, 16, 17, 8, 13, 15, 10, 14, 11]
}

test "a function of several partitions has the first version's answers" {
  expect build(keys_by(9000, i => i), 1).slots([0, 1, 2, 3, 4, 5])
    == [7386, 5208, 2529, 7348, 1400, 72]
}

data Item { key: u64, number: Int }

fn items_of(keys: [u64]) -> List<Item> {
  List.filled_by(keys.size, i => Item { key: keys[i], number: i })
}

test "a few items are arranged by the function that `build` gives" (keys: Set<u64>, seed: u64) {
  given = items_of(keys.keys())
  var items = copy given
  function = arrange(edit items, item => item.key, seed)
  expect function == build(keys.keys(), seed)
  expect given.all(item => items[function.slot(item.key)] == item)
}

test "many items are arranged by a quick function, which is small and can be saved" {
  keys = keys_by(min_quick_size, i => ((i / 200) << 16) | (i % 200))
  given = items_of(keys)
  var items = copy given
  function = arrange(edit items, item => item.key, 3)
  expect function.layout is :quick(_)
  expect given.all(item => items[function.slot(item.key)] == item)
  expect function.slots(keys) == keys.map(key => function.slot(key))

  saved = function.save()
  expect saved.size * 8 < 3 * keys.size
  expect load(saved) == function
  expect load(saved[1..]) fails :damaged

  // The same keys and seed have to go on giving this function.
  expect crc.crc32c(0, saved[..saved.size - 4]) == 2_030_225_305
}

test "`arrange` gives the bytes that `build` does for 32,767 keys, and others for one more" {
  var below = keys_by(32_767, i => i), at_the_edge = keys_by(32_768, i => i)
  built = build(below).save()
  expect built.size == 10_224 and arrange(edit below, key => key).save() == built
  expect build(at_the_edge).save().size == 10_224
  expect arrange(edit at_the_edge, key => key).save().size == 12_130
}

test "keys of a stride that the quick layout hashes badly fall back on `build` with some seeds" {
  set_time_limit(120s)

  var keys = keys_by(500_000, i => i *% 0x0101_0101_0101_0101)
  built = build(keys).save()
  expect built.size == 155_498 and arrange(edit keys, key => key).save() == built
  expect arrange(edit keys, key => key, 4).save().size == 168_342
}

test "keys that were chosen against the quick layout are still arranged" {
  set_time_limit(120s)

  // They leave the last block nearly empty.
  salt = quick_salt(0)
  keys =
    keys_by(2 * min_quick_size, i => i).filter(key => quick_hashing.hash_of(key, salt) >> 61 < 7)
  var in_slots = copy keys[..min_quick_size]
  function = arrange(edit in_slots, key => key)
  expect function.layout is :compact(_)
  expect keys[..min_quick_size].all(key => in_slots[function.slot(key)] == key)
}

test "arranging reports the smallest duplicate, and loses no item" {
  set_time_limit(120s)

  given = items_of(keys_by(each(10, min_quick_size), i => i) + [9, 4])
  var items = copy given
  expect arrange(edit items, item => item.key) fails :duplicate(4)
  expect items.sorted_by(item => item.number) == given
}

// This has Quick's fields and none of its rules.
data ForgedQuick is Bytes { size: Int = 3000, salt: u64 = 1, blocks: List<ForgedBlock> }

data ForgedBlock {
  first_slot: Int = 0,
  size: Int = 3000,
  pilots: List<u16> = List.filled(600, 0xffff),
}

fn load_forged_quick(blocks: [ForgedBlock]) -> PerfectHash {
  load(with_checksum([quick_tag] + bytes.encode(ForgedQuick { blocks })))
}

test "a good checksum doesn't let in a quick function that could point outside the table" {
  expect load_forged_quick([ForgedBlock {}]).slot(9) < 3000
  expect load_forged_quick([]) fails :not_a_function

  block = each(
    ForgedBlock { first_slot: 1 },
    ForgedBlock { first_slot: -1 },
    ForgedBlock { size: 0 },
    ForgedBlock { size: 3001 },
    ForgedBlock { pilots: [0xffff] },
  )

  expect load_forged_quick([block]) fails :not_a_function
}

// These slots were worked out apart from this code. If it fails, the change needs a new saved
// version.
test "a saved quick function gives the answers that it always has" {
  pilots = List.filled_by(600, bucket => u16(bucket * 109))
  blocks = [ForgedBlock { pilots }, ForgedBlock { first_slot: 3000, size: 4096, pilots }]
  forged = ForgedQuick { size: 7096, salt: 0x9e37_79b9_7f4a_7c15, blocks }
  function = load(with_checksum([quick_tag] + bytes.encode(forged)))
  expect function.slots([0, 1, 2, 3, 1000, 0x0041_0056, u64.max_value()])
    == [0, 3479, 979, 3797, 1547, 514, 1880]
}
