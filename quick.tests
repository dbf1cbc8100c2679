import crc
import random
import splitmix
import ./helpers { budget_with, keys_by, measure_work }

const some_salt: u64 = 0x9e37_79b9_7f4a_7c15

fn arranged(edit keys: [u64]) -> Quick {
  var budget = Budget.for_keys(keys.size)
  arrange(edit keys, key => key, some_salt, edit budget) else panic("a block is stuck")
}

test "every key ends up in its own slot, whatever their pattern" {
  count = each(2049, 3600, 7201)
  keys = match each(0..4) {
    0 => keys_by(count, i => i)
    1 => keys_by(count, i => -i)
    2 => keys_by(count, i => i << 49)
    else => keys_by(count, i => ((i / 100) << 32) | (i % 100))
  }

  var in_slots = copy keys
  function = arranged(edit in_slots)
  expect function.size == count
  expect keys.all(key => in_slots[function.slot(key)] == key)
}

test "the order of the keys makes no difference" {
  var keys = keys_by(7000, i => i * i), rng = random.new(1)
  var shuffled = copy keys
  rng.shuffle(edit shuffled)
  expect arranged(edit shuffled) == arranged(edit keys)
  expect shuffled == keys
}

test "looking up many keys gives the same slots as looking up each" {
  var known = keys_by(2100, i => i)
  function = arranged(edit known)
  keys = keys_by(each(0, 1, lookup_batch_size, lookup_batch_size + 1, 300), i => i * 50)
  var slots = List<Size>.filled(keys.size, 0)
  function.find_slots(keys, edit slots)
  expect slots == keys.map(key => function.slot(key))
}

test "no item is lost when a block is stuck, too small or too large" {
  keys = each(keys_by(7000, i => i % 6999), keys_by(100, i => i), keys_by(7000, _ => 7))
  var items = copy keys, budget = Budget.for_keys(keys.size)
  expect arrange(edit items, key => key, some_salt, edit budget) is none
  expect items.sorted() == keys.sorted()
}

// With a salt of 1, these are their own hashes. Their low bits are 0, so each bucket wastes its
// early rounds, and each block takes more than a first search's allowance.
fn slow_keys() -> List<u64> { keys_by(7000, i => Int(splitmix.mix(u64(i)) >> 32) <<% 32) }

test "blocks that outrun their allowance are finished, with the first version's pilots" {
  var keys = slow_keys(), budget = Budget.for_keys(7000)
  function = arrange(edit keys, key => key, 1, edit budget) else panic("a block is stuck")
  expect Budget.for_keys(7000).left - budget.left > 4 * allowance
  expect slow_keys().all(key => keys[function.slot(key)] == key)
  expect crc.crc32c(0, bytes.encode(function)) == 2_727_939_379
}

test "a search that runs out of work isn't taken to be stuck, and loses no item" {
  var keys = slow_keys()
  (found, work) = measure_work((edit ample) => arrange(edit keys, key => key, 1, edit ample))
  var exact = budget_with(work)
  expect arrange(edit keys, key => key, 1, edit exact) == found and exact.left == 0

  // It may run out in the second block, in the first, or before it starts.
  var short = budget_with(each(work - 1, 2 * allowance, 0))
  expect arrange(edit keys, key => key, 1, edit short) fails OverBudget {}
  expect keys.sorted() == slow_keys().sorted()
}
