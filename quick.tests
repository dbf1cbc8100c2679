import random

fn keys_by(count: Size, key_at: fn(Int) -> Int) -> List<u64> {
  List.filled_by(count, i => u64.wrap(key_at(i)))
}

const some_seed: u64 = 0x9e37_79b9_7f4a_7c15

fn arranged(edit keys: [u64]) -> Quick {
  arrange(edit keys, key => key, some_seed) else panic("a block is stuck")
}

test "every key ends up in its own slot, whatever their pattern" {
  count = each(2049, 3600, 7201)
  keys = match each(0..4) {
    0 => keys_by(count, i => i)
    1 => keys_by(count, i => -i)
    2 => keys_by(count, i => i << 49)
    else => keys_by(count, i => ((i / 100) << 32) | (i % 100))
  }

  var in_slots = copy keys
  function = arranged(edit in_slots)
  expect function.size == count
  expect keys.all(key => in_slots[function.slot(key)] == key)
}

test "the order of the keys makes no difference" {
  var keys = keys_by(7000, i => i * i), rng = random.new(1)
  var shuffled = copy keys
  rng.shuffle(edit shuffled)
  expect arranged(edit shuffled) == arranged(edit keys)
  expect shuffled == keys
}

test "looking up many keys gives the same slots as looking up each" {
  var known = keys_by(2100, i => i)
  function = arranged(edit known)
  keys = keys_by(each(0, 1, lookup_batch_size, lookup_batch_size + 1, 300), i => i * 50)
  var slots = List<Size>.filled(keys.size, 0)
  function.find_slots(keys, edit slots)
  expect slots == keys.map(key => function.slot(key))
}

test "no item is lost when a block is stuck, too small or too large" {
  keys = each(keys_by(7000, i => i % 6999), keys_by(100, i => i), keys_by(7000, _ => 7))
  var items = copy keys
  expect arrange(edit items, key => key, some_seed) is none
  expect items.sorted() == keys.sorted()
}
