// Builds minimal perfect hashes: functions that give each key of a fixed set its own slot.
//
//     function = perfecthash.build([30, 10, 20])
//     slot = function.slot(10)   // This is 0, 1 or 2, and no other of the three keys has it.

pub module

import bytes
import splitmix
import ./budget { Budget }
import ./checksum
import ./compact {
  Compact, build_work, build_work_ignores_order, is_plain_build, compact_ignores_order,
}
import ./duplicates {
  distinct_has_no_duplicate, has_no_duplicate, is_smallest_duplicate, order_keeps_duplicates,
  smallest_duplicate,
}
import ./quick {
  Quick, arrange_work, arrange_work_ignores_order, is_plain_quick, quick_ignores_order,
}
import ./reordering { only_reordered }
import ./sizes { real_size }

part proofs/perfecthash

// A salt fails by chance for about one small set in a hundred, and hardly ever for a large set.
internal const salt_count = 16

// The quick layout grows by a block of 1.2 KB at a time, so for fewer keys it would take over three
// bits each.
const min_quick_size = 32_768

// A saved quick layout begins with this byte, which std/bytes reserves and so never begins with.
const quick_tag: u8 = 0xff

// `slots` gives a thread this many keys at a time. Fewer wouldn't be worth waking one.
const lookup_part_size = 16_384

// Gives each of `size` keys a different slot in 0..size. It doesn't hold the keys themselves.
pub type PerfectHash { pub readonly size: Size, layout: Layout } where size == layout.size()

pub PerfectHash is Equal

type Layout = compact(Compact) | quick(Quick)

pub type BuildError =
  | duplicate(u64)  // This is the smallest key that was given more than once.
  | stuck           // The keys were chosen against the seed, so use one that can't be foreseen.

BuildError is Shown {
  fn text(self) -> Text {
    match self {
      :duplicate(key) => "the key {key} is given more than once"
      :stuck => "these keys can't be placed with this seed, so try another"
    }
  }
}

pub type LoadError =
  | damaged         // The bytes don't match their checksum.
  | not_a_function  // They do, but they hold something else.

LoadError is Shown {
  fn text(self) -> Text {
    match self {
      :damaged => "the saved function is damaged or cut short"
      :not_a_function => "the bytes aren't a function that this version can read"
    }
  }
}

// Builds a function for the keys, on all cores. The result depends only on the set of keys and the
// seed, and not on the keys' order or the number of threads.
pub fn build(keys: [u64], seed: u64 = 0) -> PerfectHash fails BuildError uses nothing {
  claim if succeeds { result.size == keys.size }

  // Every key gets a different slot, and no slot is left empty.
  claim if succeeds {
    every j in 0..keys.size {
      every i in 0..j { result.slot(keys[i]) != result.slot(keys[j]) }
    }
  }

  claim if succeeds {
    every slot in 0..result.size {
      any key in keys { result.slot(key) == slot }
    }
  }

  // Keys with a duplicate are always refused as such, and no others are.
  claim if fails :duplicate(key) { is_smallest_duplicate(keys, key) }
  claim if succeeds or fails :stuck { has_no_duplicate(keys) }

  // It's what the plain search makes with the first salt that works, which ignores the keys' order.
  claim if succeeds { is_first_build(result, keys, seed) }
  claim if fails :stuck { is_refused(keys, seed) }

  claim never panics
  claim terminates

  var state = seed, budget = Budget.for_keys(keys.size)
  for attempt in 0..salt_count {
    invariant state == state_at(seed, attempt) and are_salts_stuck(attempt, keys, seed)
    invariant attempt == 0 or has_no_duplicate(keys)
    invariant budget.left == budget_of(keys) - work_until(attempt, keys, seed)

    found = compact.build(keys, splitmix.next(edit state), edit budget) catch _ {
      prove runs_out_at(attempt, keys, seed)
      fail refusal(keys)
    }

    if found is some(layout) {
      function = function_of(:compact(layout))
      prove is_built_at(attempt, function, keys, seed)
      proof fills_every_slot(function, keys)
      return function
    }

    // A duplicate always leaves its partition stuck, so a good set needn't pay to be searched.
    if attempt == 0 and smallest_duplicate(keys) is some(key) { fail :duplicate(key) }
  }

  fail :stuck
}

// Builds a function for the items' keys, on all cores, and moves each item to its key's slot. For a
// large set, that's several times as fast as doing it with `build`, and the function is quicker
// too.
//
// The result depends only on the set of keys and the seed, but it needn't be the one that `build`
// gives. If the call fails, the items may be left in another order.
pub inline fn arrange<T: Plain>(
  edit items: [T],
  key_of: pure fn(T) -> u64,
  seed: u64 = 0,
) -> PerfectHash fails BuildError uses nothing {
  claim if succeeds { result.size == items.size }

  // No item is lost, repeated or changed, even if the call fails.
  claim is_permutation(items, old items)

  // Each item is in its key's slot. So no two keys share a slot, and none is left empty.
  claim if succeeds {
    every i in 0..items.size { result.slot(key_of(items[i])) == i }
  }

  // Items with a duplicate key are always refused as such, and no others are.
  claim if fails :duplicate(key) { is_smallest_duplicate((old items).map(key_of), key) }
  claim if succeeds or fails :stuck { has_no_duplicate((old items).map(key_of)) }

  // It's what the plain searches make of the keys, which `arrange_ignores_order` needs.
  claim if succeeds { is_arrangement(result, (old items).map(key_of), seed) }
  claim if fails :stuck { is_arrangement(none, (old items).map(key_of), seed) }

  claim never panics
  claim terminates

  if items.size >= min_quick_size {
    var budget = Budget.for_keys(items.size)
    found = quick.arrange(edit items, key_of, quick_salt(seed), edit budget) catch _ {
      proof order_keeps_duplicates(items, old items, key_of)
      fail refusal(items.map(key_of))
    }

    if found is some(layout) {
      // Keys in different slots are different.
      proof distinct_has_no_duplicate(items.map(key_of))

      // So they were in their first order too.
      proof order_keeps_duplicates(items, old items, key_of)
      return function_of(:quick(layout))
    }
  }

  // This also finds the duplicate that stopped the quick layout, or has other salts to try.
  proof order_keeps_duplicates(items, old items, key_of)
  keys = items.map(key_of)
  proof falling_back_arranges(keys, (old items).map(key_of), seed)
  function = build(keys, seed)
  move_to_slots(edit items, function.slots(keys))
  function
}

// The quick layout only tries the seed's first salt. It's made odd, since multiplying by an even
// one would lose a key's top bits.
fn quick_salt(seed: u64) -> u64 {
  var state = seed
  splitmix.next(edit state) | 1
}

// A duplicate is reported ahead of a search that took too much work.
fn refusal(keys: [u64]) -> BuildError {
  if smallest_duplicate(keys) is some(key) { :duplicate(key) } else { :stuck }
}

fn move_to_slots<T: Plain>(edit items: [T], slots: [Size]) {
  require slots.size == items.size
  proved require slots.all_distinct(slot => slot)
  proved require every slot in slots { slot < items.size }
  claim is_permutation(items, old items)
  claim every slot in 0..items.size {
    any i in 0..items.size { slots[i] == slot and identical(items[slot], (old items)[i]) }
  }

  unplaced = copy items
  for i, slot in slots { items[slot] = unplaced[i] }

  proof only_reordered(unplaced, slots, items)
}

// Returns the key's slot, in constant time. A key that the function wasn't built for gets an
// arbitrary one, so keep the keys in their slots if you need to tell.
pub inline fn PerfectHash.slot(self, key: u64) -> Size {
  require @size > 0
  claim result < @size
  claim never panics

  match @layout {
    :compact(layout) => layout.slot(key)
    :quick(layout) => layout.slot(key)
  }
}

// Returns each key's slot. Once a function has outgrown the cache, this is faster than calling
// `slot` for each key, since it waits for a batch of pilots at once. A long list is shared among
// the cores.
pub fn PerfectHash.slots(self, keys: [u64]) -> List<Size> {
  require @size > 0 or keys.is_empty()
  claim result.size == keys.size and every i in 0..keys.size { result[i] == @slot(keys[i]) }
  claim never panics

  if keys.is_empty() { return [] }

  var slots = List<Size>.filled(keys.size, 0)
  if keys.size <= lookup_part_size {
    @layout.find_slots(keys, edit slots)
  } else {
    slots.parallel_chunks(lookup_part_size, (start, edit part) => {
      @layout.find_slots(keys[start..start + part.size], edit part)
    })
  }

  slots
}

// Returns bytes for `load`, which are the same on every machine. They end with a checksum, since a
// damaged pilot would still look like a pilot, and would silently give two keys one slot.
pub fn PerfectHash.save(self) -> List<u8> {
  var saved = List<u8>()
  match @layout {
    :compact(layout) => bytes.encode_to(layout, edit saved)
    :quick(layout) => {
      saved.push(quick_tag)
      bytes.encode_to(layout, edit saved)
    }
  }

  checksum.append(edit saved)
  saved
}

// Reads what `save` wrote.
pub fn load(saved: [u8]) -> PerfectHash fails LoadError {
  claim never panics

  encoded = checksum.checked(saved) else fail :damaged
  function_of(decode_layout(encoded) else fail :not_a_function)
}

fn decode_layout(encoded: [u8]) -> Layout? {
  if encoded.first() == quick_tag { return :quick(try bytes.try_decode<Quick>(encoded[1..])) }
  :compact(try bytes.try_decode<Compact>(encoded))
}

fn function_of(take layout: Layout) -> PerfectHash { PerfectHash { size: layout.size(), layout } }

fn Layout.size(self) -> Size {
  match self {
    :compact(layout) => layout.size
    :quick(layout) => layout.size
  }
}

fn Layout.find_slots(self, keys: [u64], edit slots: [Size]) {
  require @size() > 0, slots.size == keys.size

  match self {
    :compact(layout) => layout.find_slots(keys, edit slots)
    :quick(layout) => layout.find_slots(keys, edit slots)
  }
}
