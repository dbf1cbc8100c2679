// Times building, arranging and looking up, and checks every slot. Its argument is the number of
// keys.

import cores
import perfecthash { PerfectHash }
import random
import xxh

fn main() -> u8 {
  count = key_count() else {
    Log.line("usage: bench [KEYS], where KEYS is a number from 1 up")
    return 2
  }

  // These are like kerning pairs, with a small number in each half.
  keys = List.filled_by(count, i => (u64(i / 4000) << 32) | u64(i % 4000))
  Console.print("{count.with_commas()} keys, {cores.count().with_noun("core", "cores")}")

  var start = Clock.monotonic()
  function = perfecthash.build(keys)
  report("build", Clock.monotonic() - start, count)
  time_lookups(function, keys)

  var in_slots = copy keys
  start = Clock.monotonic()
  arranged = arrange_keys(edit in_slots)
  report("arrange", Clock.monotonic() - start, count)
  time_lookups(arranged, keys)
  for i, slot in arranged.slots(keys) {
    if in_slots[slot] != keys[i] { panic("a key isn't in its slot") }
  }

  check_other_order(keys, function, arranged)
  time_duplicates(keys)
  0
}

fn check_other_order(keys: [u64], built: PerfectHash, arranged: PerfectHash) {
  var shuffled = copy keys, rng = random.new(1)
  rng.shuffle(edit shuffled)
  if perfecthash.build(shuffled) != built or arrange_keys(edit shuffled) != arranged {
    panic("the keys' order changed the function")
  }
}

// `arrange` is proved once for each closure that it's given, so the calls share this one.
fn arrange_keys(edit keys: [u64]) -> PerfectHash { perfecthash.arrange(edit keys, key => key) }

fn time_lookups(function: PerfectHash, keys: [u64]) {
  count = keys.size
  saved = function.save()
  Console.print("size: {(F64(saved.size * 8) / F64(count)).to_fixed(2)} bits a key")
  Console.print("fingerprint: {xxh.xxh64(saved).hex(16)}")
  loaded = perfecthash.load(saved) catch _ { panic("the function wasn't loaded") }
  if loaded != function { panic("loading gave another function") }

  var start = Clock.monotonic(), total: i128 = 0
  for key in keys { total += function.slot(key) }
  report("look up", Clock.monotonic() - start, count)

  start = Clock.monotonic()
  for line in keys.chunks(1000) {
    for slot in function.slots(line) { total += slot }
  }

  report("look up 1,000 at a time", Clock.monotonic() - start, count)

  if total != i128(count) * (count - 1) or not is_perfect(function, keys) {
    panic("two keys share a slot")
  }

  Console.print("every key has its own slot")
}

fn key_count() -> Size? {
  match Env.args() {
    [] => 10_000_000
    [arg] if arg.to_int() is some(count) and count > 0 => Size.of(count)
    else => none
  }
}

fn report(job: Str, time: Duration, count: Size) {
  seconds = time.float_seconds()
  Console.print(
    "{job}: {seconds.to_fixed(3)} s, {(seconds * 1e9 / F64(count)).to_fixed(1)} ns a key"
  )
}

fn is_perfect(function: PerfectHash, keys: [u64]) -> Bool {
  var is_used = List.filled(function.size, false)
  for i, slot in function.slots(keys) {
    if slot != function.slot(keys[i]) { return false }
    is_used[slot] = true
  }

  function.size == keys.size and is_used.all(used => used)
}

// Giving every key twice leaves every partition stuck, which is the most work that a mistake makes.
fn time_duplicates(keys: [u64]) {
  var doubled = keys + keys, start = Clock.monotonic()
  expect_duplicate(() => perfecthash.build(doubled))
  report("refuse to build them given twice", Clock.monotonic() - start, doubled.size)

  start = Clock.monotonic()
  expect_duplicate(() => arrange_keys(edit doubled))
  report("refuse to arrange them", Clock.monotonic() - start, doubled.size)
}

fn expect_duplicate(attempt: fn() -> PerfectHash fails perfecthash.BuildError) {
  _ = attempt() catch :duplicate(0) { return }
  panic("the duplicates weren't reported")
}
