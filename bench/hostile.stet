// Times five million keys or rules that were chosen against the seed, and prints what came of each
// call. It panics if a call gives a wrong answer, or takes ten seconds when there's one core.
//
// `hostile known` tries fixed attacks that crowd the first bucket of every partition, and `hostile
// reversed` gives their lists backward. `hostile
// slow` tries keys that are never stuck, and `hostile drawn COUNT` makes up that many attacks.

import cores
import kerning { KerningTable, Rule }
import perfecthash
import random
import splitmix
import tasks
import xxh
import ../compact/hashing as compact_hashing
import ../quick/hashing as quick_hashing
import ./attacker { first_keys, salts_of }

const key_count = 5_000_000
const partition_count = 1221  // in the compact layout of that many keys
const block_count = 1389      // in the quick layout

// A bucket of this size takes about four tries.
const slow_crowd_size = 237

fn main() -> u8 {
  match Env.args() {
    ["slow"] => try_slow_attacks()
    ["known"] => try_known_attacks(is_reversed: false)
    ["reversed"] => try_known_attacks(is_reversed: true)
    ["drawn", argument] if argument.to_int() is some(count) => try_drawn_attacks(count)
    else => {
      Log.line("usage: hostile known | reversed | slow | drawn COUNT")
      return 2
    }
  }

  0
}

fn try_known_attacks(is_reversed: Bool) {
  salts = salts_of(0)

  // The second test leaves blocks empty, so the table falls back on the compact layout.
  var font = first_keys(key_count, (_, key) => {
    is_crowded(key, salts[0]) and quick_hashing.hash_of(key, salts[0]) >> 58 != 0
  }).map(rule_of)

  var repeating = copy font
  repeating[key_count - 2] = repeating[key_count - 1]
  var one_salt = first_keys(key_count, (_, key) => is_crowded(key, salts[0]))
  var all_salts = first_keys(key_count, (found, key) => {
    is_crowded(key, salts[found / (key_count / salts.size)])
  })

  if is_reversed {
    font.reverse()
    repeating.reverse()
    one_salt.reverse()
    all_salts.reverse()
  }

  for seed in [u64(0), 1] {
    report("font, seed {seed}", () => make(font, seed, merge_repeats: false))
    report("merged font, seed {seed}", () => make(font, seed, merge_repeats: true))
    report("repeating font, seed {seed}", () => make(repeating, seed, merge_repeats: false))
    report("keys against one salt, seed {seed}", () => build(one_salt, seed))
    report("keys against all salts, seed {seed}", () => build(all_salts, seed))
  }
}

// These slow down every part without leaving one stuck. A duplicate is then put in the last part,
// where no search gets to.
fn try_slow_attacks() {
  salt = salts_of(0)[0]
  var crowds = List.filled(partition_count, 0)
  var keys = first_keys(key_count, (found, key) => {
    hash = compact_hashing.hash_of(key, salt)
    if found >= partition_count * slow_crowd_size {
      return hash *% partition_count > u64.max_value() / 50
    }

    edit crowd = crowds[compact_hashing.partition_of(hash, partition_count)]
    is_wanted = crowd < slow_crowd_size and is_crowded(key, salt)
    if is_wanted { crowd += 1 }
    is_wanted
  })

  report("slow partitions", () => build(keys, 0))
  keys[0] = keys.max_by(key => compact_hashing.hash_of(key, salt)) else panic("there are no keys")
  report("slow partitions with a duplicate", () => build(keys, 0))

  // This seed makes each key its own hash, and a low bit of 0 wastes a round for each bucket.
  seed = u64(0) -% splitmix.increment
  keys = Set.of(List.filled_by(key_count, i => splitmix.mix(u64(i)) >> 26 << 26)).keys()
  report("slow blocks", () => arrange(keys, seed))
  keys[0] = keys.max() else panic("there are no keys")
  report("slow blocks with a duplicate", () => arrange(keys, seed))
}

// One key in `share` crowds the first bucket of its partition, for each of the first `salts` salts.
// Likewise, one in `quick_share` crowds that of its block. A small crowd makes a search slow, and a
// large one leaves it stuck. `starves` leaves a quarter of the partitions with little but a crowd.
data Attack { share: Int?, salts: Int, starves: Bool, quick_share: Int? }

fn try_drawn_attacks(count: Int) {
  for number in 0..count {
    var rng = random.new(number)
    attack = Attack {
      share: if number % 3 != 0 { rng.between(1, 20) } else { none },
      salts: 1 << rng.below(5),
      starves: number % 3 != 0 and rng.chance(0.3),
      quick_share: if number % 3 != 1 { rng.between(1, 20) } else { none },
    }

    seed = rng.next()
    keys = attack.keys(salts_of(seed))
    Console.print("{attack}")
    if attack.share is not none { report("keys", () => build(keys, seed)) }

    rules = keys.map(rule_of)
    report("font", () => make(rules, seed, merge_repeats: number % 2 == 0))
  }
}

fn Attack.keys(self, salts: [u64]) -> List<u64> {
  first_keys(key_count, (found, key) => {
    if @starves and is_starved(key, salts[0]) { return false }
    if @quick_share is some(share) and found % share == share - 1 {
      return is_in_quick_crowd(key, salts[0])
    }

    if @share is some(share) and found % share < @salts {
      return is_crowded(key, salts[found % share])
    }

    true
  })
}

// The first hundredth of a partition all goes in its first bucket.
fn is_crowded(key: u64, salt: u64) -> Bool {
  compact_hashing.hash_of(key, salt) *% partition_count < u64.max_value() / 100
}

fn is_in_quick_crowd(key: u64, salt: u64) -> Bool {
  quick_hashing.hash_of(key, salt | 1) *% block_count < u64.max_value() / 100
}

fn is_starved(key: u64, salt: u64) -> Bool {
  hash = compact_hashing.hash_of(key, salt)
  compact_hashing.partition_of(hash, partition_count) % 4 == 3
    and hash *% partition_count > u64.max_value() / 400
}

fn rule_of(key: u64) -> Rule {
  Rule { left: :glyph(u16(key >> 16)), right: :glyph(u16.wrap(key)), adjustment: -1 }
}

fn report(name: Str, call: fn() -> Text) {
  start = Clock.monotonic()
  outcome = if cores.count() == 1 { in_time(call) } else { call() }
  Console.print("{name}: {outcome} ({(Clock.monotonic() - start).ms()} ms)")
}

// Limiting CPU time, and not the clock's, keeps a busy machine from failing the test. It also keeps
// the call on one thread.
fn in_time(call: fn() -> Text) -> Text {
  tasks.isolated(
    limits: tasks.Limits { cpu: :total(10s) },
    () => call(),
  ) catch tasks.StopReport(stop) {
    panic("the call was stopped: {stop}")
  }
}

fn make(rules: [Rule], seed: u64, merge_repeats: Bool) -> Text {
  table = KerningTable.new([], [], rules, seed, merge_repeats) catch e { return "{e}" }
  for right in [u16(139), 140] {
    expected: i16? = if rules.has(rule_of(right)) { -1 } else { none }
    if table.adjustment(0, right) != expected { panic("a pair got the wrong answer") }
  }

  fingerprint(table.save())
}

fn build(keys: [u64], seed: u64) -> Text {
  function = perfecthash.build(keys, seed) catch e { return "{e}" }
  fingerprint(function.save())
}

fn arrange(take keys: List<u64>, seed: u64) -> Text {
  function = perfecthash.arrange(edit keys, key => key, seed) catch e { return "{e}" }
  fingerprint(function.save())
}

fn fingerprint(saved: [u8]) -> Text { xxh.xxh64(saved).hex(16) }
