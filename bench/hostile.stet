// Times five million keys or rules that were chosen against seed 0, and prints what came of each
// call. It panics if a call takes ten seconds of CPU time, or gives a wrong answer.
//
// With the argument `reversed`, each list is given backward.

import kerning { KerningTable, Rule }
import perfecthash
import splitmix
import tasks
import xxh
import ../compact/hashing as compact_hashing
import ../quick/hashing as quick_hashing

const key_count = 5_000_000
const partition_count = 1221  // in the compact layout of that many keys
const salt_count = 16

fn main() -> u8 {
  match Env.args() {
    [] => try_known_attacks(is_reversed: false)
    ["reversed"] => try_known_attacks(is_reversed: true)
    else => {
      Log.line("usage: hostile [reversed]")
      return 2
    }
  }

  0
}

fn try_known_attacks(is_reversed: Bool) {
  salts = salts_of(0)

  // The second test leaves blocks empty, so the table falls back on the compact layout.
  var font = first_keys(key_count, (_, key) => {
    is_crowded(key, salts[0]) and quick_hashing.hash_of(key, salts[0]) >> 58 != 0
  }).map(rule_of)

  var repeating = copy font
  repeating[key_count - 2] = repeating[key_count - 1]
  var one_salt = first_keys(key_count, (_, key) => is_crowded(key, salts[0]))
  var all_salts = first_keys(key_count, (found, key) => {
    is_crowded(key, salts[found / (key_count / salt_count)])
  })

  if is_reversed {
    font.reverse()
    repeating.reverse()
    one_salt.reverse()
    all_salts.reverse()
  }

  for seed in [u64(0), 1] {
    report("font, seed {seed}", () => make_known(font, seed, merge_repeats: false))
    report("merged font, seed {seed}", () => make_known(font, seed, merge_repeats: true))
    report("repeating font, seed {seed}", () => make_known(repeating, seed, merge_repeats: false))
    report("keys against one salt, seed {seed}", () => build(one_salt, seed))
    report("keys against all salts, seed {seed}", () => build(all_salts, seed))
  }
}

fn salts_of(seed: u64) -> List<u64> {
  var state = seed
  List.filled_by(salt_count, _ => splitmix.next(edit state))
}

// Counts up from 0. `is_wanted` is also told how many keys have been found.
fn first_keys(count: Size, is_wanted: fn(Size, u64) -> Bool) -> List<u64> {
  var keys = List<u64>(), key = u64(0)
  while keys.size < count {
    if is_wanted(keys.size, key) { keys.push(key) }
    key += 1
  }

  keys
}

// The first hundredth of a partition all goes in its first bucket.
fn is_crowded(key: u64, salt: u64) -> Bool {
  compact_hashing.hash_of(key, salt) *% partition_count < u64.max_value() / 100
}

fn rule_of(key: u64) -> Rule {
  Rule { left: :glyph(u16(key >> 16)), right: :glyph(u16.wrap(key)), adjustment: -1 }
}

// Limiting CPU time, and not the clock's, keeps a busy machine from failing the test.
fn report(name: Str, call: fn() -> Text) {
  start = Clock.monotonic()
  outcome = tasks.isolated(
    limits: tasks.Limits { cpu: :total(10s) },
    () => call(),
  ) catch tasks.StopReport(stop) {
    panic("{name} was stopped: {stop}")
  }

  Console.print("{name}: {outcome} ({(Clock.monotonic() - start).ms()} ms)")
}

fn make_known(rules: [Rule], seed: u64, merge_repeats: Bool) -> Text {
  table = KerningTable.new([], [], rules, seed, merge_repeats) catch e { return "{e}" }
  if table.adjustment(0, 140) != -1 or table.adjustment(0, 139) is not none {
    panic("a pair got the wrong answer")
  }

  fingerprint(table.save())
}

fn build(keys: [u64], seed: u64) -> Text {
  function = perfecthash.build(keys, seed) catch e { return "{e}" }
  fingerprint(function.save())
}

fn fingerprint(saved: [u8]) -> Text { xxh.xxh64(saved).hex(16) }
