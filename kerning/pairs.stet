// Holds the rules of one kind, as an adjustment for each pair of glyph or class numbers.

import ../perfecthash { PerfectHash, arrange_ignores_order, is_arrangement }

part proofs/pairs

// The two numbers are kept in one, so that checking a pair is one comparison and not two. That
// makes a lookup a tenth faster. Keys sort by the left number, and then by the right.
pub data Pair { key: u32 }

pub fn Pair.new(left: u16, right: u16) -> Pair {
  // So no two pairs have the same key.
  claim result.left() == left and result.right() == right

  Pair { key: (u32(left) << 16) | u32(right) }
}

pub fn Pair.left(self) -> u16 { u16(@key >> 16) }
pub fn Pair.right(self) -> u16 { u16(@key & 0xffff) }

// The adjustment is in font units, and a negative one brings the glyphs closer.
pub data Kern { pair: Pair, adjustment: i16 }

// Each kern is in its pair's slot. It keeps its pair because an unknown pair lands on a slot too.
pub type PairTable { pub readonly function: PerfectHash, pub readonly kerns: List<Kern> }
  where kerns.size == function.size
  claim every slot, kern in @kerns { @function.slot(kern.pair.key) == slot }

// The kerns are in slot order. As two lists, they take six bytes each.
pub data SavedPairs { function: List<u8>, keys: List<u32>, adjustments: List<i16> }

pub PairTable is StandIn {
  fn stand_in(self) -> SavedPairs {
    claim PairTable.from_stand_in(result) == self by {
      prove perfecthash.load(result.function) == @function
      prove every i in 0..@kerns.size { @function.slot(result.keys[i]) == i }
      prove every i in 0..@kerns.size {
        Kern { pair: Pair { key: result.keys[i] }, adjustment: result.adjustments[i] } == @kerns[i]
      }

      prove PairTable.from_stand_in(result) is not none
    }

    SavedPairs {
      function: @function.save(),
      keys: @kerns.map(kern => kern.pair.key),
      adjustments: @kerns.map(kern => kern.adjustment),
    }
  }

  fn from_stand_in(take saved: SavedPairs) -> PairTable? {
    function = perfecthash.load(saved.function) catch _ { return none }
    if saved.keys.size != function.size or saved.adjustments.size != function.size { return none }

    // A forged kern outside its slot would be listed, but never found. This rules out repeats too.
    for slot, key in saved.keys {
      if function.slot(key) != slot { return none }
    }

    kerns = List.filled_by(function.size, i => Kern {
      pair: Pair { key: saved.keys[i] },
      adjustment: saved.adjustments[i],
    })

    PairTable { function, kerns }
  }
}

// Fails if a pair is given twice. The table keeps the list, and only changes its order.
pub fn PairTable.new(take kerns: List<Kern>, seed: u64 = 0) -> PairTable
    fails perfecthash.BuildError {
  claim if succeeds { is_permutation(result.kerns, old kerns) }

  // Each pair that was given gets its own adjustment, and no pair gets any other.
  claim if succeeds {
    every kern in old kerns { result.adjustment(kern.pair) == kern.adjustment }
  }

  claim if succeeds {
    every pair: Pair {
      if result.adjustment(pair) is some(adjustment) { (old kerns).has(Kern { pair, adjustment }) }
    }
  }

  // A pair that's given twice is always refused as such, and the smallest of those is named.
  claim if fails :duplicate(key) { (old kerns).count(kern => u64(kern.pair.key) == key) >= 2 }
  claim if fails :duplicate(key) {
    every pair: Pair {
      if pair.key < key { (old kerns).count(kern => kern.pair == pair) < 2 }
    }
  }

  claim if succeeds or fails :stuck {
    every pair: Pair { (old kerns).count(kern => kern.pair == pair) < 2 }
  }

  claim if succeeds { are_pairs_of(result, old kerns, seed) }
  claim if fails :stuck { are_pairs_of(none, old kerns, seed) }

  claim never panics

  function = perfecthash.arrange(edit kerns, kern => kern.pair.key, seed)
  PairTable { function, kerns }
}

// Returns none for a pair that isn't kerned.
pub fn PairTable.adjustment(self, pair: Pair) -> i16? {
  claim every adjustment: i16 {
    (result == adjustment) == @kerns.has(Kern { pair, adjustment })
  }

  claim never panics

  if @function.size == 0 { none } else { @adjustment_in_slot(pair) }
}

pub inline fn PairTable.adjustment_in_slot(self, pair: Pair) -> i16? {
  require @function.size > 0

  kern = @kerns[@function.slot(pair.key)]
  if kern.pair == pair { kern.adjustment } else { none }
}

// Returns the adjustment between each number of a line and the next. For a pair that the table
// doesn't hold, it's what `otherwise` gives.
pub inline fn PairTable.adjustments(
  self,
  line: [u16],
  otherwise: pure fn(u16, u16) -> i16,
) -> List<i16> {
  claim result.size == max(line.size - 1, 0)
  claim every i in 0..result.size {
    result[i] == (@adjustment(Pair(line[i], line[i + 1])) else otherwise(line[i], line[i + 1]))
  }

  claim never panics

  count = max(line.size - 1, 0)
  if @function.size == 0 {
    return List.filled_by(count, i => otherwise(line[i], line[i + 1]))
  }

  // Asking for all the kerns before reading any lets them come from memory at the same time.
  keys = List.filled_by(count, i => u64(Pair(line[i], line[i + 1]).key))
  slots = @function.slots(keys)
  for slot in slots { @kerns.prefetch(slot) }
  List.filled_by(count, i => {
    kern = @kerns[slots[i]]
    if kern.pair.key == keys[i] { kern.adjustment } else { otherwise(line[i], line[i + 1]) }
  })
}

// Lists the kerns by left number, and then by right number.
pub fn PairTable.list(self) -> List<Kern> {
  claim is_permutation(result, @kerns)
  claim result.strictly_sorted((a, b) => a.pair.key < b.pair.key)
  claim never panics

  var kerns = copy @kerns
  kerns.sort_by_int(kern => Int(kern.pair.key))
  kerns
}
