// A kerning table: how much to adjust the space between two glyphs.

import perfecthash { PerfectHash }

pub type Glyph = u16

// The glyphs are kept in one number, so that checking a pair is one comparison and not two. That
// makes a lookup a tenth faster.
pub data Pair { key: u32 }

pub fn Pair.new(left: Glyph, right: Glyph) -> Pair {
  // So no two pairs of glyphs have the same key.
  claim result.left() == left and result.right() == right

  Pair { key: (u32(right) << 16) | u32(left) }
}

pub fn Pair.left(self) -> Glyph { u16(@key & 0xffff) }
pub fn Pair.right(self) -> Glyph { u16(@key >> 16) }

// The adjustment is in font units, and a negative one brings the glyphs closer.
pub data Kern { pair: Pair, adjustment: i16 }

// Each kern is in its pair's slot. It keeps its pair because an unknown pair lands on a slot too.
pub type KerningTable { pub readonly function: PerfectHash, pub readonly kerns: List<Kern> }
  where kerns.size == function.size
  claim every slot, kern in @kerns { @function.slot(kern.pair.key) == slot }

// Fails if a pair is given twice. The table keeps the list, and only changes its order.
pub fn KerningTable.new(take kerns: List<Kern>) -> KerningTable fails perfecthash.BuildError {
  claim if succeeds { is_permutation(result.kerns, old kerns) }
  claim if succeeds {
    every kern in result.kerns { (old kerns).has(kern) }
  }

  // Each pair that was given gets its own adjustment, and no pair gets any other.
  claim if succeeds {
    every kern in old kerns { result.adjustment(kern.pair) == kern.adjustment }
  }

  claim if succeeds {
    every pair: Pair {
      if result.adjustment(pair) is some(adjustment) { (old kerns).has(Kern { pair, adjustment }) }
    }
  }

  // A pair that's given twice is always refused as such, and the pair that's named is one of those.
  claim if fails :duplicate(key) { (old kerns).count(kern => u64(kern.pair.key) == key) >= 2 }
  claim if succeeds or fails :stuck { (old kerns).all_distinct(kern => kern.pair) }

  claim never panics

  function = perfecthash.arrange(edit kerns, kern => kern.pair.key)
  KerningTable { function, kerns }
}

// Returns none for a pair that isn't kerned.
pub fn KerningTable.adjustment(self, pair: Pair) -> i16? {
  claim if result is some(adjustment) { @kerns.has(Kern { pair, adjustment }) }
  claim never panics

  if @function.size == 0 { return none }
  kern = @kerns[@function.slot(pair.key)]
  if kern.pair == pair { kern.adjustment } else { none }
}

// Returns the adjustment between each glyph of a line and the next, which is 0 if they aren't
// kerned.
pub fn KerningTable.adjustments(self, line: [Glyph]) -> List<i16> {
  claim result.size == max(line.size - 1, 0)
  claim every i in 0..result.size {
    result[i] == (@adjustment(Pair(line[i], line[i + 1])) else 0)
  }

  claim never panics

  count = max(line.size - 1, 0)
  if @function.size == 0 { return List.filled(count, 0) }

  // Asking for all the kerns before reading any lets them come from memory at the same time.
  keys = List.filled_by(count, i => u64(Pair(line[i], line[i + 1]).key))
  slots = @function.slots(keys)
  for slot in slots { @kerns.prefetch(slot) }
  List.filled_by(count, i => {
    kern = @kerns[slots[i]]
    if kern.pair.key == keys[i] { kern.adjustment } else { 0 }
  })
}
