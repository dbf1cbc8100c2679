// A kerning table: how much to adjust the space between two glyphs.

import perfecthash { PerfectHash }

pub type Glyph = u16
pub data Pair { left: Glyph, right: Glyph }

// The adjustment is in font units, and a negative one brings the glyphs closer.
pub data Kern { pair: Pair, adjustment: i16 }

// Each kern is in its pair's slot. It keeps its pair because an unknown pair lands on a slot too.
pub type KerningTable { pub readonly function: PerfectHash, pub readonly kerns: List<Kern> }
  claim @kerns.size == @function.size

// Fails if a pair is given twice.
pub fn KerningTable.new(kerns: [Kern]) -> KerningTable fails perfecthash.BuildError {
  claim if succeeds {
    every kern in result.kerns { kerns.has(kern) }
  }

  keys = kerns.map(kern => key_of(kern.pair))
  function = perfecthash.build(keys)
  var in_slots = copy kerns
  if function.size > 0 {
    for i, slot in function.slots(keys) { in_slots[slot] = kerns[i] }
  }

  KerningTable { function, kerns: in_slots }
}

// Returns none for a pair that isn't kerned.
pub fn KerningTable.adjustment(self, pair: Pair) -> i16? {
  claim if result is some(adjustment) { @kerns.has(Kern { pair, adjustment }) }
  claim never panics

  if @function.size == 0 { return none }
  kern = @kerns[@function.slot(key_of(pair))]
  if kern.pair == pair { kern.adjustment } else { none }
}

// Returns the adjustment between each glyph of a line and the next.
pub fn KerningTable.adjustments(self, line: [Glyph]) -> List<i16?> {
  pairs = List.filled_by(max(line.size - 1, 0), i => Pair { left: line[i], right: line[i + 1] })
  if @function.size == 0 { return List.filled(pairs.size, none) }
  slots = @function.slots(pairs.map(pair => key_of(pair)))
  List.filled_by(pairs.size, i => {
    kern = @kerns[slots[i]]
    if kern.pair == pairs[i] { kern.adjustment } else { none }
  })
}

fn key_of(pair: Pair) -> u64 { (u64(pair.left) << 16) | u64(pair.right) }
