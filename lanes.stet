// Finds the first shift that fits, in words that have a bit for each shift.

pub spec fn is_blocked(blocked: [u64], shift: Int) -> Bool {
  0 <= shift < 64 * blocked.size and has_bit(blocked[shift / 64], shift % 64)
}

// In a `simd fn`, `blocked` is a few vectors.
pub inline fn first_open<n>(blocked: [u64; n]) -> Int? {
  require n <= 16
  claim if result is some(shift) { 0 <= shift < 64 * n and not is_blocked(blocked, shift) }
  claim every shift in 0..(result else (64 * n)) { is_blocked(blocked, shift) }

  var open_lanes: u32 = 0
  for k in 0..n {
    invariant every j in 0..32 {
      has_bit32(open_lanes, j) == (j < k and blocked[j] != u64.max_value())
    }

    open_lanes |= if blocked[k] != u64.max_value() { u32(1) <<% k } else { 0 }
  }

  if open_lanes == 0 { return none }

  // Indexing `blocked` itself by a variable would keep it in memory throughout the caller's loop.
  lanes = copy blocked
  lane = open_lanes.trailing_zeros()

  lane * 64 + (~lanes[lane]).trailing_zeros()
}

pub proof fn bits_of_a_union(a: u64, b: u64) {
  claim every k in 0..64 { has_bit(a | b, k) == (has_bit(a, k) or has_bit(b, k)) }
}
