part of ring

spec fn is_set(bits: [u8], bit: Int) -> Bool {
  opaque

  0 <= bit < 8 * bits.size and has_bit(bits[bit / 8], bit % 8)
}

// Each cell's bit says whether its slot is taken, in both laps.
spec fn shows(bits: [u8], taken: [Bool], size: BlockSize) -> Bool {
  opaque

  taken.size == size and every cell in 0..2 * cell_count {
    is_set(bits, cell + 1) == taken[slot_at(cell % cell_count, size)]
  }
}

spec fn are_marks(marks: [u16], size: BlockSize) -> Bool {
  opaque

  every cell in 0..marks.size { is_mark(marks[cell], cell, size) }
}

spec fn is_mark(mark: u16, cell: Int, size: BlockSize) -> Bool {
  opaque

  every k in 0..64 {
    has_bit(mark, k) == shares_slot(cell, k - 1 - cell % 8, size)
  }
}

// Whether the cell that's `step` along from this one has the same slot.
spec fn shares_slot(cell: Int, step: Int, size: BlockSize) -> Bool {
  step == 0
    or (step == -1 and offset_of(cell, size) >= size)
    or (step == 1 and offset_of(cell, size) + size < cell_count)
}

spec fn offset_of(cell: Int, size: BlockSize) -> Int {
  opaque

  cell * size % cell_count
}

// Whether an odd number of the first `end` keys have this slot.
spec fn is_flipped(slot: Int, rests: [u64], end: Int, pilot: u16, size: BlockSize) -> Bool {
  decreases end

  0 < end <= rests.size
    and is_flipped(slot, rests, end - 1, pilot, size)
      != (sent_to(rests[end - 1], pilot, size) == slot)
}

proof fn only_neighbors_share(cell: Int, other: Int, size: BlockSize) {
  require 0 <= cell < cell_count, 0 <= other < cell_count
  claim (slot_at(other, size) == slot_at(cell, size)) == shares_slot(cell, other - cell, size)

  prove other * size == cell * size + (other - cell) * size
  prove if other - cell >= 2 { (other - cell) * size >= 2 * size }
  prove if other - cell <= -2 { (other - cell) * size <= -2 * size }
}

proof fn bits_of_a_mark(last: u32, next: u32, at: Int) {
  require last <= 1, next <= 1, 0 <= at < 8
  claim every k in 0..64 {
    has_bit(u16.wrap((last | 2 | (next <<% 2)) <<% at), k)
      == (k == at + 1 or (k == at and last == 1) or (k == at + 2 and next == 1))
  } by bits
}

proof fn bits_of_a_flip(word: u16, mark: u16) {
  claim every k in 0..64 {
    has_bit(word ^ mark, k) == (has_bit(word, k) != has_bit(mark, k))
  } by bits

  claim every k in 16..64 { not has_bit(mark, k) } by bits
  claim every k in 0..16 {
    (word & mark) != 0 or not (has_bit(word, k) and has_bit(mark, k))
  } by bits
}

proof fn bits_of_a_load(bits: Bits, at: Int) {
  require 0 <= at < 2 * lap_size
  claim every bit in 8 * at..8 * at + 16 {
    is_set(bits, bit) == has_bit(bits.load_le16(at), bit - 8 * at)
  }

  prove every bit in 8 * at..8 * at + 16 {
    is_set(bits, bit) == has_bit(bits.load_le16(at), bit - 8 * at)
  } by {
    bit_of_two_bytes(bits.load_le16(at), bits[at], bits[at + 1], bit - 8 * at)
  }
}

proof fn bit_of_two_bytes(word: u16, low: u8, high: u8, k: Int) {
  require word == low + 256 * Int(high), 0 <= k < 16
  claim has_bit(word, k) == if k < 8 { has_bit(low, k) } else { has_bit(high, k - 8) } by bits
}

proof fn mark_flips_one_slot(
  before: [u8],
  now: [u8],
  taken: [Bool],
  mark: u16,
  cell: Cell,
  size: BlockSize,
) {
  spec first = cell - cell % 8
  spec slot = slot_at(cell, size)

  require taken.size == size, shows(before, taken, size), is_mark(mark, cell, size)
  require every bit in 0..2 * cell_count + 1 {
    is_set(now, bit)
      == ((is_set(before, bit) != has_bit(mark, bit - first))
        != has_bit(mark, bit - first - cell_count))
  }

  claim shows(now, taken.with_item_at(slot, not taken[slot]), size)

  prove every other in 0..2 * cell_count {
    is_set(now, other + 1)
      == (is_set(before, other + 1) != (slot_at(other % cell_count, size) == slot))
  } by {
    only_neighbors_share(cell, other % cell_count, size)
    no_slot_goes_around(size)
    prove has_bit(mark, other + 1 - first) == shares_slot(cell, other - cell, size)
    prove has_bit(mark, other + 1 - first - cell_count)
      == shares_slot(cell, other - cell_count - cell, size)
  }
}

proof fn no_slot_goes_around(size: BlockSize) {
  claim offset_of(0, size) == 0 and offset_of(cell_count - 1, size) == cell_count - size
}

proof fn mark_covers_one_slot(bits: [u8], taken: [Bool], mark: u16, cell: Cell, size: BlockSize) {
  require taken.size == size, shows(bits, taken, size), is_mark(mark, cell, size)
  claim every k in 0..16 {
    if has_bit(mark, k) {
      is_set(bits, 8 * (cell >> 3) + k) == taken[slot_at(cell, size)]
    }
  } by {
    other = 8 * (cell >> 3) + k - 1
    no_slot_goes_around(size)
    prove shares_slot(cell, other - cell, size)
    only_neighbors_share(cell, other, size)
    prove is_set(bits, other + 1) == taken[slot_at(other % cell_count, size)]
  }
}

proof fn lowest_shared_bit(a: u16, b: u16) {
  spec lowest = (a & b).trailing_zeros()

  require (a & b) != 0

  claim lowest < 16 and has_bit(a, lowest) and has_bit(b, lowest)
}

// Whether this round and shift send the key to a taken slot.
spec fn is_hit(taken: [Bool], rest: u64, round: Round, shift: Int, size: BlockSize) -> Bool {
  opaque

  0 <= shift < shift_count and taken.get(sent_to(rest, pilot_of(round, shift), size)) == true
}

proof fn bit_shows_a_hit(
  bits: [u8],
  taken: [Bool],
  rest: u64,
  round: Round,
  shift: Int,
  size: BlockSize,
) {
  require taken.size == size, shows(bits, taken, size), 0 <= shift < shift_count
  claim is_set(bits, cell_of(rest, pilot_of(round, 0)) + 1 + shift)
    == is_hit(taken, rest, round, shift, size)

  cell = cell_of(rest, pilot_of(round, 0)) + shift
  shift_moves_the_cell(rest, round, shift)
  prove is_set(bits, cell + 1) == taken[slot_at(cell % cell_count, size)]
  prove sent_to(rest, pilot_of(round, shift), size) == slot_at(cell % cell_count, size)
}

proof fn top_byte_is_skipped() {
  claim every k in 0..64 { has_bit(skipped_shifts, k) == (k >= 56) }
}

proof fn bit_of_a_window(bits: Bits, bit: Size, k: Size, j: Size) {
  require bit <= cell_count, k < lane_count, j < 56
  claim has_bit(window(bits, bit, k), j) == is_set(bits, bit + 64 * k + j)

  (at, place) = ((bit >> 3) + 8 * k, (bit & 7) + j)
  byte_of_a_load(bits, at, place / 8)
  bit_of_a_word(bits.load_le64(at), bit & 7, j)
}

proof fn byte_of_a_load(bits: Bits, at: Size, i: Size) {
  require at + 8 <= bits.size, i < 8
  claim u8.wrap(bits.load_le64(at) >> (8 * i)) == bits[at + i] by { cases i }
}

proof fn bit_of_a_word(word: u64, moved: Size, j: Size) {
  require moved < 8, j < 56
  claim has_bit(word >> moved, j)
    == has_bit(u8.wrap(word >> (8 * ((moved + j) / 8))), (moved + j) % 8) by bits
}
