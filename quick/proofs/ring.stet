part of ring

spec fn is_set(bits: [u8], bit: Int) -> Bool {
  opaque

  0 <= bit < 8 * bits.size and has_bit(bits[bit / 8], bit % 8)
}

// Each cell's bit says whether its slot is taken, in both laps.
spec fn shows(bits: [u8], taken: [Bool], size: BlockSize) -> Bool {
  opaque

  taken.size == size and every cell in 0..2 * cell_count {
    is_set(bits, cell + 1) == taken[slot_at(cell % cell_count, size)]
  }
}

spec fn are_marks(marks: [u16], size: BlockSize) -> Bool {
  opaque

  every cell in 0..marks.size { is_mark(marks[cell], cell, size) }
}

spec fn is_mark(mark: u16, cell: Int, size: BlockSize) -> Bool {
  opaque

  every k in 0..64 {
    has_bit(mark, k) == shares_slot(cell, k - 1 - cell % 8, size)
  }
}

// Whether the cell that's `step` along from this one has the same slot.
spec fn shares_slot(cell: Int, step: Int, size: BlockSize) -> Bool {
  step == 0
    or (step == -1 and offset_of(cell, size) >= size)
    or (step == 1 and offset_of(cell, size) + size < cell_count)
}

spec fn offset_of(cell: Int, size: BlockSize) -> Int {
  opaque

  cell * size % cell_count
}

// Whether an odd number of the first `end` keys have this slot.
spec fn is_flipped(slot: Int, rests: [u64], end: Int, pilot: u16, size: BlockSize) -> Bool {
  decreases end

  0 < end <= rests.size
    and is_flipped(slot, rests, end - 1, pilot, size)
      != (sent_to(rests[end - 1], pilot, size) == slot)
}

proof fn bits_of_a_load(bits: Bits, at: Int) {
  require 0 <= at < 2 * lap_size
  claim every bit in 8 * at..8 * at + 16 {
    is_set(bits, bit) == has_bit(bits.load_le16(at), bit - 8 * at)
  }

  prove every bit in 8 * at..8 * at + 16 {
    is_set(bits, bit) == has_bit(bits.load_le16(at), bit - 8 * at)
  } by {
    bit_of_two_bytes(bits.load_le16(at), bits[at], bits[at + 1], bit - 8 * at)
  }
}

proof fn bit_of_two_bytes(word: u16, low: u8, high: u8, k: Int) {
  require word == low + 256 * Int(high), 0 <= k < 16
  claim has_bit(word, k) == if k < 8 { has_bit(low, k) } else { has_bit(high, k - 8) } by bits
}

proof fn mark_flips_one_slot(
  before: [u8],
  now: [u8],
  taken: [Bool],
  mark: u16,
  cell: Cell,
  size: BlockSize,
) {
  spec first = cell - cell % 8
  spec slot = slot_at(cell, size)

  require taken.size == size, shows(before, taken, size), is_mark(mark, cell, size)
  require every bit in 0..2 * cell_count + 1 {
    is_set(now, bit)
      == ((is_set(before, bit) != has_bit(mark, bit - first))
        != has_bit(mark, bit - first - cell_count))
  }

  claim shows(now, taken.with_item_at(slot, not taken[slot]), size)
}

// Whether this round and shift send the key to a taken slot.
spec fn is_hit(taken: [Bool], rest: u64, round: Round, shift: Int, size: BlockSize) -> Bool {
  opaque

  0 <= shift < shift_count and taken.get(sent_to(rest, pilot_of(round, shift), size)) == true
}

proof fn bit_shows_a_hit(
  bits: [u8],
  taken: [Bool],
  rest: u64,
  round: Round,
  shift: Int,
  size: BlockSize,
) {
  require taken.size == size, shows(bits, taken, size), 0 <= shift < shift_count
  claim is_set(bits, cell_of(rest, pilot_of(round, 0)) + 1 + shift)
    == is_hit(taken, rest, round, shift, size)
}

proof fn bit_of_a_window(bits: Bits, bit: Size, k: Size, j: Size) {
  require bit <= cell_count, k < lane_count, j < 56
  claim has_bit(window(bits, bit, k), j) == is_set(bits, bit + 64 * k + j)

  (at, place) = ((bit >> 3) + 8 * k, (bit & 7) + j)
  bit_of_a_word(bits.load_le64(at), bit & 7, j)
}

proof fn bit_of_a_word(word: u64, moved: Size, j: Size) {
  require moved < 8, j < 56
  claim has_bit(word >> moved, j)
    == has_bit(u8.wrap(word >> (8 * ((moved + j) / 8))), (moved + j) % 8) by bits
}
