part of ring

spec fn is_set(bits: [u8], bit: Int) -> Bool {
  opaque

  0 <= bit < 8 * bits.size and has_bit(bits[bit / 8], bit % 8)
}

// Each cell's bit says whether its slot is taken.
spec fn shows(bits: [u8], taken: [Bool], size: BlockSize) -> Bool {
  opaque

  taken.size == size
    and every cell in 0..cell_count { is_set(bits, cell + 1) == taken[slot_at(cell, size)] }
}

spec fn are_marks(marks: [u16], size: BlockSize) -> Bool {
  opaque

  every cell in 0..marks.size { is_mark(marks[cell], cell, size) }
}

spec fn is_mark(mark: u16, cell: Int, size: BlockSize) -> Bool {
  opaque

  every k in 0..64 {
    has_bit(mark, k) == shares_slot(cell, k - 1 - cell % 8, size)
  }
}

// Whether the cell that's `step` along from this one has the same slot.
spec fn shares_slot(cell: Int, step: Int, size: BlockSize) -> Bool {
  step == 0
    or (step == -1 and offset_of(cell, size) >= size)
    or (step == 1 and offset_of(cell, size) + size < cell_count)
}

spec fn offset_of(cell: Int, size: BlockSize) -> Int {
  opaque

  cell * size % cell_count
}

// Whether an odd number of the first `end` keys have this slot.
spec fn is_flipped(slot: Int, rests: [u64], end: Int, pilot: u16, size: BlockSize) -> Bool {
  decreases end

  0 < end <= rests.size
    and is_flipped(slot, rests, end - 1, pilot, size)
      != (sent_to(rests[end - 1], pilot, size) == slot)
}

proof fn only_neighbors_share(cell: Int, other: Int, size: BlockSize) {
  require 0 <= cell < cell_count, 0 <= other < cell_count
  claim (slot_at(other, size) == slot_at(cell, size)) == shares_slot(cell, other - cell, size)

  prove other * size == cell * size + (other - cell) * size
  prove if other - cell >= 2 { (other - cell) * size >= 2 * size }
  prove if other - cell <= -2 { (other - cell) * size <= -2 * size }
}

proof fn bits_of_a_mark(last: u32, next: u32, at: Int) {
  require last <= 1, next <= 1, 0 <= at < 8
  claim every k in 0..64 {
    has_bit(u16.wrap((last | 2 | (next <<% 2)) <<% at), k)
      == (k == at + 1 or (k == at and last == 1) or (k == at + 2 and next == 1))
  } by bits
}

proof fn bits_of_a_flip(word: u16, mark: u16) {
  claim every k in 0..64 {
    has_bit(word ^ mark, k) == (has_bit(word, k) != has_bit(mark, k))
  } by bits

  claim every k in 16..64 { not has_bit(mark, k) } by bits
  claim every k in 0..16 {
    (word & mark) != 0 or not (has_bit(word, k) and has_bit(mark, k))
  } by bits
}

proof fn bits_of_a_load(bits: Bits, at: Int) {
  require 0 <= at < 2 * lap_size
  claim every bit in 8 * at..8 * at + 16 {
    is_set(bits, bit) == has_bit(bits.load_le16(at), bit - 8 * at)
  }

  prove every bit in 8 * at..8 * at + 16 {
    is_set(bits, bit) == has_bit(bits.load_le16(at), bit - 8 * at)
  } by {
    bit_of_two_bytes(bits.load_le16(at), bits[at], bits[at + 1], bit - 8 * at)
  }
}

proof fn bit_of_two_bytes(word: u16, low: u8, high: u8, k: Int) {
  require word == low + 256 * Int(high), 0 <= k < 16
  claim has_bit(word, k) == if k < 8 { has_bit(low, k) } else { has_bit(high, k - 8) } by bits
}

proof fn mark_flips_one_slot(
  before: [u8],
  now: [u8],
  taken: [Bool],
  mark: u16,
  cell: Cell,
  size: BlockSize,
) {
  spec first = cell - cell % 8
  spec slot = slot_at(cell, size)

  require taken.size == size, shows(before, taken, size), is_mark(mark, cell, size)
  require every bit in 0..cell_count + 1 {
    is_set(now, bit)
      == ((is_set(before, bit) != has_bit(mark, bit - first))
        != has_bit(mark, bit - first - cell_count))
  }

  claim shows(now, taken.with_item_at(slot, not taken[slot]), size)

  prove every other in 0..cell_count {
    is_set(now, other + 1) == (is_set(before, other + 1) != (slot_at(other, size) == slot))
  } by {
    only_neighbors_share(cell, other, size)
    prove offset_of(0, size) == 0
    prove not has_bit(mark, other + 1 - first - cell_count)
    prove has_bit(mark, other + 1 - first) == shares_slot(cell, other - cell, size)
  }
}
