// Tracks which of a block's cells belong to taken slots, and finds where a bucket fits among them.

import ../lanes { bits_of_a_union, first_open, is_blocked }
import ./hashing {
  BlockSize, Cell, Round, cell_count, cell_of, pilot_of, round_count, sent_to, shift_count, slot_at,
}
import ./model { first_free, is_free, is_open, is_spread, pilot_in_round, taken_after }

part proofs/ring

// The words that hold a bit for each shift.
const lane_count = shift_count / 64

// A word that's read from a key's byte is moved down by up to seven bits, so its top byte is only
// partly known. Passing over those shifts, which are one in eight, halves the work.
const skipped_shifts: u64 = 0xff00_0000_0000_0000

const lap_size = cell_count / 8  // in bytes

pub type Ring {
  // Bit c + 1 is set if cell c's slot is taken. A second lap repeats the first, so that the cells
  // of all a key's shifts can be read in one piece.
  bits: Bits,

  // For each cell c, the bits of its slot's cells, in the two bytes from c / 8. Bit c % 8 stands
  // for the cell before it, which is why the bits are one along.
  marks: [u16; cell_count],

  pub readonly size: BlockSize,
  pub readonly taken: ProofOnly<List<Bool>>,  // for each slot
}
  claim @taken.size == @size and shows(@bits, @taken, @size) and are_marks(@marks, @size)

type Bits = [u8; 2 * lap_size + 1]

pub inline fn Ring.new(size: BlockSize) -> Ring {
  claim result.size == size and result.taken == range_list(0, size).map(_ => false)

  var marks = [u16(0); cell_count]
  for cell in 0..cell_count { marks[cell] = mark_of(cell, size) }

  Ring {
    bits: [0; 2 * lap_size + 1],
    marks,
    size,
    taken: proof_only(range_list(0, size).map(_ => false)),
  }
}

inline fn mark_of(cell: Cell, size: BlockSize) -> u16 {
  claim is_mark(result, cell, size)

  // A cell's slot is cell * size / cell_count, and this is the remainder.
  offset = (u16(cell) *% u16(size)) % cell_count
  shares_with_last = u32(offset >= u16(size))
  shares_with_next = u32(offset + u16(size) < cell_count)
  u16((shares_with_last | 2 | (shares_with_next << 2)) << (cell & 7))
}

// Takes slots for the keys at the round's first shift that finds them all free, and returns its
// pilot. Returns none, and takes nothing, if there's no such shift or two keys share a slot there.
pub inline fn Ring.place(edit self, rests: [u64], round: Round) -> u16? {
  claim result == pilot_in_round(old @taken, rests, round, @size)
  claim @taken
    == if result is some(pilot) { taken_after(old @taken, rests, pilot, @size) } else { old @taken }
  claim @size == old @size
  claim every slot in 0..@size {
    if (old @taken)[slot] { @taken[slot] }
  }

  claim if result is some(pilot) { were_taken(rests, pilot, @size, old @taken, @taken) }

  pilot = pilot_of(round, try @first_free_shift(rests, round))
  if @flip_all(rests, pilot) == 0 { return pilot }

  _ = @flip_all(rests, pilot)
  none
}

// The keys have different slots, which were free before and are taken now.
pub spec fn were_taken(
  rests: [u64],
  pilot: u16,
  size: BlockSize,
  before: [Bool],
  now: [Bool],
) -> Bool {
  before.size == size
    and now.size == size
    and rests.all_distinct(rest => sent_to(rest, pilot, size))
    and every rest in rests {
      now[sent_to(rest, pilot, size)] and not before[sent_to(rest, pilot, size)]
    }
}

// Flips each key's slot, and returns 0 if each was free at its turn. Doing it again undoes it.
inline fn Ring.flip_all(edit self, rests: [u64], pilot: u16) -> u16 {
  claim @size == old @size
  claim every slot in 0..@size {
    @taken[slot] == ((old @taken)[slot] != is_flipped(slot, rests, rests.size, pilot, @size))
  }

  claim if result == 0 { were_taken(rests, pilot, @size, old @taken, @taken) }
  claim if result == 0 {
    every slot in 0..@size {
      if (old @taken)[slot] { @taken[slot] }
    }
  }

  claim (result == 0)
    == (is_free(old @taken, rests, pilot, @size) and is_spread(rests, pilot, @size))
  claim if result == 0 { @taken == taken_after(old @taken, rests, pilot, @size) }

  var clashes = u16(0)
  for i, rest in rests {
    invariant every slot in 0..@size {
      @taken[slot] == ((old @taken)[slot] != is_flipped(slot, rests, i, pilot, @size))
    }

    invariant if clashes == 0 { were_taken(rests[..i], pilot, @size, old @taken, @taken) }
    invariant if clashes == 0 {
      every slot in 0..@size {
        if (old @taken)[slot] { @taken[slot] }
      }
    }

    invariant clashes == 0
      or not (is_free(old @taken, rests, pilot, @size) and is_spread(rests, pilot, @size))
    invariant every slot in 0..@size {
      if @taken[slot] and not (old @taken)[slot] {
        any j in 0..i { sent_to(rests[j], pilot, @size) == slot }
      }
    }

    prove sent_to(rest, pilot, @size) == slot_at(cell_of(rest, pilot), @size)
    clashes |= @flip(cell_of(rest, pilot))
  }

  clashes
}

// Tests all the shifts at once, with a bit for each. In a `simd fn`, `blocked` is a few vectors.
inline fn Ring.first_free_shift(self, rests: [u64], round: Round) -> Int? {
  claim result == first_free(@taken, rests, round, @size, 0)
  claim never panics

  var blocked = [skipped_shifts; lane_count]
  for done, rest in rests {
    invariant every shift in 0..shift_count {
      is_blocked(blocked, shift)
        == (shift % 64 >= 56 or any j in 0..done { is_hit(@taken, rests[j], round, shift, @size) })
    }

    @block_shifts(rest, round, edit blocked)
  }

  prove every shift in 0..shift_count {
    is_blocked(blocked, shift) != is_open(shift, @taken, rests, round, @size)
  }

  first_open(blocked)
}

// Blocks each shift that sends this key to a taken slot.
inline fn Ring.block_shifts(self, rest: u64, round: Round, edit blocked: [u64; lane_count]) {
  claim every shift in 0..shift_count {
    if is_blocked(old blocked, shift) {
      is_blocked(blocked, shift)
    } else {
      shift % 64 >= 56 or is_blocked(blocked, shift) == is_hit(@taken, rest, round, shift, @size)
    }
  }

  bit = cell_of(rest, pilot_of(round, 0)) + 1
  for k in 0..lane_count { blocked[k] |= window(@bits, bit, k) }

  prove every shift in 0..shift_count {
    if is_blocked(old blocked, shift) {
      is_blocked(blocked, shift)
    } else {
      shift % 64 >= 56 or is_blocked(blocked, shift) == is_hit(@taken, rest, round, shift, @size)
    }
  } by {
    bits_of_a_union((old blocked)[shift / 64], window(@bits, bit, shift / 64))
    if shift % 64 < 56 { bit_of_a_window(@bits, bit, shift / 64, shift % 64) }
    bit_shows_a_hit(@bits, @taken, rest, round, shift, @size)
  }
}

// Returns the kth word from `bit` on, of which the low seven bytes are whole.
inline fn window(bits: Bits, bit: Size, k: Size) -> u64 {
  require bit <= cell_count, k < lane_count

  bits.load_le64((bit >> 3) + 8 * k) >> (bit & 7)
}

// Takes the cell's slot if it was free, and returns 0. Otherwise frees it, and returns its bits.
inline fn Ring.flip(edit self, cell: Cell) -> u16 {
  spec slot = slot_at(cell, old @size)
  claim @size == old @size
  claim @taken == (old @taken).with_item_at(slot, not (old @taken)[slot])
  claim (result == 0) == not (old @taken)[slot]

  (at, mark) = (cell >> 3, @marks[cell])
  prove has_bit(mark, (cell & 7) + 1) and is_set(@bits, 8 * at + (cell & 7) + 1) == @taken[slot]
  clashes = flip_bits(edit @bits, at, mark)
  _ = flip_bits(edit @bits, at + lap_size, mark)
  proof mark_flips_one_slot(old @bits, @bits, old @taken, mark, cell, @size)
  @taken = proof_only(@taken.with_item_at(slot, not @taken[slot]))
  clashes
}

// Flips the mark's bits in the two bytes from `at`, and returns those that were set.
inline fn flip_bits(edit bits: Bits, at: Size, mark: u16) -> u16 {
  require at < 2 * lap_size
  claim every bit in 0..2 * cell_count + 1 {
    is_set(bits, bit) == (is_set(old bits, bit) != has_bit(mark, bit - 8 * at))
  }

  claim if result == 0 {
    every k in 0..16 { not (has_bit(mark, k) and is_set(old bits, 8 * at + k)) }
  }

  claim if result != 0 {
    any k in 0..16 { has_bit(mark, k) and is_set(old bits, 8 * at + k) }
  }

  before = bits.load_le16(at)
  proof bits_of_a_load(bits, at)

  bits.store_le16(at, before ^ mark)

  before & mark
}
