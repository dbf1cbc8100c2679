// Tracks which of a block's cells belong to taken slots, and finds where a bucket fits among them.

import ./hashing { BlockSize, Cell, cell_count, cell_of, pilot_of, round_count, shift_count }

// The words that hold a bit for each shift.
const lane_count = shift_count / 64

// A word that's read from a key's byte is moved down by up to seven bits, so its top byte is only
// partly known. Passing over those shifts, which are one in eight, halves the work.
const skipped_shifts: u64 = 0xff00_0000_0000_0000

const lap_size = cell_count / 8  // in bytes

pub type Ring {
  // Bit c + 1 is set if cell c's slot is taken. A second lap repeats the first, so that the cells
  // of all a key's shifts can be read in one piece.
  bits: [u8; 2 * lap_size + 1],

  // For each cell c, the bits of its slot's cells, in the two bytes from c / 8. Bit c % 8 stands
  // for the cell before it, which is why the bits are one along.
  marks: [u16; cell_count],
}

pub inline fn Ring.new(size: BlockSize) -> Ring {
  var ring = Ring { bits: [0; 2 * lap_size + 1], marks: [0; cell_count] }
  for cell in 0..cell_count {
    // A cell's slot is cell * size / cell_count, and this is the remainder.
    offset = (u16(cell) *% u16(size)) % cell_count
    shares_with_last = u32(offset >= u16(size))
    shares_with_next = u32(offset + u16(size) < cell_count)
    ring.marks[cell] = u16((shares_with_last | 2 | (shares_with_next << 2)) << (cell & 7))
  }

  ring
}

// Takes slots for the keys at the round's first shift that finds them all free, and returns its
// pilot. Returns none, and takes nothing, if there's no such shift or two keys share a slot there.
pub inline fn Ring.place(edit self, rests: [u64], round: Int) -> u16? {
  require 0 <= round < round_count

  pilot = pilot_of(round, try @first_free_shift(rests, pilot_of(round, 0)))
  var clashes = u16(0)
  for rest in rests { clashes |= @flip(cell_of(rest, pilot)) }
  if clashes == 0 { return pilot }

  for rest in rests { _ = @flip(cell_of(rest, pilot)) }
  none
}

// Tests all the shifts at once, with a bit for each. In a `simd fn`, `blocked` is a few vectors.
inline fn Ring.first_free_shift(self, rests: [u64], pilot: u16) -> Int? {
  var blocked = [skipped_shifts; lane_count]
  for rest in rests {
    bit = cell_of(rest, pilot) + 1
    for k in 0..lane_count {
      blocked[k] |= @bits.load_le64((bit >> 3) + 8 * k) >> (bit & 7)
    }
  }

  var open_lanes: u32 = 0
  for k in 0..lane_count {
    open_lanes |= if blocked[k] != u64.max_value() { u32(1) << k } else { 0 }
  }

  if open_lanes == 0 { return none }

  // Indexing `blocked` itself by a variable would keep it in memory throughout the loop above.
  lanes = copy blocked
  lane = open_lanes.trailing_zeros()
  lane * 64 + (~lanes[lane]).trailing_zeros()
}

// Takes the cell's slot if it was free, and returns 0. Otherwise frees it, and returns its bits.
inline fn Ring.flip(edit self, cell: Cell) -> u16 {
  (at, mark) = (cell >> 3, @marks[cell])
  before = @bits.load_le16(at)
  @bits.store_le16(at, before ^ mark)
  @bits.store_le16(at + lap_size, @bits.load_le16(at + lap_size) ^ mark)
  before & mark
}
