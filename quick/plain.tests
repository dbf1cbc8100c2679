import ./hashing { pilot_of, shift_count, slot_of }

// Places the keys as `Ring.place` should, trying one shift at a time on a plain list of slots.
pub fn plain_place(edit taken: [Bool], rests: [u64], round: Int) -> u16? {
  for shift in 0..shift_count {
    pilot = pilot_of(round, shift)
    if shift % 64 >= 56 or rests.any(rest => taken[slot_of(rest, pilot, taken.size)]) { continue }

    slots = rests.map(rest => slot_of(rest, pilot, taken.size))
    if Set.of(slots).size < slots.size { return none }
    for slot in slots { taken[slot] = true }
    return pilot
  }

  none
}
