part of perfecthash

proof fn fills_every_slot(function: PerfectHash, keys: [u64]) {
  require function.size == keys.size
  require every j in 0..keys.size {
    every i in 0..j { function.slot(keys[i]) != function.slot(keys[j]) }
  }

  claim every slot in 0..function.size {
    any key in keys { function.slot(key) == slot }
  }

  pigeonhole_in_range(keys, key => function.slot_or_zero(key), 0, keys.size)
}

// A lemma can only take a closure that never panics.
spec fn PerfectHash.slot_or_zero(self, key: u64) -> Int {
  if @size > 0 { @slot(key) } else { 0 }
}
