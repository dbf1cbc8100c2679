// This file is only here for its proof. The package's users can't import it.

import ./perfecthash { PerfectHash, load }

// Whatever is saved can be loaded, and gives every key, known or not, the slot that it had.
pub fn answers_alike_after_loading(function: PerfectHash, key: u64) -> Bool {
  claim succeeds and result

  loaded = load(function.save())
  loaded == function and (function.size == 0 or loaded.slot(key) == function.slot(key))
}
