// How long a list can be, for the proofs.
//
// A real list has at most `Size.max_items()` items, which is 2^48. A Size goes up to
// `Size.largest()`, which is 2^56, so a count can be multiplied a little and still fit. But a list
// in a proof has no limit at all, so its size can't be passed to code as it is.

// This is the size of any real list. The cap only gives a value for the longer ones.
pub spec fn real_size<T: Exact>(items: [T]) -> Size { min(items.size, Size.max_items()) }
