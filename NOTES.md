# Notes

## Open questions
- **What is a key?** SPEC.md only speaks of kerning pairs, so a key is a 64-bit number, which holds
  two 32-bit glyph numbers. A caller with text keys has to hash them to 64 bits first, and two that
  collide are then reported as a duplicate.
- **Must `build` give the slots that it did in earlier versions?** SPEC.md leaves the hashing to the
  builder, but a caller may have kept a table in slot order, so it does. That's why the faster
  hashing is only `arrange`'s. If it needn't, `build` could use it for large sets too.
- **Can a font or a saved function come from an attacker?** SPEC.md doesn't say, so only accidents
  are guarded against. REVIEWS.md shows what an attacker could do.
- **Must code under `must not panic` be able to build a function?** Today it can't (REVIEWS.md).

## What must always hold
1. Every key of mine gets a different slot, and no slot is left empty.
2. The same keys and seed give me the same function, on any number of threads and in any order.
3. A function that I save and load gives the same answers, and a damaged one is refused.
4. If I give a key twice, I'm told which one. If I don't, I'm never told that I did.
5. Any key that I look up, even an unknown one, lands inside my table, in constant time.
6. The kerning table finds every pair that I gave it, and never gives me another pair's adjustment.
7. Several million keys build in seconds, into a few bits each.
8. `arrange` puts each of my items in its key's slot, and loses none even if it fails.

## Other rules
- A function that an earlier version saved keeps its answers, so a change to the hashing needs a new
  saved version.
- The demo's glyph numbers and adjustments are 16 bits each, as in OpenType. A pair that's listed
  twice is refused, even with the same adjustment.
- Only this version and later ones can load a function that `arrange` made of 32,768 items or more.
- When the demo looks up a line, a pair that isn't kerned gets an adjustment of 0.
