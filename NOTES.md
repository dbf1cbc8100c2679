# Notes

## What must always hold
1. Every key of mine gets a different slot, and no slot is left empty.
2. Any key that I look up, even an unknown one, lands on one of the slots, in constant time.
3. `arrange` puts each of my items in its key's slot, and loses none even if it fails.
4. Every pair of glyphs gets the adjustment of its first matching rule, or none if none matches,
   alone or in a line. The order is glyph and glyph, glyph and class, class and glyph, and then
   class and class. If I merge, that goes by the rules that were kept.
5. A table lists exactly the members and rules that I gave it, or that merging kept. Its classes are
   never expanded into pairs.
6. The same keys or font and the same seed give me the same function or saved table, or the same
   refusal, in any order, on any number of threads and on any machine, fast or slow. That holds if I
   merge, too.
7. Slots and saved bytes never change from one version to the next, since I may have kept a table in
   slot order. So a search that takes too much work is refused, and never moves on to another salt
   or layout. What an earlier version saved keeps its answers, so a change to the hashing needs a
   new saved version.
8. A function or a table that I save and load gives the same answers, and a damaged one is refused.
   A forged table is refused, or its answers follow from what it lists. Loading never crashes, and
   takes time and memory in proportion to the bytes, plus a small fixed amount.
9. If I repeat a key, a member or a rule, I'm told which one, and I'm never told of a repeat that
   isn't there. A font is refused for a repeated member first, then for a repeated rule, and only
   then for being chosen against the seed. If I merge, the only repeat that's refused is a glyph in
   two different classes on one side.
10. Five million keys or rules are made or refused in seconds, even on one core, with merging or
    without, however they were chosen. Only input that was chosen against the seed is refused for
    the work that it takes.
11. A function takes a few bits a key. A table saves to at most 8 bytes for each member or rule,
    plus 1 KB.
12. Repeats are only merged if I ask. Then rules with the same ends become one, with the adjustment
    that's nearest to 0. Of two that are equally near, the positive one wins. A member that I listed
    more than once counts once.
13. Merging loses nothing else: every pair that some rule of mine matches is still kerned, and no
    other pair is.
14. A merged table saves to the same bytes as the font would with its repeats weeded out, under the
    same seed. So merging makes no difference to a font without repeats.

## Other rules
- A caller with text keys has to hash them to 64 bits first, and two that collide are then reported
  as a duplicate.
- A repeated member is refused with the same message, with merging or without: "glyph 1 is listed
  more than once on the left, where it can have only one class".
- A version of the package that has no `arrange` can't load a function that `arrange` made of 32,768
  items or more.
