# Notes

## Open questions
There are none.

## What must always hold
1. Every key of mine gets a different slot, and no slot is left empty.
2. The same keys and seed give me the same function, or the same refusal, in any order, on any
   number of threads, and on a fast machine or a slow one.
3. A function that I save and load gives the same answers, and a damaged one is refused.
4. If I give a key twice, I'm told which one. If I don't, I'm never told that I did.
5. Any key that I look up, even an unknown one, lands inside my table, in constant time.
6. Every pair of glyphs gets the adjustment of its first matching rule, or none if none matches,
   alone or in a line, before and after saving. The order is glyph and glyph, glyph and class, class
   and glyph, and then class and class. If I merge, that goes by the rules that were kept.
7. Five million keys or rules are made or refused in seconds, even on one core, however they were
   chosen. Only input that was chosen against the seed is refused for it. A function takes a few
   bits a key.
8. `arrange` puts each of my items in its key's slot, and loses none even if it fails.
9. The same members, rules and seed give me the same saved table, or the same refusal, in any order,
   on any number of threads and on any machine. That holds if I merge, too.
10. A font is refused for a repeated member first, then for a repeated rule, and only then for being
    chosen against the seed. I'm never told of a repeat that isn't there. If I merge, the only
    repeat that's refused is a glyph in two different classes on one side.
11. A table lists exactly the members and rules that I gave it, or that merging kept, and saves to
    at most 8 bytes for each, plus 1 KB. Its classes are never expanded into pairs.
12. A damaged table is refused. A forged one is refused, or its answers follow from what it lists.
    Loading never crashes, and takes time and memory in proportion to the bytes, plus a small fixed
    amount.
13. Repeats are only merged if I ask. Then rules with the same ends become one, with the adjustment
    that's nearest to 0. Of two that are equally near, the positive one wins. A member that I listed
    more than once counts once. Millions of rules still take seconds at most.
14. Merging loses nothing else: every pair that some rule of mine matches is still kerned, and no
    other pair is.
15. A merged table saves to the same bytes as the font would with its repeats weeded out, under the
    same seed. So merging makes no difference to a font without repeats.
16. Every function and table that's made has the slots and saved bytes that it always had, since I
    may have kept a table in slot order. So a search that takes too much work is refused, and never
    moves on to another salt or layout.

## Other rules
- A key is a 64-bit number. A caller with text keys has to hash them first, and two that collide are
  then reported as a duplicate.
- A repeated member is refused with the same message, with merging or without: "glyph 1 is listed
  more than once on the left, where it can have only one class".
- A function or a table that an earlier version saved keeps its answers, so a change to the hashing
  needs a new saved version.
- A bare saved function is guarded only against accidents.
- Code under `must not panic` can load and look up, but needn't be able to build anything.
- Only this version and later ones can load a function that `arrange` made of 32,768 items or more.
