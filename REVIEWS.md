# Reviews

## 2027-01-06: independent review
No wrong slot or lost item turned up.

### Found and fixed
1. `build(keys).slots(keys)` panicked on an empty set, such as a font with no kerning. It asks for no
   key's slot, so the answer is an empty list.
2. The demo's claims let it call any pair a duplicate, and its test took any key. The code was right.
3. `arrange`'s proof didn't go through if this repository passed `key_of` by name.

### For the owner to decide
These have since been settled, and NOTES.md has the rules. The kerning table now takes a seed.
- **A hostile font can be refused.** 4,854 pairs chosen against the default seed give `:stuck`. Seed 1
  builds them, but the demo's table takes no seed. It could take one, or `build` could draw its later
  salts from the keys, which would change the slots of the few sets that need a second salt.
- **A forged function loads.** 43 bytes with a good checksum give a `size` of 2^56, and a caller might
  allocate a table that large. `load` could insist that the partitions add up to `size`. It can't rule
  out colliding keys, since it doesn't have them.
- **Code under `must not panic` can't call `build` or `arrange`.** Putting that line in the package
  isn't enough: `stet add` then ran for five minutes and rejected it. The helpers' guards would each
  need a proof of their own.

### Tried, with nothing found
- 18 patterns of keys, at 32,768, 250,000 and five million, with 12 to 100 seeds each. `arrange` only
  fell back on `build` for five million keys from -n to n, on 2 seeds of 12, and took under 0.5 s.
- 710,000 sets of under 700 keys. None was stuck.
- 236 million keys, in 5 s by `build` and 10 s by `arrange`, within README.md's figures for memory.
- Five million keys with one, many or nothing but duplicates. Each was refused within 1.3 s.
- Items of 60 KB, variants, optionals and NaNs, a `key_of` that reads another list, calls inside a
  parallel loop, and a seed whose first salt is 0, each on 1, 4 and 64 threads.
- Saved bytes that were cut, padded or doubled, and 800,000 edits with a good checksum.
- README.md's example and a copy of the demo, each in a program of its own.
- Making a build depend on the number of cores, and narrowing a saved type. `stet check` refuses both,
  so the benchmarks' note that the saved types aren't recorded is harmless.

## 2027-01-07: review of the kerning table and merging
No bug turned up.

### For the owner to decide
- **Should a merge of -30 and 30 give 30?** It does, as NOTES.md's open question says. So a pair that
  one source tightens is moved apart, with no warning.
- **Sources have to number their classes alike.** Say one has A in left class 1 and (c1, V) -80, and
  another has T in left class 1 and (c1, o) -60. Put together, they also kern TV by -80 and Ao by -60.
  That follows the ticket, and the table can't tell, but README.md doesn't warn of it.
- **With merging on, a refusal's message names something that's allowed.** Glyph 1 in left classes 1
  and 2 prints "glyph 1 is listed more than once on the left". The error is the one that the ticket
  asks for, but its words don't say that the two classes are the trouble.

### Tried, with nothing found
- 100,000 small fonts and 200 of up to 400,000 rules, against a model written for this review. They
  had many ties, numbers and adjustments at their limits, every mix of kinds, and glyphs in two
  classes. Refusals matched with merging and without. So did the merged tables' lists, pairs, lines
  and bytes, and each was within its saved size.
- Merging a loaded table's lists with the font that it came from. That gave the same bytes.
- Six million rules or members in 12 patterns, such as sorted, reversed, all alike and all tied. Each
  was merged or refused within 0.6 s, with the option or without. 50 million rules merged in 3.8 s.
- 6,000 fonts shaped as grids, of up to 1.5 million rules, and nearly half of them near the 32,768
  where the layout changes. None was stuck.
- Two million forged tables with a good checksum. The 21,806 that loaded answered as they listed, and
  saved and loaded again. A megabyte of one byte, put in at each place, took under 1 ms to load or
  refuse.
- 64 merges inside a parallel loop, and README.md's merging example in a program of its own.
