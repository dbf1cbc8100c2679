# Reviews

## 2027-01-06: independent review
No wrong slot or lost item turned up.

### Found and fixed
1. `build(keys).slots(keys)` panicked on an empty set, such as a font with no kerning. It asks for no
   key's slot, so the answer is an empty list.
2. The demo's claims let it call any pair a duplicate, and its test took any key. The code was right.
3. `arrange`'s proof didn't go through if this repository passed `key_of` by name.

### For the owner to decide
These have since been settled, and NOTES.md has the rules. The kerning table now takes a seed.
- **A hostile font can be refused.** 4,854 pairs chosen against the default seed give `:stuck`. Seed 1
  builds them, but the demo's table takes no seed. It could take one, or `build` could draw its later
  salts from the keys, which would change the slots of the few sets that need a second salt.
- **A forged function loads.** 43 bytes with a good checksum give a `size` of 2^56, and a caller might
  allocate a table that large. `load` could insist that the partitions add up to `size`. It can't rule
  out colliding keys, since it doesn't have them.
- **Code under `must not panic` can't call `build` or `arrange`.** Putting that line in the package
  isn't enough: `stet add` then ran for five minutes and rejected it. The helpers' guards would each
  need a proof of their own.

### Tried, with nothing found
- 18 patterns of keys, at 32,768, 250,000 and five million, with 12 to 100 seeds each. `arrange` only
  fell back on `build` for five million keys from -n to n, on 2 seeds of 12, and took under 0.5 s.
- 710,000 sets of under 700 keys. None was stuck.
- 236 million keys, in 5 s by `build` and 10 s by `arrange`, within README.md's figures for memory.
- Five million keys with one, many or nothing but duplicates. Each was refused within 1.3 s.
- Items of 60 KB, variants, optionals and NaNs, a `key_of` that reads another list, calls inside a
  parallel loop, and a seed whose first salt is 0, each on 1, 4 and 64 threads.
- Saved bytes that were cut, padded or doubled, and 800,000 edits with a good checksum.
- README.md's example and a copy of the demo, each in a program of its own.
- Making a build depend on the number of cores, and narrowing a saved type. `stet check` refuses both,
  so the benchmarks' note that the saved types aren't recorded is harmless.

## 2027-01-07: review of the kerning table and merging
No bug turned up.

### For the owner to decide
These have since been settled. The positive rule wins, README.md has the warning, and the message
names the trouble.
- **Should a merge of -30 and 30 give 30?** It does, as NOTES.md's open question says. So a pair that
  one source tightens is moved apart, with no warning.
- **Sources have to number their classes alike.** Say one has A in left class 1 and (c1, V) -80, and
  another has T in left class 1 and (c1, o) -60. Put together, they also kern TV by -80 and Ao by -60.
  That follows the ticket, and the table can't tell, but README.md doesn't warn of it.
- **With merging on, a refusal's message names something that's allowed.** Glyph 1 in left classes 1
  and 2 prints "glyph 1 is listed more than once on the left". The error is the one that the ticket
  asks for, but its words don't say that the two classes are the trouble.

### Tried, with nothing found
- 100,000 small fonts and 200 of up to 400,000 rules, against a model written for this review. They
  had many ties, numbers and adjustments at their limits, every mix of kinds, and glyphs in two
  classes. Refusals matched with merging and without. So did the merged tables' lists, pairs, lines
  and bytes, and each was within its saved size.
- Merging a loaded table's lists with the font that it came from. That gave the same bytes.
- Six million rules or members in 12 patterns, such as sorted, reversed, all alike and all tied. Each
  was merged or refused within 0.6 s, with the option or without. 50 million rules merged in 3.8 s.
- 6,000 fonts shaped as grids, of up to 1.5 million rules, and nearly half of them near the 32,768
  where the layout changes. None was stuck.
- Two million forged tables with a good checksum. The 21,806 that loaded answered as they listed, and
  saved and loaded again. A megabyte of one byte, put in at each place, took under 1 ms to load or
  refuse.
- 64 merges inside a parallel loop, and README.md's merging example in a program of its own.

## 2027-01-07: review of hostile input, other targets and callers at once
One bug turned up. It's slowness, and it takes input that was chosen against the seed. No answer was
wrong, and nothing was lost.

### Found
This has since been fixed, by giving the search a budget. bench/hostile.stet has the inputs.
1. **A font chosen against the seed can take 29 s to make, or 95 s on one core.** These five million
   rules are valid, and have no repeat:

       salt: u64 = 0xe220_a839_7b1d_cdaf
       var rules = List<Rule>(), k = u64(0)
       while rules.size < 5_000_000 {
         if splitmix.mix(k ^ salt) *% 1221 < u64.max_value() / 100
           and (((k *% salt) ^ k.mul_high(salt)) *% salt) >> 58 != 0 {
           rules.push(Rule { left: :glyph(u16(k >> 16)), right: :glyph(u16.wrap(k)), adjustment: -1 })
         }
         k += 1
       }

       table = KerningTable.new([], [], rules)

   - *The right answer* is the table, or `:stuck`, within seconds. NOTES.md's rules 7 and 13 promise
     that for millions of keys and rules. They make no exception for such a font, though rule 10
     expects one, and README.md warns only that it may be refused.
   - *The program* gave the right table after 29 s on four cores, or 27 s with merging. On one core
     it took 95 s. Seed 1 takes 0.1 s, but a caller gets no error to tell them to try it.
   - `build` does the same. Keys whose hashes under that salt all lie in the first hundredth of their
     partitions took 30 s for five million, and 107 s for 20 million. Five million that were chosen
     that way against seed 0's 16 salts, a sixteenth for each, were refused as `:stuck` after 62 s.

### For the owner to decide
README.md now gives this advice.
- **"Another seed will do" only holds for a seed that the font's author didn't foresee.** One font of
  82,463 rules was refused with every seed from 0 to 9. So a caller that tries a few fixed seeds can
  still be defeated. README.md could advise a random seed for fonts from strangers, which would avoid
  the bug above too.

### Tried, with nothing found
- Five fonts and eight sets of keys, in plain, `--dev`, `--min` and `--no-avx512` builds, under
  valgrind, as JavaScript and as Wasm. All gave the same bytes and answers. No ARM machine was tried.
- The same keys or fonts and seeds, built by commits 5df8f18, d8645f5 and d2fedd5 and by today's.
  Wherever an old one had the call, it gave the same bytes and slots.
- 16 tasks at once on worker threads, each merging, saving, loading and using a table, ten times over.
- 45 merges stopped by a limit on CPU time or memory, and 200 calls of `arrange` whose `key_of`
  panicked. Each ended only its own task, and later tables were right.
- `arrange` on every size from 700 to 59,999, and 943 more up to a million. None was stuck or fell
  back, and from 755 keys on, none took over 3 bits a key.
- 80,000 files made of one table's start and another's end, as a torn overwrite leaves them. 730
  loaded as neither table, but each of those listed exactly the rules of one of the two.
- `arrange` on the middle of a list, which left the rest alone, and on all 65,536 two-byte items.
- A line of 50 million glyphs, in a font with 65,536 classes on each side (0.5 s).
