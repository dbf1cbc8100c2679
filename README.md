# perfecthash
This package gives a typesetter a kerning table, which holds millions of a font's rules and finds the adjustment for a pair of glyphs in constant time. The table is built on a minimal perfect hash, which gives each of n keys its own slot in 0..n. You can also [use that function by itself](#the-function-by-itself).

Add the package to your program with `stet add PATH/TO/THIS/FOLDER fonts/perfecthash`. This program then makes a table, saves it, loads it and kerns some text. Put it in src/main.stet, and run `stet run src/main.stet`.

```stet
import fonts/perfecthash/kerning { KerningTable, Member, Rule }

fn main() {
  left = [Member { glyph: 65, class: 1 }, Member { glyph: 193, class: 1 }]  // A and Á
  right = [Member { glyph: 86, class: 1 }, Member { glyph: 89, class: 1 }]  // V and Y
  rules = [
    Rule { left: :class(1), right: :class(1), adjustment: -80 },
    Rule { left: :glyph(193), right: :glyph(89), adjustment: -30 },  // ÁY is an exception.
  ]

  saved = KerningTable.new(left, right, rules).save()
  table = kerning.load(saved)

  if table.adjustment(65, 89) is some(units) { Console.print("AY: {units}") }
  if table.adjustment(86, 65) is none { Console.print("VA isn't kerned") }
  Console.print("AVÁY: {table.adjustments([65, 86, 193, 89])}")
}
```
It prints this:
```text
AY: -80
VA isn't kerned
AVÁY: [-80, 0, -30]
```

## The kerning table
Glyphs and classes are numbered 0 to 65,535, and an adjustment is an i16. A glyph has at most one class on each side, and each side's classes are its own. A pair gets the adjustment of the first rule that exists, even if that's 0. The order is glyph and glyph, glyph and class, class and glyph, and then class and class.

| Call | What it does |
|-|-|
| `KerningTable.new(left_members, right_members, rules, seed = 0, merge_repeats = false)` | Makes the table, on all cores. Any of the lists may be empty. |
| `table.adjustment(left, right)` | Returns the pair's adjustment, or none if it isn't kerned. |
| `table.adjustments(line)` | Returns the adjustment between each glyph and the next, with 0 for a pair that isn't kerned. |
| `table.members(side)` | Lists the members of `:left` or `:right`, by glyph. |
| `table.rules()` | Lists the rules by kind, left number and right number. |
| `table.save()` | Returns at most 8 bytes for each rule or member, plus 1 KB. |
| `kerning.load(saved)` | Reads them back, or fails with `:damaged` or `:not_a_table`. |

`KerningTable.new` fails with the first of these that applies, which prints as a message:
1. `:duplicate_member(side, glyph)` means that a glyph is listed twice on one side. It names the left side before the right, and then the smallest glyph.
2. `:duplicate_rule(left, right)` means that two rules have the same ends. It names the ends that `rules()` would list first.
3. `:stuck` means that the font was [chosen against the seed](#input-from-strangers).

### Merging repeats
If a font's lists come from sources that overlap, pass `merge_repeats: true`.

```stet
import fonts/perfecthash/kerning { KerningTable, Rule }

fn main() {
  rules = [
    Rule { left: :glyph(65), right: :glyph(86), adjustment: -80 },
    Rule { left: :glyph(65), right: :glyph(86), adjustment: -50 },
  ]

  table = KerningTable.new([], [], rules, merge_repeats: true)
  Console.print("{table.adjustments([65, 86])}")
}
```
```text
[-50]
```

Rules with the same ends become one, with the gentlest adjustment, which is the nearest to 0. Of -30 and 30, the positive one wins, and a 0 that wins is still a rule. Rules of different kinds are all kept. A glyph that's listed twice in one class counts once, but a glyph in two classes on one side is still refused.

**A class number means one class across all the sources, so renumber first where they differ.** Say one source has A in left class 1 and kerns that class with V, and another has T in left class 1 and kerns that class with o. Put together, they also kern TV and Ao, which neither source did. The table can't tell, and gives no error.

## The function by itself
The function takes 64-bit keys, and doesn't store them. **An unknown key lands on some slot too,** so keep each key in its slot and check it.

```stet
import fonts/perfecthash

data Word { key: u64, width: Int }

fn main() {
  var words: List<Word> = [Word { key: 17, width: 420 }, Word { key: 90, width: 365 }]
  function = perfecthash.arrange(edit words, word => word.key)

  for key in [u64(90), 5] {
    word = words[function.slot(key)]
    Console.print(if word.key == key { "{key} is {word.width} wide" } else { "{key} is unknown" })
  }
}
```
```text
90 is 365 wide
5 is unknown
```

| Call | What it does |
|-|-|
| `build(keys, seed = 0)` | Returns the function. It fails with `:duplicate(key)`, naming the smallest repeated key, or with `:stuck`. |
| `arrange(edit items, key_of, seed = 0)` | Returns a function, and moves each item to its key's slot. It fails as `build` does, and may then have reordered the items. They can't have a Text or a List inside. |
| `function.size` | Is the number of keys, and of slots. It may be 0. |
| `function.slot(key)` | Returns the key's slot. It panics if the function has no keys. |
| `function.slots(keys)` | Does that faster for many keys. An empty list gets an empty answer, even from a function with no keys. |
| `function.save()` | Returns bytes that are the same on every machine. |
| `load(saved)` | Reads them back, or fails with `:damaged` or `:not_a_function`. |

To fill a table, use `arrange`, which on a large set is several times as fast as placing the items yourself. From 32,768 items on, its function is quicker to look up and 8% larger than `build`'s, and **its slots are different.**

**A saved function's checksum only catches accidents.** Someone could forge a function whose keys collide, or whose `size` is huge, so compare `size` with your table's.

## Input from strangers
Anyone who knows your seed can choose keys or rules that are refused as `:stuck`, though they can only hold you up for a few seconds.

**To be sure of making them, it takes a seed that their author couldn't foresee.** Trying a few fixed seeds isn't enough: one font of 87,000 rules is refused with every seed from 0 to 9. So draw a random seed once you have the input. `build` and `arrange` take one in the same way.

```stet
import fonts/perfecthash/kerning { KerningTable, Rule }

fn main() {
  rules = [Rule { left: :glyph(65), right: :glyph(86), adjustment: -80 }]
  seed = Random.bytes(8).load_le64(0)
  table = KerningTable.new([], [], rules, seed)
  Console.print("{table.adjustments([65, 86])}")
}
```
```text
[-80]
```

The saved bytes then differ from run to run, and so do a function's slots, unless you keep the seed and pass it again. A table's answers are the same with any seed, and loading needs no seed.

## What's proved
These are proved of `build`, `arrange` and their functions:
- **Every key gets a different slot, and none is left empty.**
- `arrange` puts each item in its key's slot. It only reorders the items, even if it fails.
- Keys with a duplicate always fail with `:duplicate`, which names the smallest. No other keys fail that way.
- If some keys and a seed give a function, they give the same one in any order. Neither call can read a clock or count the cores, so those can't change a function or a refusal.
- The limit on work never changes a function. Whatever is built is what a plain search with no limit finds.
- Both calls end, and neither can panic.
- Any key lands on one of the slots, even in a forged function. `slot` and `slots` agree, and only panic if the function has no keys.
- Whatever is saved can be loaded, and gives the same slots. No bytes can make `load` panic.

These are proved of a kerning table:
- **Every pair gets the adjustment of its first matching rule, or none if none matches.** `adjustments` gives the same for a line, with 0 for none.
- It lists exactly the members and rules that it was given, or that merging kept, once each and in order.
- Without merging, a font with a repeat is always refused as such, in the order above, and no other font is.
- The same font and seed give the same table or refusal, in any order and on any number of cores, with merging or without.
- Whatever is saved loads as the same table. Even a forged table's answers follow from what it lists.
- Making, loading, looking up and listing can't panic.
- **With merging, every pair that one of your rules matches is kerned, and no other pair is.** It gets the gentlest adjustment of the first kind that matches.
- Merging refuses a glyph in two classes on one side, and no other repeat. It gives the same table or refusal as the font would with its repeats weeded out.

The proofs have limits:
- They don't rule out `:stuck`, running out of memory or a panic in `save`, and they say nothing about time.
- `arrange` is proved only for the items and key functions that this package passes to it. A `key_of` of yours that panics will make it panic.
- They take Stet's own library as given, including that a parallel loop does what an ordinary one would.
- Your program's checks don't use the proofs that building can't panic. So `stet add` counts some unproved guards, and code under `must not panic` can load and look up, but can't make a function or a table.

## What's only tested
`stet test --scripts` runs the tests, which cover these:
- An ordinary set or font without a repeat always builds, in the sizes given here, and five million keys or rules take seconds.
- Five million keys or rules that were chosen against the seed are made or refused within ten seconds on one core.
- Real threads give the same bytes, whether there's one or eight.
- Slots and saved bytes are those of the first versions, and what those saved still loads.
- Saving doesn't panic, and damaged bytes are refused. A function isn't accepted as a table, nor the reverse.
- Another program can add the package, and the programs on this page print what's shown.

A lookup's time is only measured, and so are the time and memory of loading forged tables.

## Speed
These times are from a shared Xeon with four cores, and vary by up to twice from run to run. To repeat one, build its file, as in `stet build bench/main.stet -o tmp/bench`, and run that with the argument shown.

| For five million | Making it | One lookup | Each of many | Benchmark |
|-|-|-|-|-|
| Rules between glyphs | 85 ms | 22 ns | 14 ns | bench/typesetter.stet |
| The same, with 300 classes a side | 95 ms | 85 ns | 36 ns | bench/classes.stet, 5000000 |
| Keys, by `build` | 40 ms | 11 ns | 8 ns | bench/main.stet, 5000000 |
| Keys, by `arrange` | 40 ms | 5 ns | 5 ns | bench/main.stet, 5000000 |

Lookups slow down as a function outgrows the cache, to 30 to 50 ns at 200 million keys. Making a table of five million rules with merging takes up to 0.35 s. The slowest hostile font that's known takes one core 4.7 s, or 6.4 s without AVX-512.

A function takes 2.5 to 3 bits a key, plus some 40 bytes, so a small one takes more bits a key. `build` needs about 9 bytes a key while it works. On a large set, `arrange` needs about half the items' size, unless it falls back on `build`.

## How it works
The keys are hashed into parts of a few thousand, which threads solve independently. Each bucket of a part, largest first, gets a 16-bit pilot that sends its keys to free slots. `build` makes the layout in compact.stet, and hashes the keys afresh if a part is stuck. For a large set, `arrange` makes the one in quick.stet, and falls back on `build` if a part is stuck. Both count their work against a budget (budget.stet), and give up if it runs out.

A kerning table has a function for each kind of rule, and never expands a class into pairs. demo/main.stet fills one with five million made-up pairs. NOTES.md lists the rules that any change has to keep.
