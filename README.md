# perfecthash
Builds a minimal perfect hash for a fixed set of 64-bit keys: a function that gives each of n keys its own slot in 0..n. It builds on all cores, takes 2.5 to 3 bits a key, and answers in constant time. The package also offers a kerning table that's built on it.

Add it to a program with `stet add PATH/TO/THIS/FOLDER fonts/perfecthash`.

    import fonts/perfecthash

    data Kern { pair: u64, adjustment: i16 }

    fn main() {
      var kerns: List<Kern> = [
        Kern { pair: 0x0041_0056, adjustment: -80 },  // AV
        Kern { pair: 0x0054_006f, adjustment: -60 },  // To
      ]

      // This moves each kern to its pair's slot.
      function = perfecthash.arrange(edit kerns, kern => kern.pair)

      loaded = perfecthash.load(function.save())
      for pair in [u64(0x0054_006f), 0x0078_0078] {
        // An unknown key lands on some slot too, so check the one that's there.
        is_known = loaded.size > 0 and kerns[loaded.slot(pair)].pair == pair
        Console.print("{pair.hex(8)} is {if is_known { "kerned" } else { "not kerned" }}")
      }
    }

| Call | What it does |
|-|-|
| `build(keys, seed = 0)` | Returns the function. It fails with `:duplicate(key)`, naming the smallest repeated key, or with `:stuck` if the keys were chosen against the seed (see [Input from strangers](#input-from-strangers)). |
| `arrange(edit items, key_of, seed = 0)` | Returns a function for the items' keys, and moves each item to its key's slot. It fails as `build` does, and may then have reordered the items. They have to be plain values, with no Text or List inside. |
| `function.size` | The number of keys, and of slots. It may be 0. |
| `function.slot(key)` | Returns the key's slot. A function with no keys has no slots, so asking it panics. |
| `function.slots(keys)` | The same for many keys. An empty list gets an empty answer, even from a function with no keys. It's faster once the function has outgrown the cache, and shares a long list among the cores. |
| `function.save()` | Returns bytes that are the same on every machine. |
| `load(saved)` | Reads them back. It fails with `:damaged` or `:not_a_function`. |

**To fill a table, use `arrange`.** On a large set it's several times as fast as placing the items yourself, and its function is quicker to look up. That function's slots differ from `build`'s, and it's 8% larger.

## The kerning table
It holds a font's rules on glyphs and classes, and never expands a class into pairs.

    import fonts/perfecthash/kerning { KerningTable, Member, Rule }

    fn main() {
      left = [Member { glyph: 65, class: 1 }, Member { glyph: 193, class: 1 }]  // A and Á
      right = [Member { glyph: 86, class: 1 }, Member { glyph: 89, class: 1 }]  // V and Y
      rules = [
        Rule { left: :class(1), right: :class(1), adjustment: -80 },
        Rule { left: :glyph(193), right: :glyph(89), adjustment: 0 },  // an exception
      ]

      table = kerning.load(KerningTable.new(left, right, rules).save())
      if table.adjustment(65, 89) is some(units) { Console.print("{units}") }  // -80
      Console.print("{table.adjustments([65, 86, 193, 89])}")  // [-80, 0, 0]
    }

Glyphs and classes are numbered 0 to 65,535, and an adjustment is an i16. A glyph has at most one class on each side, and each side's classes are its own. A pair gets the adjustment of the first rule that exists, even if that's 0, in this order of kinds:
1. left glyph, right glyph
2. left glyph, right glyph's class
3. left glyph's class, right glyph
4. left glyph's class, right glyph's class

| Call | What it does |
|-|-|
| `KerningTable.new(left_members, right_members, rules, seed = 0, merge_repeats = false)` | Returns the table. Any of the lists may be empty. |
| `table.adjustment(left, right)` | Returns the pair's adjustment in constant time, or none if it isn't kerned. |
| `table.adjustments(line)` | Returns the adjustment between each glyph and the next, with 0 for a pair that isn't kerned. |
| `table.members(side)` | Lists the members of `:left` or `:right`, by glyph. |
| `table.rules()` | Lists the rules by kind, left number and right number. |
| `table.save()` | Returns the whole table, in at most 8 bytes for each rule or member, plus 1 KB. |
| `kerning.load(saved)` | Reads it back. It fails with `:damaged` or `:not_a_table`. Forged bytes are refused, or give a table whose answers follow from its lists. |

`KerningTable.new` fails with the first of these that applies, which prints as a message:
1. `:duplicate_member(side, glyph)`, if a glyph is listed twice on one side. It names the left side before the right, and then the smallest glyph.
2. `:duplicate_rule(left, right)`, if two rules have the same ends. It names the ends that `rules()` would list first.
3. `:stuck`, if the font was chosen against the seed (see [Input from strangers](#input-from-strangers)).

demo/main.stet fills a table with five million made-up pairs, checks every answer, and sets a word.

    stet build demo/main.stet -o tmp/demo && tmp/demo

### Merging repeats
If a font's lists come from sources that overlap, pass `merge_repeats: true`, with any seed.

    rules = [
      Rule { left: :glyph(65), right: :glyph(86), adjustment: -80 },
      Rule { left: :glyph(65), right: :glyph(86), adjustment: -50 },
    ]

    table = KerningTable.new([], [], rules, merge_repeats: true)
    Console.print("{table.adjustments([65, 86])}")  // [-50]

- Rules with the same ends become one, with the gentlest of their adjustments, which is the nearest to 0. Of two that are equally near, such as -30 and 30, it's the positive one. A rule of 0 that wins is still a rule.
- Rules of different kinds that match one pair are all kept, and the order of kinds decides between them.
- A glyph that's listed more than once in the same class, on one side, counts once.
- A glyph that's in two different classes on one side is still refused with `:duplicate_member`, which names the left side before the right, and then the smallest such glyph.

**A class number means one class across all the sources, so renumber first where they differ.** Say one source has A in left class 1 and kerns that class with V by -80, and another has T in left class 1 and kerns that class with o by -60. Put together, they also kern TV and Ao, which neither source did. The table can't tell, and gives no error.

The result is an ordinary table, which lists what it kept. It saves to the same bytes as the font would with its repeats weeded out by hand, so the option makes no difference to a font without repeats.

## Input from strangers
Anyone who knows your seed can choose keys or rules that are refused with it. They can't hold you up for long, since five million are made or refused within a few seconds on one core, however they were chosen.

**To be sure of making them, it takes a seed that their author couldn't foresee.** Trying a few fixed seeds isn't enough: one font of 87,000 rules is refused with every seed from 0 to 9. So for a font or keys from a stranger, draw a random seed once you have them.

    seed = Random.bytes(8).load_le64(0)
    table = KerningTable.new(left, right, rules, seed)
    function = perfecthash.build(keys, seed)

The saved bytes then differ from run to run, and so do a function's slots, unless you keep the seed and pass it again. A table's answers are the same with any seed, and loading needs no seed.

## How it works
The keys are hashed into partitions of a few thousand, which threads solve independently. Each bucket of a partition, largest first, gets a 16-bit pilot that sends its keys to free slots. Part of a pilot just moves the keys along, so the search tests hundreds of pilots at once against a bitmap. A stuck partition is tried again with other pilots, and if it stays stuck, all the keys are hashed afresh. Each fast search is proved to give the same pilots as a plain one (compact/model.stet and quick/model.stet).

The search has a budget, which grows with the number of keys (budget.stet). It counts work and not time, so every machine gives the same answer. Each partition is first searched with a small allowance, and the few that need more are finished one at a time. If the budget runs out, the call fails with `:stuck`, unless there's a repeat to report.

A function has one of two layouts.
- **Compact** (compact.stet) is what `build` makes. It has 6.5 keys to a bucket, and suits a set of any size.
- **Quick** (quick.stet) is what `arrange` makes of 32,768 items or more. It has 6 keys to a bucket, and a lookup takes a third as many instructions. The items are sorted into partitions (its *blocks*) in place, and put in their slots while each is still in the cache. If a block is stuck, `arrange` falls back on `build`, with a new budget.

A kerning table has a function for each kind of rule, and keeps each rule in its slot. A glyph's class is in a list that its number indexes, which takes up to 256 KB a side. Loading builds no function: it checks that each rule is in its slot. Merging first sorts a copy of each list, on one core, and drops the repeats.

## Speed
These times are from a shared Xeon with four cores, and vary by up to twice from run to run.

    stet build bench/typesetter.stet -o tmp/typesetter && tmp/typesetter

That takes 20 fonts of five million pairs each, and looks up ten million pairs of a text in each.

| For each font | The kerning table | A table made by hand, by `build` |
|-|-|-|
| Build it | 85 ms | 140 ms |
| Save and load | 80 ms, for all of it | 2 ms, for just the function |
| Look up and check a pair | 22 ns | 35 ns |
| The same, a line at a time | 14 ns | 21 ns |
| Peak memory, with 20 MB of text | 235 MB, with the rules, the bytes and the loaded table | 215 MB |

    stet build bench/classes.stet -o tmp/classes && tmp/classes 5000000

That puts all 65,536 glyphs in 300 classes on each side, with a rule for each pair of classes.

| Rules between glyphs | Make | Load | Saved size | A pair | A pair in a line |
|-|-|-|-|-|-|
| None | 3 ms | 2 ms | 1.2 MB | 21 ns | 18 ns |
| 5 million | 95 ms | 45 ms | 33 MB | 85 ns | 36 ns |

    stet build bench/merging.stet -o tmp/merging && tmp/merging

That merges five million rules and makes their table, which takes 0.15 to 0.35 s.

    stet build bench/hostile.stet -o tmp/hostile && STET_CORES=1 tmp/hostile drawn 30

That chooses five million keys or rules against the seed, in 30 ways. One core makes or refuses each in about 3 s at most. The slowest font found attacks all four kinds of rule and is merged too, and takes 4.7 s, or 6.4 s without AVX-512.

    stet build bench/main.stet -o tmp/bench && tmp/bench 10000000

That times the function alone.

| Keys | Made by | In | `slot` | `slots`, per key | Saved size |
|-|-|-|-|-|-|
| 5 million | `build` | 0.04 s | 11 ns | 8 ns | 2.49 bits a key |
| | `arrange` | 0.04 s | 5 ns | 5 ns | 2.69 |
| 10 million | `build` | 0.12 s (0.49 s on one core) | 38 ns | 12 ns | 2.49 |
| | `arrange` | 0.11 s (0.33 s) | 15 ns | 8 ns | 2.69 |
| 200 million | `build` | 2.6 s | 47 ns | 21 ns | 2.49 |
| | `arrange` | 3.5 s | 30 ns | 19 ns | 2.69 |

`build` needs about 9 bytes a key, beside the keys. On a large set, `arrange` needs about half the items' size, unless it falls back. A saved function also has some 40 bytes of overhead, so a small one takes more bits a key.

## What's proved
**Of `build` and `arrange`:**
- **Every key gets a different slot, and none is left empty.**
- `arrange` puts each item in its key's slot. It only reorders the items, even if it fails.
- Keys with a duplicate always fail with `:duplicate`, which names the smallest repeated key. No other keys fail that way.
- If some keys and a seed give a function, they give the same one in any other order. For `arrange`, nothing else in the items matters.
- The budget never changes a function. Whatever is built is what the plain searches find, and they have no budget.
- Neither call can read a clock or ask how many cores there are, so the function or the refusal is the same at any speed and on any number of them.
- Both calls end, and neither can panic.

**Of a function:**
- Any key, known or not, lands on one of its slots, even if the function was loaded from forged bytes.
- `slot` and `slots` give the same answers. They only panic if you look a key up in a function that has no keys.
- Whatever is saved can be loaded, and gives every key the slot that it had. No bytes can make `load` panic.

**Of a kerning table:**
- **Every pair gets the adjustment of its first matching rule, or none if none matches.**
- `adjustments` gives each pair of a line what `adjustment` does, with 0 for none.
- It lists exactly the members and rules that it was given, or that merging kept, once each and in order.
- Without merging, a font with a repeated member or rule is always refused as such, and no other font is. The repeat that's named goes by the order of refusals above, and not by its place in your list.
- The same members, rules and seed give the same table, or the same refusal, in any order and on any number of cores. That holds if you merge, too.
- Whatever is saved can be loaded, and is the same table.
- Its answers follow from what it lists, even if it was loaded from forged bytes.
- Making it, looking pairs up and listing can't panic, and no bytes can make `load` panic.

**Of merging:**
- **Every pair that one of your rules matches is kerned, and no other pair is.** It gets the gentlest adjustment of the first kind that matches.
- The table keeps every member. Of the rules with the same ends, it keeps only the gentlest.
- A glyph in two classes on one side is always refused, and no other repeat is. The left side is named before the right, and then the smallest such glyph.
- A font gives the same table, or the same refusal, as it does with its repeats weeded out. So merging changes nothing for a font without repeats.

**Where the proofs stop:**
- `arrange` is generic, and Stet proves it only for the items and key functions that the kerning table, the benchmark and proved.stet pass. A `key_of` of yours that panics will make it panic.
- They don't promise that keys or rules with no duplicate will build, since they don't rule out `:stuck`. Nor do they rule out running out of memory, or a panic in `save`.
- They take Stet's own library as given, including that a parallel loop does what a plain one would.
- Your program's checks don't use the proofs that `build` and `arrange` can't panic. So `stet add` counts some unproved guards, and code under `must not panic` can't call those two, or make a kerning table. It can load a function or a table, and look things up.

## What's only tested
- An ordinary set or font without a duplicate always builds. This is tested on generated sets, every size up to 300, patterned keys, and five million keys.
- Five million keys or rules that were chosen against the seed are made or refused within ten seconds on one core (test/hostile_known.sh, test/hostile_slow.sh and test/hostile_drawn.sh). The proofs say nothing about time.
- Saving a function or a table doesn't panic.
- Real threads keep Stet's promise: one, two, three and eight give the same bytes (test/threads.sh), and so do one and eight for a table (test/classes.sh), merged or not (test/merging.sh).
- Another program can add the package, and use `arrange` on its own types (test/user.sh), or load a table under `must not panic` (test/document.sh).
- `build` and `arrange` give the same slots and saved bytes as their first versions did, and a table that its first version saved still loads.
- Damaged bytes are refused. The checksum catches accidents, but someone could forge a function whose keys collide, or whose `size` is huge. So compare `size` with your table's.
- A saved function isn't accepted as a table, nor the reverse.
- The sizes, and that five million keys or rules build in seconds, with merging too. A lookup's time is only measured, and so are the time and memory of loading forged tables.
