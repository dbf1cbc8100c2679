# perfecthash
Builds a minimal perfect hash for a fixed set of 64-bit keys: a function that gives each of n keys its own slot in 0..n. It builds on all cores, takes about 2.5 bits a key, and answers in constant time.

Add it to a program with `stet add PATH/TO/THIS/FOLDER fonts/perfecthash`.

    import fonts/perfecthash

    fn main() {
      keys: List<u64> = [0x0041_0056, 0x0054_006f, 0x0057_0061]  // AV, To and Wa
      function = perfecthash.build(keys)

      // An unknown key lands on some slot too, so keep each key in its slot to check against.
      var kept = List.filled(function.size, u64(0))
      for key in keys { kept[function.slot(key)] = key }

      loaded = perfecthash.load(function.save())
      for key in [u64(0x0054_006f), 0x0078_0078] {
        is_known = loaded.size > 0 and kept[loaded.slot(key)] == key
        Console.print("{key.hex(8)} is {if is_known { "kerned" } else { "not kerned" }}")
      }
    }

| Call | What it does |
|-|-|
| `build(keys, seed = 0)` | Returns the function. It fails with `:duplicate(key)`, naming the smallest repeated key, or with `:stuck` if the keys were chosen against the seed, in which case another seed will do. |
| `function.size` | The number of keys, and of slots. It may be 0. |
| `function.slot(key)` | Returns the key's slot. A function with no keys has no slots, so asking it panics. |
| `function.slots(keys)` | The same for many keys. On a large function it's about twice as fast, or better. |
| `function.save()` | Returns bytes that are the same on every machine. |
| `load(saved)` | Reads them back. It fails with `:damaged` or `:not_a_function`. |

## The demo
demo/kerning.stet is a kerning table to start from. demo/main.stet fills it with five million made-up pairs, checks every answer, and sets a word.

    stet build demo/main.stet -o tmp/demo && tmp/demo

## How it works
The keys are hashed into partitions of about 4,096, which threads solve independently. A partition has a bucket for every 6.5 keys, and each bucket, largest first, gets the smallest 16-bit pilot that sends its keys to free slots. A pilot's low byte just moves the keys along, so the search tests 256 pilots at once against a bitmap. A stuck partition is tried again with other multipliers, and if it stays stuck, all the keys are hashed afresh.

    stet build bench/main.stet -o tmp/bench && tmp/bench 10000000

| Keys | Build on 4 cores | `slot` | `slots`, per key | Saved size |
|-|-|-|-|-|
| 5 million | 0.06 s | 10 to 25 ns | 7 to 12 ns | 2.49 bits a key |
| 10 million | 0.13 s (0.43 s on one) | 20 to 40 ns | 12 ns | 2.49 bits a key |
| 200 million | 3 s | 90 ns | 26 ns | 2.49 bits a key |

Those are from a shared 2.7 GHz Xeon. Building needs about 9 bytes a key, beside the keys. A saved function also has some 40 bytes of overhead, so a small one takes more bits a key.

## What's proved
- A function has as many slots as it was given keys. Any key, known or not, lands on one of them, and `slot` can't panic if there is one. That rests on the function's tables fitting together, which is checked whenever one is built or loaded.
- `slots` gives the same answers as `slot`.
- Whatever is saved can be loaded, and gives every key the slot that it had. No bytes can make `load` panic.
- A key that's reported as a duplicate is the smallest that was given more than once, and keys with a duplicate are never reported as `:stuck`.
- The demo's table only answers with an adjustment that it was given for that very pair.

## What's only tested
- **Every key gets a different slot, and none is left empty.** This is tested on generated sets, every size up to 300, patterned and hostile keys, and five million keys. The search is also compared with a plain one that tries a pilot at a time.
- A set with a duplicate never builds, and an ordinary set without one always does.
- The function doesn't depend on the keys' order or the number of threads (test/threads.sh).
- Damaged bytes are refused. The checksum catches accidents, but someone could forge a function whose keys collide.
- The demo's table finds every pair that it was given.
- The size, and that five million keys build in seconds.
