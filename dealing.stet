// Sorts a list into parts in place, on all cores, and has each part finished while it's in the
// cache.
//
// Each batch of the list is first sorted by part on its own, so a part is then a piece of every
// batch. The parts are gathered into their places from the front, in waves. Before a wave
// overwrites a batch, the batch's remaining pieces are moved out. If the parts are well mixed, as
// they are by a hash, under a third of the list is ever outside.
//
// A generic function with a `proved require` has to be `internal`. If it were `pub`, each of the
// package's users would have to prove its callers again.

import parallel
import ./groups {
  are_bounds, bounds_fit, bounds_of, even_bounds, group, members, pieces_make_the_group,
}

// There are enough batches to keep many threads busy, but few enough that each holds a good run of
// a part's items.
const batch_count = 64

// More waves would save little more memory, and the threads wait for each other after each.
pub const wave_count = 8

// Its piece of part p begins `starts[p]` items after `start`.
type Batch { start: Size, end: Size, starts: List<Size> }
  claim are_bounds(@starts, @end - @start)

// Says where the parts' pieces are in a list whose batches have been sorted. Part p's place begins
// at `starts[p]`, and wave w begins with the part `waves[w]`.
pub type Deck<T: Plain> {
  pub readonly starts: List<Int>,
  pub readonly waves: List<Int>,
  pub readonly sorted: ProofOnly<List<T>>,  // the list before the first wave
  bounds: List<Int>,
  batches: List<Batch>,
}
  where waves.size == wave_count + 1
    and bounds.size == batch_count + 1
    and batches.size == batch_count
  claim are_bounds(@starts, @sorted.size) and are_bounds(@bounds, @sorted.size)
  claim are_bounds(@waves, @starts.size - 1)
  claim every b, batch in @batches {
    batch.start == @bounds[b] and batch.end == @bounds[b + 1] and batch.starts.size == @starts.size
  }

// Batch b's pieces for wave w are in moved[b][w], once that batch has been moved out.
pub type Moved<T: Plain> = List<List<List<T>>>

// Sorts each batch of the items by part. Then call `make_room` and `deal` for each wave in turn.
internal inline fn Deck.new(
  edit items: [T],
  part_count: Size,
  part_of: pure fn(T) -> Int,
) -> Deck<T> {
  proved require every item: T { 0 <= part_of(item) < part_count }
  claim identical(result.sorted, items) and result.starts.size == part_count + 1
  claim every p in 0..part_count {
    identical(result.part(p), (old items).filter(item => part_of(item) == p))
      and result.part(p).size == result.starts[p + 1] - result.starts[p]
  }

  bounds = even_bounds(items.size, batch_count)
  batches = sort_batches(edit items, bounds, part_count, part_of)

  prove every p in 0..part_count {
    identical(column(batches, items, p), members(old items, part_of, p))
  } by {
    pieces_make_the_group(
      old items,
      bounds,
      batches,
      batch => batch.span(items, p, p + 1),
      part_of,
      p,
    )
  }

  proof bounds_fit(old items, part_of, part_count)
  var starts: List<Int> = [0]
  for p in 0..part_count {
    invariant starts == bounds_of(old items, part_of, part_count)[..p + 1]

    starts.push(starts[p] + part_size<T>(batches, proof_only(items), p))
  }

  prove starts == bounds_of(old items, part_of, part_count)
  Deck {
    starts,
    waves: even_bounds(part_count, wave_count),
    sorted: proof_only(items),
    bounds,
    batches,
  }
}

// Frees what the last wave used, and moves out the batches that this one will overwrite.
internal fn Deck.make_room(self, wave: Int, items: [T], edit moved: Moved<T>) {
  require 0 <= wave < wave_count
  proved require @keeps_the_rest(wave, @wave_start(wave), items, moved)
  claim @keeps_the_rest(wave, @wave_start(wave + 1), items, moved)
  claim never panics

  if wave > 0 {
    for b in 0..moved.size { moved[b][wave - 1] = [] }
  }

  end = @wave_start(wave + 1)
  var count = moved.size
  while @bounds[count] < end { count += 1 }

  first = moved.size
  moved.append(parallel.filled_by(count - first, k => @copy_pieces(first + k, wave, items)))
}

// Calls `finish(start, dealt, edit place)` for each of the wave's parts, and returns the results in
// order. `dealt` has the part's items, and `finish` has to store them in `place`, which is `items`
// from `start`.
internal inline fn Deck.deal<T: Plain, R: Owned>(
  self,
  wave: Int,
  edit items: [T],
  moved: Moved<T>,
  finish: pure fn(Size, [T], edit [T]) -> R,
) -> List<R> {
  require 0 <= wave < wave_count

  (first, last) = (@waves[wave], @waves[wave + 1])
  items.edit_split(@starts[last], (edit front, edit back) => {
    parallel.map_parts(edit front, @starts[first..last + 1], (k, edit place) => {
      finish(@starts[first + k], @gather(wave, first + k, back, moved), edit place)
    })
  })
}

internal fn Deck.wave_start(self, wave: Int) -> Size {
  require 0 <= wave <= wave_count

  @starts[@waves[wave]]
}

// Returns a part's items. `back` is the list from the end of the wave on.
fn Deck.gather(self, wave: Int, part: Int, back: [T], moved: Moved<T>) -> List<T> {
  require 0 <= wave < wave_count, 0 <= part < @starts.size - 1
  proved require @waves[wave] <= part < @waves[wave + 1]
  proved require @has_moved(wave, moved) and @has_cleared(@wave_start(wave + 1), moved)
  proved require identical(back, @sorted[@wave_start(wave + 1)..])
  claim identical(result, @part(part))
  claim never panics

  (first, end) = (@waves[wave], @wave_start(wave + 1))
  var dealt = List<T>()
  dealt.reserve_exact(@starts[part + 1] - @starts[part])
  for b, batch in @batches {
    invariant identical(dealt, column(@batches[..b], @sorted, part))

    source = if b < moved.size {
      moved[b][wave][..]
    } else {
      batch.pieces(back, end, first, @waves[wave + 1])
    }

    prove identical(source, batch.span(@sorted, first, @waves[wave + 1]))
    skipped = batch.starts[first]
    piece = source[batch.starts[part] - skipped..batch.starts[part + 1] - skipped]
    prove identical(piece, batch.span(@sorted, part, part + 1))
    dealt.extend(piece)
  }

  dealt
}

inline fn sort_batches<T: Plain>(
  edit items: [T],
  bounds: [Int],
  part_count: Size,
  part_of: pure fn(T) -> Int,
) -> List<Batch> {
  proved require are_bounds(bounds, items.size)
  proved require every item: T { 0 <= part_of(item) < part_count }
  claim result.size == bounds.size - 1
  claim every b in 0..bounds.size - 1 {
    result[b].start == bounds[b]
      and result[b].end == bounds[b + 1]
      and result[b].starts.size == part_count + 1
  }

  claim every b in 0..bounds.size - 1 {
    every p in 0..part_count {
      identical(
        result[b].span(items, p, p + 1),
        (old items)[bounds[b]..bounds[b + 1]].filter(item => part_of(item) == p),
      )
    }
  }

  batches = parallel.map_parts(edit items, bounds, (b, edit batch) => {
    Batch {
      start: bounds[b],
      end: bounds[b + 1],
      starts: sort_batch(edit batch, part_count, part_of),
    }
  })

  prove every b in 0..bounds.size - 1 {
    batches[b].start == bounds[b]
      and batches[b].end == bounds[b + 1]
      and batches[b].starts.size == part_count + 1
      and every p in 0..part_count {
        identical(
          items[bounds[b]..bounds[b + 1]][batches[b].starts[p]..batches[b].starts[p + 1]],
          (old items)[bounds[b]..bounds[b + 1]].filter(item => part_of(item) == p),
        )
      }
  }

  batches
}

// Returns where each part starts.
simd fn sort_batch<T: Plain>(
  edit batch: [T],
  part_count: Size,
  part_of: pure fn(T) -> Int,
) -> List<Size> {
  proved require every item in batch { 0 <= part_of(item) < part_count }
  claim result.size == part_count + 1 and are_bounds(result, batch.size)
  claim every p in 0..part_count {
    identical(batch[result[p]..result[p + 1]], (old batch).filter(item => part_of(item) == p))
  }

  sorted = group(batch, part_count, part_of)
  batch.copy_from(sorted.items)

  sorted.starts
}

fn part_size<T: Plain>(batches: [Batch], sorted: ProofOnly<List<T>>, part: Size) -> Int {
  proved require batches.size == batch_count
  proved require every batch in batches {
    part + 1 < batch.starts.size and batch.end <= sorted.size
  }

  claim result == column(batches, sorted, part).size
  claim never panics

  var size = 0
  for b, batch in batches {
    // Each batch adds at most a Size, so the sum can't overflow.
    invariant size == column(batches[..b], sorted, part).size and size <= b * Size.largest()

    size += batch.starts[part + 1] - batch.starts[part]
  }

  size
}

// Returns batch b's pieces for each wave from `wave` on.
fn Deck.copy_pieces(self, b: Int, wave: Size, items: [T]) -> List<List<T>> {
  require 0 <= b < batch_count
  proved require items.size == @sorted.size
  proved require identical(items[@bounds[b]..], @sorted[@bounds[b]..])
  claim @are_pieces(b, wave, result)
  claim never panics

  List.filled_by(wave_count, later => {
    if later < wave {
      []
    } else {
      @batches[b].pieces(items, 0, @waves[later], @waves[later + 1]).list()
    }
  })
}

// Returns the batch's pieces of the parts first..last. `items` is the list from `offset` on.
fn Batch.pieces<T: Plain>(self, items: [T], offset: Size, first: Int, last: Int) -> [T] {
  from items

  items[@start - offset + @starts[first]..@start - offset + @starts[last]]
}

// The items of part p.
pub spec fn Deck.part(self, p: Int) -> [T] {
  opaque

  column(@batches, @sorted, p)
}

// The list before `end` can be overwritten, and the waves from `wave` on will still find their
// items.
pub spec fn Deck.keeps_the_rest(
  self,
  wave: Int,
  end: Int,
  items: [T],
  moved: [List<List<T>>],
) -> Bool {
  @has_moved(wave, moved)
    and @has_cleared(end, moved)
    and items.size == @sorted.size
    and 0 <= end <= items.size
    and identical(items[end..], @sorted[end..])
}

spec fn Deck.has_cleared(self, end: Int, moved: [List<List<T>>]) -> Bool {
  moved.size <= batch_count and end <= @bounds[moved.size]
}

spec fn Deck.has_moved(self, wave: Int, moved: [List<List<T>>]) -> Bool {
  moved.size <= batch_count and every b in 0..moved.size { @are_pieces(b, wave, moved[b]) }
}

spec fn Deck.are_pieces(self, b: Int, wave: Int, pieces: [List<T>]) -> Bool {
  0 <= b < batch_count
    and 0 <= wave
    and pieces.size == wave_count
    and every later in wave..wave_count {
      identical(pieces[later], @batches[b].span(@sorted, @waves[later], @waves[later + 1]))
    }
}

spec fn column<T: Exact>(batches: [Batch], sorted: [T], p: Int) -> [T] {
  batches.flat_map(batch => batch.span(sorted, p, p + 1))
}

// The batch's pieces of the parts first..last.
spec fn Batch.span<T: Exact>(self, sorted: [T], first: Int, last: Int) -> [T] {
  if not (0 <= first <= last < @starts.size and @end <= sorted.size) { return [] }
  sorted[@start + @starts[first]..@start + @starts[last]]
}
