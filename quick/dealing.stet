// Sorts a list into parts in place, on all cores, and has each part finished while it's in the
// cache.
//
// Each batch of the list is first sorted by part on its own, so a part is then a piece of every
// batch. The parts are gathered into their places from the front, in waves. Before a wave
// overwrites a batch, the batch's remaining pieces are moved out. If the parts are well mixed, as
// they are by a hash, under a third of the list is ever outside.

import parallel
import ../groups { even_bounds, group }

// There are enough batches to keep many threads busy, but few enough that each holds a good run of
// a part's items.
const batch_count = 64

// More waves would save little more memory, and the threads wait for each other after each.
const wave_count = 8

// Its piece of part p begins `starts[p]` items after `start`.
type Batch { start: Size, starts: List<Size> }

// Calls `finish(start, dealt, edit place)` for each part, and returns the results in order. `dealt`
// has the part's items, and `finish` has to store them in `place`, which is `items` from `start`.
pub inline fn deal<T: Plain, R: Owned>(
  edit items: [T],
  part_count: Size,
  part_of: pure fn(T) -> Int,
  finish: pure fn(Size, [T], edit [T]) -> R,
) -> List<R> {
  proved require every item: T { 0 <= part_of(item) < part_count }

  bounds = even_bounds(items.size, batch_count)
  batches = parallel.map_parts(edit items, bounds, (b, edit batch) => {
    Batch { start: bounds[b], starts: sort_batch(edit batch, part_count, part_of) }
  })

  starts = List.filled_by(part_count + 1, part => batches.sum(batch => batch.starts[part]))
  waves = even_bounds(part_count, wave_count)
  var results = List<R>()
  results.reserve_exact(part_count)

  // Batch b's pieces for wave w are in moved[b][w], once that batch has been moved out.
  var moved = List<List<List<T>>>()
  for wave in 0..wave_count {
    (first, last) = (waves[wave], waves[wave + 1])
    end = starts[last]
    in_the_way = batches[moved.size..bounds.partition_point(bound => bound < end)]
    moved.append(parallel.map(in_the_way, batch => List.filled_by(wave_count, later => {
      if later < wave {
        []
      } else {
        batch.pieces(items, 0, waves[later], waves[later + 1]).list()
      }
    })))

    results.append(items.edit_split(end, (edit front, edit back) => {
      sources = List.filled_by(batch_count, b => {
        if b < moved.size { moved[b][wave][..] } else { batches[b].pieces(back, end, first, last) }
      })

      parallel.map_parts(edit front, starts[first..last + 1], (k, edit place) => {
        finish(starts[first + k], gather(batches, sources, first, first + k), edit place)
      })
    }))

    for edit pieces in moved { pieces[wave] = [] }
  }

  results
}

// Returns where each part starts.
simd fn sort_batch<T: Plain>(
  edit batch: [T],
  part_count: Size,
  part_of: pure fn(T) -> Int,
) -> List<Size> {
  proved require every item in batch { 0 <= part_of(item) < part_count }

  sorted = group(batch, part_count, part_of)
  batch.copy_from(sorted.items)
  sorted.starts
}

// Returns the batch's pieces of the parts first..last. `items` is the list from `offset` on.
fn Batch.pieces<T: Plain>(self, items: [T], offset: Size, first: Int, last: Int) -> [T] {
  from items

  items[@start - offset + @starts[first]..@start - offset + @starts[last]]
}

// Returns a part's items. Each batch's source has its pieces from the part `first` on.
fn gather<T: Plain>(batches: [Batch], sources: [[T]], first: Int, part: Int) -> List<T> {
  var dealt = List<T>()
  dealt.reserve_exact(batches.sum(batch => batch.starts[part + 1] - batch.starts[part]))
  for b, batch in batches {
    skipped = batch.starts[first]
    dealt.extend(sources[b][batch.starts[part] - skipped..batch.starts[part + 1] - skipped])
  }

  dealt
}
