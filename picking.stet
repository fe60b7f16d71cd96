// Chooses which of the listed chunks a take hands over.
import ./grid { ChunkId, Grid, void_chunk }
import ./repair { Repair }
import ./sight { is_at_rest_around }
import ./space { Chunk, Column, column_of }

// A take is *crowded* if it asks for some of the chunks that it could hand over, but not all. One
// in this many picks those that have waited longest, since a machine's may always be the nearest.
const crowded_takes_per_round = 8

// The two kinds are counted apart. Otherwise a game that makes them by turns could have every pick
// of the longest waits fall to a take that leaves out the world's edge.
pub type Picker { crowded_plain_takes: Size = 0, crowded_surrounded_takes: Size = 0 }

pub fn Picker.new() -> Picker { Picker {} }

// Returns the chunks that a take could hand over. It only asks once about each run of them that are
// in the same column.
pub fn available(
  chunks: [ChunkId],
  grid: Grid,
  repair: Repair,
  surrounded_only: Bool,
) -> List<ChunkId> {
  spec wants_all = repair.is_done() and not surrounded_only
  proved require repair.tracks(grid)
  claim every chunk in result {
    chunks.has(chunk) and is_available(grid, chunk, surrounded_only)
  }

  claim if wants_all { result == chunks }

  var ready = List<ChunkId>(), last: Column? = none, verdict = false
  for chunk in chunks {
    invariant if last is some(column) {
      if verdict { is_at_rest_around(grid, column.x, column.z) } else { not wants_all }
    }

    invariant if surrounded_only and verdict and last is some(column) {
      grid.atlas().surrounds(column.x, column.z)
    }

    column = column_of(grid.places[chunk])
    if last != column {
      last = column
      is_left_out = surrounded_only and grid.columns_around(column).has(void_chunk)
      verdict = not is_left_out and repair.is_done_around(grid, column)
    }

    if verdict { ready.push(chunk) }
  }

  ready
}

spec fn is_available(grid: Grid, chunk: ChunkId, surrounded_only: Bool) -> Bool {
  if chunk >= grid.places.size { return false }
  Chunk { x, z, .. } = grid.places[chunk]
  is_at_rest_around(grid, x, z) and (not surrounded_only or grid.atlas().surrounds(x, z))
}

// Returns the nearest few, or in some crowded takes those that have waited longest.
pub fn Picker.pick(
  edit self,
  take ready: List<ChunkId>,
  places: [Chunk],
  from: Chunk,
  most: Size,
  surrounded_only: Bool,
  listed_since: fn(ChunkId) -> Size,
) -> List<ChunkId> {
  claim result.size <= most and every chunk in result { (old ready).has(chunk) }
  claim result.size == most or every chunk in old ready { result.has(chunk) }

  if 0 < most < ready.size {
    edit count = if surrounded_only { @crowded_surrounded_takes } else { @crowded_plain_takes }
    count += 1
    if count % crowded_takes_per_round == 0 {
      ready = first_few(ready, most, chunk => (listed_since(chunk), rank(places[chunk], from)))
    }
  }

  first_few(ready, most, chunk => rank(places[chunk], from))
}

// Returns the chunks that have the lowest keys, in order.
fn first_few<Key: Ordered>(
  take chunks: List<ChunkId>,
  most: Size,
  key: fn(ChunkId) -> Key,
) -> List<ChunkId> {
  claim result.size == min(most, (old chunks).size)
  claim every chunk in result { (old chunks).has(chunk) }
  claim result.size == most or every chunk in old chunks { result.has(chunk) }

  var rest = Heap.of(chunks, (a, b) => key(a) < key(b))
  var taken = List<ChunkId>()
  while taken.size < most {
    invariant taken.size <= most and is_permutation(taken + rest.items(), old chunks)

    taken.push(rest.pop((a, b) => key(a) < key(b)) else break)
  }

  taken
}

// The distance, and then what breaks a tie.
inline fn rank(chunk: Chunk, from: Chunk) -> (Int, Int, Int, Int) {
  Chunk { x, y, z } = chunk
  ((x - from.x).abs() + (y - from.y).abs() + (z - from.z).abs(), y, z, x)
}
