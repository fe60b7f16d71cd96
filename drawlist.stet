// The loaded chunks that need drawing.
//
// A change puts its own chunk on the list, with a note of the other views that it reached. Those
// chunks are only looked up when some are taken, which keeps changes and updates quick.
import ./bits { take_lowest_bit }
import ./grid { ChunkId, Grid, void_chunk }
import ./space { Chunk, Column, Region, chunk_around, column_of }

// A bit for each of the 27 chunks around one, by x, then z, then y.
type Views = u32

const own_view: Views = 1 << 13

// A chunk is on the list if it has any views.
data Entry { views: Views = 0, position: u32 = 0 }

pub type DrawList {
  // In no particular order, though a column's are usually together.
  chunks: List<ChunkId> = [],
  // One for each of the grid's chunks.
  entries: List<Entry> = [],
}

pub fn DrawList.new() -> DrawList { DrawList {} }

pub fn DrawList.make_room(edit self, chunk_count: Size) { @entries.grow_to(chunk_count, Entry {}) }

// Adds the chunks whose views are reached by a region of one chunk.
pub inline fn DrawList.add_region(edit self, chunk: ChunkId, region: Region) {
  @add(chunk, views_reached(region))
}

inline fn views_reached(region: Region) -> Views {
  Region { low, high } = region
  row = 2 + Int(low.x & 15 == 0) + 4 * Int(high.x & 15 == 15)
  square = row * (8 + Int(low.z & 15 == 0) + 64 * Int(high.z & 15 == 15))
  u32(square * (512 + Int(low.y & 15 == 0) + 512 * 512 * Int(high.y & 15 == 15)))
}

// Adds all the chunks of a column, if it's loaded, and of the loaded ones around it.
pub fn DrawList.add_columns_around(edit self, grid: Grid, middle: Column) {
  proved require grid.atlas().is_true()

  for bottom in grid.columns_around(middle) {
    if bottom == void_chunk { continue }
    for chunk in bottom..bottom + grid.chunks_high { @add(u32(chunk), own_view) }
  }
}

inline fn DrawList.add(edit self, chunk: ChunkId, views: Views) {
  edit entry = @entries[chunk]
  if entry.views == 0 {
    entry.position = u32(@chunks.size)
    @chunks.push(chunk)
  }

  entry.views |= views
}

pub fn DrawList.remove(edit self, chunk: ChunkId) {
  Entry { views, position } = @entries[chunk]
  if views == 0 { return }
  @entries[@chunks[@chunks.size - 1]].position = position
  @entries[chunk].views = 0
  _ = @chunks.swap_remove(position)
}

// Gives each view that was reached a place of its own on the list.
fn DrawList.spell_out(edit self, grid: Grid) {
  for at in 0..@chunks.size {
    chunk = @chunks[at]
    var others = replace(edit @entries[chunk].views, own_view) & ~own_view
    while others != 0 {
      if grid.find(chunk_around(grid.places[chunk], take_lowest_bit(edit others))) is some(other) {
        @add(other, own_view)
      }
    }
  }
}

// Of the chunks whose columns are wanted, removes and returns the nearest few, in order.
pub fn DrawList.take_nearest(
  edit self,
  grid: Grid,
  from: Chunk,
  most: Size,
  is_wanted: fn(Column) -> Bool,
) -> List<Chunk> {
  @spell_out(grid)
  places = grid.places
  wanted = @in_columns(places, is_wanted)
  var nearest = Heap.of(wanted, (a, b) => rank(places[a], from) < rank(places[b], from))
  var taken = List<ChunkId>()
  while taken.size < most
      and nearest.pop((a, b) => rank(places[a], from) < rank(places[b], from)) is some(chunk) {
    taken.push(chunk)
  }

  @remove_all(taken)
  taken.map(chunk => places[chunk])
}

// It only asks once about each run of chunks that are in the same column.
fn DrawList.in_columns(self, places: [Chunk], is_wanted: fn(Column) -> Bool) -> List<ChunkId> {
  var wanted = List<ChunkId>(), last: Column? = none, verdict = false
  for chunk in @chunks {
    column = column_of(places[chunk])
    if last != column { (last, verdict) = (column, is_wanted(column)) }
    if verdict { wanted.push(chunk) }
  }

  wanted
}

// Unlike `remove`, this keeps the rest in order. If the runs were broken up, a take that has to
// pass over the world's edge would be six times slower.
fn DrawList.remove_all(edit self, chunks: [ChunkId]) {
  for chunk in chunks { @entries[chunk].views = 0 }
  @chunks.retain(chunk => @entries[chunk].views != 0)
  for position, chunk in @chunks { @entries[chunk].position = u32(position) }
}

// The distance, and then what breaks a tie.
inline fn rank(chunk: Chunk, from: Chunk) -> (Int, Int, Int, Int) {
  Chunk { x, y, z } = chunk
  ((x - from.x).abs() + (y - from.y).abs() + (z - from.z).abs(), y, z, x)
}
