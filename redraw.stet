// Finds the chunks that some relit blocks can be seen in.
import ./grid { ChunkId, Grid, void_chunk }
import ./space { Chunk, Region }

// An update's region touches at most this many chunks, but a caller may pass a larger one.
const most_per_region = 27

// Lists, once each, the loaded chunks that have a block in or next to one of the regions.
pub fn chunks_touching(grid: Grid, regions: [Region]) -> List<Chunk> {
  var chunks = List<Chunk>()
  if regions.is_empty() { return chunks }

  room = min(most_per_region * regions.size, grid.places.size)
  var seen = ChunkSet.new(room), previous = nothing
  chunks.reserve(room)
  for region in regions {
    if region.is_empty() { continue }
    box = ChunkBox.around(region, grid.chunks_high)
    if box.volume() > max(most_per_region, grid.places.size) {
      for chunk in places_in(grid, box) {
        if grid.find(chunk) is some(id) and seen.add(id) { chunks.push(chunk) }
      }

      continue
    }

    // A new column's regions are stacked, so each has most of its chunks in common with the last.
    is_stacked = box.x == previous.x and box.z == previous.z
    for y in box.y.low..=box.y.high {
      if is_stacked and previous.y.low <= y <= previous.y.high { continue }
      for z in box.z.low..=box.z.high {
        for x in box.x.low..=box.x.high {
          chunk = Chunk { x, y, z }
          if grid.find(chunk) is some(id) and seen.add(id) { chunks.push(chunk) }
        }
      }
    }

    previous = box
  }

  chunks
}

// For a box that's larger than the world, it's quicker to go through the world. The places include
// those of columns that have been unloaded.
fn places_in(grid: Grid, box: ChunkBox) -> List<Chunk> {
  grid.places.filter(chunk => box.has(chunk)).sorted_by(chunk => (chunk.y, chunk.z, chunk.x))
}

// A range of chunk coordinates, which includes both ends.
data Span { low: Int, high: Int }

fn Span.has(self, n: Int) -> Bool { @low <= n <= @high }

fn Span.size(self) -> Int { max(@high - @low + 1, 0) }

// The blocks before `low` and after `high` may not have coordinates that fit in an Int.
inline fn Span.around(low: Int, high: Int) -> Span {
  Span { low: (low >> 4) - Int(low & 15 == 0), high: (high >> 4) + Int(high & 15 == 15) }
}

data ChunkBox { x: Span, y: Span, z: Span }

const empty = Span { low: 0, high: -1 }
const nothing = ChunkBox { x: empty, y: empty, z: empty }

// Leaves out the chunks above and below the world.
inline fn ChunkBox.around(region: Region, chunks_high: Size) -> ChunkBox {
  Region { low, high } = region
  y = Span.around(low.y, high.y)
  ChunkBox {
    x: Span.around(low.x, high.x),
    y: Span { low: max(y.low, 0), high: min(y.high, chunks_high - 1) },
    z: Span.around(low.z, high.z),
  }
}

fn ChunkBox.has(self, chunk: Chunk) -> Bool {
  @x.has(chunk.x) and @y.has(chunk.y) and @z.has(chunk.z)
}

// It stops at the largest Int, which is still more chunks than any world has.
inline fn ChunkBox.volume(self) -> Int {
  @x.size().saturating_mul(@y.size()).saturating_mul(@z.size())
}

// A hash table that's at most half full. The grid numbers the chunks, and not the caller, so this
// can use a much cheaper hash than Set does.
type ChunkSet { table: List<ChunkId>, count: Size = 0 }

fn ChunkSet.new(room: Size) -> ChunkSet {
  ChunkSet { table: List.filled(2 << u64(room).bit_width(), void_chunk) }
}

// Returns whether the chunk is new.
inline fn ChunkSet.add(edit self, chunk: ChunkId) -> Bool {
  at = @place_of(chunk)
  if @table[at] == chunk { return false }
  @table[at] = chunk
  @count += 1
  if 2 * @count > @table.size { @grow() }
  true
}

inline fn ChunkSet.place_of(self, chunk: ChunkId) -> Int {
  mask = @table.size - 1
  var at = Int((u64(chunk) *% 0x9e37_79b9_7f4a_7c15).mul_high(u64(@table.size)))
  while (@table[at] != chunk) & (@table[at] != void_chunk) { at = (at + 1) & mask }
  at
}

fn ChunkSet.grow(edit self) {
  larger = List.filled(2 * @table.size, void_chunk)
  for chunk in replace(edit @table, larger) {
    at = @place_of(chunk)
    @table[at] = chunk
  }
}
