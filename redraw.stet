// Finds the chunks that some changes of light can be seen in.
import ./grid { ChunkId, Grid, void_chunk }
import ./space { Chunk, Region }

// Lists, once each, the loaded chunks that have a block in or next to one of the regions.
pub fn chunks_touching(grid: Grid, regions: [Region]) -> List<Chunk> {
  var chunks = List<Chunk>()
  if regions.is_empty() { return chunks }

  // An update's region touches at most 27 chunks, but a caller may pass a larger one.
  room = min(27 * regions.size, grid.places.size)
  var seen = ChunkSet.new(room), previous = nothing
  chunks.reserve(room)
  for region in regions {
    if region.is_empty() { continue }
    box = ChunkBox.around(region)

    // A new column's regions are stacked, so each has most of its chunks in common with the last.
    is_stacked = box.x == previous.x and box.z == previous.z
    for y in box.y.low..=box.y.high {
      if is_stacked and previous.y.low <= y <= previous.y.high { continue }
      for z in box.z.low..=box.z.high {
        for x in box.x.low..=box.x.high {
          chunk = Chunk { x, y, z }
          if grid.find(chunk) is some(id) and seen.add(id) { chunks.push(chunk) }
        }
      }
    }

    previous = box
  }

  chunks
}

// A range of chunk coordinates, which includes both ends.
data Span { low: Int, high: Int }

// The blocks before `low` and after `high` may not have coordinates that fit in an Int.
inline fn Span.around(low: Int, high: Int) -> Span {
  Span { low: (low >> 4) - Int(low & 15 == 0), high: (high >> 4) + Int(high & 15 == 15) }
}

data ChunkBox { x: Span, y: Span, z: Span }

const empty = Span { low: 0, high: -1 }
const nothing = ChunkBox { x: empty, y: empty, z: empty }

inline fn ChunkBox.around(region: Region) -> ChunkBox {
  Region { low, high } = region
  ChunkBox {
    x: Span.around(low.x, high.x),
    y: Span.around(low.y, high.y),
    z: Span.around(low.z, high.z),
  }
}

// A hash table that's at most half full. The grid numbers the chunks, and not the caller, so this
// can use a much cheaper hash than Set does.
type ChunkSet { table: List<ChunkId>, count: Size = 0 }

fn ChunkSet.new(room: Size) -> ChunkSet {
  ChunkSet { table: List.filled(2 << u64(room).bit_width(), void_chunk) }
}

// Returns whether the chunk is new.
inline fn ChunkSet.add(edit self, chunk: ChunkId) -> Bool {
  at = @place_of(chunk)
  if @table[at] == chunk { return false }
  @table[at] = chunk
  @count += 1
  if 2 * @count > @table.size { @grow() }
  true
}

inline fn ChunkSet.place_of(self, chunk: ChunkId) -> Int {
  mask = @table.size - 1
  var at = Int((u64(chunk) *% 0x9e37_79b9_7f4a_7c15).mul_high(u64(@table.size)))
  while (@table[at] != chunk) & (@table[at] != void_chunk) { at = (at + 1) & mask }
  at
}

fn ChunkSet.grow(edit self) {
  larger = List.filled(2 * @table.size, void_chunk)
  for chunk in replace(edit @table, larger) {
    at = @place_of(chunk)
    @table[at] = chunk
  }
}
