// The loaded world: where each column is kept, and which chunks touch.
import ./blocks { Blocks, Layer, Spot }
import ./directory { Directory }
import ./dues { beside, linked }
import ./lightmap { Lightmap }
import ./material { Material }
import ./space { Chunk, ChunkCoordinate, Column, Position, chunk_side, chunk_volume }
import ./strip { east_end, west_end }

// A column's chunks are numbered consecutively, going up.
pub type ChunkId = u32

// Two chunks stand for all that's outside the lit world, so every layer has six neighbors. They
// never change.
pub const void_chunk: ChunkId = 0
const sky_chunk: ChunkId = 1
const nowhere = Chunk { x: 0, y: -1, z: 0 }

// For a side, dx and dz lead to the next column, and the masks say which of a layer's strips are on
// that side, and which of their blocks.
pub table Face | dx: Int | dz: Int | strips: u8 | blocks: u32 {
  above        | 0       | 0       | 0xff       | 0xffff_ffff
  below        | 0       | 0       | 0xff       | 0xffff_ffff
  north        | 0       | -1      | 0x01       | 0x0000_ffff
  south        | 0       | 1       | 0x80       | 0xffff_0000
  west         | -1      | 0       | 0xff       | west_end
  east         | 1       | 0       | 0xff       | east_end
}

pub table Face.opposite(self) -> Face {
  :above => :below
  :below => :above
  :north => :south
  :south => :north
  :west  => :east
  :east  => :west
}

pub const sides: [Face; 4] = [:north, :south, :west, :east]

pub data Grid {
  chunks_high: Size,
  blocks: Blocks,
  light: Lightmap,
  // Each chunk's six neighbors, in the order of Face. A new chunk has none until it's joined.
  links: List<ChunkId> = [],
  places: List<Chunk> = [],
  columns: Directory = Directory.new(),
  // The lowest chunks of unloaded columns, whose numbers the next ones will reuse.
  vacant: List<ChunkId> = [],
}

pub fn Grid.new(materials: [Material], chunks_high: Size) -> Grid {
  claim result.light.is_summarized()

  var grid = Grid { chunks_high, blocks: Blocks.new(materials), light: Lightmap.new() }
  _ = grid.grow(2)
  grid.light.fill_with_sun(sky_chunk, 0)
  grid
}

pub inline fn lowest_layer(chunk: Int) -> Layer { chunk * chunk_side }

pub fn Grid.column_volume(self) -> Int { @chunks_high * chunk_volume }

// Returns none if the block is above or below the world, or its column isn't loaded.
pub inline fn Grid.locate(self, position: Position) -> (Layer, Spot)? {
  if not 0 <= position.y < @chunks_high * chunk_side { return none }
  bottom = try @columns.get(position.column())
  (lowest_layer(bottom) + position.y, (position.z & 15) * chunk_side + (position.x & 15))
}

pub inline fn Grid.find(self, chunk: Chunk) -> ChunkId? {
  if not 0 <= chunk.y < @chunks_high { return none }
  column = Column { x: try ChunkCoordinate.of(chunk.x), z: try ChunkCoordinate.of(chunk.z) }
  u32(Int(try @columns.get(column)) + chunk.y)
}

pub inline fn Grid.neighbor(self, chunk: ChunkId, face: Face) -> ChunkId {
  claim result == linked(@links, chunk, Int(face))

  @links[6 * Int(chunk) + Int(face)]
}

pub inline fn Grid.is_joined(self, chunk: ChunkId) -> Bool {
  @neighbor(chunk, :above) != void_chunk
}

// Returns a layer's neighbors, in the order of Face.
pub inline fn Grid.around(self, layer: Layer) -> [Layer; 6] {
  claim every face in 0..6 { result[face] == beside(@links, layer, face) }

  (links, y) = (@links[6 * (layer >> 4)..][..6], layer & 15)
  [
    if y == 15 { lowest_layer(links[0]) } else { layer + 1 },
    if y == 0 { lowest_layer(links[1]) + 15 } else { layer - 1 },
    lowest_layer(links[2]) + y,
    lowest_layer(links[3]) + y,
    lowest_layer(links[4]) + y,
    lowest_layer(links[5]) + y,
  ]
}

// Adds a dark column, and returns its lowest chunk, or none if one of the ids isn't a material's.
pub fn Grid.add_column(edit self, column: Column, ids: [u16]) -> ChunkId? {
  require ids.size == @column_volume()
  proved require @columns.bottom(column.x, column.z) is none
  proved require @light.is_summarized()
  claim @light.is_summarized()

  bottom = @vacant.pop() else @grow(@chunks_high)
  if not @blocks.load(lowest_layer(bottom), ids) {
    @vacant.push(bottom)
    return none
  }

  @columns.add(column, bottom)
  for y in 0..@chunks_high { @places[bottom + y] = Chunk { x: column.x, y, z: column.z } }
  bottom
}

// Adds some chunks, and returns the first.
fn Grid.grow(edit self, count: Size) -> ChunkId {
  proved require @light.is_summarized()
  claim @light.is_summarized()

  @links.grow_by(6 * count, void_chunk)
  @places.grow_by(count, nowhere)
  @blocks.make_room(lowest_layer(@places.size))
  @light.make_room(@places.size)
  u32(@places.size - count)
}

// Lets light pass between a new chunk and those that were joined before it. A column's chunks have
// to be joined from the top down.
pub fn Grid.join(edit self, chunk: ChunkId) {
  Chunk { x, y, z } = @places[chunk]
  @connect(chunk, :above, if y == @chunks_high - 1 { sky_chunk } else { chunk + 1 })
  for side in sides {
    other = @find(Chunk { x: x + side.dx, y, z: z + side.dz }) else continue
    if @is_joined(other) { @connect(chunk, side, other) }
  }
}

pub fn Grid.remove_column(edit self, column: Column) {
  proved require @light.is_summarized()
  claim @light.is_summarized()

  bottom = @columns.remove(column) else panic("the column is loaded")
  @vacant.push(bottom)
  @blocks.unload(lowest_layer(bottom), lowest_layer(bottom + @chunks_high))
  for chunk in bottom..u32(bottom + @chunks_high) {
    invariant @light.is_summarized()

    @light.darken(u32(chunk))
    for side in sides {
      @link(@neighbor(u32(chunk), side), side.opposite(), void_chunk)
    }

    @links[6 * Int(chunk)..][..6].fill(void_chunk)
  }
}

inline fn Grid.connect(edit self, chunk: ChunkId, face: Face, other: ChunkId) {
  @link(chunk, face, other)
  @link(other, face.opposite(), chunk)
}

// The links of the void and the sky may be written, since they're never read.
inline fn Grid.link(edit self, chunk: ChunkId, face: Face, other: ChunkId) {
  @links[6 * Int(chunk) + Int(face)] = other
}
