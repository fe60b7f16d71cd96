// Places in the world. The y axis points up.

// A chunk is a cube of blocks with this many on each edge.
pub const chunk_side = 16
pub const chunk_area = chunk_side * chunk_side
pub const chunk_volume = chunk_area * chunk_side

// A number of a chunk's layers, each of which is one block high.
pub type LayerCount = Int where 0 <= it <= chunk_side

// One block.
pub data Position { x: Int, y: Int, z: Int }

// The range has just the chunks whose blocks' coordinates fit in an Int.
pub type ChunkCoordinate = Int where -(1 << 59) <= it < 1 << 59

// A stack of chunks as high as the world. Column { x: -1, z: 0 } has the blocks whose x is from -16
// to -1, and whose z is from 0 to 15.
pub data Column { x: ChunkCoordinate, z: ChunkCoordinate }

pub fn Position.column(self) -> Column { Column { x: @x >> 4, z: @z >> 4 } }

// Where a block is in the list of its column's blocks: x changes fastest, then z, and then y.
pub fn Position.index_in_column(self) -> Int {
  require @y >= 0

  @y * chunk_area + (@z & 15) * chunk_side + (@x & 15)
}

// Chunk { x: 1, y: 0, z: 0 } has the blocks whose x is from 16 to 31, and y and z from 0 to 15.
pub data Chunk { x: Int, y: Int, z: Int }

pub fn Position.chunk(self) -> Chunk { Chunk { x: @x >> 4, y: @y >> 4, z: @z >> 4 } }

pub spec fn Chunk.has(self, block: Position) -> Bool {
  0 <= block.x - 16 * @x < 16 and 0 <= block.y - 16 * @y < 16 and 0 <= block.z - 16 * @z < 16
}

// Whether a block is in a chunk, or touches it by a face, an edge or a corner.
pub spec fn Chunk.sees(self, block: Position) -> Bool {
  -1 <= block.x - 16 * @x <= 16 and -1 <= block.y - 16 * @y <= 16 and -1 <= block.z - 16 * @z <= 16
}

// Whether a chunk is in a column, or in one of the eight around it.
pub spec fn Chunk.is_around(self, column: Column) -> Bool {
  -1 <= @x - column.x <= 1 and -1 <= @z - column.z <= 1
}

pub inline fn column_of(chunk: Chunk) -> Column { Column { x: chunk.x, z: chunk.z } }

// A box of blocks, which includes both corners. It has none if `low` is past `high` on any axis.
pub data Region { low: Position, high: Position }

pub fn Region.is_empty(self) -> Bool { @low.x > @high.x or @low.y > @high.y or @low.z > @high.z }

pub fn Region.has(self, block: Position) -> Bool {
  @low.x <= block.x <= @high.x and @low.y <= block.y <= @high.y and @low.z <= block.z <= @high.z
}

// Whether a region has the block at one spot of a chunk's layer y.
pub spec fn Region.covers(self, chunk: Chunk, y: Int, spot: Int) -> Bool {
  @low.x <= 16 * chunk.x + spot % 16 <= @high.x
    and @low.y <= 16 * chunk.y + y <= @high.y
    and @low.z <= 16 * chunk.z + spot / 16 <= @high.z
}
