// The memory of the loaded world.
//
// Every loaded block is a *cell*, which is an index into two flat lists. A column's cells are
// consecutive, and in the order of `Position.index_in_column`, so each run of 4,096 is a chunk.
import ./light { Light, dark, sunlight }
import ./material { Material }
import ./space { Chunk, Column, Position, chunk_area, chunk_side, chunk_volume }

pub type Cell = Int

// A cell's state is its material's id, and a flag for each queue that it may be waiting in.
pub const max_materials = 1 << 14
pub const awaits_spread: u16 = 1 << 14
pub const awaits_withdrawal: u16 = 1 << 15
const id_bits: u16 = max_materials - 1

// Two chunks stand for all that's outside the loaded world, so every cell has six neighbors. Their
// cells are flagged as if they were in both queues already, so they're never queued or changed.
const void_chunk = 0
const sky_chunk = 1
const nowhere = Chunk { x: 0, y: -1, z: 0 }

// A step is how far the neighbor's cell is within a chunk, and dx and dz lead to the next column.
pub table Face | step: Int   | dx: Int | dz: Int {
  above        | chunk_area  | 0       | 0
  below        | -chunk_area | 0       | 0
  north        | -chunk_side | 0       | -1
  south        | chunk_side  | 0       | 1
  west         | -1          | -1      | 0
  east         | 1           | 1       | 0
}

pub table Face.opposite(self) -> Face {
  :above => :below
  :below => :above
  :north => :south
  :south => :north
  :west  => :east
  :east  => :west
}

pub const sides: [Face; 4] = [:north, :south, :west, :east]

// Where the block that's `along` one side of a layer is in that layer.
pub table edge_offset(side: Face, along: Int) -> Int {
  :north           | _ => along
  :south           | _ => 15 * chunk_side + along
  :west            | _ => along * chunk_side
  :east            | _ => along * chunk_side + 15
  :above or :below | _ => panic("a layer has only four sides")
}

// For each face, a crossing is what to add to a cell on that face to reach its neighbor.
data Links { crossings: [Int; 6] = [0; 6] }

pub data Grid {
  materials: List<Material>,
  chunks_high: Int,
  light: List<Light>,
  states: List<u16>,
  // These two have an item for each chunk.
  links: List<Links>,
  places: List<Chunk>,
  first_cells: Map<(Int, Int), Cell> = Map(),
  // The first cells of unloaded columns, whose memory the next ones will reuse.
  vacant: List<Cell> = [],
}

pub fn Grid.new(materials: [Material], chunks_high: Int) -> Grid {
  Grid {
    materials,
    chunks_high,
    light: List.filled(chunk_volume, dark) + List.filled(chunk_volume, sunlight),
    states: List.filled(2 * chunk_volume, awaits_spread | awaits_withdrawal),
    links: List.filled(2, Links {}),
    places: List.filled(2, nowhere),
  }
}

pub fn Grid.column_volume(self) -> Int { @chunks_high * chunk_volume }

pub fn Grid.first_cell(self, column: Column) -> Cell? { try @first_cells.get((column.x, column.z)) }

// Returns none if the block is above or below the world, or its column isn't loaded.
pub fn Grid.cell_at(self, position: Position) -> Cell? {
  if not 0 <= position.y < @chunks_high * chunk_side { return none }
  first = try @first_cell(position.column())
  first + position.index_in_column()
}

pub fn Grid.chunk_light(self, chunk: Chunk) -> [Light]? {
  if not 0 <= chunk.y < @chunks_high { return none }
  first = (try @first_cells.get((chunk.x, chunk.z))) + chunk.y * chunk_volume
  @light[first..first + chunk_volume]
}

pub inline fn Grid.id(self, cell: Cell) -> u16 { @states[cell] & id_bits }

pub fn Grid.set_id(edit self, cell: Cell, id: u16) {
  require id < @materials.size

  @states[cell] = (@states[cell] & ~id_bits) | id
}

pub inline fn Grid.material(self, cell: Cell) -> Material { @materials[@id(cell)] }

// Returns a cell's neighbors, in the order of Face.
pub inline fn Grid.neighbors(self, cell: Cell) -> [Cell; 6] {
  [above, below, north, south, west, east] = @links[cell >> 12].crossings
  (x, z, y) = (cell & 15, (cell >> 4) & 15, (cell >> 8) & 15)
  [
    cell + if y == 15 { above } else { Face.above.step },
    cell + if y == 0 { below } else { Face.below.step },
    cell + if z == 0 { north } else { Face.north.step },
    cell + if z == 15 { south } else { Face.south.step },
    cell + if x == 0 { west } else { Face.west.step },
    cell + if x == 15 { east } else { Face.east.step },
  ]
}

// Adds a dark column, and returns its first cell.
pub fn Grid.add_column(edit self, column: Column, ids: [u16]) -> Cell {
  require ids.size == @column_volume()

  first = @store(ids)
  @first_cells[(column.x, column.z)] = first

  for y in 0..@chunks_high {
    chunk = first / chunk_volume + y
    @places[chunk] = Chunk { x: column.x, y, z: column.z }
    @link(chunk, :above, if y == @chunks_high - 1 { sky_chunk } else { chunk + 1 })
    @link(chunk, :below, if y == 0 { void_chunk } else { chunk - 1 })
    for side in sides {
      if @first_cell_beside(column, side) is some(other_first) {
        other = other_first / chunk_volume + y
        @link(chunk, side, other)
        @link(other, side.opposite(), chunk)
      } else {
        @link(chunk, side, void_chunk)
      }
    }
  }

  first
}

// Finds room for a column's cells, and fills it.
fn Grid.store(edit self, ids: [u16]) -> Cell {
  if @vacant.pop() is some(first) {
    @light[first..first + ids.size].fill(dark)
    @states[first..first + ids.size].copy_from(ids)
    return first
  }

  @light.grow_by(ids.size, dark)
  @states.extend(ids)
  @links.grow_by(@chunks_high, Links {})
  @places.grow_by(@chunks_high, nowhere)
  @light.size - ids.size
}

pub fn Grid.remove_column(edit self, column: Column) {
  first = @first_cells.swap_remove((column.x, column.z)) else panic("the column is loaded")
  @vacant.push(first)
  for side in sides {
    other_first = @first_cell_beside(column, side) else continue
    for y in 0..@chunks_high {
      @link(other_first / chunk_volume + y, side.opposite(), void_chunk)
    }
  }
}

fn Grid.first_cell_beside(self, column: Column, side: Face) -> Cell? {
  try @first_cells.get((column.x + side.dx, column.z + side.dz))
}

fn Grid.link(edit self, chunk: Int, face: Face, other: Int) {
  @links[chunk].crossings[Int(face)] = (other - chunk) * chunk_volume - 15 * face.step
}
