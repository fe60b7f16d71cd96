// The memory of the loaded world.
//
// Every loaded block is a *cell*, which is an index into a flat list. A column's cells are
// consecutive, and in the order of `Position.index_in_column`, so each run of 4,096 is a chunk.
import ./blocks { Blocks }
import ./light { Light, dark, sunlight }
import ./material { Material }
import ./row { Row, Setting }
import ./space { Chunk, Column, Position, chunk_side, chunk_volume }

pub type Cell = Int

// Each run of 16 cells is a row along x. A cell's row is `cell / 16`.
pub type RowId = Int

const rows_in_chunk = chunk_volume / chunk_side

// Two chunks stand for all that's outside the loaded world, so every row has six neighbors. They
// never change.
const void_chunk = 0
const sky_chunk = 1
const nowhere = Chunk { x: 0, y: -1, z: 0 }

// A step is how far the neighbor's row is within a chunk, and dx and dz lead to the next column. A
// row spans its chunk, so its neighbors to the west and east are always in another.
table Face | step: Int   | dx: Int | dz: Int {
  above    | chunk_side  | 0       | 0
  below    | -chunk_side | 0       | 0
  north    | -1          | 0       | -1
  south    | 1           | 0       | 1
  west     | 0           | -1      | 0
  east     | 0           | 1       | 0
}

table Face.opposite(self) -> Face {
  :above => :below
  :below => :above
  :north => :south
  :south => :north
  :west  => :east
  :east  => :west
}

const sides: [Face; 4] = [:north, :south, :west, :east]

// For each face, a crossing is what to add to a row on that face to reach its neighbor.
data Links { crossings: [Int; 6] = [0; 6] }

pub data Grid {
  chunks_high: Int,
  light: List<Light>,
  blocks: Blocks,
  // These two have an item for each chunk.
  links: List<Links>,
  places: List<Chunk>,
  first_cells: Map<(Int, Int), Cell> = Map(),
  // The first cells of unloaded columns, whose memory the next ones will reuse.
  vacant: List<Cell> = [],
}

pub fn Grid.new(materials: [Material], chunks_high: Int) -> Grid {
  Grid {
    chunks_high,
    light: List.filled(chunk_volume, dark) + List.filled(chunk_volume, sunlight),
    blocks: Blocks.new(materials),
    links: List.filled(2, Links {}),
    places: List.filled(2, nowhere),
  }
}

pub fn Grid.column_volume(self) -> Int { @chunks_high * chunk_volume }

pub fn Grid.rows_in_column(self) -> Int { @chunks_high * rows_in_chunk }

pub fn Grid.first_cell(self, column: Column) -> Cell? { try @first_cells.get((column.x, column.z)) }

// Returns none if the block is above or below the world, or its column isn't loaded.
pub fn Grid.cell_at(self, position: Position) -> Cell? {
  if not 0 <= position.y < @chunks_high * chunk_side { return none }
  first = try @first_cell(position.column())
  first + position.index_in_column()
}

pub fn Grid.chunk_light(self, chunk: Chunk) -> [Light]? {
  if not 0 <= chunk.y < @chunks_high { return none }
  first = (try @first_cells.get((chunk.x, chunk.z))) + chunk.y * chunk_volume
  @light[first..first + chunk_volume]
}

pub inline fn Grid.row(self, id: RowId) -> Row {
  cells = @light[16 * id..][..16]
  var row = [dark; 16]
  for x in 0..16 { row[x] = cells[x] }
  row
}

pub inline fn Grid.set_row(edit self, id: RowId, row: Row) {
  edit cells = @light[16 * id..][..16]
  for x in 0..16 { cells[x] = row[x] }
}

// Returns a row's neighbors, in the order of Face.
pub inline fn Grid.neighbors(self, id: RowId) -> [RowId; 6] {
  [above, below, north, south, west, east] = @links[id >> 8].crossings
  (z, y) = (id & 15, (id >> 4) & 15)
  [
    id + if y == 15 { above } else { Face.above.step },
    id + if y == 0 { below } else { Face.below.step },
    id + if z == 0 { north } else { Face.north.step },
    id + if z == 15 { south } else { Face.south.step },
    id + west,
    id + east,
  ]
}

pub inline fn Grid.setting(self, id: RowId, neighbors: [RowId; 6]) -> Setting {
  [above, below, north, south, west, east] = neighbors
  Setting {
    materials: @materials_of(id),
    above: @row(above),
    below: @row(below),
    north: @row(north),
    south: @row(south),
    west: @light[16 * west + 15],
    east: @light[16 * east],
  }
}

inline fn Grid.materials_of(self, id: RowId) -> [Material; 16] {
  var materials = [Material.air(); 16]
  for x in 0..16 {
    materials[x] = @blocks.materials[@blocks.id(id >> 4, 16 * (id & 15) + x)]
  }

  materials
}

// Adds a dark column, and returns its first cell, or none if one of the ids isn't a material's.
pub fn Grid.add_column(edit self, column: Column, ids: [u16]) -> Cell? {
  require ids.size == @column_volume()

  first = @find_room()
  if not @blocks.load(first >> 8, ids) {
    @vacant.push(first)
    return none
  }

  @first_cells[(column.x, column.z)] = first

  for y in 0..@chunks_high {
    chunk = first / chunk_volume + y
    @places[chunk] = Chunk { x: column.x, y, z: column.z }
    @link(chunk, :above, if y == @chunks_high - 1 { sky_chunk } else { chunk + 1 })
    @link(chunk, :below, if y == 0 { void_chunk } else { chunk - 1 })
    for side in sides {
      if @first_cell_beside(column, side) is some(other_first) {
        other = other_first / chunk_volume + y
        @link(chunk, side, other)
        @link(other, side.opposite(), chunk)
      } else {
        @link(chunk, side, void_chunk)
      }
    }
  }

  first
}

// Returns the first of a column's worth of dark cells.
fn Grid.find_room(edit self) -> Cell {
  volume = @column_volume()
  if @vacant.pop() is some(first) {
    @light[first..first + volume].fill(dark)
    return first
  }

  @light.grow_by(volume, dark)
  @blocks.make_room(@light.size >> 8)
  @links.grow_by(@chunks_high, Links {})
  @places.grow_by(@chunks_high, nowhere)
  @light.size - volume
}

pub fn Grid.remove_column(edit self, column: Column) {
  first = @first_cells.swap_remove((column.x, column.z)) else panic("the column is loaded")
  @vacant.push(first)
  @blocks.unload(first >> 8, (first + @column_volume()) >> 8)
  for side in sides {
    other_first = @first_cell_beside(column, side) else continue
    for y in 0..@chunks_high {
      @link(other_first / chunk_volume + y, side.opposite(), void_chunk)
    }
  }
}

fn Grid.first_cell_beside(self, column: Column, side: Face) -> Cell? {
  try @first_cells.get((column.x + side.dx, column.z + side.dz))
}

fn Grid.link(edit self, chunk: Int, face: Face, other: Int) {
  @links[chunk].crossings[Int(face)] = (other - chunk) * rows_in_chunk - 15 * face.step
}
