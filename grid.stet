// The memory of the loaded world.
//
// Every loaded block is a *cell*, which is an index into two flat lists. A column's cells are
// consecutive, and in the order of `Position.index_in_column`, so each run of 4,096 is a chunk.
import ./light { Light, dark }
import ./space { Column, Position, chunk_side, chunk_volume }

pub type Cell = Int

pub data Grid {
  chunks_high: Int,
  light: List<Light> = [],
  // Each cell's material id.
  states: List<u16> = [],
  first_cells: Map<Column, Cell> = Map(),
}

pub fn Grid.column_volume(self) -> Int { @chunks_high * chunk_volume }

// Returns none if the block is above or below the world, or its column isn't loaded.
pub fn Grid.cell_at(self, position: Position) -> Cell? {
  if not 0 <= position.y < @chunks_high * chunk_side { return none }
  first = try @first_cells.get(position.column())
  first + position.index_in_column()
}

// Adds a dark column.
pub fn Grid.add_column(edit self, column: Column, ids: [u16]) {
  require ids.size == @column_volume()

  @first_cells[column] = @light.size
  @light.grow_by(ids.size, dark)
  @states.extend(ids)
}
