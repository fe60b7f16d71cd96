// What a caller sees of a Grid: its blocks by their coordinates. None of this runs.
import ./grid { Grid }
import ./light { Light, dark, sunlight }
import ./material { Material }

// The number of a block's chunk, or 0 if it isn't loaded.
pub spec fn chunk_at(grid: Grid, x: Int, y: Int, z: Int) -> Int {
  grid.atlas().id_at(x.floor_div(16), y.floor_div(16), z.floor_div(16))
}

pub spec fn layer_at(grid: Grid, x: Int, y: Int, z: Int) -> Int {
  16 * chunk_at(grid, x, y, z) + y.floor_mod(16)
}

pub spec fn spot_at(x: Int, z: Int) -> Int { 16 * z.floor_mod(16) + x.floor_mod(16) }

pub spec fn has_block(grid: Grid, x: Int, y: Int, z: Int) -> Bool { chunk_at(grid, x, y, z) != 0 }

pub spec fn material_at(grid: Grid, x: Int, y: Int, z: Int) -> Material? {
  if not has_block(grid, x, y, z) { return none }
  grid.blocks.of(layer_at(grid, x, y, z), spot_at(x, z))
}

// The sun is just above the world, and all else outside it is dark.
pub spec fn light_at(grid: Grid, x: Int, y: Int, z: Int) -> Light {
  if has_block(grid, x, y, z) { return grid.light.of(layer_at(grid, x, y, z), spot_at(x, z)) }
  if y == 16 * grid.chunks_high { sunlight } else { dark }
}

// A block's place in storage leads back to its coordinates.
pub proof fn is_in_its_place(grid: Grid, x: Int, y: Int, z: Int) {
  require grid.atlas().is_true() and has_block(grid, x, y, z)

  spec chunk = chunk_at(grid, x, y, z)
  spec layer = layer_at(grid, x, y, z)
  spec spot = spot_at(x, z)
  claim grid.atlas().is_loaded(chunk) and layer / 16 == chunk and 0 <= spot < 256
  claim x == 16 * grid.places[chunk].x + spot % 16
  claim y == 16 * grid.places[chunk].y + layer % 16
  claim z == 16 * grid.places[chunk].z + spot / 16
}
