// What a caller sees of a Grid: its blocks by their coordinates. None of this runs.
import ./blocks { Layer }
import ./dues { all_near, near, needs }
import ./grid { Face, Grid, void_chunk }
import ./layout { is_sound, joined, link_is_wanted, step }
import ./light { Light, dark, level, sunlight }
import ./material { Around, Material, due }

// The number of a block's chunk, or the void's if it isn't loaded.
pub spec fn chunk_at(grid: Grid, x: Int, y: Int, z: Int) -> Int {
  grid.atlas().id_at(x.floor_div(16), y.floor_div(16), z.floor_div(16))
}

pub spec fn layer_at(grid: Grid, x: Int, y: Int, z: Int) -> Int {
  16 * chunk_at(grid, x, y, z) + y.floor_mod(16)
}

pub spec fn spot_at(x: Int, z: Int) -> Int { 16 * z.floor_mod(16) + x.floor_mod(16) }

pub spec fn has_block(grid: Grid, x: Int, y: Int, z: Int) -> Bool {
  chunk_at(grid, x, y, z) != void_chunk
}

pub spec fn material_at(grid: Grid, x: Int, y: Int, z: Int) -> Material? {
  if not has_block(grid, x, y, z) { return none }
  grid.blocks.of(layer_at(grid, x, y, z), spot_at(x, z))
}

pub spec fn id_at(grid: Grid, x: Int, y: Int, z: Int) -> Int {
  grid.blocks.id_of(layer_at(grid, x, y, z), spot_at(x, z))
}

// The sun is just above the world, and all else outside it is dark.
pub spec fn light_at(grid: Grid, x: Int, y: Int, z: Int) -> Light {
  if has_block(grid, x, y, z) { return grid.light.of(layer_at(grid, x, y, z), spot_at(x, z)) }
  if y == 16 * grid.chunks_high { sunlight } else { dark }
}

pub spec fn light_around(grid: Grid, x: Int, y: Int, z: Int) -> Around {
  Around {
    above: light_at(grid, x, y + 1, z),
    below: light_at(grid, x, y - 1, z),
    north: light_at(grid, x, y, z - 1),
    south: light_at(grid, x, y, z + 1),
    west: light_at(grid, x - 1, y, z),
    east: light_at(grid, x + 1, y, z),
  }
}

// If the block is loaded, it has just what the rule gives it from its neighbors.
pub spec fn has_due(grid: Grid, x: Int, y: Int, z: Int) -> Bool {
  material = material_at(grid, x, y, z) else return true
  every c in 0..4 {
    level(light_at(grid, x, y, z), c)
      == due(material.glow, material.absorbed, light_around(grid, x, y, z), c)
  }
}

// A block's place in storage leads back to its coordinates.
pub proof fn is_in_its_place(grid: Grid, x: Int, y: Int, z: Int) {
  require grid.atlas().is_true() and has_block(grid, x, y, z)

  spec chunk = chunk_at(grid, x, y, z)
  spec layer = layer_at(grid, x, y, z)
  spec spot = spot_at(x, z)
  claim grid.atlas().is_loaded(chunk) and layer / 16 == chunk and 0 <= spot < 256
  claim x == 16 * grid.places[chunk].x + spot % 16
  claim y == 16 * grid.places[chunk].y + layer % 16
  claim z == 16 * grid.places[chunk].z + spot / 16
}

// Every loaded chunk is joined, and none of its blocks needs a repair.
pub spec fn is_at_rest(grid: Grid) -> Bool {
  is_sound(grid)
    and (every chunk: Size {
      not grid.atlas().is_loaded(chunk) or joined(grid.links, chunk)
    })
    and every layer: Layer {
      every spot in 0..256 {
        if joined(grid.links, layer / 16) {
          not needs(grid, :withdraw, layer, spot) and not needs(grid, :spread, layer, spot)
        }
      }
    }
}

pub spec fn is_chunk_at_rest(grid: Grid, chunk: Int) -> Bool {
  joined(grid.links, chunk) and every layer in 16 * chunk..16 * chunk + 16 {
    every spot in 0..256 {
      not needs(grid, :withdraw, layer, spot) and not needs(grid, :spread, layer, spot)
    }
  }
}

// So is each loaded chunk of one column, and of the eight around it.
pub spec fn is_at_rest_around(grid: Grid, column_x: Int, column_z: Int) -> Bool {
  is_sound(grid) and every x in column_x - 1..column_x + 2 {
    every z in column_z - 1..column_z + 2 {
      every y: Int {
        grid.atlas().id_at(x, y, z) == void_chunk
          or is_chunk_at_rest(grid, grid.atlas().id_at(x, y, z))
      }
    }
  }
}

pub proof fn rest_is_everywhere(grid: Grid, column_x: Int, column_z: Int) {
  require is_at_rest(grid)
  claim is_at_rest_around(grid, column_x, column_z)
}

// The links lead to the same neighbor as the coordinates do.
proof fn is_linked_to_neighbor(grid: Grid, x: Int, y: Int, z: Int, face: Face) {
  require is_sound(grid) and joined(grid.links, chunk_at(grid, x, y, z))
  claim near(grid.light, grid.links, layer_at(grid, x, y, z), spot_at(x, z), face) == light_at(
    grid,
    x + step(face, :west, :east),
    y + step(face, :below, :above),
    z + step(face, :north, :south),
  )

  is_in_its_place(grid, x, y, z)
  link_is_wanted(grid.atlas(), grid.links, chunk_at(grid, x, y, z), face)
  layout.touching_is_mutual(grid.atlas(), chunk_at(grid, x, y, z), face)
}

pub proof fn rest_gives_dues(grid: Grid, x: Int, y: Int, z: Int) {
  require is_at_rest(grid)
  claim has_due(grid, x, y, z)

  if not has_block(grid, x, y, z) { return }
  resting_chunk_gives_dues(grid, x, y, z)
}

pub proof fn resting_chunk_gives_dues(grid: Grid, x: Int, y: Int, z: Int) {
  require is_sound(grid) and is_chunk_at_rest(grid, chunk_at(grid, x, y, z))
  claim has_due(grid, x, y, z)

  (layer, spot) = (layer_at(grid, x, y, z), spot_at(x, z))
  is_in_its_place(grid, x, y, z)
  is_linked_to_neighbor(grid, x, y, z, :above)
  is_linked_to_neighbor(grid, x, y, z, :below)
  is_linked_to_neighbor(grid, x, y, z, :north)
  is_linked_to_neighbor(grid, x, y, z, :south)
  is_linked_to_neighbor(grid, x, y, z, :west)
  is_linked_to_neighbor(grid, x, y, z, :east)
  prove all_near(grid.light, grid.links, layer, spot) == light_around(grid, x, y, z)
  prove not needs(grid, :withdraw, layer, spot) and not needs(grid, :spread, layer, spot)
}
