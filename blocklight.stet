// Sunlight and colored lamplight for block worlds, repaired a little in each frame.

pub module

part proved

import ./drawlist { DrawList }
import ./grid { Grid, void_chunk }
import ./light
import ./material
import ./redraw
import ./repair { Repair }
import ./sight
import ./space
import ./unique
import ./view

pub type Level = light.Level
pub type Light = light.Light
pub type Material = material.Material
pub type Position = space.Position
pub type ChunkCoordinate = space.ChunkCoordinate
pub type Column = space.Column
pub type Chunk = space.Chunk
pub type Region = space.Region

// A chunk is a cube of blocks with this many on each edge.
pub const chunk_side = space.chunk_side

// A chunk's view is its own blocks and those that touch it by a face, an edge or a corner. It's a
// cube with this many on each edge.
pub const view_side = view.view_side

// As many as a MaterialId can tell apart.
pub const max_materials = 1 << 16

// A material's position in the list that was given to `World.new`.
pub type MaterialId = u16

// Why a call was refused. A call that's refused changes nothing.
pub type Problem =
  | too_many_materials(Int)
  | unknown_material(MaterialId)
  | wrong_block_count(expected: Int, given: Int)
  | already_loaded(Column)
  | not_loaded(Position)

Problem is Shown {
  fn text(self) -> Text {
    match self {
      :too_many_materials(count) => "a world can have {max_materials} materials, but got {count}"
      :unknown_material(id) => "there's no material {id}"
      :wrong_block_count(expected, given) => "a column has {expected} blocks, but got {given}"
      :already_loaded(column) => "column {column.x}, {column.z} is already loaded"
      :not_loaded(at) => "block {at.x}, {at.y}, {at.z} isn't in the loaded world"
    }
  }
}

// What one call of `World.update` did.
pub data Update {
  // Boxes, each in one chunk, that cover every block whose light this call changed. They also cover
  // those that it darkened and then lit again as they were.
  regions: List<Region>,
  steps: Size,
  is_settled: Bool,
}

pub type World { grid: Grid, repair: Repair, undrawn: DrawList, invisible: MaterialId? }
  claim @repair.tracks(@grid)
  claim @undrawn.has_only_loaded(@grid.atlas())
  claim every pub method { @invisible == old @invisible }

// What the claims know of a block. Each is none if the block isn't loaded.
pub spec fn World.material_of(self, block: Position) -> Material? {
  sight.material_at(@grid, block.x, block.y, block.z)
}

pub spec fn World.light_of(self, block: Position) -> Light? {
  if not sight.has_block(@grid, block.x, block.y, block.z) { return none }
  sight.light_at(@grid, block.x, block.y, block.z)
}

pub spec fn World.has_chunk(self, chunk: Chunk) -> Bool {
  @grid.atlas().id_at(chunk.x, chunk.y, chunk.z) != void_chunk
}

pub spec fn World.is_surrounded(self, chunk: Chunk) -> Bool {
  @grid.atlas().surrounds(chunk.x, chunk.z)
}

pub spec fn World.needs_drawing(self, chunk: Chunk) -> Bool {
  @has_chunk(chunk) and @undrawn.has(@grid.atlas(), chunk)
}

// A block is loaded, and has anything to draw.
pub spec fn World.is_visible(self, block: Position) -> Bool {
  Position { x, y, z } = block
  sight.has_block(@grid, x, y, z)
    and not (@invisible is some(id) and sight.id_at(@grid, x, y, z) == id)
}

pub spec fn World.is_empty(self, chunk: Chunk) -> Bool {
  @invisible is not none and every block: Position { not (chunk.has(block) and @is_visible(block)) }
}

// A chunk is on the list, and stays there until it's handed over or unloaded, even if it's empty.
pub spec fn World.must_draw(self, chunk: Chunk) -> Bool {
  @needs_drawing(chunk) and @undrawn.must_draw(@grid.atlas().id_at(chunk.x, chunk.y, chunk.z))
}

// A chunk is loaded, and nothing in the nine columns around it needs a repair. proved.stet shows
// that its view then has its final light.
pub spec fn World.is_final(self, chunk: Chunk) -> Bool {
  @has_chunk(chunk) and sight.is_at_rest_around(@grid, chunk.x, chunk.z)
}

// Makes a world with no columns loaded. Its blocks' y will be from 0 to 16 * chunks_high - 1.
//
// A chunk is *empty* if all of its own blocks have the `invisible` id, which is usually air's.
// `take_chunks` leaves those out.
pub fn World.new(materials: [Material], chunks_high: Int, invisible: MaterialId? = none) -> World
    fails Problem {
  require 1 <= chunks_high <= 1 << 44  // A taller column's blocks wouldn't fit in a list.
  claim fails
    == (materials.size > max_materials or (invisible is some(id) and id >= materials.size))
  claim if succeeds { result.invisible == invisible }

  if materials.size > max_materials { fail :too_many_materials(materials.size) }
  if invisible is some(id) and id >= materials.size { fail :unknown_material(id) }
  grid = Grid.new(materials, chunks_high)
  World { repair: Repair.new(grid), grid, undrawn: DrawList.new(), invisible }
}

// Adds a column, given the material of each of its blocks, in the order of
// `Position.index_in_column`. It's dark until `update` lights it.
pub fn World.load_column(edit self, column: Column, blocks: [MaterialId]) fails Problem {
  claim every chunk: Chunk {
    if @has_chunk(chunk)
        and ((old self).needs_drawing(chunk) or (succeeds and chunk.is_around(column))) {
      @needs_drawing(chunk)
    }
  }

  claim every chunk: Chunk {
    if (old self).must_draw(chunk) { @must_draw(chunk) }
  }

  expected = @grid.column_volume()
  if blocks.size != expected { fail :wrong_block_count(expected, blocks.size) }
  if @is_loaded(column) { fail :already_loaded(column) }
  if not @repair.add_column(edit @grid, column, blocks) {
    fail :unknown_material(blocks.max() else panic("a column has blocks"))
  }

  @undrawn.make_room(@grid.places.size)
  @undrawn.add_columns_around(@grid, column)
}

// Removes a column, or returns false if it isn't loaded. The light that it gave to other columns is
// withdrawn in `update`. Drop its meshes too, since its empty chunks won't be handed over if it's
// loaded again.
pub fn World.unload_column(edit self, column: Column) -> ignorable Bool {
  claim every chunk: Chunk {
    if @has_chunk(chunk)
        and ((old self).needs_drawing(chunk) or (result and chunk.is_around(column))) {
      @needs_drawing(chunk)
    }
  }

  claim every chunk: Chunk {
    if (old self).must_draw(chunk) and @has_chunk(chunk) { @must_draw(chunk) }
  } by {
    id = @grid.atlas().id_at(chunk.x, chunk.y, chunk.z)
    prove id == void_chunk or @grid.atlas().is_loaded(id)
  }

  bottom = @grid.columns.get(column) else return false
  @repair.remove_column(edit @grid, column, bottom)
  @undrawn.remove_column(@grid, column, bottom, proof_only(old @grid))
  true
}

pub fn World.is_loaded(self, column: Column) -> Bool { @grid.columns.get(column) is not none }

// Changes a block. The light follows in `update`.
pub fn World.set_block(edit self, position: Position, id: MaterialId) fails Problem {
  claim fails == (id >= @grid.blocks.materials.size or (old self).material_of(position) is none)
  claim every block: Position { @light_of(block) == (old self).light_of(block) }
  claim every block: Position {
    @material_of(block) == (old self).material_of(block) or (succeeds and block == position)
  } by {
    sight.is_in_its_place(@grid, block.x, block.y, block.z)
    sight.is_in_its_place(@grid, position.x, position.y, position.z)
  }

  claim every chunk: Chunk {
    is_changed = chunk.sees(position) and @block_at(position) != (old self).block_at(position)
    if (old self).needs_drawing(chunk) or (@has_chunk(chunk) and is_changed) {
      @needs_drawing(chunk)
    }
  }

  // No mesh outlasts its blocks, even if this was the last of them.
  claim if @block_at(position) != (old self).block_at(position) { @must_draw(position.chunk()) }
  claim every chunk: Chunk {
    if (old self).must_draw(chunk) { @must_draw(chunk) }
  }

  @check_material(id)
  (layer, spot) = @grid.locate(position) else fail :not_loaded(position)
  if not @repair.set_block(edit @grid, layer, spot, id) { return }
  @undrawn.add_block(proof_only(@grid), u32(layer >> 4), position)
}

// Repairs the light, in at most `allowance` steps. A step is one visit to a strip of 32 blocks, or
// the first look at a layer of a new column, though a chunk's 16 looks are all taken in the last of
// their steps. New columns get one step in eight while changes keep the rest busy. What's left
// waits for the next call.
pub fn World.update(edit self, allowance: Size) -> Update {
  claim result.steps <= allowance and (result.steps == allowance or result.is_settled)
  claim result.is_settled == @is_settled()
  claim every block: Position { @material_of(block) == (old self).material_of(block) }

  // Nothing that a caller has drawn goes stale without their being told.
  claim every block: Position {
    @light_of(block) == (old self).light_of(block)
      or any region in result.regions { region.has(block) }
  } by {
    sight.is_in_its_place(@grid, block.x, block.y, block.z)
  }

  // A chunk that isn't on the list has all the light in its view as it was.
  claim every chunk: Chunk {
    if (old self).needs_drawing(chunk) { @needs_drawing(chunk) }
  }

  claim every chunk: Chunk {
    if (old self).must_draw(chunk) { @must_draw(chunk) }
  }

  claim every block: Position {
    every chunk: Chunk {
      if @has_chunk(chunk)
          and chunk.sees(block)
          and @light_of(block) != (old self).light_of(block) {
        @needs_drawing(chunk)
      }
    }
  }

  taken = @repair.run(edit @grid, allowance)
  steps = taken.changes + taken.new_columns
  regions = @repair.take_regions(@grid)
  @undrawn.add_regions(@grid, regions)
  Update { regions, steps, is_settled: @is_settled() }
}

// Whether every level is what lighting the world from scratch would give, with no work left.
pub fn World.is_settled(self) -> Bool {
  claim every block: Position {
    if result { sight.has_due(@grid, block.x, block.y, block.z) }
  } by {
    repair.nothing_is_needed(@repair, @grid)
    sight.rest_gives_dues(@grid, block.x, block.y, block.z)
  }

  @repair.is_done()
}

// Whether a chunk is loaded, and all of its view has the light that lighting the world from scratch
// would give. No update will then alter that light until the next change, load or unload. The
// answer may be a cautious no while work is left from one of those within two columns of the
// chunk's own.
pub fn World.is_ready(self, chunk: Chunk) -> Bool {
  claim if result { @is_final(chunk) }
  claim if @is_settled() { result == @has_chunk(chunk) }

  if @grid.find(chunk) is none { return false }

  // Light goes at most 14 blocks sideways, so work beyond the next column can't reach the view.
  @repair.is_done_around(@grid, space.column_of(chunk))
}

// Hands over at most `most` of the chunks that need drawing and are ready, nearest first. The rest
// stay on the list. Distance is in chunks, as the sum of the differences in x, y and z, and ties go
// to the lowest y, then z, then x. A chunk is surrounded if the eight columns around its own are
// loaded.
//
// A take is crowded if `most` is above 0, and it has more than that to choose from. It then picks
// the nearest, except that every eighth crowded take picks those that have needed drawing through
// the most takes, and the nearest among equals. Crowded takes with and without `surrounded_only`
// are counted apart, but a chunk's wait runs through every take of either kind.
//
// A chunk needs drawing from when it's loaded until it's handed over. It needs it again when a
// block in its view changes, a region reaches its view, or one of those eight is loaded or
// unloaded. But an empty chunk is only handed over if one of its own blocks has changed, so that
// what was drawn there can be removed. The others don't count toward `most`.
pub fn World.take_chunks(
  edit self,
  near: Position,
  most: Size,
  surrounded_only: Bool = false,
) -> List<Chunk> {
  claim result.size <= most and every chunk in result { @is_final(chunk) }
  claim if surrounded_only {
    every chunk in result { @is_surrounded(chunk) }
  }

  claim identical(@grid, old @grid) and identical(@repair, old @repair)

  // No chunk with a block to draw leaves the list without being handed over, and a settled world
  // holds none back.
  spec may_hold_back = result.size == most or surrounded_only or not (old self).is_settled()
  claim every chunk: Chunk {
    if (old self).needs_drawing(chunk) and not result.has(chunk) and not @is_empty(chunk) {
      @needs_drawing(chunk) and may_hold_back
    }
  }

  // The same goes for one that was emptied.
  claim every chunk: Chunk {
    if (old self).must_draw(chunk) and not result.has(chunk) { @must_draw(chunk) and may_hold_back }
  }

  @undrawn.take_ready(@grid, @repair, near.chunk(), most, surrounded_only, @invisible)
}

// Returns none if the block is above or below the world, or its column isn't loaded.
pub fn World.block_at(self, position: Position) -> MaterialId? {
  claim (result is none) == (@material_of(position) is none)
  claim @is_visible(position) == (result is some(id) and @invisible != id)

  (layer, spot) = try @grid.locate(position)
  @grid.blocks.id(layer, spot)
}

// Returns none if the block is above or below the world, or its column isn't loaded.
pub fn World.light_at(self, position: Position) -> Light? {
  claim result == @light_of(position)

  (layer, spot) = try @grid.locate(position)
  @grid.light.at(layer, spot)
}

// Lends out the light of a chunk's 4,096 blocks, by x, then z, then y, to mesh or to upload.
// Returns none if the chunk isn't loaded.
pub fn World.chunk_light(self, chunk: Chunk) -> [Light]? {
  @grid.light.of_chunk(try @grid.find(chunk))
}

// Lists the 5,832 lights of a chunk's view as they are now, by x, then z, then y. A place above a
// loaded column is in direct sunlight, and any other outside the loaded world is dark. Returns none
// if the chunk isn't loaded.
pub fn World.view_light(self, chunk: Chunk) -> List<Light>? {
  if @grid.find(chunk) is none { return none }
  view.lights(@grid, chunk)
}

// Lists, once each, the loaded chunks that have a block in or next to one of the regions. A face is
// drawn with the light of the blocks in front of it, which may be in another chunk.
pub fn World.chunks_to_redraw(self, regions: [Region]) -> List<Chunk> {
  redraw.chunks_touching(@grid, regions)
}

fn World.check_material(self, id: MaterialId) fails Problem {
  if id >= @grid.blocks.materials.size { fail :unknown_material(id) }
}
