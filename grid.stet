// The loaded world: where each column is kept, and which chunks touch.
import ./blocks { Blocks, Layer, Spot }
import ./cube { number_in_square, offset_of, square_size }
import ./directory { Directory }
import ./dues { beside, linked, opposite }
import ./layout { Atlas, are_mutual, connects, cuts_off, differ_by_column, is_sound, joined, joins }
import ./light { dark }
import ./lightmap { Lightmap }
import ./material { Material }
import ./sight { has_block, layer_at, spot_at }
import ./space { Chunk, ChunkCoordinate, Column, Position, chunk_side, chunk_volume }
import ./strip {
  all_strips, east_end, north_row, northmost, south_row, southmost, west_end, whole_strip,
}

// A column's chunks are numbered consecutively, going up.
pub type ChunkId = u32

// Two chunks stand for all that's outside the lit world, so every layer has six neighbors. They
// never change.
pub const void_chunk: ChunkId = 0
pub const sky_chunk: ChunkId = 1
const nowhere = Chunk { x: 0, y: -1, z: 0 }

// The world's own chunks and layers are numbered from after those two, up to what a ChunkId allows.
pub const first_chunk = 2
pub const first_layer = first_chunk * chunk_side
pub const chunk_limit = 1 << 32
pub const layer_limit = chunk_limit * chunk_side

// For a side, dx and dz lead to the next column, and the masks say which of a layer's strips are on
// that side, and which of their blocks.
pub table Face | is_side: Bool | dx: Int | dz: Int | strips: u8     | blocks: u32 {
  above        | false         | 0       | 0       | all_strips     | whole_strip
  below        | false         | 0       | 0       | all_strips     | whole_strip
  north        | true          | 0       | -1      | 1 << northmost | north_row
  south        | true          | 0       | 1       | 1 << southmost | south_row
  west         | true          | -1      | 0       | all_strips     | west_end
  east         | true          | 1       | 0       | all_strips     | east_end
}

pub table Face.opposite(self) -> Face {
  :above => :below
  :below => :above
  :north => :south
  :south => :north
  :west  => :east
  :east  => :west
}

pub const face_count = 6
pub const verticals: [Face; 2] = [:above, :below]
pub const sides: [Face; 4] = [:north, :south, :west, :east]

pub data Grid {
  chunks_high: Size,
  blocks: Blocks,
  light: Lightmap,
  // Each chunk's six neighbors, in the order of Face. A new chunk has none until it's joined.
  links: List<ChunkId> = [],
  places: List<Chunk> = [],
  columns: Directory = Directory.new(),
  // The lowest chunks of unloaded columns, whose numbers the next ones will reuse.
  vacant: List<ChunkId> = [],
}

pub spec fn Grid.atlas(self) -> Atlas {
  Atlas { chunks_high: @chunks_high, places: @places, columns: @columns }
}

pub fn Grid.new(materials: [Material], chunks_high: Size) -> Grid {
  require chunks_high >= 1
  claim is_sound(result) and result.blocks.materials == materials
  claim every chunk: Size {
    not result.atlas().is_loaded(chunk) and not joined(result.links, chunk)
  }

  var grid = Grid { chunks_high, blocks: Blocks.new(materials), light: Lightmap.new() }
  _ = grid.grow(first_chunk)
  grid.light.fill_with_sun(sky_chunk, 0)
  grid
}

pub inline fn lowest_layer(chunk: Int) -> Layer { chunk * chunk_side }

pub fn Grid.column_volume(self) -> Int { @chunks_high * chunk_volume }

// Returns none if the block is above or below the world, or its column isn't loaded.
pub inline fn Grid.locate(self, position: Position) -> (Layer, Spot)? {
  spec x = position.x
  spec y = position.y
  spec z = position.z
  claim if @atlas().is_true() { (result is not none) == has_block(self, x, y, z) }
  claim if result is some((layer, spot)) {
    layer == layer_at(self, x, y, z) and spot == spot_at(x, z)
  }

  if not 0 <= position.y < @chunks_high * chunk_side { return none }
  bottom = try @columns.get(position.column())
  (lowest_layer(bottom) + position.y, (position.z & 15) * chunk_side + (position.x & 15))
}

pub inline fn Grid.find(self, chunk: Chunk) -> ChunkId? {
  claim if @atlas().is_true() {
    (result else void_chunk) == @atlas().id_at(chunk.x, chunk.y, chunk.z)
  }

  if not 0 <= chunk.y < @chunks_high { return none }
  column = Column { x: try ChunkCoordinate.of(chunk.x), z: try ChunkCoordinate.of(chunk.z) }
  u32(Int(try @columns.get(column)) + chunk.y)
}

// Returns the lowest chunks of the square around a column. One that isn't loaded has the void.
pub fn Grid.columns_around(self, middle: Column) -> [ChunkId; square_size] {
  proved require @atlas().is_true()
  claim every n in 0..square_size {
    result[n] == @atlas().id_at(middle.x + offset_of(n).x, 0, middle.z + offset_of(n).z)
  }

  claim every x in middle.x - 1..middle.x + 2 {
    every z in middle.z - 1..middle.z + 2 {
      result[number_in_square(x - middle.x, z - middle.z)] == @atlas().id_at(x, 0, z)
    }
  }

  var bottoms = [void_chunk; square_size]
  for n in 0..square_size {
    bottoms[n] =
      @find(Chunk { x: middle.x + n % 3 - 1, y: 0, z: middle.z + n / 3 - 1 }) else void_chunk
  }

  bottoms
}

pub inline fn Grid.neighbor(self, chunk: ChunkId, face: Face) -> ChunkId {
  claim result == linked(@links, chunk, face)

  @links[face_count * Int(chunk) + Int(face)]
}

pub inline fn Grid.is_joined(self, chunk: ChunkId) -> Bool {
  @neighbor(chunk, :above) != void_chunk
}

// Returns a layer's neighbors, in the order of Face.
pub inline fn Grid.around(self, layer: Layer) -> [Layer; face_count] {
  claim every face: Face { result[Int(face)] == beside(@links, layer, face) }

  (links, y) = (@links[face_count * (layer >> 4)..][..face_count], layer & 15)
  [
    if y == 15 { lowest_layer(links[Int(Face.above)]) } else { layer + 1 },
    if y == 0 { lowest_layer(links[Int(Face.below)]) + 15 } else { layer - 1 },
    lowest_layer(links[Int(Face.north)]) + y,
    lowest_layer(links[Int(Face.south)]) + y,
    lowest_layer(links[Int(Face.west)]) + y,
    lowest_layer(links[Int(Face.east)]) + y,
  ]
}

// Adds a dark column, and returns its lowest chunk, or none if one of the ids isn't a material's.
pub fn Grid.add_column(edit self, column: Column, ids: [u16]) -> ChunkId? {
  spec was = old self
  require ids.size == @column_volume()
  proved require is_sound(self) and @columns.bottom(column.x, column.z) is none
  claim is_sound(self) and @keeps_lit_world(was) and @keeps_other_columns(was, column)
  claim if result is none { identical(@columns, was.columns) }
  claim every chunk: Size {
    if result is some(bottom) and bottom <= chunk < bottom + @chunks_high {
      @atlas().is_loaded(chunk)
        and not was.atlas().is_loaded(chunk)
        and not joined(@links, chunk)
        and @atlas().height(chunk) == chunk - bottom
    } else {
      @atlas().keeps(was.atlas(), chunk)
    }
  }

  bottom = @find_room()
  prove every chunk in bottom..bottom + @chunks_high { not joined(@links, chunk) }

  if not @blocks.load(lowest_layer(bottom), ids) {
    @vacant.push(bottom)
    return none
  }

  @place(column, bottom)
  bottom
}

pub spec fn Grid.keeps_other_columns(self, was: Grid, column: Column) -> Bool {
  every x: Int {
    every z: Int {
      (x == column.x and z == column.z) or @columns.bottom(x, z) == was.columns.bottom(x, z)
    }
  }
}

// The light, the links and the joined chunks' blocks are as they were.
pub spec fn Grid.keeps_lit_world(self, was: Grid) -> Bool {
  (every chunk: Size {
    every face: Face {
      linked(@links, chunk, face) == linked(was.links, chunk, face)
    }
  })
    and (every layer: Layer {
      every spot in 0..256 { @light.of(layer, spot) == was.light.of(layer, spot) }
    })
    and every layer: Layer {
      every spot in 0..256 {
        not joined(@links, layer / 16) or @blocks.of(layer, spot) == was.blocks.of(layer, spot)
      }
    }
}

// Returns the first of a column's worth of chunks that aren't in use.
inline fn Grid.find_room(edit self) -> ChunkId {
  spec was = old self
  proved require is_sound(self)
  claim is_sound(self) and @keeps_lit_world(was) and @atlas().are_free(@vacant + [result])
  claim @atlas().is_free(result) and every chunk: Size { @atlas().keeps(was.atlas(), chunk) }

  if @vacant.pop() is some(bottom) { return bottom }
  first = @grow(@chunks_high)
  proof layout.growing_keeps_links(was.atlas(), @atlas(), was.links, @links)
  first
}

inline fn Grid.place(edit self, column: Column, bottom: ChunkId) {
  spec less = (old self).atlas()
  proved require less.is_true() and less.matches(@links) and less.are_free(@vacant + [bottom])
  proved require less.is_free(bottom) and @columns.bottom(column.x, column.z) is none
  claim @atlas().is_true() and @atlas().matches(@links) and @atlas().are_free(@vacant)
  claim differ_by_column(less, @atlas(), bottom) and @keeps_other_columns(old self, column)

  @columns.add(column, bottom)
  for y in 0..@chunks_high {
    invariant @places.size == less.places.size and every chunk in 0..@places.size {
      if bottom <= chunk < bottom + y {
        @places[chunk].x == column.x
          and @places[chunk].y == chunk - bottom
          and @places[chunk].z == column.z
      } else {
        @places[chunk] == less.places[chunk]
      }
    }

    @places[bottom + y] = Chunk { x: column.x, y, z: column.z }
  }

  proof layout.adding_keeps_places(less, @atlas(), column.x, column.z, bottom)
  proof layout.adding_keeps_links(less, @atlas(), column.x, column.z, bottom, @links)
}

// Adds some chunks, and returns the first.
fn Grid.grow(edit self, count: Size) -> ChunkId {
  spec was = old self
  proved require @light.is_summarized() and @links.size == face_count * @places.size
  claim @light.is_summarized()
    and @keeps_lit_world(was)
    and @blocks.materials == was.blocks.materials
  claim result == was.places.size
    and @places.size == result + count
    and @links.size == face_count * @places.size
  claim every chunk in 0..result { @places[chunk] == was.places[chunk] }

  @links.grow_by(face_count * count, void_chunk)
  @places.grow_by(count, nowhere)
  @blocks.make_room(lowest_layer(@places.size))
  @light.make_room(@places.size)
  u32(@places.size - count)
}

// Lets light pass between a new chunk and those that were joined before it.
pub fn Grid.join(edit self, chunk: ChunkId) {
  spec atlas = (old self).atlas()
  proved require atlas.is_true() and atlas.matches(@links) and atlas.can_join(@links, chunk)
  claim atlas.matches(@links) and are_mutual(@links) and joins(old @links, @links, chunk)

  prove every face: Face {
    linked(@links, chunk, face) == void_chunk and atlas.adjacent(chunk, face) != chunk
  }

  proof layout.joins_from_above(atlas, @links, chunk)
  Chunk { x, y, z } = @places[chunk]
  @connect(chunk, :above, if y == @chunks_high - 1 { sky_chunk } else { chunk + 1 })
  for done, side in sides {
    invariant connects(atlas, old @links, @links, chunk, sides[..done])

    other = @find(Chunk { x: x + side.dx, y, z: z + side.dz }) else void_chunk
    prove other == atlas.adjacent(chunk, side)
    if other > sky_chunk and @is_joined(other) { @connect(chunk, side, other) }
  }

  proof layout.joining_keeps_links(atlas, old @links, @links, chunk)
  proof layout.links_are_mutual(atlas, @links)
}

pub fn Grid.remove_column(edit self, column: Column) {
  spec was = old self
  spec first = was.atlas().id_at(column.x, 0, column.z)
  proved require is_sound(self)
  claim is_sound(self) and @is_without(was, first) and @keeps_other_columns(was, column)
  claim @columns.bottom(column.x, column.z) is none

  bottom = @columns.remove(column) else panic("the column is loaded")
  proof layout.columns_are_stacks(was.atlas(), was.links, column.x, column.z, bottom)
  @vacant.push(bottom)
  @blocks.unload(lowest_layer(bottom), lowest_layer(bottom + @chunks_high))
  @cut_off(bottom, u32(bottom + @chunks_high))
  proof layout.removing_keeps_links(
    @atlas(),
    was.atlas(),
    column.x,
    column.z,
    bottom,
    was.links,
    @links,
  )
  proof layout.one_less_is_free(@atlas(), was.atlas(), was.vacant, bottom)
}

// This grid is the other, less the column that began at `bottom`.
pub spec fn Grid.is_without(self, was: Grid, bottom: Int) -> Bool {
  end = bottom + was.chunks_high
  bottom >= first_chunk
    and differ_by_column(@atlas(), was.atlas(), bottom)
    and cuts_off(was.links, @links, bottom, end)
    and (every chunk: Size {
      joined(@links, chunk) == (joined(was.links, chunk) and not bottom <= chunk < end)
    })
    and every layer: Layer {
      every spot in 0..256 {
        bottom <= layer / 16 < end
          or (@light.of(layer, spot) == was.light.of(layer, spot)
            and @blocks.of(layer, spot) == was.blocks.of(layer, spot))
      }
    }
}

// Darkens a column's chunks, and unlinks them.
inline fn Grid.cut_off(edit self, bottom: ChunkId, end: ChunkId) {
  spec was = old self
  proved require first_chunk <= bottom <= end and are_mutual(@links) and @light.is_summarized()
  proved require every chunk: Size {
    every face in verticals {
      if chunk >= first_chunk and bottom <= linked(@links, chunk, face) < end {
        bottom <= chunk < end
      }
    }
  }

  claim cuts_off(was.links, @links, bottom, end) and @light.is_summarized()
  claim every layer: Layer {
    every spot in 0..256 {
      @light.of(layer, spot)
        == if bottom <= layer / 16 < end { dark } else { was.light.of(layer, spot) }
    }
  }

  for chunk in bottom..end {
    invariant every one: Size {
      every face: Face {
        other = linked(was.links, one, face)
        one < first_chunk
          or linked(@links, one, face)
            == if bottom <= one < chunk or (face.is_side and bottom <= other < chunk) {
              void_chunk
            } else {
              other
            }
      }
    }

    proof layout.links_to_chunk(was.links, chunk)
    @light.darken(u32(chunk))
    @unlink(u32(chunk))
  }
}

inline fn Grid.unlink(edit self, chunk: ChunkId) {
  proved require every face in sides { linked(@links, chunk, face) != chunk }
  claim @links.size == (old @links).size and every one: Size {
    every face: Face {
      linked(@links, one, face)
        == if one == chunk or (face.is_side and linked(old @links, chunk, opposite(face)) == one) {
          void_chunk
        } else {
          linked(old @links, one, face)
        }
    }
  }

  for done, side in sides {
    invariant @links.size == (old @links).size and every one: Size {
      every face: Face {
        linked(@links, one, face)
          == if sides[..done].has(opposite(face))
              and linked(old @links, chunk, opposite(face)) == one {
                void_chunk
              } else {
                linked(old @links, one, face)
              }
      }
    }

    @link(@neighbor(chunk, side), side.opposite(), void_chunk)
  }

  @links[face_count * Int(chunk)..][..face_count].fill(void_chunk)
}

inline fn Grid.connect(edit self, chunk: ChunkId, face: Face, other: ChunkId) {
  claim @links.size == (old @links).size and every one: Size {
    every way: Face {
      linked(@links, one, way)
        == if one == chunk and way == face {
          other
        } else if one == other and opposite(way) == face {
          chunk
        } else {
          linked(old @links, one, way)
        }
    }
  }

  @link(chunk, face, other)
  @link(other, face.opposite(), chunk)
}

// The links of the void and the sky may be written, since they're never read.
inline fn Grid.link(edit self, chunk: ChunkId, face: Face, other: ChunkId) {
  claim @links.size == (old @links).size and every one: Size {
    every way: Face {
      linked(@links, one, way)
        == if one == chunk and way == face { other } else { linked(old @links, one, way) }
    }
  }

  @links[face_count * Int(chunk) + Int(face)] = other
}
