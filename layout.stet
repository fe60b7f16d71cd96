// What a Grid keeps true of its chunks' numbers, places and links. None of this runs.
import ./directory { Directory }
import ./dues { linked, opposite }
import ./grid {
  ChunkId, Face, Grid, chunk_limit, face_count, first_chunk, sides, sky_chunk, verticals,
  void_chunk,
}
import ./light { dark, sunlight }
import ./space { Chunk }

// Where a grid's chunks are.
pub spec data Atlas { chunks_high: Int, places: List<Chunk>, columns: Directory }

// The number of the chunk at some coordinates, or the void's if it isn't loaded.
pub spec fn Atlas.id_at(self, x: Int, y: Int, z: Int) -> Int {
  if 0 <= y < @chunks_high and @columns.bottom(x, z) is some(bottom) {
    bottom + y
  } else {
    void_chunk
  }
}

// Whether a column and the eight around it are all loaded.
pub spec fn Atlas.surrounds(self, x: Int, z: Int) -> Bool {
  every near_x in x - 1..x + 2 {
    every near_z in z - 1..z + 2 { @id_at(near_x, 0, near_z) != void_chunk }
  }
}

pub spec fn Atlas.is_loaded(self, chunk: Int) -> Bool {
  opaque

  claim if result {
    first_chunk <= chunk < @places.size and 0 <= @height(chunk) < @chunks_high
  }

  first_chunk <= chunk < @places.size
    and @id_at(@places[chunk].x, @places[chunk].y, @places[chunk].z) == chunk
}

pub spec fn Atlas.height(self, chunk: Int) -> Int {
  if 0 <= chunk < @places.size { @places[chunk].y } else { -1 }
}

pub spec fn Atlas.is_bottom(self, chunk: Int) -> Bool { @is_loaded(chunk) and @height(chunk) == 0 }

// The chunk that touches a face of this one, going by their coordinates.
pub spec fn Atlas.adjacent(self, chunk: Int, face: Face) -> Int {
  opaque

  if not 0 <= chunk < @places.size { return void_chunk }
  Chunk { x, y, z } = @places[chunk]
  @id_at(
    x + step(face, :west, :east),
    y + step(face, :below, :above),
    z + step(face, :north, :south),
  )
}

// How far a face leads along the axis that has these two faces.
pub spec fn step(face: Face, back: Face, forward: Face) -> Int {
  if face == back { -1 } else if face == forward { 1 } else { 0 }
}

// The places agree with the directory.
pub spec fn Atlas.is_true(self) -> Bool {
  opaque

  claim if result { @chunks_high >= 1 and @places.size >= first_chunk }

  @chunks_high >= 1 and @places.size >= first_chunk and every x: Int {
    every z: Int {
      if @columns.bottom(x, z) is some(bottom) {
        -(1 << 59) <= x < 1 << 59
          and -(1 << 59) <= z < 1 << 59
          and bottom >= first_chunk
          and bottom + @chunks_high <= @places.size
          and every chunk in bottom..bottom + @chunks_high {
            @places[chunk].x == x and @places[chunk].y == chunk - bottom and @places[chunk].z == z
          }
      }
    }
  }
}

pub spec fn Atlas.is_free(self, bottom: Int) -> Bool {
  bottom >= first_chunk
    and bottom + @chunks_high <= @places.size
    and every chunk in bottom..bottom + @chunks_high { not @is_loaded(chunk) }
}

pub spec fn Atlas.are_free(self, bottoms: [ChunkId]) -> Bool {
  opaque

  (every i in 0..bottoms.size { @is_free(bottoms[i]) }) and every i in 0..bottoms.size {
    every j in 0..i {
      bottoms[i] + @chunks_high <= bottoms[j] or bottoms[j] + @chunks_high <= bottoms[i]
    }
  }
}

pub spec fn joined(links: [ChunkId], chunk: Int) -> Bool {
  chunk >= first_chunk and linked(links, chunk, :above) != void_chunk
}

// Where a joined chunk's link should lead: to the sky, to a joined neighbor, or else to the void.
pub spec fn Atlas.wanted_link(self, links: [ChunkId], chunk: Int, face: Face) -> Int {
  other = @adjacent(chunk, face)
  if face == :above and @height(chunk) == @chunks_high - 1 {
    sky_chunk
  } else if joined(links, other) {
    other
  } else {
    void_chunk
  }
}

pub spec fn Atlas.matches(self, links: [ChunkId]) -> Bool {
  opaque

  links.size == face_count * @places.size and every chunk in first_chunk..@places.size {
    every face: Face {
      if joined(links, chunk) {
        chunk < chunk_limit
          and @is_loaded(chunk)
          and linked(links, chunk, face) == @wanted_link(links, chunk, face)
      } else {
        linked(links, chunk, face) == void_chunk
      }
    }
  }
}

// Each link between two chunks goes both ways.
pub spec fn are_mutual(links: [ChunkId]) -> Bool {
  opaque

  every chunk: Size {
    every face: Face { is_mutual(links, chunk, face) }
  }
}

pub spec fn is_mutual(links: [ChunkId], chunk: Int, face: Face) -> Bool {
  other = linked(links, chunk, face)
  chunk < first_chunk
    or other == void_chunk
    or (chunk < chunk_limit
      and other != chunk
      and joined(links, chunk)
      and if other == sky_chunk {
        face == :above
      } else {
        joined(links, other) and linked(links, other, opposite(face)) == chunk
      })
}

// Only joined chunks and the sky have light.
pub spec fn is_dark_outside(grid: Grid) -> Bool {
  every layer: Size {
    every spot in 0..256 {
      joined(grid.links, layer / 16)
        or grid.light.of(layer, spot) == if layer / 16 == sky_chunk { sunlight } else { dark }
    }
  }
}

pub spec fn is_sound(grid: Grid) -> Bool {
  grid.atlas().is_true()
    and grid.atlas().are_free(grid.vacant)
    and grid.atlas().matches(grid.links)
    and are_mutual(grid.links)
    and grid.light.is_summarized()
    and is_dark_outside(grid)
}

pub proof fn touching_is_mutual(atlas: Atlas, chunk: Int, face: Face) {
  require atlas.is_true() and atlas.is_loaded(chunk)

  spec other = atlas.adjacent(chunk, face)
  claim other == void_chunk
    or (other != chunk
      and atlas.is_loaded(other)
      and atlas.adjacent(other, opposite(face)) == chunk)

  claim if face == :above {
    other == if atlas.height(chunk) == atlas.chunks_high - 1 { void_chunk } else { chunk + 1 }
  }
}

pub proof fn links_are_mutual(atlas: Atlas, links: [ChunkId]) {
  require atlas.is_true() and atlas.matches(links)
  claim are_mutual(links)

  prove every chunk: Size {
    every face: Face { is_mutual(links, chunk, face) }
  } by {
    link_is_wanted(atlas, links, chunk, face)
    link_is_wanted(atlas, links, linked(links, chunk, face), opposite(face))
  }
}

pub proof fn link_is_wanted(atlas: Atlas, links: [ChunkId], chunk: Int, face: Face) {
  require atlas.matches(links)
  claim if joined(links, chunk) {
    chunk < chunk_limit
      and atlas.is_loaded(chunk)
      and linked(links, chunk, face) == atlas.wanted_link(links, chunk, face)
  } else {
    chunk < first_chunk or linked(links, chunk, face) == void_chunk
  }
}

pub proof fn link_is_mutual(links: [ChunkId], chunk: Size) {
  require are_mutual(links)
  claim every face: Face { is_mutual(links, chunk, face) }
  claim if joined(links, chunk) { chunk < chunk_limit }
}

pub proof fn links_to_chunk(links: [ChunkId], chunk: Size) {
  require are_mutual(links) and chunk >= first_chunk
  claim every face: Face { linked(links, chunk, face) != chunk }
  claim every one: Size {
    every face: Face {
      one < first_chunk
        or (linked(links, one, face) == chunk) == (linked(links, chunk, opposite(face)) == one)
    }
  }
}

// A chunk is loaded just if it was, and at the same height.
pub spec fn Atlas.keeps(self, was: Atlas, chunk: Int) -> Bool {
  @is_loaded(chunk) == was.is_loaded(chunk)
    and (not @is_loaded(chunk) or @height(chunk) == was.height(chunk))
}

pub proof fn growing_keeps_links(small: Atlas, large: Atlas, before: [ChunkId], after: [ChunkId]) {
  require small.is_true()
    and small.matches(before)
    and small.places.size <= large.places.size <= 1 << 56
  require small.chunks_high == large.chunks_high and identical(small.columns, large.columns)
  require after.size == face_count * large.places.size
    and every chunk in 0..small.places.size { large.places[chunk] == small.places[chunk] }
  require every chunk: Size {
    every face: Face { linked(after, chunk, face) == linked(before, chunk, face) }
  }

  claim large.is_true() and large.matches(after)
  claim every chunk: Size { large.keeps(small, chunk) }

  prove every chunk in first_chunk..large.places.size {
    every face: Face {
      if joined(after, chunk) {
        chunk < chunk_limit
          and large.is_loaded(chunk)
          and linked(after, chunk, face) == large.wanted_link(after, chunk, face)
      } else {
        linked(after, chunk, face) == void_chunk
      }
    }
  } by {
    link_is_wanted(small, before, chunk, face)
  }
}

// The second atlas has all that the first does, and one more column.
pub spec fn adds_column(less: Atlas, more: Atlas, x: Int, z: Int, bottom: ChunkId) -> Bool {
  less.chunks_high == more.chunks_high
    and less.places.size == more.places.size
    and less.columns.bottom(x, z) is none
    and more.columns.bottom(x, z) == bottom
    and (every other_x: Int {
      every other_z: Int {
        (other_x == x and other_z == z)
          or more.columns.bottom(other_x, other_z) == less.columns.bottom(other_x, other_z)
      }
    })
    and every chunk in 0..less.places.size {
      bottom <= chunk < bottom + less.chunks_high or more.places[chunk] == less.places[chunk]
    }
}

pub spec fn differ_by_column(less: Atlas, more: Atlas, bottom: Int) -> Bool {
  end = bottom + less.chunks_high
  less.chunks_high == more.chunks_high
    and less.places.size == more.places.size
    and (every chunk in bottom..end {
      more.is_loaded(chunk) and not less.is_loaded(chunk) and more.height(chunk) == chunk - bottom
    })
    and every chunk: Size {
      bottom <= chunk < end
        or (more.is_loaded(chunk) == less.is_loaded(chunk)
          and more.height(chunk) == less.height(chunk))
    }
}

spec fn touch_alike(less: Atlas, more: Atlas, bottom: Int) -> Bool {
  every chunk: Size {
    every face: Face {
      other = more.adjacent(chunk, face)
      not less.is_loaded(chunk)
        or less.adjacent(chunk, face)
          == if bottom <= other < bottom + less.chunks_high { void_chunk } else { other }
    }
  }
}

proof fn one_id_differs(
  less: Atlas,
  more: Atlas,
  new_x: Int,
  new_z: Int,
  bottom: ChunkId,
  x: Int,
  y: Int,
  z: Int,
) {
  require more.is_true() and adds_column(less, more, new_x, new_z, bottom)

  spec id = more.id_at(x, y, z)
  claim less.id_at(x, y, z)
    == if bottom <= id < bottom + less.chunks_high { void_chunk } else { id }

  prove id == void_chunk
    or (id < more.places.size and more.places[id].x == x and more.places[id].z == z)
}

proof fn one_column_differs(less: Atlas, more: Atlas, x: Int, z: Int, bottom: ChunkId) {
  require less.is_true() and more.is_true() and adds_column(less, more, x, z, bottom)
  claim differ_by_column(less, more, bottom) and touch_alike(less, more, bottom)

  prove every chunk: Size {
    every face: Face {
      other = more.adjacent(chunk, face)
      not less.is_loaded(chunk)
        or less.adjacent(chunk, face)
          == if bottom <= other < bottom + less.chunks_high { void_chunk } else { other }
    }
  } by {
    if less.is_loaded(chunk) {
      prove more.places[chunk] == less.places[chunk]
      one_id_differs(
        less,
        more,
        x,
        z,
        bottom,
        less.places[chunk].x + step(face, :west, :east),
        less.places[chunk].y + step(face, :below, :above),
        less.places[chunk].z + step(face, :north, :south),
      )
    }
  }
}

pub proof fn one_less_is_free(less: Atlas, more: Atlas, vacant: [ChunkId], bottom: ChunkId) {
  require differ_by_column(less, more, bottom)
    and less.chunks_high >= 1
    and less.places.size <= 1 << 56
  claim if less.are_free(vacant + [bottom]) { more.are_free(vacant) }
  claim if more.are_free(vacant) { less.are_free(vacant + [bottom]) }
}

pub proof fn adding_keeps_places(less: Atlas, more: Atlas, x: Int, z: Int, bottom: ChunkId) {
  require less.is_true() and less.is_free(bottom) and adds_column(less, more, x, z, bottom)
  require -(1 << 59) <= x < 1 << 59 and -(1 << 59) <= z < 1 << 59
  require every chunk in bottom..bottom + less.chunks_high {
    more.places[chunk].x == x
      and more.places[chunk].y == chunk - bottom
      and more.places[chunk].z == z
  }

  claim more.is_true()

  prove every other_x: Int {
    every other_z: Int {
      if less.columns.bottom(other_x, other_z) is some(first) {
        every chunk in first..first + less.chunks_high {
          less.is_loaded(chunk) and more.places[chunk] == less.places[chunk]
        }
      }
    }
  }
}

pub proof fn adding_keeps_links(
  less: Atlas,
  more: Atlas,
  x: Int,
  z: Int,
  bottom: ChunkId,
  links: [ChunkId],
) {
  require less.is_true()
    and more.is_true()
    and adds_column(less, more, x, z, bottom)
    and less.matches(links)
  claim differ_by_column(less, more, bottom) and more.matches(links)

  one_column_differs(less, more, x, z, bottom)
  prove every chunk in first_chunk..more.places.size {
    every face: Face {
      if joined(links, chunk) {
        more.is_loaded(chunk) and linked(links, chunk, face) == more.wanted_link(links, chunk, face)
      }
    }
  } by {
    link_is_wanted(less, links, chunk, face)
  }
}

// The links to and from the chunks in bottom..end lead to the void, and the rest are as they were.
pub spec fn cuts_off(before: [ChunkId], after: [ChunkId], bottom: Int, end: Int) -> Bool {
  after.size == before.size and every chunk: Size {
    every face: Face {
      other = linked(before, chunk, face)
      chunk < first_chunk
        or linked(after, chunk, face)
          == if bottom <= chunk < end or bottom <= other < end { void_chunk } else { other }
    }
  }
}

pub proof fn columns_are_stacks(atlas: Atlas, links: [ChunkId], x: Int, z: Int, bottom: ChunkId) {
  require atlas.is_true() and atlas.matches(links) and atlas.columns.bottom(x, z) == bottom

  spec end = bottom + atlas.chunks_high
  claim bottom >= first_chunk
  claim every chunk: Size {
    every face in verticals {
      if chunk >= first_chunk and bottom <= linked(links, chunk, face) < end {
        bottom <= chunk < end
      }
    }
  } by {
    link_is_wanted(atlas, links, chunk, face)
  }
}

pub proof fn removing_keeps_links(
  less: Atlas,
  more: Atlas,
  x: Int,
  z: Int,
  bottom: ChunkId,
  before: [ChunkId],
  after: [ChunkId],
) {
  spec end = bottom + more.chunks_high

  require more.is_true() and adds_column(less, more, x, z, bottom) and less.places == more.places
  require more.matches(before)
    and cuts_off(before, after, bottom, end)
    and more.places.size <= 1 << 56

  claim less.is_true() and differ_by_column(less, more, bottom) and less.matches(after)
  claim every chunk: Size {
    joined(after, chunk) == (joined(before, chunk) and not bottom <= chunk < end)
  }

  one_column_differs(less, more, x, z, bottom)
  columns_are_stacks(more, before, x, z, bottom)
  prove every chunk: Size {
    joined(after, chunk) == (joined(before, chunk) and not bottom <= chunk < end)
  }
}

// The links after a chunk's top, its bottom and some of its sides have been connected.
pub spec fn connects(
  atlas: Atlas,
  before: [ChunkId],
  after: [ChunkId],
  new: Int,
  done: [Face],
) -> Bool {
  after.size == before.size and every chunk: Size {
    every face: Face {
      chunk < first_chunk
        or linked(after, chunk, face)
          == if chunk == new and (not face.is_side or done.has(face)) {
            atlas.wanted_link(before, new, face)
          } else if (not face.is_side or done.has(opposite(face)))
              and chunk == atlas.wanted_link(before, new, opposite(face)) {
                new
              } else {
                linked(before, chunk, face)
              }
    }
  }
}

// A column's chunks have to be joined from the top down.
pub spec fn Atlas.can_join(self, links: [ChunkId], chunk: Int) -> Bool {
  @is_loaded(chunk)
    and not joined(links, chunk)
    and (@height(chunk) == @chunks_high - 1 or joined(links, chunk + 1))
}

// One more chunk is joined, with nothing below it. It's where some of the others had the void.
pub spec fn joins(before: [ChunkId], after: [ChunkId], new: Int) -> Bool {
  not joined(before, new)
    and joined(after, new)
    and linked(after, new, :below) == void_chunk
    and (every chunk: Size {
      chunk == new or joined(after, chunk) == joined(before, chunk)
    })
    and every chunk: Size {
      every face: Face {
        chunk < first_chunk
          or chunk == new
          or linked(after, chunk, face) == linked(before, chunk, face)
          or (linked(before, chunk, face) == void_chunk and linked(after, chunk, face) == new)
      }
    }
}

pub proof fn joins_from_above(atlas: Atlas, links: [ChunkId], new: ChunkId) {
  require atlas.is_true() and atlas.matches(links) and atlas.can_join(links, new)
  claim atlas.wanted_link(links, new, :above)
    == if atlas.height(new) == atlas.chunks_high - 1 { sky_chunk } else { new + 1 }
  claim atlas.wanted_link(links, new, :below) == void_chunk

  touching_is_mutual(atlas, new, :below)
}

pub proof fn joining_keeps_links(atlas: Atlas, before: [ChunkId], after: [ChunkId], new: ChunkId) {
  require atlas.is_true() and atlas.matches(before) and atlas.can_join(before, new)
  require connects(atlas, before, after, new, sides) and atlas.places.size <= 1 << 56
  claim atlas.matches(after) and joins(before, after, new)

  joins_from_above(atlas, before, new)

  prove every chunk: Size {
    every face: Face {
      chunk < first_chunk
        or ((if joined(after, chunk) {
          chunk < chunk_limit
            and atlas.is_loaded(chunk)
            and linked(after, chunk, face) == atlas.wanted_link(after, chunk, face)
        } else {
          linked(after, chunk, face) == void_chunk
        })
          and (chunk == new
            or linked(after, chunk, face) == linked(before, chunk, face)
            or (linked(before, chunk, face) == void_chunk and linked(after, chunk, face) == new)))
    }
  } by {
    link_is_wanted(atlas, before, chunk, face)
    touching_is_mutual(atlas, new, opposite(face))
  }
}
