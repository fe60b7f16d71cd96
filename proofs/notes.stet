// Why a note is found from each view that it reaches, and gets that chunk listed. None of this
// runs.
part of notes

proof fn note_is_found(notes: Notes, atlas: Atlas, region: Region, block: Position, viewer: Chunk) {
  spec x = region.low.x.floor_div(16)
  spec y = region.low.y.floor_div(16)
  spec z = region.low.z.floor_div(16)

  require is_in_one_chunk(region) and region.has(block) and viewer.sees(block)
  require atlas.id_at(x, y, z) != void_chunk and every n in 0..cube_size {
    if reaches(region, n) { has_bit(notes.views(atlas.id_at(x, y, z)), n) }
  }

  claim notes.has(atlas, viewer)

  prove notes.has_as(atlas, viewer, number_in_cube(viewer.x - x, viewer.y - y, viewer.z - z))
}

// A column takes its own notes when it goes, and those only have the chunks around it.
pub proof fn far_notes_stay(
  before: Notes,
  after: Notes,
  a: Grid,
  b: Grid,
  column: Column,
  bottom: ChunkId,
) {
  require a.atlas().is_true() and a.chunks_high == b.chunks_high
  require a.columns.bottom(column.x, column.z) == bottom and b.keeps_other_columns(a, column)
  require every holder: Size {
    bottom <= holder < bottom + a.chunks_high or after.views(holder) == before.views(holder)
  }

  claim every chunk: Chunk {
    every n in 0..cube_size {
      if before.has_as(a.atlas(), chunk, n) and not chunk.is_around(column) {
        after.has_as(b.atlas(), chunk, n)
      }
    }
  } by {
    holder = holder_of(a.atlas(), chunk, n)
    prove a.places[holder].x != column.x or a.places[holder].z != column.z
  }
}

proof fn notes_are_spelled_out(notes: Notes, list: ChunkList, atlas: Atlas, chunk: Chunk) {
  spec id = atlas.id_at(chunk.x, chunk.y, chunk.z)

  require atlas.is_true()
    and every holder: Size { has_all(list, atlas, holder, notes.views(holder)) }

  claim every n in 0..cube_size {
    if id != void_chunk and notes.has_as(atlas, chunk, n) { list.has(id) }
  } by {
    holder = holder_of(atlas, chunk, n)
    prove holder == void_chunk or id_in_cube(atlas, holder, n) == id
  }
}

// Whether the list has each loaded chunk whose view is in one note.
spec fn has_all(list: ChunkList, atlas: Atlas, holder: Int, views: Views) -> Bool {
  every n in 0..cube_size { not has_bit(views, n) or is_listed(list, atlas, holder, n) }
}

// Whether number n of a chunk's cube is on the list, if it's loaded.
spec fn is_listed(list: ChunkList, atlas: Atlas, holder: Int, n: Int) -> Bool {
  other = id_in_cube(atlas, holder, n)
  other == void_chunk or list.has(other)
}

spec fn id_in_cube(atlas: Atlas, middle: Int, n: Int) -> Int {
  if not 0 <= middle < atlas.places.size { return void_chunk }
  Chunk { x, y, z } = atlas.places[middle]
  atlas.id_at(x + offset_of(n).x, y + offset_of(n).y, z + offset_of(n).z)
}
