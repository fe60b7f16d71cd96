// The views that changes and updates have reached since the last take.
//
// A chunk holds a *note* of which views in its cube were reached from inside it. The other chunks
// are only looked up in the next take, which keeps changes and updates quick.
part proofs/notes

import ./bits { take_lowest_bit, without }
import ./chunklist { ChunkList }
import ./cube { chunk_in_cube, cube_size, number_in_cube, offset_of }
import ./grid { ChunkId, Grid, void_chunk }
import ./layout { Atlas }
import ./space { Chunk, Column, Position, Region }
import ./view { Views, is_in_one_chunk, own_view, reaches, views_reached }

// A chunk is among the holders, at this position, if its note has any views.
data Note { views: Views = 0, position: u32 = 0 }

pub type Notes {
  holders: List<ChunkId> = [],
  // This has an item for each of the grid's chunks.
  notes: List<Note> = [],
}
  claim every position, chunk in @holders {
    @views(chunk) != 0 and @notes[chunk].position == position
  }
  claim every chunk, note in @notes {
    note.views == 0 or (note.position < @holders.size and @holders[note.position] == chunk)
  }

pub spec fn Notes.views(self, holder: Int) -> Views {
  if 0 <= holder < @notes.size { @notes[holder].views } else { 0 }
}

// Whether any note has a chunk's view.
pub spec fn Notes.has(self, atlas: Atlas, chunk: Chunk) -> Bool {
  any n in 0..cube_size { @has_as(atlas, chunk, n) }
}

// Whether it's in the note of the chunk that has this one as number n of its cube.
spec fn Notes.has_as(self, atlas: Atlas, chunk: Chunk, n: Int) -> Bool {
  holder = holder_of(atlas, chunk, n)
  holder != void_chunk and has_bit(@views(holder), n)
}

spec fn holder_of(atlas: Atlas, chunk: Chunk, n: Int) -> Int {
  atlas.id_at(chunk.x - offset_of(n).x, chunk.y - offset_of(n).y, chunk.z - offset_of(n).z)
}

// The notes have every view that has a block of the region.
pub spec fn Notes.covers(self, atlas: Atlas, region: Region) -> Bool {
  every block: Position {
    every viewer: Chunk {
      if region.has(block) and viewer.sees(block) { @has(atlas, viewer) }
    }
  }
}

pub spec fn Notes.includes(self, other: Notes) -> Bool {
  every holder: Size {
    every n in 0..cube_size {
      has_bit(@views(holder), n) or not has_bit(other.views(holder), n)
    }
  }
}

pub spec fn Notes.has_only_loaded(self, atlas: Atlas) -> Bool {
  every holder: Size { @views(holder) == 0 or atlas.is_loaded(holder) }
}

pub fn Notes.new() -> Notes {
  claim every holder: Size { result.views(holder) == 0 }

  Notes {}
}

pub fn Notes.make_room(edit self, chunk_count: Size) {
  claim every holder: Size { @views(holder) == (old self).views(holder) }

  @notes.grow_to(chunk_count, Note {})
}

// Notes the views that are reached by a region of one chunk.
pub inline fn Notes.add_region(edit self, grid: ProofOnly<Grid>, chunk: ChunkId, region: Region) {
  spec atlas = grid.atlas()
  spec low = region.low
  proved require @has_only_loaded(atlas) and atlas.is_true() and is_in_one_chunk(region)
  proved require chunk != void_chunk
    and chunk == atlas.id_at(low.x.floor_div(16), low.y.floor_div(16), low.z.floor_div(16))
  claim @has_only_loaded(atlas) and @includes(old self) and @covers(atlas, region)

  @add(chunk, views_reached(region))
  prove every block: Position {
    every viewer: Chunk {
      if region.has(block) and viewer.sees(block) { @has(atlas, viewer) }
    }
  } by {
    note_is_found(self, atlas, region, block, viewer)
  }
}

inline fn Notes.add(edit self, holder: ChunkId, views: Views) {
  proved require views != 0
  claim every other: Size {
    @views(other)
      == if other == holder { (old self).views(holder) | views } else { (old self).views(other) }
  }

  claim @includes(old self) and every n in 0..cube_size {
    if has_bit(views, n) { has_bit(@views(holder), n) }
  }

  edit note = @notes[holder]
  if note.views == 0 {
    note.position = u32(@holders.size)
    @holders.push(holder)
  }

  note.views |= views
}

pub inline fn Notes.remove(edit self, holder: ChunkId) {
  claim every other: Size {
    @views(other) == if other == holder { 0 } else { (old self).views(other) }
  }

  Note { views, position } = @notes[holder]
  if views == 0 { return }
  @notes[@holders[@holders.size - 1]].position = position
  @notes[holder].views = 0
  _ = @holders.swap_remove(position)
}

// Lists each loaded chunk whose view is in a note, and drops the notes.
pub fn Notes.spell_out(edit self, grid: Grid, edit list: ChunkList) {
  spec atlas = grid.atlas()
  proved require atlas.is_true() and @has_only_loaded(atlas) and list.has_only_loaded(atlas)
  claim list.has_only_loaded(atlas) and list.includes(old list)
  claim every holder: Size { @views(holder) == 0 }
  claim every chunk: Chunk {
    id = atlas.id_at(chunk.x, chunk.y, chunk.z)
    if id != void_chunk and (old self).has(atlas, chunk) { list.has(id) }
  } by {
    notes_are_spelled_out(old self, list, atlas, chunk)
  }

  for at, holder in @holders {
    invariant every other: Size {
      if (old self).views(other) != 0 and (old @notes)[other].position >= at {
        @views(other) == (old self).views(other)
      } else {
        @views(other) == 0 and has_all(list, atlas, other, (old self).views(other))
      }
    }

    list_views(edit list, grid, holder, replace(edit @notes[holder].views, 0))
  }

  @holders.clear()
}

inline fn list_views(edit list: ChunkList, grid: Grid, holder: ChunkId, views: Views) {
  spec atlas = grid.atlas()
  proved require atlas.is_true() and list.has_only_loaded(atlas) and atlas.is_loaded(holder)
  claim list.has_only_loaded(atlas) and list.includes(old list)
  claim has_all(list, atlas, holder, views)

  list.add(holder)
  var others = without(views, own_view)
  while others != 0 {
    invariant list.has_only_loaded(atlas) and list.includes(old list)
    invariant every n in 0..cube_size {
      has_bit(others, n) or not has_bit(views, n) or is_listed(list, atlas, holder, n)
    }

    decreases others

    place = chunk_in_cube(grid.places[holder], take_lowest_bit(edit others))
    if grid.find(place) is some(other) { list.add(other) }
  }
}
