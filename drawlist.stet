// The loaded chunks that need drawing: what puts them on the list, and how a take gets them off.
import ./chunklist { ChunkList }
import ./emptiness { can_drop, drop_empty }
import ./grid { ChunkId, Grid, void_chunk }
import ./layout { Atlas }
import ./notes { Notes }
import ./picking { Picker }
import ./repair { Repair }
import ./sight { is_at_rest_around }
import ./space { Chunk, Column, Position, Region }

pub type DrawList { list: ChunkList, notes: Notes, picker: Picker }

// Whether a chunk is on the list, or will be once the notes are spelled out.
pub spec fn DrawList.has(self, atlas: Atlas, chunk: Chunk) -> Bool {
  @list.has(atlas.id_at(chunk.x, chunk.y, chunk.z)) or @notes.has(atlas, chunk)
}

pub spec fn DrawList.must_draw(self, chunk: Int) -> Bool { @list.must_draw(chunk) }

pub spec fn DrawList.has_only_loaded(self, atlas: Atlas) -> Bool {
  @list.has_only_loaded(atlas) and @notes.has_only_loaded(atlas)
}

pub fn DrawList.new() -> DrawList {
  DrawList { list: ChunkList.new(), notes: Notes.new(), picker: Picker.new() }
}

pub fn DrawList.make_room(edit self, chunk_count: Size) {
  @list.make_room(chunk_count)
  @notes.make_room(chunk_count)
}

// Adds the chunks whose views have a block that has changed, given the one that it's in.
pub inline fn DrawList.add_block(edit self, grid: ProofOnly<Grid>, own: ChunkId, block: Position) {
  spec atlas = grid.atlas()
  proved require @has_only_loaded(atlas) and atlas.is_true()
  proved require own != void_chunk and own == sight.chunk_at(grid, block.x, block.y, block.z)
  claim @has_only_loaded(atlas)
  claim every chunk: Chunk {
    if (old self).has(atlas, chunk) or chunk.sees(block) { @has(atlas, chunk) }
  }

  claim every chunk: Size {
    @must_draw(chunk) == (chunk == own or (old self).must_draw(chunk))
  }

  @notes.add_region(grid, own, Region { low: block, high: block })
  @list.add(own)
  @list.mark(own, :changed)
}

// Adds the chunks whose views an update's regions reach.
pub fn DrawList.add_regions(edit self, grid: Grid, regions: [Region]) {
  spec atlas = grid.atlas()
  proved require @has_only_loaded(atlas) and atlas.is_true()
  claim @has_only_loaded(atlas) and @notes.includes(old @notes)
  claim every region in regions { @notes.covers(atlas, region) }

  for at, region in regions {
    invariant @has_only_loaded(atlas) and @notes.includes(old @notes)
    invariant every done in regions[..at] { @notes.covers(atlas, done) }

    place = region.low.chunk()
    if region.high.chunk() != place { panic("an update's region is in one chunk") }
    chunk = grid.find(place) else panic("an update's region is loaded")
    @notes.add_region(proof_only(grid), chunk, region)
  }
}

// Adds all the chunks of a column, if it's loaded, and of the loaded ones around it.
pub fn DrawList.add_columns_around(edit self, grid: Grid, middle: Column) {
  spec atlas = grid.atlas()
  proved require atlas.is_true() and @has_only_loaded(atlas)
  claim @has_only_loaded(atlas) and @list.includes(old @list)
  claim every chunk: Chunk {
    id = atlas.id_at(chunk.x, chunk.y, chunk.z)
    if id != void_chunk and chunk.is_around(middle) { @list.has(id) }
  }

  bottoms = grid.columns_around(middle)
  for n, bottom in bottoms {
    invariant every done in 0..n {
      every chunk in bottoms[done]..bottoms[done] + grid.chunks_high {
        bottoms[done] == void_chunk or @list.has(chunk)
      }
    }

    if bottom != void_chunk {
      @add_column(proof_only(grid), bottom, bottom + grid.chunks_high)
    }
  }
}

fn DrawList.add_column(edit self, grid: ProofOnly<Grid>, bottom: ChunkId, end: Size) {
  proved require @has_only_loaded(grid.atlas())
    and every chunk in bottom..end { grid.atlas().is_loaded(chunk) }
  claim @has_only_loaded(grid.atlas()) and @list.includes(old @list)
  claim every chunk in bottom..end { @list.has(chunk) }

  for chunk in bottom..end { @list.add(u32(chunk)) }
}

// Drops the chunks and notes of a column that has just left the grid, and adds those around it.
pub fn DrawList.remove_column(
  edit self,
  grid: Grid,
  column: Column,
  bottom: ChunkId,
  was: ProofOnly<Grid>,
) {
  spec atlas = grid.atlas()
  proved require atlas.is_true() and was.atlas().is_true() and @has_only_loaded(was.atlas())
  proved require was.columns.bottom(column.x, column.z) == bottom
    and grid.columns.bottom(column.x, column.z) is none
  proved require grid.is_without(was, bottom) and grid.keeps_other_columns(was, column)
  claim @has_only_loaded(atlas)
  claim every chunk: Chunk {
    if atlas.id_at(chunk.x, chunk.y, chunk.z) != void_chunk
        and ((old self).has(was.atlas(), chunk) or chunk.is_around(column)) {
      @has(atlas, chunk)
    }
  } by {
    id = atlas.id_at(chunk.x, chunk.y, chunk.z)
    prove id == was.atlas().id_at(chunk.x, chunk.y, chunk.z) and atlas.is_loaded(id)
  }

  claim every chunk: Size {
    if (old self).must_draw(chunk) and atlas.is_loaded(chunk) { @must_draw(chunk) }
  }

  @drop_chunks(bottom, bottom + grid.chunks_high)
  proof notes.far_notes_stay(old @notes, @notes, was, grid, column, bottom)
  @add_columns_around(grid, column)
}

fn DrawList.drop_chunks(edit self, bottom: ChunkId, end: Size) {
  claim every chunk: Size {
    @list.status(chunk) == if bottom <= chunk < end { :unlisted } else { (old @list).status(chunk) }
  }

  claim every chunk: Size {
    @notes.views(chunk) == if bottom <= chunk < end { 0 } else { (old @notes).views(chunk) }
  }

  for chunk in bottom..end {
    @list.remove(u32(chunk))
    @notes.remove(u32(chunk))
  }
}

// Of the chunks that are ready, removes a few, and returns them nearest first.
pub fn DrawList.take_ready(
  edit self,
  grid: Grid,
  repair: Repair,
  from: Chunk,
  most: Size,
  surrounded_only: Bool,
  invisible: u16?,
) -> List<Chunk> {
  spec atlas = grid.atlas()
  proved require repair.tracks(grid) and @has_only_loaded(atlas)
  claim @has_only_loaded(atlas) and result.size <= most
  claim every chunk in result {
    atlas.id_at(chunk.x, chunk.y, chunk.z) != void_chunk
      and is_at_rest_around(grid, chunk.x, chunk.z)
  }

  claim if surrounded_only {
    every chunk in result { atlas.surrounds(chunk.x, chunk.z) }
  }

  claim every chunk: Chunk {
    id = atlas.id_at(chunk.x, chunk.y, chunk.z)
    if id != void_chunk
        and (old self).has(atlas, chunk)
        and not result.has(chunk)
        and not can_drop(old @list, grid.blocks, invisible, id) {
      @list.has(id)
        and (@must_draw(id) or not (old self).must_draw(id))
        and (result.size == most or surrounded_only or not repair.is_done())
    }
  }

  @notes.spell_out(grid, edit @list)
  if invisible is some(id) { drop_empty(edit @list, grid.blocks, id) }
  ready = picking.available(@list.chunks, grid, repair, surrounded_only)
  taken = @picker.pick(
    ready,
    grid.places,
    from,
    most,
    surrounded_only,
    chunk => @list.listed_since(chunk),
  )
  @list.remove_all(taken)
  @list.end_take()
  chunks = taken.map(chunk => grid.places[chunk])
  prove every id in taken { chunks.has(grid.places[id]) }
  chunks
}
