// The loaded chunks that need drawing.
//
// A change puts its own chunk on the list, with a note of the other views that it reached. Those
// chunks are only looked up when some are taken, which keeps changes and updates quick. That's
// also when the empty ones are dropped.
import ./bits { take_lowest_bit, without }
import ./cube { chunk_in_cube, cube_size, middle_of_cube, number_in_cube, offset_of }
import ./grid { ChunkId, Grid, lowest_layer, void_chunk }
import ./layout { Atlas }
import ./picking { Picker }
import ./repair { Repair }
import ./sight { is_at_rest_around }
import ./space { Chunk, Column, Position, Region }
import ./view { Views, is_in_one_chunk, own_view, reaches, views_reached }

// A chunk is on the list if it has any views. `since` is how many takes had ended when it got
// there.
data Entry { views: Views = 0, position: u32 = 0, since: Size = 0 }

pub type DrawList {
  // In no particular order, though a column's are usually together.
  chunks: List<ChunkId> = [],
  // These two have an item for each of the grid's chunks.
  entries: List<Entry> = [],
  // A listed chunk is *kept* once one of its own blocks changes, or it's found not to be empty. It
  // then stays until it's handed over or unloaded, and its blocks needn't be looked at again.
  is_kept: List<Bool> = [],
  takes: Size = 0,
  picker: Picker = Picker.new(),
}
  claim every position, chunk in @chunks {
    @views(chunk) != 0 and @entries[chunk].position == position
  }
  claim every chunk, entry in @entries {
    entry.views == 0 or (entry.position < @chunks.size and @chunks[entry.position] == chunk)
  }

pub spec fn DrawList.views(self, chunk: Int) -> Views {
  if 0 <= chunk < @entries.size { @entries[chunk].views } else { 0 }
}

pub spec fn DrawList.keeps(self, chunk: Int) -> Bool {
  0 <= chunk < @is_kept.size and @is_kept[chunk]
}

// Whether a take may drop a chunk without handing it over.
pub spec fn DrawList.can_drop(self, grid: Grid, invisible: u16?, chunk: Int) -> Bool {
  id = invisible else return false
  not @keeps(chunk) and grid.blocks.has_only(16 * chunk, 16 * chunk + 16, id)
}

pub spec fn DrawList.has_only_loaded(self, atlas: Atlas) -> Bool {
  every chunk: Size { @views(chunk) == 0 or atlas.is_loaded(chunk) }
}

// Whether a chunk is on the list, or will be once its neighbors' notes are spelled out.
pub spec fn DrawList.has(self, atlas: Atlas, chunk: Chunk) -> Bool {
  any n in 0..cube_size { @has_from(atlas, chunk, n) }
}

// Whether the note is held by the chunk that has this one as number n of its cube.
pub spec fn DrawList.has_from(self, atlas: Atlas, chunk: Chunk, n: Int) -> Bool {
  holder = holder_of(atlas, chunk, n)
  holder != 0 and has_bit(@views(holder), n)
}

// The chunk that has this one as number n of its cube.
spec fn holder_of(atlas: Atlas, chunk: Chunk, n: Int) -> Int {
  atlas.id_at(chunk.x - offset_of(n).x, chunk.y - offset_of(n).y, chunk.z - offset_of(n).z)
}

pub spec fn DrawList.includes(self, other: DrawList) -> Bool {
  every chunk: Size {
    every n in 0..cube_size {
      has_bit(@views(chunk), n) or not has_bit(other.views(chunk), n)
    }
  }
}

pub fn DrawList.new() -> DrawList {
  claim every chunk: Size { result.views(chunk) == 0 }

  DrawList {}
}

pub fn DrawList.make_room(edit self, chunk_count: Size) {
  claim every chunk: Size { @views(chunk) == (old self).views(chunk) }
  claim every chunk: Size { @keeps(chunk) == (old self).keeps(chunk) }

  @entries.grow_to(chunk_count, Entry {})
  @is_kept.grow_to(chunk_count, false)
}

// Has a listed chunk handed over even if it's empty by then, since its old mesh would have to go.
pub inline fn DrawList.keep(edit self, chunk: ChunkId) {
  claim every other: Size { @keeps(other) == (other == chunk or (old self).keeps(other)) }

  @is_kept[chunk] = true
}

// Adds the chunks whose views are reached by a region of one chunk.
pub inline fn DrawList.add_region(
  edit self,
  grid: ProofOnly<Grid>,
  chunk: ChunkId,
  region: Region,
) {
  spec atlas = grid.atlas()
  spec low = region.low
  proved require @has_only_loaded(atlas) and atlas.is_true() and is_in_one_chunk(region)
  proved require chunk != 0
    and chunk == atlas.id_at(low.x.floor_div(16), low.y.floor_div(16), low.z.floor_div(16))
  claim @has_only_loaded(atlas) and @includes(old self) and @covers(atlas, region)

  @add(chunk, views_reached(region))
  prove every block: Position {
    every viewer: Chunk {
      if region.has(block) and viewer.sees(block) { @has(atlas, viewer) }
    }
  } by {
    note_is_found(self, atlas, region, block, viewer)
  }
}

pub fn DrawList.add_regions(edit self, grid: Grid, regions: [Region]) {
  spec atlas = grid.atlas()
  proved require @has_only_loaded(atlas) and atlas.is_true()
  claim @has_only_loaded(atlas) and @includes(old self)
  claim every region in regions { @covers(atlas, region) }

  for at, region in regions {
    invariant @has_only_loaded(atlas) and @includes(old self)
    invariant every done in regions[..at] { @covers(atlas, done) }

    place = region.low.chunk()
    if region.high.chunk() != place { panic("an update's region is in one chunk") }
    @add_region(
      proof_only(grid),
      grid.find(place) else panic("an update's region is loaded"),
      region,
    )
  }
}

// The list has every chunk whose view has a block of the region.
pub spec fn DrawList.covers(self, atlas: Atlas, region: Region) -> Bool {
  every block: Position {
    every viewer: Chunk {
      if region.has(block) and viewer.sees(block) { @has(atlas, viewer) }
    }
  }
}

proof fn note_is_found(
  list: DrawList,
  atlas: Atlas,
  region: Region,
  block: Position,
  viewer: Chunk,
) {
  spec x = region.low.x.floor_div(16)
  spec y = region.low.y.floor_div(16)
  spec z = region.low.z.floor_div(16)

  require is_in_one_chunk(region) and region.has(block) and viewer.sees(block)
  require atlas.id_at(x, y, z) != 0 and every n in 0..cube_size {
    if reaches(region, n) { has_bit(list.views(atlas.id_at(x, y, z)), n) }
  }

  claim list.has(atlas, viewer)

  prove list.has_from(atlas, viewer, number_in_cube(viewer.x - x, viewer.y - y, viewer.z - z))
}

// Adds all the chunks of a column, if it's loaded, and of the loaded ones around it.
pub fn DrawList.add_columns_around(edit self, grid: Grid, middle: Column) {
  spec atlas = grid.atlas()
  proved require atlas.is_true() and @has_only_loaded(atlas)
  claim @has_only_loaded(atlas) and @includes(old self)
  claim every chunk: Chunk {
    if atlas.id_at(chunk.x, chunk.y, chunk.z) != 0 and chunk.is_around(middle) {
      @has_from(atlas, chunk, middle_of_cube)
    }
  }

  bottoms = grid.columns_around(middle)
  for n, bottom in bottoms {
    invariant every done in 0..n {
      every chunk in bottoms[done]..bottoms[done] + grid.chunks_high {
        bottoms[done] == 0 or has_bit(@views(chunk), middle_of_cube)
      }
    }

    if bottom != void_chunk {
      @add_column(proof_only(grid), bottom, bottom + grid.chunks_high)
    }
  }
}

fn DrawList.add_column(edit self, grid: ProofOnly<Grid>, bottom: ChunkId, end: Size) {
  proved require @has_only_loaded(grid.atlas())
    and every chunk in bottom..end { grid.atlas().is_loaded(chunk) }
  claim @has_only_loaded(grid.atlas()) and @includes(old self)
  claim every chunk in bottom..end { has_bit(@views(chunk), middle_of_cube) }

  for chunk in bottom..end { @add(u32(chunk), own_view) }
}

inline fn DrawList.add(edit self, chunk: ChunkId, views: Views) {
  proved require views != 0
  claim every other: Size {
    @views(other)
      == if other == chunk { (old self).views(chunk) | views } else { (old self).views(other) }
  }

  claim @includes(old self) and every n in 0..cube_size {
    if has_bit(views, n) { has_bit(@views(chunk), n) }
  }

  claim @chunks.size >= (old @chunks).size
    and every at, other in old @chunks { @chunks[at] == other }

  edit entry = @entries[chunk]
  if entry.views == 0 {
    (entry.position, entry.since) = (u32(@chunks.size), @takes)
    @chunks.push(chunk)
  }

  entry.views |= views
}

// Drops a column's chunks, and their notes.
pub fn DrawList.remove_column(edit self, bottom: ChunkId, end: Size) {
  claim every chunk: Size {
    @views(chunk) == if bottom <= chunk < end { 0 } else { (old self).views(chunk) }
  }

  claim every chunk: Size {
    bottom <= chunk < end or @keeps(chunk) == (old self).keeps(chunk)
  }

  for chunk in bottom..end { @remove(u32(chunk)) }
}

fn DrawList.remove(edit self, chunk: ChunkId) {
  claim every other: Size {
    @views(other) == if other == chunk { 0 } else { (old self).views(other) }
  }

  claim every other: Size { other == chunk or @keeps(other) == (old self).keeps(other) }

  Entry { views, position, since: _ } = @entries[chunk]
  if views == 0 { return }
  @entries[@chunks[@chunks.size - 1]].position = position
  @entries[chunk].views = 0
  @is_kept[chunk] = false
  _ = @chunks.swap_remove(position)
}

// Gives each view that was reached a place of its own on the list.
fn DrawList.spell_out(edit self, grid: Grid) {
  spec atlas = grid.atlas()
  proved require atlas.is_true() and @has_only_loaded(atlas)
  claim @has_only_loaded(atlas)
  claim every chunk: Size { @views(chunk) == 0 or @views(chunk) == own_view }
  claim every chunk: Chunk {
    id = atlas.id_at(chunk.x, chunk.y, chunk.z)
    if id != 0 and (old self).has(atlas, chunk) { @views(id) == own_view }
  } by {
    notes_are_passed_on(old self, self, atlas, chunk)
  }

  for at in 0..@chunks.size {
    invariant @has_only_loaded(atlas)
    invariant @chunks.size >= (old @chunks).size
      and every i, other in old @chunks { @chunks[i] == other }
    invariant every chunk: Size {
      if (old self).views(chunk) != 0 and (old @entries)[chunk].position >= at {
        @views(chunk) != 0 and every n in 0..cube_size {
          has_bit(@views(chunk), n) or not has_bit((old self).views(chunk), n)
        }
      } else {
        (@views(chunk) == 0 or @views(chunk) == own_view)
          and passes_on(self, atlas, chunk, (old self).views(chunk))
      }
    }

    @pass_on(grid, @chunks[at])
  }
}

inline fn DrawList.pass_on(edit self, grid: Grid, chunk: ChunkId) {
  spec atlas = grid.atlas()
  spec was = old self
  proved require atlas.is_true() and @has_only_loaded(atlas) and @views(chunk) != 0
  claim @has_only_loaded(atlas) and @views(chunk) == own_view
  claim passes_on(self, atlas, chunk, was.views(chunk))
  claim every other: Size {
    other == chunk
      or @views(other) == was.views(other)
      or @views(other) == was.views(other) | own_view
  }

  claim @chunks.size >= was.chunks.size and every at, other in was.chunks { @chunks[at] == other }

  var others = without(replace(edit @entries[chunk].views, own_view), own_view)
  while others != 0 {
    invariant @has_only_loaded(atlas) and @views(chunk) == own_view
    invariant every n in 0..cube_size {
      has_bit(others, n) or not has_bit(was.views(chunk), n) or is_listed(self, atlas, chunk, n)
    }

    decreases others

    place = chunk_in_cube(grid.places[chunk], take_lowest_bit(edit others))
    if grid.find(place) is some(other) { @add(other, own_view) }
  }
}

proof fn notes_are_passed_on(before: DrawList, after: DrawList, atlas: Atlas, chunk: Chunk) {
  spec id = atlas.id_at(chunk.x, chunk.y, chunk.z)

  require atlas.is_true()
    and every holder: Size { passes_on(after, atlas, holder, before.views(holder)) }

  claim every n in 0..cube_size {
    if id != 0 and before.has_from(atlas, chunk, n) { after.views(id) != 0 }
  } by {
    holder = holder_of(atlas, chunk, n)
    prove holder == 0 or around(atlas, holder, n) == id
  }
}

spec fn passes_on(list: DrawList, atlas: Atlas, chunk: Int, views: Views) -> Bool {
  every n in 0..cube_size { not has_bit(views, n) or is_listed(list, atlas, chunk, n) }
}

// Whether number n of the cube around a chunk has a place of its own, if it's loaded.
spec fn is_listed(list: DrawList, atlas: Atlas, chunk: Int, n: Int) -> Bool {
  other = around(atlas, chunk, n)
  other == 0 or list.views(other) != 0
}

spec fn around(atlas: Atlas, chunk: Int, n: Int) -> Int {
  if not 0 <= chunk < atlas.places.size { return 0 }
  Chunk { x, y, z } = atlas.places[chunk]
  atlas.id_at(x + offset_of(n).x, y + offset_of(n).y, z + offset_of(n).z)
}

// Of the chunks that are ready, removes a few, and returns them nearest first.
pub fn DrawList.take_ready(
  edit self,
  grid: Grid,
  repair: Repair,
  from: Chunk,
  most: Size,
  surrounded_only: Bool,
  invisible: u16?,
) -> List<Chunk> {
  spec atlas = grid.atlas()
  proved require repair.tracks(grid) and @has_only_loaded(atlas)
  claim @has_only_loaded(atlas) and result.size <= most
  claim every chunk in result {
    atlas.id_at(chunk.x, chunk.y, chunk.z) != 0 and is_at_rest_around(grid, chunk.x, chunk.z)
  }

  claim if surrounded_only {
    every chunk in result { atlas.surrounds(chunk.x, chunk.z) }
  }

  claim every chunk: Chunk {
    id = atlas.id_at(chunk.x, chunk.y, chunk.z)
    if id != 0
        and (old self).has(atlas, chunk)
        and not result.has(chunk)
        and not (old self).can_drop(grid, invisible, id) {
      @has_from(atlas, chunk, middle_of_cube)
        and (@keeps(id) or not (old self).keeps(id))
        and (result.size == most or surrounded_only or not repair.is_done())
    }
  }

  @spell_out(grid)
  if invisible is some(id) { @drop_empty(grid, id) }
  ready = picking.available(@chunks, grid, repair, surrounded_only)
  taken =
    @picker.pick(ready, grid.places, from, most, surrounded_only, chunk => @entries[chunk].since)
  @remove_all(taken)
  @takes += 1
  chunks = taken.map(chunk => grid.places[chunk])
  prove every id in taken { chunks.has(grid.places[id]) }
  chunks
}

// Even those that aren't ready or surrounded go, so that no later take has to pass over them.
fn DrawList.drop_empty(edit self, grid: Grid, invisible: u16) {
  claim every chunk: Size {
    if (old self).can_drop(grid, invisible, chunk) {
      @views(chunk) == 0
    } else {
      @views(chunk) == (old self).views(chunk) and (@keeps(chunk) or not (old self).keeps(chunk))
    }
  }

  var empty = List<ChunkId>()
  for at, chunk in @chunks {
    invariant every other: Size {
      if (old self).can_drop(grid, invisible, other) {
        not @keeps(other)
      } else {
        @keeps(other) or not (old self).keeps(other)
      }
    }

    invariant every other in empty { (old self).can_drop(grid, invisible, other) }
    invariant every other in @chunks[..at] {
      empty.has(other) or not (old self).can_drop(grid, invisible, other)
    }

    if @is_kept[chunk] { continue }
    if grid.blocks.is_chunk_full_of(lowest_layer(chunk), invisible) {
      empty.push(chunk)
    } else {
      @is_kept[chunk] = true
    }
  }

  if not empty.is_empty() { @remove_all(empty) }
}

// Unlike `remove`, this keeps the rest in order. If the runs were broken up, a take that has to
// pass over the world's edge would be six times slower.
fn DrawList.remove_all(edit self, taken: [ChunkId]) {
  claim every chunk: Size {
    @views(chunk) == if any one in taken { one == chunk } { 0 } else { (old self).views(chunk) }
  }

  claim every chunk: Size {
    @keeps(chunk) == ((old self).keeps(chunk) and not any one in taken { one == chunk })
  }

  for chunk in taken { (@entries[chunk].views, @is_kept[chunk]) = (0, false) }

  spec cleared = @entries
  var kept = 0
  for at in 0..@chunks.size {
    invariant every i in at..@chunks.size { @chunks[i] == (old @chunks)[i] }
    invariant every i in 0..kept {
      @chunks[i] < cleared.size
        and cleared[@chunks[i]].views != 0
        and @entries[@chunks[i]].position == i
        and cleared[@chunks[i]].position < at
    }

    chunk = @chunks[at]
    if @entries[chunk].views == 0 { continue }
    (@chunks[kept], @entries[chunk].position) = (chunk, u32(kept))
    kept += 1
  }

  @chunks.truncate(kept)
}
