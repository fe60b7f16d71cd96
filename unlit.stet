// The line of columns that are waiting to be lit, in the order that they were loaded.
part proofs/unlit

import ./grid { ChunkId, Grid }
import ./layout { Atlas, is_sound, joined, joins }
import ./space { Column }

// The chunks of a new column that haven't been joined to the others. They're dark, and no light
// reaches them.
data Unlit { bottom: ChunkId, top: ChunkId }

pub type UnlitColumns { columns: Deque<Unlit> = Deque() }

// The line has just the loaded chunks that aren't joined.
pub spec fn UnlitColumns.tracks(self, grid: Grid) -> Bool {
  are_all_unlit(@columns.items(), grid.atlas(), grid.links)
}

pub fn UnlitColumns.new() -> UnlitColumns { UnlitColumns {} }

pub inline fn UnlitColumns.is_empty(self) -> Bool { @columns.is_empty() }

// Adds a column to the grid and to the back of the line. Returns false if one of the ids isn't a
// material's.
pub fn UnlitColumns.add(edit self, edit grid: Grid, column: Column, ids: [u16]) -> Bool {
  proved require is_sound(grid)
    and @tracks(grid)
    and grid.columns.bottom(column.x, column.z) is none
  claim is_sound(grid) and @tracks(grid)
  claim grid.keeps_lit_world(old grid) and grid.keeps_other_columns(old grid, column)
  claim result or identical(grid.columns, (old grid).columns)

  added = grid.add_column(column, ids)
  prove every other in @columns.items() { other.is_true(grid.atlas(), grid.links) }
  bottom = added else return false
  unlit = Unlit { bottom, top: u32(bottom + grid.chunks_high - 1) }
  proof one_more_is_unlit(@columns.items(), unlit, old grid, grid)
  @columns.push_back(unlit)
  true
}

// Removes a column from the grid, and from the line if it's there.
pub fn UnlitColumns.remove(edit self, edit grid: Grid, column: Column, bottom: ChunkId) {
  proved require is_sound(grid)
    and @tracks(grid)
    and grid.columns.bottom(column.x, column.z) == bottom
  claim is_sound(grid) and @tracks(grid)
  claim grid.is_without(old grid, bottom) and grid.keeps_other_columns(old grid, column)
  claim grid.columns.bottom(column.x, column.z) is none

  if not grid.is_joined(bottom) { @columns.retain(unlit => unlit.bottom != bottom) }
  grid.remove_column(column)
  proof one_less_is_unlit((old @columns).items(), @columns.items(), bottom, old grid, grid)
}

// Joins the first column's highest unlit chunk to the lit world, and returns it.
pub fn UnlitColumns.join_next(edit self, edit grid: Grid) -> ChunkId {
  proved require is_sound(grid) and @tracks(grid)
  claim is_sound(grid) and @tracks(grid) and joins((old grid).links, grid.links, result)

  edit column = @columns.first() else panic("a column is waiting")

  chunk = column.top
  if chunk == column.bottom { @columns.pop_front() } else { column.top -= 1 }
  grid.join(chunk)
  proof one_more_is_joined((old @columns).items(), @columns.items(), old grid, grid)
  chunk
}

spec fn are_all_unlit(columns: [Unlit], atlas: Atlas, links: [ChunkId]) -> Bool {
  opaque

  (every column in columns { column.is_true(atlas, links) })
    and (every i in 0..columns.size {
      every j in 0..i { columns[i].bottom != columns[j].bottom }
    })
    and every chunk: Size {
      not atlas.is_loaded(chunk)
        or joined(links, chunk)
        or any column in columns { column.bottom <= chunk <= column.top }
    }
}

spec fn Unlit.is_true(self, atlas: Atlas, links: [ChunkId]) -> Bool {
  @bottom <= @top and atlas.can_join(links, @top) and every chunk in @bottom..@top + 1 {
    atlas.is_loaded(chunk) and not joined(links, chunk) and atlas.height(chunk) == chunk - @bottom
  }
}
