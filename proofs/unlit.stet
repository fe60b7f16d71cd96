// Why the line still has just the unlit chunks after each change to it. None of this runs.
part of unlit

proof fn one_more_is_unlit(columns: [Unlit], new: Unlit, before: Grid, after: Grid) {
  spec a = before.atlas()
  spec b = after.atlas()

  require are_all_unlit(columns, a, before.links)
    and new.is_true(b, after.links)
    and not a.is_loaded(new.bottom)
  require every column in columns { column.is_true(b, after.links) }
  require every chunk: Size {
    joined(before.links, chunk) == joined(after.links, chunk)
      and (new.bottom <= chunk <= new.top or b.keeps(a, chunk))
  }

  claim are_all_unlit(columns + [new], b, after.links)
}

proof fn one_less_is_unlit(
  all: [Unlit],
  rest: [Unlit],
  bottom: ChunkId,
  before: Grid,
  after: Grid,
) {
  spec a = before.atlas()
  spec b = after.atlas()
  spec end = bottom + a.chunks_high

  require are_all_unlit(all, a, before.links)
    and layout.differ_by_column(b, a, bottom)
    and a.is_true()
  require rest
    == if joined(before.links, bottom) { all } else { all.filter(unlit => unlit.bottom != bottom) }
  require every chunk: Size {
    joined(after.links, chunk) == (joined(before.links, chunk) and not bottom <= chunk < end)
  }

  claim are_all_unlit(rest, b, after.links)
}

proof fn one_more_is_joined(columns: [Unlit], rest: [Unlit], before: Grid, after: Grid) {
  spec atlas = after.atlas()

  require columns.size > 0
    and are_all_unlit(columns, atlas, before.links)
    and joins(before.links, after.links, columns[0].top)

  spec first = columns[0]

  require if first.top == first.bottom {
    rest == columns[1..]
  } else {
    rest.size == columns.size
      and rest[0].bottom == first.bottom
      and rest[0].top == first.top - 1
      and every i in 1..rest.size { rest[i] == columns[i] }
  }

  claim are_all_unlit(rest, atlas, after.links)
}

// A column's chunks are joined from the top, so they all are if its lowest one is.
pub proof fn lowest_is_joined_last(unlit: UnlitColumns, grid: Grid, bottom: ChunkId) {
  spec atlas = grid.atlas()

  require atlas.is_true() and unlit.tracks(grid) and atlas.is_bottom(bottom)

  claim if joined(grid.links, bottom) {
    every chunk in bottom..bottom + grid.chunks_high { joined(grid.links, chunk) }
  }
}
