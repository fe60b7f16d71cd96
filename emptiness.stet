// Drops the chunks that have nothing to draw from the list.
import ./blocks { Blocks }
import ./chunklist { ChunkList }
import ./grid { ChunkId, lowest_layer }

// Whether a take may drop a chunk without handing it over.
pub spec fn can_drop(list: ChunkList, blocks: Blocks, invisible: u16?, chunk: Int) -> Bool {
  id = invisible else return false
  not list.must_draw(chunk) and blocks.has_only(16 * chunk, 16 * chunk + 16, id)
}

// Even those that aren't ready or surrounded go, so that no later take has to pass over them.
pub fn drop_empty(edit list: ChunkList, blocks: Blocks, invisible: u16) {
  spec was = old list
  claim every chunk: Size {
    if can_drop(was, blocks, invisible, chunk) {
      not list.has(chunk)
    } else {
      list.has(chunk) == was.has(chunk) and (list.must_draw(chunk) or not was.must_draw(chunk))
    }
  }

  var empty = List<ChunkId>()
  for at in 0..list.chunks.size {
    invariant every other: Size {
      list.status(other) == was.status(other)
        or (was.has(other)
          and list.must_draw(other)
          and not can_drop(was, blocks, invisible, other))
    }

    invariant every other in empty { can_drop(was, blocks, invisible, other) }
    invariant every other in was.chunks[..at] {
      empty.has(other) or not can_drop(was, blocks, invisible, other)
    }

    chunk = list.chunks[at]
    if not list.is_unchecked(chunk) { continue }
    if blocks.is_chunk_full_of(lowest_layer(chunk), invisible) {
      empty.push(chunk)
    } else {
      list.mark(chunk, :not_empty)
    }
  }

  if not empty.is_empty() { list.remove_all(empty) }
}
