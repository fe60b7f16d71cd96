// A list of chunks that need drawing, with what's known of each and how long it has waited.
import ./grid { ChunkId }
import ./layout { Atlas }

// A take looks at an `unchecked` chunk's blocks, and drops it if it's empty. One that's `not_empty`
// needn't be looked at again. One whose own blocks have `changed` is handed over even if it's
// empty, since its old mesh has to go.
pub type Status = unlisted | unchecked | not_empty | changed

// `since` is how many takes had ended when the chunk was listed.
data Entry { status: Status = :unlisted, position: u32 = 0, since: Size = 0 }

pub type ChunkList {
  // In no particular order, though a column's are usually together.
  pub readonly chunks: List<ChunkId> = [],
  // This has an item for each of the grid's chunks.
  entries: List<Entry> = [],
  takes: Size = 0,
}
  claim every position, chunk in @chunks { @has(chunk) and @entries[chunk].position == position }
  claim every chunk, entry in @entries {
    entry.status is :unlisted
      or (entry.position < @chunks.size and @chunks[entry.position] == chunk)
  }

pub spec fn ChunkList.status(self, chunk: Int) -> Status {
  if 0 <= chunk < @entries.size { @entries[chunk].status } else { :unlisted }
}

pub spec fn ChunkList.has(self, chunk: Int) -> Bool { @status(chunk) is not :unlisted }

// Whether a chunk stays on the list until it's handed over or unloaded.
pub spec fn ChunkList.must_draw(self, chunk: Int) -> Bool {
  @status(chunk) is :not_empty | :changed
}

// The other list's chunks are all here, each with the same status.
pub spec fn ChunkList.includes(self, other: ChunkList) -> Bool {
  every chunk: Size {
    not other.has(chunk) or @status(chunk) == other.status(chunk)
  }
}

pub spec fn ChunkList.has_only_loaded(self, atlas: Atlas) -> Bool {
  every chunk: Size { not @has(chunk) or atlas.is_loaded(chunk) }
}

pub fn ChunkList.new() -> ChunkList {
  claim every chunk: Size { not result.has(chunk) }

  ChunkList {}
}

pub fn ChunkList.make_room(edit self, chunk_count: Size) {
  claim every chunk: Size { @status(chunk) == (old self).status(chunk) }

  @entries.grow_to(chunk_count, Entry {})
}

pub inline fn ChunkList.is_unchecked(self, chunk: ChunkId) -> Bool {
  claim result == (@status(chunk) is :unchecked)

  @entries[chunk].status is :unchecked
}

pub inline fn ChunkList.listed_since(self, chunk: ChunkId) -> Size { @entries[chunk].since }

// Adds one to the wait of every chunk that's still listed.
pub inline fn ChunkList.end_take(edit self) { @takes += 1 }

// A chunk that's listed already keeps its status and its wait.
pub inline fn ChunkList.add(edit self, chunk: ChunkId) {
  claim @includes(old self)
  claim every other: Size { @has(other) == (other == chunk or (old self).has(other)) }

  if @entries[chunk].status is not :unlisted { return }
  @entries[chunk] = Entry { status: :unchecked, position: u32(@chunks.size), since: @takes }
  @chunks.push(chunk)
}

pub inline fn ChunkList.mark(edit self, chunk: ChunkId, status: Status) {
  proved require @has(chunk) and status is not :unlisted
  claim every other: Size {
    @status(other) == if other == chunk { status } else { (old self).status(other) }
  }

  @entries[chunk].status = status
}

pub fn ChunkList.remove(edit self, chunk: ChunkId) {
  claim every other: Size {
    @status(other) == if other == chunk { :unlisted } else { (old self).status(other) }
  }

  Entry { status, position, since: _ } = @entries[chunk]
  if status is :unlisted { return }
  @entries[@chunks[@chunks.size - 1]].position = position
  @entries[chunk].status = :unlisted
  _ = @chunks.swap_remove(position)
}

// Unlike `remove`, this keeps the rest in order. If the runs were broken up, a take that has to
// pass over the world's edge would be six times slower.
pub fn ChunkList.remove_all(edit self, gone: [ChunkId]) {
  claim every chunk: Size {
    @status(chunk)
      == if any one in gone { one == chunk } { :unlisted } else { (old self).status(chunk) }
  }

  for chunk in gone { @entries[chunk].status = :unlisted }

  spec cleared = @entries
  var size = 0
  for at in 0..@chunks.size {
    invariant every i in at..@chunks.size { @chunks[i] == (old @chunks)[i] }
    invariant every i in 0..size {
      @chunks[i] < cleared.size
        and cleared[@chunks[i]].status is not :unlisted
        and @entries[@chunks[i]].position == i
        and cleared[@chunks[i]].position < at
    }

    chunk = @chunks[at]
    if @entries[chunk].status is :unlisted { continue }
    (@chunks[size], @entries[chunk].position) = (chunk, u32(size))
    size += 1
  }

  @chunks.truncate(size)
}
