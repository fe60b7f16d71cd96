// The strips that are waiting for a repair, in a queue for each job. drain.stet works through them.
//
// A block's *due* is the light that the rule gives it, from its material and its neighbors.
// Two things hold between any two steps, so blocks may change at any time:
// - If a block is brighter than its due in any channel, its strip is waiting to have light
//   withdrawn.
// - If a block is darker than its due in any channel, its strip is waiting to have light spread to
//   it, or its chunk hasn't been joined yet.
//
// So when nothing is waiting, every block has exactly its due. Only one lighting of a world does,
// since light gets dimmer with each block unless it's falling, and so can't hold itself up in a
// circle.
part drain

import ./blocks { Layer }
import ./borders
import ./dues { needs, other_than }
import ./grid { ChunkId, Face, Grid, face_count, first_layer, lowest_layer }
import ./layout { is_sound, joined, joins }
import ./queue { ColumnHeight, Queue, Waiting }
import ./relit { Relit, whole_axis }
import ./space { Chunk }
import ./strip { StripNumber, northmost, southmost }
import ./upkeep { has_only_joined }
import ./visit { Task }

// The first three are the changes' work. Refills are the spreads that a long run of withdrawals
// calls for. A large shadow piles them up, so they're kept out of the other changes' way.
//
// First spreads carry the light of the chunk whose turn it is, on its way in or out, so that it
// doesn't depend on the changes.
pub table Job   | task: Task {
  withdrawals   | :withdraw
  refills       | :spread
  spreads       | :spread
  first_spreads | :spread
}

// A run of withdrawals is long after this many steps. Breaking a lamp takes about 700.
pub const long_run = 2048

pub type Backlog {
  // In the order of Job.
  queues: [Queue; 4],
  // These two decide which queue new work goes in. One is the chunk that was joined last, and the
  // other is the steps that withdrawals have taken since they last ran out.
  new_chunk: Chunk = Chunk { x: 0, y: 0, z: 0 },
  withdrawn: Size = 0,
}

// The two invariants.
pub spec fn Backlog.tracks(self, grid: Grid) -> Bool {
  is_sound(grid)
    and @accounts_for(grid, :withdraw)
    and @accounts_for(grid, :spread)
    and every job: Job { has_only_joined(@queue(job), grid.links) }
}

// Every joined block that needs the task is waiting for it.
spec fn Backlog.accounts_for(self, grid: Grid, task: Task) -> Bool {
  every layer: Layer {
    every spot in 0..256 {
      if joined(grid.links, layer / 16) and needs(grid, task, layer, spot) {
        any job: Job { job.task == task and @queue(job).has(layer, spot) }
      }
    }
  }
}

pub spec fn Backlog.is_indexed(self) -> Bool {
  every job: Job { @queue(job).is_indexed() }
}

pub fn Backlog.new(chunks_high: ColumnHeight) -> Backlog {
  Backlog { queues: [Queue.new(chunks_high); 4] }
}

pub inline fn Backlog.queue(self, job: Job) -> edit Queue { @queues[Int(job)] }

pub inline fn Backlog.has_work(self, job: Job) -> Bool { not @queue(job).is_empty() }

// Whether work is left from a change of a block, or from an unload.
pub inline fn Backlog.has_changes(self) -> Bool {
  @has_work(:withdrawals) or @has_work(:refills) or @has_work(:spreads)
}

pub inline fn Backlog.make_room(edit self, chunk_count: Size) {
  for edit queue in @queues { queue.make_room(lowest_layer(chunk_count)) }
}

// Drops the work on a column, which has the chunks in bottom..end.
pub inline fn Backlog.retire(edit self, bottom: ChunkId, end: Size) {
  for edit queue in @queues { queue.retire(lowest_layer(bottom), lowest_layer(end)) }
}

// Lets `has_column` be asked, until more work is queued.
pub inline fn Backlog.index_columns(edit self) {
  for edit queue in @queues { queue.index_columns() }
}

// Whether any work is waiting in a column, which has the chunks in bottom..end.
pub inline fn Backlog.has_column(self, bottom: ChunkId, end: Size) -> Bool {
  proved require @is_indexed()
  claim if result {
    any job: Job { @has_work(job) }
  }

  claim every job: Job {
    every layer in 16 * bottom..16 * end { result or @queue(job).strips(layer) == 0 }
  }

  (lowest, highest) = (lowest_layer(bottom), lowest_layer(end) - 1)
  @queues.any(queue => not queue.is_empty() and queue.has_column(lowest, highest))
}

// Gives a chunk that has just been joined its direct sunlight, and queues the rest of its light.
pub fn Backlog.begin_turn(
  edit self,
  edit grid: Grid,
  edit relit: Relit,
  chunk: ChunkId,
  unjoined: ProofOnly<Grid>,
) {
  proved require @tracks(unjoined) and is_sound(grid) and joins(unjoined.links, grid.links, chunk)
  proved require identical(unjoined.blocks, grid.blocks) and identical(unjoined.light, grid.light)
  claim @tracks(grid) and relit.records(old relit, (old grid).light, grid.light)
  claim @has_changes() == (old self).has_changes()

  @new_chunk = grid.places[chunk]
  edit queue = @queue(:first_spreads)
  sunny = borders.first_light(edit grid, edit queue, chunk)
  proof upkeep.joining_is_accounted_for(unjoined, old grid, grid, queue, chunk, sunny, :withdraw)
  proof upkeep.joining_is_accounted_for(unjoined, old grid, grid, queue, chunk, sunny, :spread)
  if sunny != 0 { relit.add(chunk, whole_axis, sunny, whole_axis) }
}
