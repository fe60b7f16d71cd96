// Brings the light back into line with the blocks, a step at a time.
//
// A cell's *due* is the light that `light_among` gives it, from its material and its neighbors. Two
// things hold between any two steps, so blocks may change at any time:
// - A cell that's brighter than its due, in any channel, is waiting to have light withdrawn.
// - A cell that's darker than its due, in any channel, is waiting to have light spread to it.
//
// So when nothing is waiting, every cell has exactly its due. Only one lighting of a world does,
// since light gets dimmer with each block unless it's falling, and so can't hold itself up in a
// circle.
import arrays
import ./changes { Changes }
import ./grid { Cell, Face, Grid, awaits_spread, awaits_withdrawal, edge_offset, sides }
import ./light { Light, choose, dark, faded, minus }
import ./material { Around, falling, light_among, may_have_lit, would_brighten }
import ./queue { Queue }
import ./space { Region, chunk_area, chunk_side }

pub type Repair { withdrawals: Queue, spreads: Queue, changes: Changes }

pub fn Repair.new() -> Repair {
  Repair { withdrawals: Queue.new(), spreads: Queue.new(), changes: Changes.new() }
}

pub fn Repair.is_done(self) -> Bool { @withdrawals.is_empty() and @spreads.is_empty() }

pub fn Repair.block_changed(edit self, edit grid: Grid, cell: Cell) {
  enqueue(edit @withdrawals, awaits_withdrawal, edit grid, cell)
  enqueue(edit @spreads, awaits_spread, edit grid, cell)
}

pub fn Repair.column_added(edit self, edit grid: Grid, first: Cell) {
  @changes.make_room(grid.places.size)
  for cell in reverse first..first + grid.column_volume() {
    enqueue(edit @spreads, awaits_spread, edit grid, cell)
  }
}

// Drops the work on a column that's about to be removed, and queues the cells that it may have lit.
pub fn Repair.column_leaving(edit self, edit grid: Grid, first: Cell) {
  end = first + grid.column_volume()
  @withdrawals.remove_between(first, end)
  @spreads.remove_between(first, end)
  for layer in first..end by chunk_area {
    for side in sides {
      for along in 0..chunk_side {
        cell = layer + edge_offset(side, along)
        outside = grid.neighbors(cell)[Int(side)]
        if may_have_lit(faded(grid.light[cell]), grid.material(outside), grid.light[outside]) {
          enqueue(edit @withdrawals, awaits_withdrawal, edit grid, outside)
        }
      }
    }
  }
}

// Returns the number of steps that it took.
pub fn Repair.run(edit self, edit grid: Grid, allowance: Size) -> Size {
  var steps: Size = 0

  // All old light goes before any spreads, or it could spread back to where it was withdrawn from.
  while steps < allowance and @withdrawals.pop() is some(cell) {
    @withdraw(edit grid, cell)
    steps += 1
  }

  while steps < allowance and @spreads.pop() is some(cell) {
    @spread(edit grid, cell)
    steps += 1
  }

  steps
}

// Returns where light has changed since the last call.
pub fn Repair.take_regions(edit self, grid: Grid) -> List<Region> {
  @changes.take_regions(grid.places)
}

// Puts out the channels in which a cell is brighter than its due, and queues the neighbors that it
// may have lit. A cell that still has another way to get its light keeps it, and ends the search.
inline fn Repair.withdraw(edit self, edit grid: Grid, cell: Cell) {
  grid.states[cell] &= ~awaits_withdrawal
  neighbors = grid.neighbors(cell)
  lights = arrays.map(neighbors, neighbor => grid.light[neighbor])
  (material, light) = (grid.material(cell), grid.light[cell])
  due = light_among(material, around(lights))
  excess = minus(light, due)
  if excess == dark { return }

  // The due may itself be old light, reflected by a neighbor. Dropping just that far would have the
  // two count each other down, so only the cell's own glow is kept.
  lowered = choose(excess, material.glow, light)
  grid.light[cell] = lowered
  @changes.add(cell)
  @spreads.make_room(1)
  enqueue_if(lowered != due, edit @spreads, awaits_spread, edit grid, cell)

  lost = choose(excess, light, dark)
  @withdrawals.make_room(6)
  for face in 0..6 {
    neighbor = neighbors[face]
    is_suspect = may_have_lit(sent(lost, face), grid.material(neighbor), lights[face])
    enqueue_if(is_suspect, edit @withdrawals, awaits_withdrawal, edit grid, neighbor)
  }
}

// Raises a cell to its due, and queues the neighbors that are now too dark.
inline fn Repair.spread(edit self, edit grid: Grid, cell: Cell) {
  grid.states[cell] &= ~awaits_spread
  neighbors = grid.neighbors(cell)
  lights = arrays.map(neighbors, neighbor => grid.light[neighbor])
  due = light_among(grid.material(cell), around(lights))
  if due == grid.light[cell] { return }
  grid.light[cell] = due
  @changes.add(cell)

  @spreads.make_room(6)
  for face in 0..6 {
    neighbor = neighbors[face]
    is_too_dark = would_brighten(sent(due, face), grid.material(neighbor), lights[face])
    enqueue_if(is_too_dark, edit @spreads, awaits_spread, edit grid, neighbor)
  }
}

inline fn around(lights: [Light; 6]) -> Around {
  [above, below, north, south, west, east] = lights
  Around { above, below, north, south, west, east }
}

// What a cell with this light sends through one of its faces.
inline fn sent(light: Light, face: Int) -> Light {
  if face == Int(Face.below) { falling(light) } else { faded(light) }
}

fn enqueue(edit queue: Queue, flag: u16, edit grid: Grid, cell: Cell) {
  queue.make_room(1)
  enqueue_if(true, edit queue, flag, edit grid, cell)
}

// The flag keeps a cell from being in a queue twice, so no queue outgrows the world.
inline fn enqueue_if(is_needed: Bool, edit queue: Queue, flag: u16, edit grid: Grid, cell: Cell) {
  state = grid.states[cell]
  flagged = state | (flag * u16(is_needed))
  grid.states[cell] = flagged
  queue.push_if(cell, flagged != state)
}
