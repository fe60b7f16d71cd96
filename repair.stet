// Brings the light back into line with the blocks, a strip at a time.
//
// A block's *due* is the light that `light_among` gives it, from its material and its neighbors.
// Two things hold between any two steps, so blocks may change at any time:
// - If a block is brighter than its due in any channel, its strip is waiting to have light
//   withdrawn.
// - If a block is darker than its due in any channel, its strip is waiting to have light spread to
//   it, or its chunk hasn't been joined yet.
//
// So when nothing is waiting, every block has exactly its due. Only one lighting of a world does,
// since light gets dimmer with each block unless it's falling, and so can't hold itself up in a
// circle.
import ./blocks { Layer }
import ./borders
import ./changes { Changes }
import ./grid { ChunkId, Grid, lowest_layer }
import ./lightmap { is_shared }
import ./queue { Queue }
import ./space { Region, chunk_side }
import ./strip { Reached, Setting, Strip, differences, east_end, ends_of, only, west_end }

// Joining a chunk takes a step for each of its layers.
const steps_to_join = chunk_side

// The chunks of a new column that haven't been joined to the others. They're dark, and no light
// reaches them.
data Unlit { bottom: ChunkId, top: ChunkId }

pub type Repair {
  withdrawals: Queue,
  spreads: Queue,
  new_columns: Deque<Unlit> = Deque(),
  // The steps that have gone toward the next join, so that any allowance gets there in the end.
  saved_steps: Size = 0,
  changes: Changes,
}

pub fn Repair.new() -> Repair {
  Repair { withdrawals: Queue.new(), spreads: Queue.new(), changes: Changes.new() }
}

pub fn Repair.is_done(self) -> Bool {
  @withdrawals.is_empty() and @spreads.is_empty() and @new_columns.is_empty()
}

pub fn Repair.block_changed(edit self, grid: Grid, layer: Layer, spot: blocks.Spot) {
  if not grid.is_joined(u32(layer >> 4)) { return }
  @withdrawals.push(layer, u8(1) << (spot >> 5))
  @spreads.push(layer, u8(1) << (spot >> 5))
}

pub fn Repair.column_added(edit self, grid: Grid, bottom: ChunkId) {
  @changes.make_room(grid.places.size)
  @withdrawals.make_room(lowest_layer(grid.places.size))
  @spreads.make_room(lowest_layer(grid.places.size))
  @new_columns.push_back(Unlit { bottom, top: u32(bottom + grid.chunks_high - 1) })
}

// Drops the work on a column that's about to be removed, and queues the strips that it may have
// lit.
pub fn Repair.column_leaving(edit self, grid: Grid, bottom: ChunkId) {
  end = bottom + grid.chunks_high
  @withdrawals.retire(lowest_layer(bottom), lowest_layer(end))
  @spreads.retire(lowest_layer(bottom), lowest_layer(end))
  if not grid.is_joined(bottom) { @new_columns.retain(column => column.bottom != bottom) }
  for chunk in bottom..end { borders.last_light(grid, edit @withdrawals, u32(chunk)) }
}

// Returns the number of steps that it took.
pub fn Repair.run(edit self, edit grid: Grid, allowance: Size) -> Size {
  // All old light goes before any spreads, or it could spread back to where it was withdrawn from.
  var left = @withdraw(edit grid, allowance)
  left = @spread(edit grid, left)

  // New columns come last, so that a player's change isn't kept waiting while the world loads.
  while left > 0 and not @new_columns.is_empty() {
    steps = min(left, steps_to_join - @saved_steps)
    left -= steps
    @saved_steps += steps
    if @saved_steps == steps_to_join {
      @saved_steps = 0
      @join_next_chunk(edit grid)
      if not @spreads.is_empty() { left = @spread(edit grid, left) }
    }
  }

  allowance - left
}

// Returns where light has changed since the last call.
pub fn Repair.take_regions(edit self, grid: Grid) -> List<Region> {
  @changes.take_regions(grid.places)
}

fn Repair.join_next_chunk(edit self, edit grid: Grid) {
  edit column = @new_columns.first() else panic("a column is waiting")

  chunk = column.top
  if chunk == column.bottom { @new_columns.pop_front() } else { column.top -= 1 }
  grid.join(chunk)
  sunny = borders.first_light(edit grid, edit @spreads, chunk)
  if sunny != 0 { @changes.add(chunk, 0xffff, sunny, 0xffff) }
}

type Task = withdraw | spread

// These two work through a queue, and return what's left of the allowance.
simd fn Repair.withdraw(edit self, edit grid: Grid, allowance: Size) -> Size {
  var left = allowance
  while left > 0 and @withdrawals.first() is some((layer, strips)) {
    left = @visit(edit grid, :withdraw, layer, strips, left)
  }

  left
}

simd fn Repair.spread(edit self, edit grid: Grid, allowance: Size) -> Size {
  var left = allowance
  while left > 0 and @spreads.first() is some((layer, strips)) {
    left = @visit(edit grid, :spread, layer, strips, left)
  }

  left
}

// The strips to queue in the layers around one.
type Onward {
  above: u32 = 0,
  below: u32 = 0,
  north: u32 = 0,
  south: u32 = 0,
  west: u32 = 0,
  east: u32 = 0,
}

// Repairs the strips of a queue's first layer, until none of them is waiting, and queues those of
// other layers that their changes may reach. Returns what's left of the allowance.
inline fn Repair.visit(
  edit self,
  edit grid: Grid,
  task: Task,
  layer: Layer,
  strips: u8,
  allowance: Size,
) -> Size {
  [above, below, north, south, west, east] = grid.around(layer)
  cells = grid.light.cells_around(layer, [above, below, north, south, west, east])
  var left = allowance, waiting = u32(strips), onward = Onward {}, xs: u32 = 0, zs: u32 = 0

  // A strip that's queued during a pass waits for the next. Otherwise the processor couldn't start
  // on one strip until it had finished the last.
  var pass = waiting, too_dark: u32 = 0
  while pass != 0 and left > 0 {
    (n, bit) = (pass.trailing_zeros() & 7, pass & (0 -% pass))
    (before, setting) = (grid.light.strip(cells.own + 32 * n), grid.light.setting(cells, n))
    (after, is_too_dark) = if grid.blocks.special(layer)[n] == 0 {
      open = grid.blocks.open(layer)[n]
      repaired(task, before, setting, light => only(open, light))
    } else {
      tints = grid.blocks.tints(layer, n)
      repaired(task, before, setting, light => tints.admit(light))
    }

    changed = differences(before, after)
    if changed != 0 {
      if is_shared(cells.own) {
        // The layer stays first in its queue, and is tried again with its new cells.
        grid.light.unshare(u32(layer >> 4))
        break
      }

      grid.light.set_strip(cells.own + 32 * n, after)
      xs |= changed
      zs |= (u32(changed & 0xffff != 0) | (u32(changed > 0xffff) << 1)) << (2 * n)

      reached = match task {
        :withdraw => strip.may_have_lit(before, after, setting)
        :spread => {
          lit = strip.may_brighten(only(changed, after), setting)
          north_row = grid.blocks.open(if n == 0 { north } else { layer })[(n - 1) & 7] >> 16
          south_row = grid.blocks.open(if n == 7 { south } else { layer })[(n + 1) & 7] <<% 16
          west_blocks = (grid.blocks.open(west)[n] & east_end) >> 15
          east_blocks = (grid.blocks.open(east)[n] & west_end) <<% 15
          Reached {
            above: lit.above & grid.blocks.open(above)[n],
            below: lit.below & grid.blocks.open(below)[n],
            flanks: lit.flanks & (north_row | south_row),
            ends: lit.ends & (west_blocks | east_blocks),
          }
        }
      }

      onward.above |= bit_if(reached.above, bit)
      onward.below |= bit_if(reached.below, bit)
      onward.west |= bit_if(reached.ends & west_end, bit)
      onward.east |= bit_if(reached.ends & east_end, bit)
      (northward, southward) =
        (bit_if(reached.flanks & 0xffff, bit), bit_if(reached.flanks >> 16, bit))
      onward.north |= northward
      onward.south |= southward
      waiting |= ((northward >> 1) | (southward <<% 1)) & 0xff
      too_dark |= bit_if(u32(is_too_dark), bit)
    }

    left -= 1
    waiting &= ~bit
    pass ^= bit
    if pass == 0 { pass = waiting }
  }

  if task is :withdraw { @spreads.push(layer, u8.wrap(too_dark)) }
  edit queue = if task is :withdraw { @withdrawals } else { @spreads }
  queue.set_first(u8.wrap(waiting))
  if xs == 0 { return left }
  grid.light.layer_changed(layer)
  @changes.add(layer >> 4, u16.wrap(xs | (xs >> 16)), u16(1) << (layer & 15), u16.wrap(zs))
  queue.push(below, u8.wrap(onward.below))
  queue.push(above, u8.wrap(onward.above))
  queue.push(north, u8.wrap(onward.north <<% 7))
  queue.push(south, u8.wrap(onward.south >> 7))
  queue.push(west, u8.wrap(onward.west))
  queue.push(east, u8.wrap(onward.east))
  left
}

inline fn bit_if(blocks: u32, bit: u32) -> u32 { bit & (0 -% u32(blocks != 0)) }

// Returns a strip's new light, and whether any of it is darker than its due.
inline fn repaired(
  task: Task,
  before: Strip,
  setting: Setting,
  admit: fn(Strip) -> Strip,
) -> (Strip, Bool) {
  match task {
    :withdraw => strip.withdraw(before, setting, admit)
    :spread => (strip.spread(before, setting, admit), false)
  }
}
