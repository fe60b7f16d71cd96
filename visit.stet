// Repairs the waiting strips of one layer, and works out which others their changes may reach.
//
// This is where the time goes. Whether a strip changes, or reaches a neighbor, is hard to predict
// and known late, so little here branches on it.
import masks { bitmask_x16 }
import ./blocks { Blocks, Layer }
import ./grid { Grid }
import ./lightmap { is_shared }
import ./queue { Waiting }
import ./strip { Setting, Strip, StripNumber, Tints, differences, east_end, only, west_end }

pub type Task = withdraw | spread

// Each u8 is a bit for each strip.
pub data Outcome {
  steps: Size,
  // The strips that are still waiting, and those that had light withdrawn and now need some.
  unfinished: u8,
  too_dark: u8,
  // A bit for each x and each z at which some light changed.
  xs: u16,
  zs: u16,
  // The strips to queue in each neighbor, in the order of Face.
  onward: [u8; 6],
}

// A mask of blocks for each of a layer's strips.
type Masks = [u32; 8]

// Makes passes over the layer's waiting strips, until none is left or the allowance is used up.
pub inline fn visit(
  edit grid: Grid,
  task: Task,
  waiting: Waiting,
  around: [Layer; 6],
  allowance: Size,
) -> Outcome {
  claim every other: Layer {
    every spot in 0..256 {
      (other == waiting.layer and result.xs != 0)
        or grid.light.of(other, spot) == (old grid).light.of(other, spot)
    }
  }

  claim every chunk: Size { grid.light.known(chunk) == (old grid).light.known(chunk) }

  Waiting { layer, strips, origin } = waiting
  cells = grid.light.cells_around(layer, around)
  targets = if task is :spread { open_around(grid, layer, around) } else { Faces.filled(~u32(0)) }
  from_origin = u32(0xff) << origin
  var left = allowance, unfinished = u32(strips), too_dark: u32 = 0, xs: u32 = 0
  var changes = [u32(0); 8], reached = Faces.filled(0), needs_cells = false

  loop {
    invariant every other: Layer {
      every spot in 0..256 {
        (other == waiting.layer and xs != 0)
          or grid.light.of(other, spot) == (old grid).light.of(other, spot)
      }
    }

    invariant grid.light.is_laid_out_as((old grid).light)
    invariant if needs_cells { is_shared(cells.own.first) }

    var pass = unfinished
    while pass.count_ones() > left { pass &= pass - 1 }

    var changed = [u32(0); 8], above = [u32(0); 8], below = [u32(0); 8]
    var flanks = [u32(0); 8], ends = [u32(0); 8], rest = pass
    while rest != 0 {
      invariant every other: Layer {
        every spot in 0..256 {
          (other == waiting.layer and xs != 0)
            or grid.light.of(other, spot) == (old grid).light.of(other, spot)
        }
      }

      invariant grid.light.is_laid_out_as((old grid).light)
      invariant if needs_cells { is_shared(cells.own.first) }

      n = next_strip(rest, from_origin)
      (before, setting) = (grid.light.strip(cells.own, n), grid.light.setting(cells, n))
      grid.light.look_ahead(cells, n)
      (after, is_too_dark) = repaired(grid.blocks, layer, n, task, before, setting)
      blocks = differences(before, after)
      if is_shared(cells.own.first) & (blocks != 0) {
        needs_cells = true
        break
      }

      grid.light.set_strip(cells.own, n, after)
      neighbors = match task {
        :withdraw => strip.may_have_lit(before, after, setting)
        :spread => strip.may_brighten(after, setting)
      }

      changed[n] = blocks
      above[n] = neighbors.above
      below[n] = neighbors.below
      flanks[n] = neighbors.flanks
      ends[n] = neighbors.ends
      xs |= blocks
      too_dark |= u32(is_too_dark) << n
      rest ^= u32(1) << n
    }

    // Only a block that changed can affect its neighbor, and light only spreads to an open one.
    now = Faces { above, below, flanks, ends }.pair(targets, (a, b) => both(both(a, b), changed))
    reached = reached.pair(now, either)
    changes = either(changes, changed)

    // A strip that was visited after its neighbor has seen that one's change already.
    visited = pass ^ rest
    northward = (strips_with(now.flanks, 0xffff) >> 1) & ~(visited & ~from_origin)
    southward = (strips_with(now.flanks, 0xffff_0000) <<% 1) & ~(visited & (from_origin << 1))
    unfinished = ((unfinished ^ visited) | northward | southward) & 0xff
    left -= visited.count_ones()
    if unfinished == 0 or left == 0 or needs_cells { break }
  }

  // The strip that needed them is unfinished, so it's tried again.
  if needs_cells { grid.light.unshare(u32(layer >> 4)) }

  Outcome {
    steps: allowance - left,
    unfinished: u8.wrap(unfinished),
    too_dark: u8.wrap(too_dark),
    xs: u16.wrap(xs | (xs >> 16)),
    zs: rows_with(changes),
    onward: [
      u8.wrap(strips_with(reached.above, ~u32(0))),
      u8.wrap(strips_with(reached.below, ~u32(0))),
      u8.wrap(strips_with(reached.flanks, 0xffff) <<% 7),
      u8.wrap(strips_with(reached.flanks, 0xffff_0000) >> 7),
      u8.wrap(strips_with(reached.ends, west_end)),
      u8.wrap(strips_with(reached.ends, east_end)),
    ],
  }
}

// Strips are visited going south from the origin, and then north from it. A change travels that way
// too, so most need just one visit.
inline fn next_strip(strips: u32, from_origin: u32) -> StripNumber {
  southern = strips & from_origin
  (if southern != 0 { southern.trailing_zeros() } else { 31 - strips.leading_zeros() }) & 7
}

// Returns a strip's new light, and whether any of it is darker than its due.
inline fn repaired(
  blocks: Blocks,
  layer: Layer,
  n: StripNumber,
  task: Task,
  before: Strip,
  setting: Setting,
) -> (Strip, Bool) {
  proved require setting.has_bare_ends()

  if blocks.special(layer)[n] == 0 {
    open = blocks.open(layer)[n]
    perform(task, before, setting, proof_only(Tints.plain(open)), light => only(open, light))
  } else {
    tints = blocks.tints(layer, n)
    perform(task, before, setting, proof_only(tints), light => tints.admit(light))
  }
}

inline fn perform(
  task: Task,
  before: Strip,
  setting: Setting,
  tints: ProofOnly<Tints>,
  admit: fn(Strip) -> Strip,
) -> (Strip, Bool) {
  match task {
    :withdraw => strip.withdraw(before, setting, tints, admit)
    :spread => (strip.spread(before, setting, tints, admit), false)
  }
}

// A bit for each block of each strip's Setting.
type Faces { above: Masks, below: Masks, flanks: Masks, ends: Masks }

inline fn Faces.filled(mask: u32) -> Faces {
  Faces { above: [mask; 8], below: [mask; 8], flanks: [mask; 8], ends: [mask; 8] }
}

inline fn Faces.pair(self, other: Faces, combine: fn(Masks, Masks) -> Masks) -> Faces {
  Faces {
    above: combine(@above, other.above),
    below: combine(@below, other.below),
    flanks: combine(@flanks, other.flanks),
    ends: combine(@ends, other.ends),
  }
}

// Returns the blocks around each strip that light can enter.
inline fn open_around(grid: Grid, layer: Layer, around: [Layer; 6]) -> Faces {
  (own, north, south) = (open_in(grid, layer), open_in(grid, around[2]), open_in(grid, around[3]))
  (west, east) = (open_in(grid, around[4]), open_in(grid, around[5]))
  previous = masks_by(n => if n == 0 { north[7] } else { own[n - 1] })
  next = masks_by(n => if n == 7 { south[0] } else { own[n + 1] })
  Faces {
    above: open_in(grid, around[0]),
    below: open_in(grid, around[1]),
    flanks: masks_by(n => (previous[n] >> 16) | (next[n] <<% 16)),
    ends: masks_by(n => ((west[n] & east_end) >> 15) | ((east[n] & west_end) <<% 15)),
  }
}

inline fn open_in(grid: Grid, layer: Layer) -> Masks {
  open = grid.blocks.open(layer)
  masks_by(n => open[n])
}

inline fn masks_by(mask: fn(StripNumber) -> u32) -> Masks {
  var result = [u32(0); 8]
  for n in 0..8 { result[n] = mask(n) }
  result
}

inline fn both(a: Masks, b: Masks) -> Masks { masks_by(n => a[n] & b[n]) }
inline fn either(a: Masks, b: Masks) -> Masks { masks_by(n => a[n] | b[n]) }

// Returns a bit for each strip whose mask has any of these blocks.
inline fn strips_with(layer: Masks, blocks: u32) -> u32 {
  var strips: u32 = 0
  for n in 0..8 {
    strips |= if layer[n] & blocks != 0 { u32(1) << n } else { 0 }
  }

  strips
}

// Returns a bit for each z that has any block.
inline fn rows_with(layer: Masks) -> u16 {
  var rows = [u16(0); 16]
  for z in 0..16 { rows[z] = u16.wrap(layer[z / 2] >> (16 * (z % 2))) }
  bitmask_x16(z => rows[z] != 0)
}
