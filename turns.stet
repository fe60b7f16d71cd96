// Lights new columns a chunk at a time. In a chunk's *turn*, it's joined to the lit world, and then
// its first light spreads.
import ./backlog { Backlog }
import ./grid { Grid }
import ./relit { Relit }
import ./space { chunk_side }
import ./unlit { UnlitColumns }

// Joining a chunk takes a step for each of its layers.
const steps_to_join = chunk_side

// A machine beside a new chunk can keep giving its visits fresh light to carry, so that they never
// end. So once changes have taken this many steps in one chunk's turn, they stop until it's over.
// Levels then only rise, and only in 27 chunks, so it soon ends. By then the chunk has had 4,600
// steps, and by itself even one that's full of caves and lamps takes about 3,400.
const most_interruptions = 1 << 15

pub type Turns {
  pub unlit: UnlitColumns = UnlitColumns.new(),
  // The steps that have gone toward the next join, so that any allowance gets there in the end.
  saved_steps: Size = 0,
  // The steps that changes may still take in this turn.
  patience: Size = 0,
}
  claim @saved_steps < steps_to_join

pub fn Turns.new() -> Turns { Turns {} }

// Whether a turn is under way, or a chunk is waiting for one.
pub fn Turns.are_left(self, backlog: Backlog) -> Bool {
  backlog.has_work(:first_spreads) or not @unlit.is_empty()
}

// Whether changes have to stop until this turn is over.
pub fn Turns.is_overdue(self, backlog: Backlog) -> Bool {
  @patience == 0 and backlog.has_work(:first_spreads)
}

// Counts some steps that changes took.
pub inline fn Turns.interrupt(edit self, steps: Size) { @patience = max(@patience - steps, 0) }

// Works on the new columns, and returns the steps that it took.
pub fn Turns.light_columns(
  edit self,
  edit backlog: Backlog,
  edit grid: Grid,
  edit relit: Relit,
  allowance: Size,
) -> Size {
  proved require backlog.tracks(grid) and @unlit.tracks(grid)
  claim result <= allowance and (result == allowance or not @are_left(backlog))
  claim backlog.has_changes() == (old backlog).has_changes()
  claim if @are_left(backlog) { (old self).are_left(old backlog) }
  claim backlog.tracks(grid) and @unlit.tracks(grid)
  claim relit.records(old relit, (old grid).light, grid.light)

  var left = allowance
  while left > 0 and @are_left(backlog) {
    // A chunk is only joined once the last one's light has spread.
    if backlog.has_work(:first_spreads) {
      left -= backlog.spread_first_light(edit grid, edit relit, left)
      continue
    }

    steps = min(left, steps_to_join - @saved_steps)
    left -= steps
    @saved_steps += steps
    if @saved_steps == steps_to_join {
      (@saved_steps, @patience) = (0, most_interruptions)
      spec unjoined = grid
      chunk = @unlit.join_next(edit grid)
      backlog.begin_turn(edit grid, edit relit, chunk, proof_only(unjoined))
    }
  }

  allowance - left
}
