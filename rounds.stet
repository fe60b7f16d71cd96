// Divides the changes' steps among their three jobs.
//
// Spreads wait for withdrawals and refills, but a machine or a large change may never let those run
// out. So their steps are counted in rounds. After a long run, spreads go first for 1,536 steps,
// and then refills for 512. With more, refills would catch up with old light, and spread it again.
import ./backlog { Backlog, Job, long_run }
import ./grid { Grid }
import ./relit { Relit }

const end_of_spreads_part = long_run + 1536
const steps_per_round = end_of_spreads_part + 512

// Each step that's left over for spreads takes this many off the round's count. So they needn't go
// first as long as they're getting one in eight.
const setback = 7

// How far the changes are through their round.
pub type Round { step: Size = 0 }
  claim @step < steps_per_round

pub fn Round.new() -> Round { Round {} }

// Works on the changes, and returns the steps that it took.
pub fn Round.follow_changes(
  edit self,
  edit backlog: Backlog,
  edit grid: Grid,
  edit relit: Relit,
  allowance: Size,
) -> Size {
  proved require backlog.tracks(grid)
  claim result <= allowance and (result == allowance or not backlog.has_changes())
  claim backlog.has_work(:first_spreads) == (old backlog).has_work(:first_spreads)
  claim backlog.tracks(grid) and relit.records(old relit, (old grid).light, grid.light)

  var left = allowance
  while left > 0 and (backlog.has_work(:withdrawals) or backlog.has_work(:refills)) {
    (lead, end) = part_of_round(@step)
    steps = min(left, end - @step)
    var taken = match lead {
      :spreads => backlog.spread(edit grid, edit relit, steps)
      :refills => backlog.refill(edit grid, edit relit, steps)
      else => 0
    }

    // Otherwise old light goes first, as it could spread back to where it was withdrawn from. When
    // it does, it's dimmer each time, so the work still ends.
    taken += backlog.withdraw(edit grid, edit relit, steps - taken)
    if backlog.has_work(:refills) {
      taken += backlog.refill(edit grid, edit relit, steps - taken)
    }

    left -= taken
    @step = (@step + taken) % steps_per_round
  }

  spread = if backlog.has_work(:spreads) { backlog.spread(edit grid, edit relit, left) } else { 0 }
  @step = if backlog.has_changes() { max(@step - setback * left, 0) } else { 0 }
  allowance - left + spread
}

// Returns the job that goes first at some step of a round, and the step at which that ends.
fn part_of_round(step: Size) -> (Job, Size) {
  if step < long_run { return (:withdrawals, long_run) }
  if step < end_of_spreads_part {
    (:spreads, end_of_spreads_part)
  } else {
    (:refills, steps_per_round)
  }
}
