// The steps that are set aside for new columns, so that they're lit however busy the changes are.

// New columns get one step in this many.
const steps_per_share = 8

// `owed` is the part of a step that new columns have earned but not had, in eighths. It's carried
// to the next update, so that even an allowance of 1 is shared.
pub type Share { pub readonly owed: Size = 0 }
  claim @owed < steps_per_share

pub fn Share.new() -> Share { Share {} }

// Returns how many of some steps to set aside.
pub inline fn Share.of(self, steps: Size) -> Size { (@owed + steps) / steps_per_share }

// Ends an update in which new columns took some of the allowance. Any that they took beyond their
// share isn't held against them.
pub inline fn Share.carry_over(edit self, allowance: Size, taken: Size) {
  proved require taken >= @of(allowance)

  @owed = max(@owed + allowance - steps_per_share * taken, 0)
}
