// Turns a chain into an argument that a person can follow, with a conclusion after each statement.
import ./conflicts { Conflict }
import ./network { Limit }

// What's known once `step` is taken: `entry` is at least, or at most, `seconds` after the anchor.
// That's another entry, or none for the clock.
pub data Deduction { step: Limit, entry: Size, is_at_least: Bool, seconds: Int, anchor: Size? }

// Follows a chain from its start, and finds how early each entry on it can be.
pub fn forward(steps: [Limit], midnight: Size) -> List<Deduction> {
  start = steps.first()?.from else return []
  anchor = if start == midnight { none } else { some(start) }
  var deductions = List<Deduction>(), seconds = 0
  for step in steps {
    seconds += step.least
    deductions.push(Deduction { step, entry: step.to, is_at_least: true, seconds, anchor })
  }

  deductions
}

// Follows a chain back from its end, and finds how late each entry on it can be.
pub fn backward(steps: [Limit], midnight: Size) -> List<Deduction> {
  end = steps.last()?.to else return []
  anchor = if end == midnight { none } else { some(end) }
  var deductions = List<Deduction>(), seconds = 0
  for step in reverse steps {
    seconds -= step.least
    deductions.push(Deduction { step, entry: step.from, is_at_least: false, seconds, anchor })
  }

  deductions
}

// Two arguments about one entry. The first shows that it was later than the second allows.
pub data Dilemma { late: List<Deduction>, early: List<Deduction> }
  where late.size > 0 and early.size > 0

// The circle is cut at the refused statement, so that the accepted ones lead up to it.
pub fn Dilemma.of(conflict: Conflict, midnight: Size) -> Dilemma {
  steps = conflict.steps(midnight)
  demand_at = steps.find(conflict.demand) else panic("the demand is one of the steps")
  cut = min(demand_at + 1, steps.size - 1)
  Dilemma { late: forward(steps[..cut], midnight), early: backward(steps[cut..], midnight) }
}

pub fn Dilemma.conclusions(self) -> (Deduction, Deduction) {
  (@late[@late.size - 1], @early[@early.size - 1])
}
