// Lays times out along the width of a drawing.
import ../rules/network { horizon }
import ../rules/timeline { bounded }

must only panic explicitly

const most_ticks = 10

// The spacings that look natural on a clock, in seconds.
const spacings = [10, 30, 60, 120, 300, 600, 900, 1800, 3600, 7200, 10_800, 21_600, 43_200, 86_400]

// A bounded time, with room for a margin.
type Edge = Int where -2 * horizon <= it <= 2 * horizon
pub type Percent = Int where 0 <= it <= 100

pub type Axis { start: Edge, end: Edge } where start < end

// Covers all the times that are bounded, with a margin at each end for an open range to run into.
pub fn Axis.covering(times: [Int], margin_percent: Percent = 5) -> Axis {
  known = times.filter_map(bounded)
  (first, last) = (known.min() else 0, known.max() else 0)
  margin = max((last - first) * margin_percent / 100, 15)
  Axis { start: first - margin, end: last + margin }
}

// How far along a time is, from 0 to 100. One that's off the axis goes at the nearer end.
pub fn Axis.percent(self, time: Int) -> F64 {
  F64(time.clamp(@start, @end) - @start) * 100.0 / F64(@end - @start)
}

pub fn Axis.ticks(self) -> List<Int> {
  least = (@end - @start).ceil_div(most_ticks)
  spacing = spacings.first_where(it => it >= least) else least.round_up(86_400)
  var ticks = List<Int>()
  for count in @start.ceil_div(spacing)..=@end.floor_div(spacing) { ticks.push(count * spacing) }
  ticks
}
