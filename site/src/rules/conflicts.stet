// Why a fact doesn't fit a timeline, and how far a statement has to give to let it in.
import ./facts { Fact, Gap, Seconds, Time, TimeRange }
import ./network { Limit }
import ./timeline { Timeline }

// A circle that doesn't close. `demand` is what the fact asks for, and `chain` leads from its end
// back to its start. Together they'd put an event `excess` seconds after itself.
pub data Conflict { demand: Limit, chain: List<Limit>, excess: Int }

// `source` is the position of the fact's own statement.
pub fn conflict(timeline: Timeline, fact: Fact, source: Size) -> Conflict? {
  require fact.is_among(timeline.entry_count)
  claim (result is none) == timeline.fits(fact)

  // The chain blames only accepted statements, and they alone rule the fact out.
  claim if result is some(found) {
    every step in found.chain { timeline.statements.get(step.source)?.standing == :accepted }
  }

  claim if result is some(found) {
    every times: List<Int> {
      if timeline.bears_out(times, found.chain) { not fact.holds(times) }
    }
  }

  (forward, back) = fact.limits(timeline.entry_count, source)
  demand = if timeline.excess(forward) > 0 { forward } else { back }
  excess = timeline.excess(demand)
  if excess <= 0 { return none }
  Conflict { demand, chain: timeline.chain(demand.to, demand.from), excess }
}

// The whole circle in reading order. One that involves the clock starts and ends there, and any
// other ends with the demand.
pub fn Conflict.steps(self, midnight: Size) -> List<Limit> {
  circle = @chain + [@demand]
  start = circle.find_where(step => step.from == midnight) else 0
  circle[start..] + circle[..start]
}

// Moves the end of a fact that `step` comes from outward by some seconds. Gives none for a pairing,
// and for a gap that would have to change sides.
pub fn loosened(fact: Fact, step: Limit, seconds: Seconds, midnight: Size) -> Fact? {
  // Whatever the statement allowed, it still allows.
  claim if result is some(looser) {
    every times: List<Int> {
      if fact.holds(times) { looser.holds(times) }
    }
  }

  is_lower_end = step == fact.limits(midnight, step.source).0
  match fact {
    :time(range) if is_lower_end =>
      Fact.time(TimeRange { ..range, earliest: try Time.of((try range.earliest) - seconds) })
    :time(range) =>
      Fact.time(TimeRange { ..range, latest: try Time.of((try range.latest) + seconds) })
    :gap(gap) if is_lower_end => Fact.gap(Gap { ..gap, least: try Seconds.of(gap.least - seconds) })
    :gap(gap) => Fact.gap(Gap { ..gap, most: try Seconds.of((try gap.most) + seconds) })
    :same(_) => none
  }
}
