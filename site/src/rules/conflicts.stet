// Why a fact doesn't fit a timeline, and how far a statement has to give to let it in.
import ./facts { Fact, Gap, Offset, OffsetRange, Seconds, Time, TimeRange, longest, most_chained }
import ./network { Limit, has_no_loop, is_path, most_points, total }
import ./timeline { Timeline, comes_from }

// A circle that doesn't close. `demand` is what the fact asks for, and `chain` leads from its end
// back to its start. Together they'd put an event `excess` seconds after itself.
pub type Conflict {
  pub readonly demand: Limit,
  pub readonly chain: List<Limit>,
  pub readonly excess: Int,
}
  claim @excess > 0 and 0 < @chain.size <= most_points and @demand.from != @demand.to
  claim has_no_loop(@chain)
  claim every step in @chain { step.from != @demand.from and step.to != @demand.to }

// Whether the chain joins the two ends of the demand, and the whole way round comes to `excess`.
pub spec fn Conflict.adds_up(self) -> Bool {
  is_path(@chain, @demand.to, @demand.from) and @excess == total(@chain) + @demand.least
}

// `source` is the position of the fact's own statement.
pub fn conflict(timeline: Timeline, fact: Fact, source: Size) -> Conflict? {
  require timeline.covers(fact)
  claim never panics except ["deep recursion"]
  claim (result is none) == timeline.fits(fact)

  // The chain blames only accepted statements, and they alone rule the fact out.
  claim if result is some(found) {
    every step in found.chain { timeline.statements.get(step.source)?.standing == :accepted }
  }

  claim if result is some(found) {
    every times: List<Int> {
      if timeline.bears_out(times, found.chain) { not fact.holds(times) }
    }
  }

  // Each link is one end of the statement that it cites, and none is cited twice.
  claim if result is some(found) {
    (lower, upper) = fact.limits(timeline.midnight, source)
    (found.demand == lower or found.demand == upper)
      and found.chain.all_distinct(step => step.source)
      and every step in found.chain {
        comes_from(step, timeline.statements[step.source], timeline.midnight)
      }
  }

  claim if result is some(found) and timeline.midnight <= most_chained { found.adds_up() }

  // `excess` is how far the nearest possible schedule falls short of the demand.
  claim if result is some(found) {
    every times: List<Int> {
      if timeline.allows(times) { shortfall(times, found.demand) >= found.excess }
    }
  }

  claim if result is some(found) {
    any times: List<Int> {
      timeline.allows(times) and shortfall(times, found.demand) == found.excess
    }
  }

  (forward, back) = fact.limits(timeline.midnight, source)
  demand = if timeline.excess(forward) > 0 { forward } else { back }
  excess = timeline.excess(demand)
  if excess <= 0 { return none }
  Conflict { demand, chain: timeline.chain(demand.to, demand.from), excess }
}

// What stands in the way of a statement on the record. A view may ask about one that has just been
// deleted, and nothing stands in the way of that.
pub fn conflict_at(timeline: Timeline, at: Size) -> Conflict? {
  claim never panics except ["deep recursion"]
  claim if timeline.statements.get(at) is some(it) { (result is none) == timeline.fits(it.fact) }

  // It's this statement's conflict, and blames accepted statements that rule it out by themselves.
  claim if result is some(found) and timeline.statements.get(at) is some(it) {
    found.demand.source == at
      and found.chain.all_distinct(step => step.source)
      and (every step in found.chain {
        timeline.statements.get(step.source)?.standing == :accepted
      })
      and every times: List<Int> {
        if timeline.bears_out(times, found.chain) { not it.fact.holds(times) }
      }
  }

  statement = try timeline.statements.get(at)
  conflict(timeline, statement.fact, at)
}

spec fn shortfall(times: [Int], limit: Limit) -> Int {
  require limit.from < times.size and limit.to < times.size

  limit.least - (times[limit.to] - times[limit.from])
}

// The whole circle in reading order. It starts and ends at the reference clock if it involves
// that, or else at the first named clock that it involves. Any other ends with the demand.
pub fn Conflict.steps(self, entry_count: Size) -> List<Limit> {
  claim is_permutation(result, @chain + [@demand]) and result.size == @chain.size + 1
  claim if @adds_up() {
    is_path(result, result[0].from, result[0].from) and total(result) == @excess
  }

  claim every at in 1..result.size {
    result[at].from < max(entry_count, result[0].from) and result[at].from != result[0].from
  }

  circle = @chain + [@demand]
  last_point = circle.map(step => step.from).max()
  start = circle.find_where(step => step.from >= entry_count and step.from == last_point) else 0
  circle[start..] + circle[..start]
}

// Moves the end of a fact that `step` comes from outward by some seconds. Gives none for a pairing,
// and for a gap that would have to change sides.
pub fn loosened(fact: Fact, step: Limit, seconds: Seconds, timeline: Timeline) -> Fact? {
  require timeline.covers(fact)
  claim never panics

  // Whatever the statement allowed, it still allows.
  claim if result is some(looser) {
    every times: List<Int> {
      if fact.holds(times) { looser.holds(times) }
    }
  }

  // That end moves by just those seconds, and the other end stays where it was.
  spec ends = fact.limits(timeline.midnight, step.source)
  claim if result is some(looser) {
    (lower, upper) = looser.limits(timeline.midnight, step.source)
    (if step == ends.0 { is_eased(lower, step, seconds) and upper == ends.1 })
      and (if step == ends.1 { is_eased(upper, step, seconds) and lower == ends.0 })
  }

  // There's a suggestion whenever the moved end can be written down.
  claim if step == ends.0 or step == ends.1 {
    floor = if fact is :gap(_) and step == ends.0 { 0 } else { -longest }
    (result is none) == (fact is :same(_) or step.least - seconds < floor)
  }

  is_lower_end = step == fact.limits(timeline.midnight, step.source).0
  match fact {
    :time(range) if is_lower_end =>
      Fact.time(TimeRange { ..range, earliest: try Time.of((try range.earliest) - seconds) })
    :time(range) =>
      Fact.time(TimeRange { ..range, latest: try Time.of((try range.latest) + seconds) })
    :gap(gap) if is_lower_end => Fact.gap(Gap { ..gap, least: try Seconds.of(gap.least - seconds) })
    :gap(gap) => Fact.gap(Gap { ..gap, most: try Seconds.of((try gap.most) + seconds) })
    :same(_) => none
    :offset(range) if is_lower_end =>
      Fact.offset(OffsetRange { ..range, lowest: try Offset.of((try range.lowest) - seconds) })
    :offset(range) =>
      Fact.offset(OffsetRange { ..range, highest: try Offset.of((try range.highest) + seconds) })
  }
}

spec fn is_eased(now: Limit, was: Limit, seconds: Int) -> Bool {
  now.from == was.from and now.to == was.to and now.least == was.least - seconds
}
