// Works out all that follows from limits such as "b is at least 300 seconds after a". This is known
// as a simple temporal network. It knows nothing of outages: its points are just numbers.

// No two points are ever further apart than this many seconds, which is some 30,000 years. It
// stands in for infinity, so that every bound is a plain number.
pub const horizon = 1_000_000_000_000

// A network with more points would need terabytes. Saying so shows that no chain's sum overflows.
pub const most_points = 1_000_000

// How many seconds one point is after another. It's negative if that point is the earlier.
pub type Separation = Int where -horizon <= it <= horizon

// The point `to` is at least `least` seconds after `from`. If that's negative, it may be that much
// earlier. `source` is the caller's own note of where the limit came from.
pub data Limit { from: Size, to: Size, least: Separation, source: Size }

// A schedule gives each point a time.
pub spec fn is_schedule(times: [Int], size: Int) -> Bool {
  times.size == size and every a in 0..size {
    every b in 0..size { times[b] - times[a] >= -horizon }
  }
}

pub spec fn keeps(times: [Int], limit: Limit) -> Bool {
  limit.from < times.size
    and limit.to < times.size
    and times[limit.to] - times[limit.from] >= limit.least
}

pub spec fn keeps_all(times: [Int], limits: [Limit]) -> Bool {
  every limit in limits { keeps(times, limit) }
}

// Whether each step starts where the last one ended.
pub spec fn is_linked(steps: [Limit]) -> Bool {
  every i in 1..steps.size { steps[i].from == steps[i - 1].to }
}

pub spec fn is_path(steps: [Limit], from: Int, to: Int) -> Bool {
  if steps.is_empty() { return from == to }
  steps[0].from == from and steps[steps.size - 1].to == to and is_linked(steps)
}

// Whether the steps never come back to a point that they've been at.
pub spec fn has_no_loop(steps: [Limit]) -> Bool {
  every j in 0..steps.size {
    steps[j].to != steps[j].from and every i in 0..j {
      steps[j].from != steps[i].from and steps[j].to != steps[i].from
    }
  }
}

pub spec fn total(steps: [Limit]) -> Int { steps.sum(step => Int(step.least)) }

// The least time from one point to another. `raised_by` counts from 1 to the limit that last raised
// it, and is 0 if none has.
type Bound { least: Separation, raised_by: Size }

pub type Network {
  pub readonly size: Size,
  pub readonly limits: List<Limit>,
  bounds: List<List<Bound>>,
}
  claim @size <= most_points
  claim @bounds.size == @size and every row in @bounds { row.size == @size }
  claim every a in 0..@size { @bounds[a][a].least == 0 }
  claim every limit in @limits {
    limit.from < @size and limit.to < @size and @bounds[limit.from][limit.to].least >= limit.least
  }
  // No way round by a third point gives a better bound.
  claim every a in 0..@size {
    every b in 0..@size {
      every c in 0..@size {
        @bounds[a][c].least >= @bounds[a][b].least + @bounds[b][c].least
      }
    }
  }
  claim every a in 0..@size {
    every b in 0..@size { is_justified(@bounds, @limits, a, b) }
  }
  // Of the ways that tie for a bound, it's credited to the oldest. That keeps loops out of a chain.
  claim every at, limit in @limits {
    bound = @bounds[limit.from][limit.to]
    if bound.least == limit.least { bound.raised_by <= at + 1 }
  }
  claim every a in 0..@size {
    every b in 0..@size {
      every c in 0..@size { is_no_newer(@bounds[a][c], @bounds[a][b], @bounds[b][c]) }
    }
  }

spec fn is_no_newer(whole: Bound, first: Bound, second: Bound) -> Bool {
  whole.least != first.least + second.least
    or whole.raised_by <= max(first.raised_by, second.raised_by)
}

// A bound is either the one that it began as, or a limit with an older bound on each side of it.
spec fn is_justified(bounds: [List<Bound>], limits: [Limit], a: Int, b: Int) -> Bool {
  require 0 <= a < bounds.size and 0 <= b < bounds.size
  require every row in bounds { row.size == bounds.size }
  require every limit in limits { limit.from < bounds.size and limit.to < bounds.size }

  bound = bounds[a][b]
  if bound.raised_by == 0 { return a == b or bound.least == -horizon }
  limit = limits.get(bound.raised_by - 1) else return false
  (before, after) = (bounds[a][limit.from], bounds[limit.to][b])
  bound.least == before.least + limit.least + after.least
    and before.raised_by < bound.raised_by
    and after.raised_by < bound.raised_by
}

pub fn Network.new(size: Size) -> Network {
  require size <= most_points
  claim result.size == size and result.limits.is_empty()

  bounds = List.filled_by(size, a => {
    List.filled_by(size, b => Bound { least: if a == b { 0 } else { -horizon }, raised_by: 0 })
  })

  Network { size, limits: [], bounds }
}

pub spec fn Network.allows(self, times: [Int]) -> Bool {
  is_schedule(times, @size) and keeps_all(times, @limits)
}

// The least time that can pass from one point to another.
pub fn Network.least(self, from: Size, to: Size) -> Separation {
  require from < @size and to < @size

  @bounds[from][to].least
}

// Adds a limit that leaves some schedule possible.
pub fn Network.add(edit self, limit: Limit) {
  require limit.from < @size and limit.to < @size
  require limit.least + @least(limit.to, limit.from) <= 0
  claim @size == old @size and @limits == old @limits + [limit]
  claim @least(limit.from, limit.to) == max(limit.least, old @least(limit.from, limit.to))

  onward = copy @bounds[limit.to]
  for edit row in @bounds { raise(edit row, limit, onward, @limits.size + 1) }
  @limits.push(limit)
}

// Raises the bounds from one point, wherever the way through a new limit is longer. `onward` has
// the bounds from that limit's far end.
fn raise(edit row: List<Bound>, limit: Limit, onward: [Bound], raised_by: Size) {
  reach = row[limit.from].least + limit.least

  // If the limit doesn't move its own far end, it moves nothing beyond that either.
  if reach <= row[limit.to].least { return }
  row = List.filled_by(row.size, point => {
    least = reach + onward[point].least
    if least > row[point].least { Bound { least, raised_by } } else { row[point] }
  })
}

// The limits that lead from one point to another, and by themselves force the least time between
// the two.
pub fn Network.chain(self, from: Size, to: Size) -> List<Limit> {
  require from < @size and to < @size
  decreases @bounds[from][to].raised_by
  claim terminates
  claim never panics except ["deep recursion"]
  claim every limit in result { @limits.has(limit) }
  claim every times: List<Int> {
    if is_schedule(times, @size) and keeps_all(times, result) {
      times[to] - times[from] >= @least(from, to)
    }
  }

  claim every step in result { @passes(from, step.from, to) and @passes(from, step.to, to) }
  claim every step in result { step.from != to and step.to != from }
  claim has_no_loop(result)

  // The chain is unbroken, unless the bound comes from the horizon.
  claim (is_path(result, from, to) and @least(from, to) == total(result))
    or @least(from, to) <= total(result) - horizon

  raised_by = @bounds[from][to].raised_by
  if raised_by == 0 { return [] }
  limit = @limits[raised_by - 1]
  @chain(from, limit.from) + [limit] + @chain(limit.to, to)
}

// Whether the bound between two points splits at a third into two that are no newer.
spec fn Network.passes(self, from: Size, point: Size, to: Size) -> Bool {
  require from < @size and to < @size

  if point >= @size { return false }
  (whole, first, second) = (@bounds[from][to], @bounds[from][point], @bounds[point][to])
  whole.least == first.least + second.least
    and max(first.raised_by, second.raised_by) <= whole.raised_by
}

// Steps that have no loop each start at a different point.
pub proof fn has_few_steps(steps: [Limit], size: Int) {
  require size >= 0 and has_no_loop(steps) and every step in steps { step.from < size }
  claim steps.size <= size

  pigeonhole_in_range(steps, step => Int(step.from), 0, size)
}

// No bound is too tight: every schedule that keeps the limits is within it.
pub proof fn bound_is_forced(network: Network, times: [Int], from: Size, to: Size) {
  require from < network.size and to < network.size and network.allows(times)
  decreases network.bounds[from][to].raised_by
  claim times[to] - times[from] >= network.least(from, to)

  raised_by = network.bounds[from][to].raised_by
  if raised_by > 0 {
    limit = network.limits[raised_by - 1]
    bound_is_forced(network, times, from, limit.from)
    bound_is_forced(network, times, limit.to, to)
  }
}

// No bound is too loose: this schedule keeps the limits, and has every point as soon after `from`
// as its bound says.
pub fn Network.soonest_schedule(self, from: Size) -> List<Int> {
  require from < @size
  claim @allows(result)
  claim every to in 0..@size { result[to] - result[from] == @least(from, to) }

  @bounds[from].map(bound => Int(bound.least))
}

// A limit that there's room for can be kept, with its points no further apart than they have to be.
pub fn Network.schedule_keeping(self, limit: Limit) -> List<Int> {
  require limit.from < @size and limit.to < @size
  require limit.least + @least(limit.to, limit.from) <= 0
  claim @allows(result)
  claim result[limit.to] - result[limit.from] == max(limit.least, @least(limit.from, limit.to))

  List.filled_by(
    @size,
    point => max(Int(@least(limit.from, point)), limit.least + @least(limit.to, point)),
  )
}
