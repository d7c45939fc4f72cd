// The statements about an incident, and all that follows from those that are accepted.
import json { Json }
import ./facts {
  Fact, OffsetRange, TimeRange, longest, midnight_on, most_chained, offset_of, time_of,
}
import ./network {
  Limit, Network, bound_is_forced, has_few_steps, has_no_loop, horizon, is_path, is_schedule,
  most_points, total,
}

// Only an accepted statement has any effect. The others are kept for the record.
pub type Standing = accepted | refused | withdrawn

// `source` says who or what vouches for it, such as "pager log".
pub data Statement { fact: Fact, source: Text = "", standing: Standing = :accepted }
pub Statement is Json

// A schedule is possible if every accepted statement is true of it. `midnight` is the position of
// its last point, which is the number of entries and named clocks.
pub spec fn is_possible(times: [Int], midnight: Int, statements: [Statement]) -> Bool {
  is_schedule(times, midnight + 1) and every statement in statements {
    if statement.standing is :accepted { statement.fact.holds(times) }
  }
}

pub type Timeline {
  pub readonly entry_count: Size,
  pub readonly clock_count: Size,
  pub readonly midnight: Size,
  pub readonly statements: List<Statement>,
  network: Network,
}
  claim @midnight == @entry_count + @clock_count and @network.size == @midnight + 1
  claim every statement in @statements { statement.fact.is_among(@entry_count, @clock_count) }
  // The network holds nothing but what the accepted statements say.
  claim every limit in @network.limits {
    limit.source < @statements.size and comes_from(limit, @statements[limit.source], @midnight)
  }
  // And it holds all that they say.
  claim every at, statement in @statements {
    (forward, back) = statement.fact.limits(@midnight, at)
    if statement.standing is :accepted {
      @network.limits.has(forward) and @network.limits.has(back)
    }
  }

// Whether a limit is one end of what an accepted statement says.
pub spec fn comes_from(limit: Limit, statement: Statement, midnight: Size) -> Bool {
  if not statement.fact.is_within(midnight) { return false }
  (forward, back) = statement.fact.limits(midnight, limit.source)
  statement.standing is :accepted and (limit == forward or limit == back)
}

pub spec fn Timeline.allows(self, times: [Int]) -> Bool {
  is_possible(times, @midnight, @statements)
}

// Whether the timeline has each entry and clock that a fact speaks of.
pub fn Timeline.covers(self, fact: Fact) -> Bool { fact.is_among(@entry_count, @clock_count) }

// Whether some schedule bears out a fact along with all the accepted statements.
pub spec fn can_hold(fact: Fact, midnight: Int, statements: [Statement]) -> Bool {
  any times: List<Int> {
    is_possible(times, midnight, statements) and fact.holds(times)
  }
}

// Whether `recorded` is what should go on the record when `told` is put forward beside the others.
pub spec fn is_fairly_recorded(
  recorded: Statement,
  told: Statement,
  midnight: Int,
  others: [Statement],
) -> Bool {
  if told.standing is :accepted and not can_hold(told.fact, midnight, others) {
    recorded == Statement { ..told, standing: :refused }
  } else {
    recorded == told
  }
}

// Takes the statements in order. One that claims to be accepted and doesn't fit is refused.
pub fn Timeline.new(entry_count: Size, clock_count: Size, statements: [Statement]) -> Timeline {
  require statements.all(statement => statement.fact.is_among(entry_count, clock_count))
  claim result.entry_count == entry_count and result.clock_count == clock_count
  claim result.statements.size == statements.size
  claim every times: List<Int> {
    if is_possible(times, result.midnight, statements) { result.statements == statements }
  }

  // Each statement is kept word for word. All that can change is that an accepted one is refused,
  // and that's exactly when the ones above it leave it no schedule.
  claim every at, told in statements {
    is_fairly_recorded(result.statements[at], told, result.midnight, result.statements[..at])
  }

  midnight: Size = entry_count + clock_count
  network = Network(midnight + 1)
  var timeline = Timeline { entry_count, clock_count, midnight, statements: [], network }
  for at, statement in statements {
    invariant timeline.statements.size == at
    invariant every done in 0..at {
      is_fairly_recorded(
        timeline.statements[done],
        statements[done],
        midnight,
        timeline.statements[..done],
      )
    }

    timeline.add(statement)
  }

  timeline
}

// The least time that can pass from one of a schedule's points to another.
pub fn Timeline.least(self, from: Size, to: Size) -> Int {
  require from <= @midnight and to <= @midnight
  claim every times: List<Int> {
    if @allows(times) { times[to] - times[from] >= result }
  }

  claim any times: List<Int> { @allows(times) and times[to] - times[from] == result }

  prove every times: List<Int> {
    if @allows(times) { times[to] - times[from] >= @network.least(from, to) }
  } by {
    agrees(self, times)
    bound_is_forced(@network, times, from, to)
  }

  proof agrees(self, @network.soonest_schedule(from))
  @network.least(from, to)
}

// The steps that force the least time between two points. Each comes from an accepted statement,
// and those statements are enough by themselves.
pub fn Timeline.chain(self, from: Size, to: Size) -> List<Limit> {
  require from <= @midnight and to <= @midnight
  claim every step in result { @statements.get(step.source)?.standing == :accepted }
  claim every times: List<Int> {
    if @bears_out(times, result) { times[to] - times[from] >= @least(from, to) }
  }

  claim every step in result { comes_from(step, @statements[step.source], @midnight) }

  // It never doubles back, so it cites no statement twice.
  claim has_no_loop(result) and every step in result { step.from != to and step.to != from }
  claim result.all_distinct(step => step.source) and result.size <= most_points

  // Unless the bound is an open one, the steps join up, and they add up to it.
  claim if @midnight <= most_chained and @least(from, to) > -horizon / 2 {
    is_path(result, from, to) and total(result) == @least(from, to) and total(result) < horizon / 2
  }

  steps = @network.chain(from, to)
  proof has_few_steps(steps, @network.size)
  proof sum_bounds(steps, step => Int(step.least), -horizon, longest)
  steps
}

// Whether the statements behind these steps are all true of a schedule.
pub spec fn Timeline.bears_out(self, times: [Int], steps: [Limit]) -> Bool {
  is_schedule(times, @midnight + 1) and every step in steps {
    step.source < @statements.size and @statements[step.source].fact.holds(times)
  }
}

// An end that no statement bounds lies out by the horizon.
pub data Range { earliest: Int, latest: Int }

// Gives none for a bound that comes from the horizon, and not from the statements.
pub fn bounded(seconds: Int) -> Int? {
  if -horizon / 2 < seconds < horizon / 2 { seconds } else { none }
}

pub fn Range.ends(self) -> (Int?, Int?) {
  claim (result.0 else @earliest) == @earliest and (result.1 else @latest) == @latest

  (bounded(@earliest), bounded(@latest))
}

// Exactly the times at which an entry can have happened, on the reference clock.
pub fn Timeline.range(self, entry: Size) -> Range {
  require entry < @entry_count
  claim every times: List<Int> {
    if @allows(times) { result.earliest <= time_of(times, entry) <= result.latest }
  }

  claim any times: List<Int> { @allows(times) and time_of(times, entry) == result.earliest }
  claim any times: List<Int> { @allows(times) and time_of(times, entry) == result.latest }

  Range { earliest: @least(@midnight, entry), latest: -@least(entry, @midnight) }
}

// Exactly the offsets that a clock can have. They're what it can have read at the reference's
// midnight, so the earliest is the furthest behind.
pub fn Timeline.offsets(self, clock: Size) -> Range {
  require clock < @clock_count
  claim every times: List<Int> {
    if @allows(times) { result.earliest <= offset_of(times, clock) <= result.latest }
  }

  claim any times: List<Int> {
    @allows(times) and offset_of(times, clock) == result.earliest
  }

  claim any times: List<Int> { @allows(times) and offset_of(times, clock) == result.latest }

  own = midnight_on(clock, @midnight)
  Range { earliest: @least(own, @midnight), latest: -@least(@midnight, own) }
}

// Exactly how long after `start` an entry can have happened. It's negative if the entry came first.
pub fn Timeline.since(self, start: Size, entry: Size) -> Range {
  require start < @entry_count and entry < @entry_count
  claim every times: List<Int> {
    if @allows(times) {
      result.earliest <= time_of(times, entry) - time_of(times, start) <= result.latest
    }
  }

  claim any times: List<Int> {
    @allows(times) and time_of(times, entry) - time_of(times, start) == result.earliest
  }

  claim any times: List<Int> {
    @allows(times) and time_of(times, entry) - time_of(times, start) == result.latest
  }

  Range { earliest: @least(start, entry), latest: -@least(entry, start) }
}

// The proofs about open ends go by the chains between two points, so they suppose that there's
// memory to list them.
spec fn Timeline.can_chain(self, one: Size, another: Size) -> Bool {
  require one <= @midnight and another <= @midnight

  @midnight <= most_chained and @chain(one, another) returns _ and @chain(another, one) returns _
}

// No statements force two points halfway to the horizon apart. So an end can only be open on the
// side that they leave free. A time, an offset and a time since the start are each a case of this.
proof fn no_chain_nears_the_horizon(timeline: Timeline, from: Size, to: Size) {
  require from <= timeline.midnight and to <= timeline.midnight and timeline.can_chain(from, to)
  claim timeline.least(from, to) < horizon / 2 and timeline.least(to, from) < horizon / 2

  prove has_no_loop(timeline.chain(from, to))
  prove has_no_loop(timeline.chain(to, from))
}

// An end is shown as open exactly when the entry could lie 15,000 years out on that side.
pub proof fn open_ends_are_unbounded(timeline: Timeline, entry: Size) {
  require entry < timeline.entry_count and timeline.can_chain(timeline.midnight, entry)
  claim (timeline.range(entry).ends().0 is none) == any times: List<Int> {
    timeline.allows(times) and time_of(times, entry) <= -horizon / 2
  }

  claim (timeline.range(entry).ends().1 is none) == any times: List<Int> {
    timeline.allows(times) and time_of(times, entry) >= horizon / 2
  }

  no_chain_nears_the_horizon(timeline, timeline.midnight, entry)
}

// The same goes for the ends of a clock's offsets.
pub proof fn open_offsets_are_unbounded(timeline: Timeline, clock: Size) {
  require clock < timeline.clock_count
  require timeline.can_chain(midnight_on(clock, timeline.midnight), timeline.midnight)
  claim (timeline.offsets(clock).ends().0 is none) == any times: List<Int> {
    timeline.allows(times) and offset_of(times, clock) <= -horizon / 2
  }

  claim (timeline.offsets(clock).ends().1 is none) == any times: List<Int> {
    timeline.allows(times) and offset_of(times, clock) >= horizon / 2
  }

  no_chain_nears_the_horizon(timeline, midnight_on(clock, timeline.midnight), timeline.midnight)
}

// And for the ends of a time since the start.
pub proof fn open_times_since_are_unbounded(timeline: Timeline, start: Size, entry: Size) {
  require start < timeline.entry_count and entry < timeline.entry_count
  require timeline.can_chain(start, entry)
  claim (timeline.since(start, entry).ends().0 is none) == any times: List<Int> {
    timeline.allows(times) and time_of(times, entry) - time_of(times, start) <= -horizon / 2
  }

  claim (timeline.since(start, entry).ends().1 is none) == any times: List<Int> {
    timeline.allows(times) and time_of(times, entry) - time_of(times, start) >= horizon / 2
  }

  no_chain_nears_the_horizon(timeline, start, entry)
}

// A time since the start never tells of an order that isn't forced, or hides one that is. Nor does
// it allow more than a reader would get by subtracting one range from the other.
pub proof fn since_agrees_with_the_review(timeline: Timeline, start: Size, entry: Size) {
  require start < timeline.entry_count and entry < timeline.entry_count

  spec since = timeline.since(start, entry)
  claim (since.earliest > 0) == timeline.precedes(start, entry)
  claim (since.latest < 0) == timeline.precedes(entry, start)
  claim since.earliest >= timeline.range(entry).earliest - timeline.range(start).latest
  claim since.latest <= timeline.range(entry).latest - timeline.range(start).earliest
}

// However little is known of a clock, the order of its own readings is never lost, and nor is the
// time between them.
pub proof fn readings_keep_their_distance(timeline: Timeline, one: TimeRange, next: TimeRange) {
  require timeline.accepts(:time(one)) and timeline.accepts(:time(next)) and one.clock == next.clock
  claim if one.latest is some(end) and next.earliest is some(start) {
    timeline.least(one.entry, next.entry) >= start - end
      and if end < start { timeline.precedes(one.entry, next.entry) }
  }
}

// A clock that's ahead puts an event earlier than it read, and never later.
pub proof fn a_reading_is_corrected(timeline: Timeline, told: TimeRange, offset: OffsetRange) {
  require timeline.accepts(:time(told)) and timeline.accepts(:offset(offset))
  require told.clock == offset.clock
  claim if told.latest is some(latest) and offset.lowest is some(lowest) {
    timeline.range(told.entry).latest <= latest - lowest
  }

  claim if told.earliest is some(earliest) and offset.highest is some(highest) {
    timeline.range(told.entry).earliest >= earliest - highest
  }
}

spec fn Timeline.accepts(self, fact: Fact) -> Bool {
  any statement in @statements { statement.fact == fact and statement.standing is :accepted }
}

pub fn Timeline.precedes(self, first: Size, second: Size) -> Bool {
  require first < @entry_count and second < @entry_count
  claim result == every times: List<Int> {
    if @allows(times) { time_of(times, first) < time_of(times, second) }
  }

  @least(first, second) > 0
}

// Whether two timelines have as many entries and clocks as each other.
pub spec fn are_alike(one: Timeline, another: Timeline) -> Bool {
  one.entry_count == another.entry_count and one.clock_count == another.clock_count
}

// Whether two timelines give each clock the same offsets, each entry the same range, and each two
// entries the same order.
pub spec fn shows_the_same(one: Timeline, another: Timeline) -> Bool {
  are_alike(one, another)
    and (every clock in 0..one.clock_count { one.offsets(clock) == another.offsets(clock) })
    and every entry in 0..one.entry_count {
      one.range(entry) == another.range(entry) and every other in 0..one.entry_count {
        one.precedes(entry, other) == another.precedes(entry, other)
      }
    }
}

pub proof fn same_schedules_show_the_same(one: Timeline, another: Timeline) {
  claim if are_alike(one, another)
      and every times: List<Int> { one.allows(times) == another.allows(times) } {
    shows_the_same(one, another)
  }
}

// Whether `one` has every offset and time that `another` allows, and no order that it lacks.
pub spec fn shows_no_more(one: Timeline, another: Timeline) -> Bool {
  are_alike(one, another)
    and (every clock in 0..one.clock_count { takes_in(one.offsets(clock), another.offsets(clock)) })
    and every entry in 0..one.entry_count {
      takes_in(one.range(entry), another.range(entry)) and every other in 0..one.entry_count {
        if one.precedes(entry, other) { another.precedes(entry, other) }
      }
    }
}

spec fn takes_in(wide: Range, narrow: Range) -> Bool {
  wide.earliest <= narrow.earliest and wide.latest >= narrow.latest
}

pub proof fn more_schedules_show_no_more(one: Timeline, another: Timeline) {
  claim if are_alike(one, another) and every times: List<Int> {
    if another.allows(times) { one.allows(times) }
  } {
    shows_no_more(one, another)
  }
}

pub fn Timeline.fits(self, fact: Fact) -> Bool {
  require @covers(fact)
  claim result == any times: List<Int> { @allows(times) and fact.holds(times) }

  (forward, back) = fact.limits(@midnight, @statements.size)
  if @excess(forward) > 0 or @excess(back) > 0 { return false }
  proof agrees(self, @network.schedule_keeping(forward))
  true
}

// How many seconds more a limit asks for than the accepted statements leave room for.
pub fn Timeline.excess(self, limit: Limit) -> Int {
  require limit.from <= @midnight and limit.to <= @midnight

  limit.least + @least(limit.to, limit.from)
}

// A statement as it would go on the record: refused, if it would make the timeline impossible.
pub fn Timeline.judged(self, statement: Statement) -> Statement {
  require @covers(statement.fact)
  claim result == Statement { ..statement, standing: result.standing }
  claim if statement.standing is :accepted {
    result.standing == if @fits(statement.fact) { :accepted } else { :refused }
  } else {
    result == statement
  }

  if statement.standing is not :accepted or @fits(statement.fact) { return statement }
  Statement { ..statement, standing: :refused }
}

pub fn Timeline.add(edit self, statement: Statement) {
  require @covers(statement.fact)
  claim @statements == old @statements + [old @judged(statement)]
  claim are_alike(self, old self)

  recorded = @judged(statement)
  if recorded.standing is :accepted {
    (forward, back) = recorded.fact.limits(@midnight, @statements.size)
    @network.add(forward)
    @network.add(back)
  }

  @statements.push(recorded)
}

// The timeline as it would be with one more fact.
pub fn Timeline.supposing(take self, fact: Fact) -> Timeline {
  require @covers(fact)
  claim are_alike(result, self)
  claim every times: List<Int> {
    result.allows(times) == (@allows(times) and (fact.holds(times) or not @fits(fact)))
  }

  @add(Statement { fact })
  self
}

// No timeline is impossible: here's a schedule that bears out all its accepted statements.
pub fn Timeline.some_schedule(self) -> List<Int> {
  claim @allows(result)

  @network.soonest_schedule(@midnight)
}

// The statements and their network allow just the same schedules.
proof fn agrees(timeline: Timeline, times: [Int]) {
  claim timeline.allows(times) == timeline.network.allows(times)
}
