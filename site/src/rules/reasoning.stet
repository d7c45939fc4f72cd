// Turns a chain into an argument that a person can follow, with a conclusion after each statement.
import ./conflicts { Conflict, conflict_at }
import ./facts { Subject, most_chained, offset_of, time_of }
import ./network { Limit, horizon, is_linked, keeps, most_points, total }
import ./timeline { Timeline }

const most_steps = most_points + 1

pub type Distance = Int where -horizon * most_steps <= it <= horizon * most_steps

// What's known once `step` is taken: one of a schedule's points is at least, or at most, `seconds`
// after the anchor, which is another.
pub data Deduction { step: Limit, point: Size, is_at_least: Bool, seconds: Distance, anchor: Size }

pub spec fn Deduction.holds(self, times: [Int]) -> Bool {
  if @point >= times.size or @anchor >= times.size { return false }
  after = times[@point] - times[@anchor]
  if @is_at_least { after >= @seconds } else { after <= @seconds }
}

// An amount that a person can speak of. A clock that's none is the reference.
pub type Measure =
  | time(entry: Size, clock: Size?)
  | gap(entry: Size, other: Size)
  | offset(clock: Size, other: Size?)

// A deduction as the page shows it, after "So…": the amount is at least, or at most, `seconds`.
pub data Upshot { measure: Measure, is_at_least: Bool, seconds: Distance }

// This is the meaning of a "So…". It's false of an entry or a clock that the timeline lacks.
pub spec fn Upshot.holds(self, times: [Int], timeline: Timeline) -> Bool {
  if times.size != timeline.midnight + 1 { return false }
  (entries, clocks) = (timeline.entry_count, timeline.clock_count)
  amount = match @measure {
    :time(entry, clock) if entry < entries and (clock else -1) < clocks =>
      time_of(times, entry) + offset_of(times, clock)
    :gap(entry, other) if entry < entries and other < entries =>
      time_of(times, entry) - time_of(times, other)
    :offset(clock, other) if clock < clocks and (other else -1) < clocks =>
      offset_of(times, clock) - offset_of(times, other)
    else => return false
  }

  if @is_at_least { amount >= @seconds } else { amount <= @seconds }
}

// A clock's midnight has no name to show, so what's deduced about it is turned round. It's said of
// the anchor's time on that clock, or of an offset.
pub fn Deduction.upshot(self, timeline: Timeline) -> Upshot? {
  claim never panics
  claim (result is not none) == (@point != @anchor and max(@point, @anchor) <= timeline.midnight)
  claim if result is some(upshot) {
    every times: List<Int> {
      if times.size == timeline.midnight + 1 { upshot.holds(times, timeline) == @holds(times) }
    }
  }

  if @point == @anchor or max(@point, @anchor) > timeline.midnight { return none }
  (measure, is_turned): (Measure, Bool) = match (
    place(@point, timeline),
    place(@anchor, timeline),
  ) {
    (:entry(entry), :entry(other)) => (:gap(entry, other), false)
    (:entry(entry), :midnight(clock)) => (:time(entry, clock), false)
    (:midnight(clock), :entry(entry)) => (:time(entry, clock), true)
    (:midnight(some(clock)), :midnight(other)) => (:offset(clock, other), true)
    (:midnight(none), :midnight(other)) => (:offset(try other, none), false)
  }

  seconds = if is_turned { -@seconds } else { @seconds }
  Upshot { measure, is_at_least: @is_at_least != is_turned, seconds }
}

// What one of a schedule's points stands for.
type Place = entry(Size) | midnight(clock: Size?)

fn place(point: Size, timeline: Timeline) -> Place {
  if point < timeline.entry_count { return :entry(point) }
  :midnight(Size.of(timeline.midnight - 1 - point))
}

pub fn Measure.subject(self) -> Subject {
  match self {
    :time(entry, _) | :gap(entry, _) => :entry(entry)
    :offset(clock, _) => :clock(clock)
  }
}

pub spec fn steps_of(argument: [Deduction]) -> List<Limit> { argument.map(it => it.step) }

// Whether each deduction follows from its own step and the ones before it.
pub spec fn is_sound(argument: [Deduction]) -> Bool {
  every at, deduction in argument {
    every times: List<Int> {
      if every earlier in 0..=at { keeps(times, argument[earlier].step) } { deduction.holds(times) }
    }
  }
}

// Follows a chain from its start, and finds how early each point on it can be.
pub fn forward(steps: [Limit]) -> List<Deduction> {
  require steps.size <= most_steps
  claim never panics
  claim result.size == steps.size and every at, deduction in result {
    deduction.step == steps[at]
      and deduction.point == steps[at].to
      and deduction.is_at_least
      and deduction.seconds == total(steps[..at + 1])
      and deduction.anchor == steps[0].from
  }

  claim if is_linked(steps) { is_sound(result) }

  anchor = steps.first()?.from else return []
  var deductions = List<Deduction>(), seconds = 0
  for at, step in steps {
    invariant seconds == total(steps[..at]) and -horizon * at <= seconds <= horizon * at

    seconds += step.least
    deductions.push(Deduction { step, point: step.to, is_at_least: true, seconds, anchor })
  }

  deductions
}

// Follows a chain back from its end, and finds how late each point on it can be.
pub fn backward(steps: [Limit]) -> List<Deduction> {
  require steps.size <= most_steps
  claim never panics
  claim result.size == steps.size and every at, deduction in result {
    (step, last) = (steps[steps.size - 1 - at], steps[steps.size - 1])
    deduction.step == step
      and deduction.point == step.from
      and not deduction.is_at_least
      and deduction.seconds == -total(steps[steps.size - 1 - at..])
      and deduction.anchor == last.to
  }

  claim if is_linked(steps) { is_sound(result) }

  anchor = steps.last()?.to else return []
  var deductions = List<Deduction>(), seconds = 0
  for step in reverse steps {
    seconds -= step.least
    deductions.push(Deduction { step, point: step.from, is_at_least: false, seconds, anchor })
  }

  deductions
}

// Why an entry can't be any earlier, measured from an anchor or on the reference clock.
pub fn why_no_earlier(timeline: Timeline, entry: Size, anchor: Size? = none) -> List<Deduction> {
  require entry < timeline.entry_count
    and (anchor else 0) < timeline.entry_count
    and anchor != entry
  spec least = timeline.least(anchor else timeline.midnight, entry)
  claim never panics except ["deep recursion"]
  claim if timeline.midnight <= most_chained and least > -horizon / 2 {
    is_grounded(result, timeline)
      and result.last() is some(last)
      and last.upshot(timeline)
        == Upshot { measure: measure_of(entry, anchor), is_at_least: true, seconds: least }
  }

  argument = forward(timeline.chain(anchor else timeline.midnight, entry))
  proof citations_are_enough(argument, timeline)
  argument
}

// Why an entry can't be any later, measured from an anchor or on the reference clock.
pub fn why_no_later(timeline: Timeline, entry: Size, anchor: Size? = none) -> List<Deduction> {
  require entry < timeline.entry_count
    and (anchor else 0) < timeline.entry_count
    and anchor != entry
  spec most = -timeline.least(entry, anchor else timeline.midnight)
  claim never panics except ["deep recursion"]
  claim if timeline.midnight <= most_chained and most < horizon / 2 {
    is_grounded(result, timeline)
      and result.last() is some(last)
      and last.upshot(timeline)
        == Upshot { measure: measure_of(entry, anchor), is_at_least: false, seconds: most }
  }

  argument = backward(timeline.chain(entry, anchor else timeline.midnight))
  proof citations_are_enough(argument, timeline)
  argument
}

spec fn measure_of(entry: Size, anchor: Size?) -> Measure {
  if anchor is some(other) { :gap(entry, other) } else { :time(entry, none) }
}

// Whether an argument follows from the statements that it cites, and those are all accepted.
spec fn is_grounded(argument: [Deduction], timeline: Timeline) -> Bool {
  follows_from_citations(argument, timeline) and every it in argument {
    timeline.statements.get(it.step.source)?.standing == :accepted
  }
}

// Two arguments about one point. The first shows that it was later than the second allows.
pub data Dilemma { late: List<Deduction>, early: List<Deduction> }
  where late.size > 0 and early.size > 0

// The circle is cut at the refused statement, so that the accepted ones lead up to it. The cut
// is at its entry, unless it's an offset statement and has none.
pub fn Dilemma.of(conflict: Conflict, entry_count: Size) -> Dilemma {
  claim never panics

  // Every link is shown, once.
  claim is_permutation(
    steps_of(result.late) + steps_of(result.early),
    conflict.chain + [conflict.demand],
  )
  claim if conflict.adds_up() { is_sound(result.late) and is_sound(result.early) }

  claim if conflict.adds_up() { result.is_apart_by(conflict.excess) }

  // Each deduction is about one end of its step, and never about the anchor itself.
  claim if conflict.adds_up() {
    every deduction in result.late + result.early {
      deduction.point != deduction.anchor
        and (deduction.point == deduction.step.from or deduction.point == deduction.step.to)
    }
  }

  claim if conflict.adds_up() and min(conflict.demand.from, conflict.demand.to) < entry_count {
    result.conclusions().0.point < entry_count
  }

  steps = conflict.steps(entry_count)
  demand_at = steps.find(conflict.demand) else panic("the demand is one of the steps")
  ends_at_a_clock = conflict.demand.to >= entry_count and demand_at > 0
  cut = if ends_at_a_clock { demand_at } else { min(demand_at + 1, steps.size - 1) }
  (late, early) = (forward(steps[..cut]), backward(steps[cut..]))
  prove steps_of(late) == steps[..cut] and steps_of(early) == steps[cut..].reversed()
  prove is_permutation(steps_of(early), steps[cut..])
  prove is_permutation(steps_of(late) + steps_of(early), steps)
  Dilemma { late, early }
}

pub fn Dilemma.conclusions(self) -> (Deduction, Deduction) {
  claim never panics
  claim @late.last() == result.0 and @early.last() == result.1

  (@late[@late.size - 1], @early[@early.size - 1])
}

// Whether the two conclusions are about the same point and anchor, and miss each other by so much.
pub spec fn Dilemma.is_apart_by(self, seconds: Int) -> Bool {
  (late, early) = @conclusions()
  late.point == early.point
    and late.anchor == early.anchor
    and late.is_at_least
    and not early.is_at_least
    and late.seconds - early.seconds == seconds
}

// Whether each "So…" is true of any schedule that bears out the statements cited so far. It takes
// nothing from the rest of the timeline, so a reader can check it from what's on the screen.
spec fn follows_from_citations(argument: [Deduction], timeline: Timeline) -> Bool {
  every at, deduction in argument {
    deduction.upshot(timeline) is some(upshot) and every times: List<Int> {
      if timeline.bears_out(times, steps_of(argument[..at + 1])) { upshot.holds(times, timeline) }
    }
  }
}

// Whether a step is one end of the statement that it cites, whatever that statement's standing.
spec fn is_cited_truly(step: Limit, timeline: Timeline) -> Bool {
  statement = timeline.statements.get(step.source) else return false
  (lower, upper) = statement.fact.limits(timeline.midnight, step.source)
  step == lower or step == upper
}

proof fn citations_are_enough(argument: [Deduction], timeline: Timeline) {
  claim if is_sound(argument) and every it in argument {
    is_cited_truly(it.step, timeline)
      and it.point != it.anchor
      and max(it.point, it.anchor) <= timeline.midnight
  } {
    follows_from_citations(argument, timeline)
  }
}

// The explanation of a refused statement is a valid argument from the statements that it cites.
pub proof fn a_refusal_is_explained(
  timeline: Timeline,
  at: Size,
  found: Conflict,
  dilemma: Dilemma,
) {
  require timeline.midnight <= most_chained and at < timeline.statements.size
  require conflict_at(timeline, at) == found
  require Dilemma.of(found, timeline.entry_count) == dilemma
  claim follows_from_citations(dilemma.late, timeline)
  claim follows_from_citations(dilemma.early, timeline)
  claim dilemma.is_apart_by(found.excess)

  // As they're shown, the two arguments end at one amount, and miss each other by the excess. That
  // amount is an offset only if the refused statement is.
  claim dilemma.conclusions().0.upshot(timeline) is some(one)
    and dilemma.conclusions().1.upshot(timeline) is some(another)
    and one.measure == another.measure
    and one.is_at_least != another.is_at_least
    and one.seconds - another.seconds
      == (if one.is_at_least { found.excess } else { -found.excess })
    and (one.measure is :offset(_, _)) == (timeline.statements[at].fact is :offset(_))

  prove every step in found.chain + [found.demand] {
    is_cited_truly(step, timeline)
      and step.from <= timeline.midnight
      and step.to <= timeline.midnight
  }

  prove every it in dilemma.late { (found.chain + [found.demand]).has(it.step) }
  prove every it in dilemma.early { (found.chain + [found.demand]).has(it.step) }

  citations_are_enough(dilemma.late, timeline)
  citations_are_enough(dilemma.early, timeline)
}
