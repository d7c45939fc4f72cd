// Turns a chain into an argument that a person can follow, with a conclusion after each statement.
import ./conflicts { Conflict, conflict_at }
import ./facts { most_chained, time_of }
import ./network { Limit, horizon, is_linked, keeps, most_points, total }
import ./timeline { Timeline }

const most_steps = most_points + 1

pub type Distance = Int where -horizon * most_steps <= it <= horizon * most_steps

// What's known once `step` is taken: `entry` is at least, or at most, `seconds` after the anchor.
// That's another entry, or none for the clock.
pub data Deduction { step: Limit, entry: Size, is_at_least: Bool, seconds: Distance, anchor: Size? }

// This is the meaning of a deduction, which the page shows as "So…".
pub spec fn Deduction.holds(self, times: [Int]) -> Bool {
  if @entry >= times.size or (@anchor else 0) >= times.size { return false }
  start = if @anchor is some(anchor) { time_of(times, anchor) } else { 0 }
  after = time_of(times, @entry) - start
  if @is_at_least { after >= @seconds } else { after <= @seconds }
}

pub spec fn steps_of(argument: [Deduction]) -> List<Limit> { argument.map(it => it.step) }

// Whether each deduction follows from its own step and the ones before it.
pub spec fn is_sound(argument: [Deduction], midnight: Size) -> Bool {
  every at, deduction in argument {
    every times: List<Int> {
      if times.size == midnight + 1
          and every earlier in 0..=at { keeps(times, argument[earlier].step) } {
        deduction.holds(times)
      }
    }
  }
}

// Follows a chain from its start, and finds how early each entry on it can be.
pub fn forward(steps: [Limit], midnight: Size) -> List<Deduction> {
  require steps.size <= most_steps
  claim never panics
  claim result.size == steps.size and every at, deduction in result {
    deduction.step == steps[at]
      and deduction.entry == steps[at].to
      and deduction.is_at_least
      and deduction.seconds == total(steps[..at + 1])
      and deduction.anchor == if steps[0].from == midnight { none } else { some(steps[0].from) }
  }

  claim if is_linked(steps) { is_sound(result, midnight) }

  start = steps.first()?.from else return []
  anchor = if start == midnight { none } else { some(start) }
  var deductions = List<Deduction>(), seconds = 0
  for at, step in steps {
    invariant seconds == total(steps[..at]) and -horizon * at <= seconds <= horizon * at

    seconds += step.least
    deductions.push(Deduction { step, entry: step.to, is_at_least: true, seconds, anchor })
  }

  deductions
}

// Follows a chain back from its end, and finds how late each entry on it can be.
pub fn backward(steps: [Limit], midnight: Size) -> List<Deduction> {
  require steps.size <= most_steps
  claim never panics
  claim result.size == steps.size and every at, deduction in result {
    (step, last) = (steps[steps.size - 1 - at], steps[steps.size - 1])
    deduction.step == step
      and deduction.entry == step.from
      and not deduction.is_at_least
      and deduction.seconds == -total(steps[steps.size - 1 - at..])
      and deduction.anchor == if last.to == midnight { none } else { some(last.to) }
  }

  claim if is_linked(steps) { is_sound(result, midnight) }

  end = steps.last()?.to else return []
  anchor = if end == midnight { none } else { some(end) }
  var deductions = List<Deduction>(), seconds = 0
  for step in reverse steps {
    seconds -= step.least
    deductions.push(Deduction { step, entry: step.from, is_at_least: false, seconds, anchor })
  }

  deductions
}

// Why an entry can't be any earlier, measured from an anchor or from the clock.
pub fn why_no_earlier(timeline: Timeline, entry: Size, anchor: Size? = none) -> List<Deduction> {
  require entry < timeline.entry_count
    and (anchor else 0) < timeline.entry_count
    and anchor != entry
  spec least = timeline.least(anchor else timeline.midnight, entry)
  claim never panics except ["deep recursion"]
  claim if timeline.midnight <= most_chained and least > -horizon / 2 {
    is_grounded(result, timeline)
      and result.last() is some(last)
      and last == Deduction { step: last.step, entry, is_at_least: true, seconds: least, anchor }
  }

  midnight = timeline.midnight
  argument = reworded(forward(timeline.chain(anchor else midnight, entry), midnight), midnight)
  proof citations_are_enough(argument, timeline)
  argument
}

// Why an entry can't be any later, measured from an anchor or from the clock.
pub fn why_no_later(timeline: Timeline, entry: Size, anchor: Size? = none) -> List<Deduction> {
  require entry < timeline.entry_count
    and (anchor else 0) < timeline.entry_count
    and anchor != entry
  spec most = -timeline.least(entry, anchor else timeline.midnight)
  claim never panics except ["deep recursion"]
  claim if timeline.midnight <= most_chained and most < horizon / 2 {
    is_grounded(result, timeline)
      and result.last() is some(last)
      and last == Deduction { step: last.step, entry, is_at_least: false, seconds: most, anchor }
  }

  midnight = timeline.midnight
  argument = reworded(backward(timeline.chain(entry, anchor else midnight), midnight), midnight)
  proof citations_are_enough(argument, timeline)
  argument
}

// Whether an argument follows from the statements that it cites, and those are all accepted.
spec fn is_grounded(argument: [Deduction], timeline: Timeline) -> Bool {
  follows_from_citations(argument, timeline) and every it in argument {
    timeline.statements.get(it.step.source)?.standing == :accepted
  }
}

// A chain between two entries may go by way of the clock. Midnight has no name to show, so what's
// deduced about it is turned round, and said of the anchor's time.
fn reworded(argument: [Deduction], midnight: Size) -> List<Deduction> {
  claim result.size == argument.size
  claim every at, it in argument {
    result[at].step == it.step and if it.entry != midnight { result[at] == it }
  }

  claim if is_sound(argument, midnight) { is_sound(result, midnight) }

  argument.map(it => {
    if it.entry == midnight and it.anchor is some(entry) {
      Deduction {
        step: it.step,
        entry,
        is_at_least: not it.is_at_least,
        seconds: -it.seconds,
        anchor: none,
      }
    } else {
      it
    }
  })
}

// Two arguments about one entry. The first shows that it was later than the second allows.
pub data Dilemma { late: List<Deduction>, early: List<Deduction> }
  where late.size > 0 and early.size > 0

// The circle is cut at the refused statement, so that the accepted ones lead up to it.
pub fn Dilemma.of(conflict: Conflict, midnight: Size) -> Dilemma {
  claim never panics

  // Every link is shown, once.
  claim is_permutation(
    steps_of(result.late) + steps_of(result.early),
    conflict.chain + [conflict.demand],
  )
  claim if conflict.adds_up() {
    is_sound(result.late, midnight) and is_sound(result.early, midnight)
  }

  claim if conflict.adds_up() { result.is_apart_by(conflict.excess) }

  // Each "So…" is about an event, and never about midnight itself.
  claim if conflict.adds_up() {
    every deduction in result.late + result.early {
      deduction.entry != midnight
        and (deduction.entry == deduction.step.from or deduction.entry == deduction.step.to)
    }
  }

  steps = conflict.steps(midnight)
  demand_at = steps.find(conflict.demand) else panic("the demand is one of the steps")
  cut = min(demand_at + 1, steps.size - 1)
  (late, early) = (forward(steps[..cut], midnight), backward(steps[cut..], midnight))
  prove steps_of(late) == steps[..cut] and steps_of(early) == steps[cut..].reversed()
  prove is_permutation(steps_of(early), steps[cut..])
  prove is_permutation(steps_of(late) + steps_of(early), steps)
  Dilemma { late, early }
}

pub fn Dilemma.conclusions(self) -> (Deduction, Deduction) {
  claim never panics
  claim @late.last() == result.0 and @early.last() == result.1

  (@late[@late.size - 1], @early[@early.size - 1])
}

// Whether the two conclusions are about the same entry and anchor, and miss each other by so much.
pub spec fn Dilemma.is_apart_by(self, seconds: Int) -> Bool {
  (late, early) = @conclusions()
  late.entry == early.entry
    and late.anchor == early.anchor
    and late.is_at_least
    and not early.is_at_least
    and late.seconds - early.seconds == seconds
}

// Whether each "So…" is true of any schedule that bears out the statements cited so far. It takes
// nothing from the rest of the timeline, so a reader can check it from what's on the screen.
spec fn follows_from_citations(argument: [Deduction], timeline: Timeline) -> Bool {
  every at, deduction in argument {
    deduction.entry < timeline.entry_count
      and (deduction.anchor else 0) < timeline.entry_count
      and every times: List<Int> {
        if timeline.bears_out(times, steps_of(argument[..at + 1])) { deduction.holds(times) }
      }
  }
}

// Whether a step is one end of the statement that it cites, whatever that statement's standing.
spec fn is_cited_truly(step: Limit, timeline: Timeline) -> Bool {
  statement = timeline.statements.get(step.source) else return false
  (lower, upper) = statement.fact.limits(timeline.midnight, step.source)
  step == lower or step == upper
}

proof fn citations_are_enough(argument: [Deduction], timeline: Timeline) {
  claim if is_sound(argument, timeline.midnight) and every it in argument {
    is_cited_truly(it.step, timeline)
      and it.entry < timeline.entry_count
      and (it.anchor else 0) < timeline.entry_count
  } {
    follows_from_citations(argument, timeline)
  }
}

// The explanation of a refused statement is a valid argument from the statements that it cites.
pub proof fn a_refusal_is_explained(
  timeline: Timeline,
  at: Size,
  found: Conflict,
  dilemma: Dilemma,
) {
  require timeline.midnight <= most_chained and at < timeline.statements.size
  require conflict_at(timeline, at) == found
  require Dilemma.of(found, timeline.midnight) == dilemma
  claim follows_from_citations(dilemma.late, timeline)
  claim follows_from_citations(dilemma.early, timeline)
  claim dilemma.is_apart_by(found.excess)

  prove every step in found.chain + [found.demand] {
    is_cited_truly(step, timeline)
      and step.from <= timeline.midnight
      and step.to <= timeline.midnight
  }

  prove every it in dilemma.late { (found.chain + [found.demand]).has(it.step) }
  prove every it in dilemma.early { (found.chain + [found.demand]).has(it.step) }

  citations_are_enough(dilemma.late, timeline)
  citations_are_enough(dilemma.early, timeline)
}
