// Compares the rules with a model that tries every schedule of a small incident. It shares no code
// with them, and so checks the claims' own idea of what a fact means.
import ./conflicts { conflict, loosened }
import ./facts { Fact, Seconds, between, earlier, later, off_by, reading, same }
import ./reasoning { why_no_earlier, why_no_later }
import ./revisions { restated, withdrawn }
import ./timeline { Statement, Timeline, bounded, timeline_of }

const entry_count = 4
const ticks = 6

// Each clock is behind by one tick, right, or ahead by one.
const clock_count = 2
const offset_choices = 3

type Entry = Size where it < entry_count
type Dial = Size where it < clock_count
type Few = Int where 0 <= it <= 3

type Step =
  | at(entry: Entry, from: Few, width: Few)
  | read(entry: Entry, from: Few, width: Few, clock: Dial)
  | ahead(clock: Dial, from: Few, width: Few?)
  | after(entry: Entry, least: Few, width: Few?, other: Entry)
  | before(entry: Entry, least: Few, width: Few?, other: Entry)
  | join(entry: Entry, other: Entry)
  | withdraw(u8)
  | restore(u8)

fn fact_of(step: Step) -> Fact? {
  match step {
    :at(entry, from, width) => between(entry, from, from + width)
    :read(entry, from, width, clock) => reading(entry, from, from + width, clock)
    :ahead(clock, from, width) => off_by(clock, from - 2, width.map(it => from - 2 + it))
    :after(a, least, width, b) if a != b => later(a, least, width.map(it => least + it), b)
    :before(a, least, width, b) if a != b => earlier(a, least, width.map(it => least + it), b)
    :join(a, b) if a != b => same(a, b)
    else => none
  }
}

// Here a schedule has each entry's time, and then each clock's offset.
fn is_true(fact: Fact, times: [Int]) -> Bool {
  match fact {
    :time(range) => {
      shown = times[range.entry] + (range.clock.map(it => times[entry_count + it]) else 0)
      (range.earliest else -99) <= shown <= (range.latest else 99)
    }
    :gap(gap) if gap.side is :after =>
      gap.least <= times[gap.entry] - times[gap.other] <= (gap.most else 99)
    :gap(gap) => gap.least <= times[gap.other] - times[gap.entry] <= (gap.most else 99)
    :same(pairing) => times[pairing.entry] == times[pairing.other]
    :offset(range) =>
      (range.lowest else -99) <= times[entry_count + range.clock] <= (range.highest else 99)
  }
}

fn timeline_with(facts: [Fact]) -> Timeline {
  timeline_of(entry_count, facts, clock_count: clock_count)
}

fn schedules(timeline: Timeline) -> List<List<Int>> {
  accepted = timeline.statements.filter(it => it.standing is :accepted)
  List
    .filled_by(
      ticks.pow(entry_count) * offset_choices.pow(clock_count),
      n => List.filled_by(entry_count, i => n / ticks.pow(i) % ticks) + List.filled_by(
        clock_count,
        i => n / ticks.pow(entry_count) / offset_choices.pow(i) % offset_choices - 1,
      ),
    )
    .filter(times => accepted.all(it => is_true(it.fact, times)))
}

test "ranges, offsets, order and refusals match a search of every schedule" (steps: [Step; 12]) {
  set_time_limit(120s)

  // These first statements keep every entry and clock within the ticks that the model tries.
  bounds = List.filled_by(entry_count, i => between(i, 0, ticks - 1))
    + List.filled_by(clock_count, i => off_by(i, -1, 1))
  var timeline = timeline_with(bounds)
  for step in steps {
    told = timeline.statements.size - bounds.size
    if fact_of(step) is some(fact) {
      can_be = schedules(timeline).any(times => is_true(fact, times))
      timeline.add(Statement { fact })
      expect (timeline.statements.last()?.standing == :accepted) == can_be
    } else if step is :withdraw(n) and told > 0 {
      timeline = withdrawn(timeline, bounds.size + n % told)
    } else if step is :restore(n) and told > 0 {
      at = bounds.size + n % told
      timeline = restated(timeline, at, Statement { fact: timeline.statements[at].fact })
    }
  }

  possible = schedules(timeline)
  for clock in 0..clock_count {
    expect possible.map(times => times[entry_count + clock]).min()
      == timeline.offsets(clock).earliest
    expect possible.map(times => times[entry_count + clock]).max() == timeline.offsets(clock).latest
  }

  for a in 0..entry_count {
    expect possible.map(times => times[a]).min() == timeline.range(a).earliest
    expect possible.map(times => times[a]).max() == timeline.range(a).latest
    for b in 0..entry_count {
      expect timeline.precedes(a, b) == possible.all(times => times[a] < times[b])
      expect possible.map(times => times[b] - times[a]).min() == timeline.since(a, b).earliest
      expect possible.map(times => times[b] - times[a]).max() == timeline.since(a, b).latest
    }
  }
}

fn can_all_hold(facts: [Fact]) -> Bool {
  timeline_with(facts).statements.all(it => it.standing is :accepted)
}

test "a conflict is a circle, which dropping or loosening any one link opens" (steps: [Step; 12]) {
  timeline = timeline_with(steps.filter_map(fact_of))
  for at, statement in timeline.statements {
    found = conflict(timeline, statement.fact, at) else continue
    circle = found.steps(entry_count)
    cited = circle.map(step => timeline.statements[step.source].fact)
    expect circle.sum(step => Int(step.least)) == found.excess and not can_all_hold(cited)
    for i, step in circle {
      expect step.to == circle[(i + 1) % circle.size].from
      rest = cited[..i] + cited[i + 1..]
      expect can_all_hold(rest)
      enough = loosened(cited[i], step, Seconds(found.excess), timeline) else continue
      too_little = loosened(cited[i], step, Seconds(found.excess - 1), timeline) else panic("less")
      expect can_all_hold(rest + [enough]) and not can_all_hold(rest + [too_little])
    }
  }
}

test "the reasons for a range or an order need every statement that they cite" (steps: [Step; 12]) {
  timeline = timeline_with(steps.filter_map(fact_of))
  for entry in 0..entry_count {
    for other in 0..entry_count {
      anchor = if other == entry { none } else { some(Size(other)) }
      point = anchor else timeline.midnight
      for (from, to, argument) in [
        (point, Size(entry), why_no_earlier(timeline, entry, anchor: anchor)),
        (Size(entry), point, why_no_later(timeline, entry, anchor: anchor)),
      ] {
        least = bounded(timeline.least(from, to)) else continue
        cited = argument.map(it => timeline.statements[it.step.source].fact)
        expect timeline_with(cited).least(from, to) == least
        for i in 0..cited.size {
          expect timeline_with(cited[..i] + cited[i + 1..]).least(from, to) < least
        }
      }
    }
  }
}
