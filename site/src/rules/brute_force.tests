// Compares the rules with a model that tries every schedule of a small incident. It shares no code
// with them, and so checks the claims' own idea of what a fact means.
import ./conflicts { conflict, loosened }
import ./facts { Fact, Seconds, between, earlier, later, same }
import ./revisions { restated, withdrawn }
import ./timeline { Statement, Timeline, timeline_of }

const entry_count = 4
const ticks = 6

type Entry = Size where it < entry_count
type Few = Int where 0 <= it <= 3

type Step =
  | at(entry: Entry, from: Few, width: Few)
  | after(entry: Entry, least: Few, width: Few?, other: Entry)
  | before(entry: Entry, least: Few, width: Few?, other: Entry)
  | join(entry: Entry, other: Entry)
  | withdraw(u8)
  | restore(u8)

fn fact_of(step: Step) -> Fact? {
  match step {
    :at(entry, from, width) => between(entry, from, from + width)
    :after(a, least, width, b) if a != b => later(a, least, width.map(it => least + it), b)
    :before(a, least, width, b) if a != b => earlier(a, least, width.map(it => least + it), b)
    :join(a, b) if a != b => same(a, b)
    else => none
  }
}

fn is_true(fact: Fact, times: [Int]) -> Bool {
  match fact {
    :time(range) => (range.earliest else -99) <= times[range.entry] <= (range.latest else 99)
    :gap(gap) if gap.side is :after =>
      gap.least <= times[gap.entry] - times[gap.other] <= (gap.most else 99)
    :gap(gap) => gap.least <= times[gap.other] - times[gap.entry] <= (gap.most else 99)
    :same(pairing) => times[pairing.entry] == times[pairing.other]
    :offset(_) => panic("this model has no clocks yet")
  }
}

fn schedules(timeline: Timeline) -> List<List<Int>> {
  accepted = timeline.statements.filter(it => it.standing is :accepted)
  List
    .filled_by(
      ticks.pow(entry_count),
      n => List.filled_by(entry_count, i => n / ticks.pow(i) % ticks),
    )
    .filter(times => accepted.all(it => is_true(it.fact, times)))
}

test "ranges, order and refusals match a search of every schedule" (steps: [Step; 8]) {
  set_time_limit(120s)

  // These first statements keep every entry within the ticks that the model tries.
  var timeline =
    timeline_of(entry_count, List.filled_by(entry_count, i => between(i, 0, ticks - 1)))
  for step in steps {
    told = timeline.statements.size - entry_count
    if fact_of(step) is some(fact) {
      can_be = schedules(timeline).any(times => is_true(fact, times))
      timeline.add(Statement { fact })
      expect (timeline.statements.last()?.standing == :accepted) == can_be
    } else if step is :withdraw(n) and told > 0 {
      timeline = withdrawn(timeline, entry_count + n % told)
    } else if step is :restore(n) and told > 0 {
      at = entry_count + n % told
      timeline = restated(timeline, at, Statement { fact: timeline.statements[at].fact })
    }
  }

  possible = schedules(timeline)
  for a in 0..entry_count {
    expect possible.map(times => times[a]).min() == timeline.range(a).earliest
    expect possible.map(times => times[a]).max() == timeline.range(a).latest
    for b in 0..entry_count {
      expect timeline.precedes(a, b) == possible.all(times => times[a] < times[b])
    }
  }
}

fn can_all_hold(facts: [Fact]) -> Bool {
  timeline_of(entry_count, facts).statements.all(it => it.standing is :accepted)
}

test "a conflict is a circle, which dropping or loosening any one link opens" (steps: [Step; 8]) {
  timeline = timeline_of(entry_count, steps.filter_map(fact_of))
  for at, statement in timeline.statements {
    found = conflict(timeline, statement.fact, at) else continue
    circle = found.steps(entry_count)
    cited = circle.map(step => timeline.statements[step.source].fact)
    expect circle.sum(step => Int(step.least)) == found.excess and not can_all_hold(cited)
    for i, step in circle {
      expect step.to == circle[(i + 1) % circle.size].from
      rest = cited[..i] + cited[i + 1..]
      expect can_all_hold(rest)
      enough = loosened(cited[i], step, Seconds(found.excess), entry_count) else continue
      too_little =
        loosened(cited[i], step, Seconds(found.excess - 1), entry_count) else panic("less")
      expect can_all_hold(rest + [enough]) and not can_all_hold(rest + [too_little])
    }
  }
}
