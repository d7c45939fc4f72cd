// Changes to a statement that's already on the record. Each builds the timeline afresh, so that
// nothing of the old statement can linger.
import ./timeline {
  Statement, Timeline, are_alike, is_fairly_recorded, is_possible, more_schedules_show_no_more,
  same_schedules_show_the_same, shows_no_more, shows_the_same,
}

// The timeline with one statement withdrawn, and every other as it was.
pub fn withdrawn(timeline: Timeline, at: Size) -> Timeline {
  require at < timeline.statements.size
  spec recorded = Statement { ..timeline.statements[at], standing: :withdrawn }
  claim are_alike(result, timeline)
  claim result.statements == replaced(timeline.statements, at, recorded)

  statement = Statement { ..timeline.statements[at], standing: :withdrawn }
  statements = replaced(timeline.statements, at, statement)
  prove is_possible(timeline.some_schedule(), timeline.midnight, statements)
  Timeline(timeline.entry_count, timeline.clock_count, statements)
}

// The timeline as it would be if one statement had never been made.
pub fn erased(timeline: Timeline, at: Size) -> Timeline {
  require at < timeline.statements.size
  claim are_alike(result, timeline)
  claim result.statements == timeline.statements[..at] + timeline.statements[at + 1..]

  statements = timeline.statements[..at] + timeline.statements[at + 1..]
  prove is_possible(timeline.some_schedule(), timeline.midnight, statements)
  Timeline(timeline.entry_count, timeline.clock_count, statements)
}

// Puts a statement in the place of another. It's refused if it doesn't fit with the rest, which
// always stay as they were.
pub fn restated(timeline: Timeline, at: Size, statement: Statement) -> Timeline {
  require at < timeline.statements.size and timeline.covers(statement.fact)
  claim are_alike(result, timeline)
  claim result.statements
    == replaced(timeline.statements, at, withdrawn(timeline, at).judged(statement))
  claim is_fairly_recorded(
    result.statements[at],
    statement,
    timeline.midnight,
    timeline.statements.without(at),
  )
  claim result.statements.without(at) == timeline.statements.without(at)

  rest = withdrawn(timeline, at)

  // To be judged beside a withdrawn statement is to be judged without it.
  prove every times: List<Int> {
    rest.allows(times) == is_possible(times, timeline.midnight, timeline.statements.without(at))
  }

  recorded = rest.judged(statement)
  statements = replaced(timeline.statements, at, recorded)
  prove every times: List<Int> {
    if rest.allows(times) and (recorded.standing is not :accepted or recorded.fact.holds(times)) {
      is_possible(times, timeline.midnight, statements)
    }
  }

  Timeline(timeline.entry_count, timeline.clock_count, statements)
}

pub fn replaced(statements: [Statement], at: Size, statement: Statement) -> List<Statement> {
  claim result.size == statements.size
  claim every i in 0..result.size {
    result[i] == if i == at { statement } else { statements[i] }
  }

  List.filled_by(statements.size, i => if i == at { statement } else { statements[i] })
}

// The argument for the two rules that `Incident.withdraw` claims, which are the ones to rely on.
// `rest` is any timeline with the statements that `withdrawn` gives, and `never_said` any with
// those that `erased` does.
pub proof fn withdrawing_leaves_no_trace(
  timeline: Timeline,
  at: Size,
  rest: Timeline,
  never_said: Timeline,
) {
  require at < timeline.statements.size
  require are_alike(rest, timeline) and are_alike(never_said, timeline)
  require rest.statements == replaced(timeline.statements, at, Statement {
    ..timeline.statements[at],
    standing: :withdrawn,
  })

  require never_said.statements == timeline.statements.without(at)
  claim shows_the_same(rest, never_said)
  claim shows_no_more(rest, timeline)

  prove every times: List<Int> { rest.allows(times) == never_said.allows(times) }

  same_schedules_show_the_same(rest, never_said)
  more_schedules_show_no_more(rest, timeline)
}
