// All that the engineer has entered. This is what's saved, and the timeline is worked out from it.
import json { Json }
import ./conflicts { conflict_at }
import ./facts { Fact, Gap, OffsetRange, Pairing, TimeRange }
import ./network { most_points }
import ./revisions
import ./timeline {
  Standing, Statement, Timeline, can_hold, is_fairly_recorded, is_possible, shows_no_more,
  shows_the_same,
}

pub type Team = first | second

// An event as one team tells it.
pub data Entry { team: Team, label: Text }

pub data Incident {
  title: Text,
  first_team: Text,
  second_team: Text,
  entries: List<Entry>,
  // The named clocks. The reference clock has no name, and isn't among them.
  clocks: List<Text> = [],
  statements: List<Statement>,
  // The entry that the review's "Since start" counts from.
  start: Size? = none,
}
  where statements.all(statement => statement.fact.is_among(entries.size, clocks.size))
    and (start else -1) < entries.size

pub Incident is Json { omits_defaults = true }

// The position of the last point in this incident's schedules.
pub spec fn Incident.midnight(self) -> Int { @entries.size + @clocks.size }

// Whether the accepted statements can all be true. A file may say otherwise, until it's been read.
pub spec fn Incident.is_consistent(self) -> Bool {
  any times: List<Int> { is_possible(times, @midnight(), @statements) }
}

pub fn Incident.blank(title: Str) -> Incident {
  claim result.is_consistent()

  prove is_possible([0], 0, [])
  Incident { title, first_team: "Network", second_team: "Database", entries: [], statements: [] }
}

// Saved text may have been written by hand, so its statements are judged again.
pub fn Incident.read(saved: Str) -> Incident? {
  claim (result is none) == (json.try_decode<Incident>(saved) is none)
  claim if result is some(opened) { opened.is_consistent() }
  claim if result is some(opened) and json.try_decode<Incident>(saved) is some(written) {
    opened == Incident { ..written, statements: opened.statements }
      and opened.statements.size == written.statements.size
      and every at, told in written.statements {
        is_fairly_recorded(opened.statements[at], told, opened.midnight(), opened.statements[..at])
      }
  }

  var incident = try json.try_decode<Incident>(saved)
  incident.record(incident.timeline())
  incident
}

pub fn Incident.timeline(self) -> Timeline {
  claim result.entry_count == @entries.size and result.clock_count == @clocks.size
  claim if @is_consistent() { result.statements == @statements }

  Timeline(@entries.size, @clocks.size, @statements)
}

// What the two accounts would say if nothing had been joined.
pub fn Incident.unjoined_timeline(self) -> Timeline {
  Timeline(
    @entries.size,
    @clocks.size,
    @statements.filter(statement => statement.fact is not :same(_)),
  )
}

pub fn Incident.team_name(self, team: Team) -> Str {
  if team is :first { @first_team } else { @second_team }
}

pub fn Incident.entries_of(self, team: Team) -> List<Size> {
  positions(@entries, entry => entry.team == team)
}

pub fn Incident.statements_where(self, is_wanted: fn(Statement) -> Bool) -> List<Size> {
  positions(@statements, is_wanted)
}

fn positions<T>(items: [T], is_wanted: fn(T) -> Bool) -> List<Size> {
  var found = List<Size>()
  for at, item in items {
    if is_wanted(item) { found.push(at) }
  }

  found
}

// Most of what the changes below claim is for a consistent incident. A blank one is consistent, a
// file is made so as it's read, and each change keeps it so.

// Puts a statement on the record, accepted if it fits and refused if not, and gives its position.
pub fn Incident.state(edit self, fact: Fact, source: Str) -> Size {
  require fact.is_among(@entries.size, @clocks.size)
  spec was = old self
  spec before = old @timeline()
  claim @statements == before.statements + [before.judged(Statement { fact, source })]
  claim @is_consistent() and result == was.statements.size
  claim if was.is_consistent() { @has_heard(was, result, Statement { fact, source }) }

  var timeline = @timeline()
  timeline.add(Statement { fact, source })
  @record(timeline)
  @statements.size - 1
}

// Whether this is `was` with `told` put forward at a position, which may be a new one at the end.
// It's refused exactly if the other accepted statements rule it out, and nothing else has changed.
pub spec fn Incident.has_heard(self, was: Incident, at: Size, told: Statement) -> Bool {
  if at >= @statements.size { return false }
  others = if at < was.statements.size { was.statements.without(at) } else { was.statements }
  self == Incident { ..was, statements: @statements }
    and @statements.without(at) == others
    and is_fairly_recorded(@statements[at], told, @midnight(), others)
}

// A pairing that has been tried before is tried again, and not recorded a second time.
pub fn Incident.join(edit self, pairing: Pairing) -> Size {
  require pairing.entry < @entries.size and pairing.other < @entries.size
  spec was = old self
  spec told = was.statements.get(result) else Statement { fact: :same(pairing) }
  claim @is_consistent() and says_the_same(told.fact, pairing)
  claim if was.is_consistent() {
    @has_heard(was, result, Statement { ..told, standing: :accepted })
  }

  claim (result < was.statements.size)
    == any tried in was.statements { says_the_same(tried.fact, pairing) }

  tried = @statements.find_where(it => {
    it.fact is :same(_) and it.fact.mentions(pairing.entry) and it.fact.mentions(pairing.other)
  })

  at = tried else return @state(:same(pairing), "")
  @accept(at)
  at
}

spec fn says_the_same(fact: Fact, pairing: Pairing) -> Bool {
  fact == :same(pairing) or fact == :same(Pairing { entry: pairing.other, other: pairing.entry })
}

// Accepts a statement that was refused or withdrawn, if it fits now.
pub fn Incident.accept(edit self, at: Size) {
  require at < @statements.size
  spec was = old self
  claim @is_consistent()
  claim if was.is_consistent() {
    @has_heard(was, at, Statement { ..was.statements[at], standing: :accepted })
  }

  @record(revisions.restated(@timeline(), at, Statement { ..@statements[at], standing: :accepted }))
}

// An edit. A statement that now says something else gets another hearing, unless it's withdrawn.
// But an accepted one isn't given up for a wording that doesn't fit. That edit is turned away, and
// fails with its Conflict.
pub fn Incident.amend(edit self, at: Size, fact: Fact, source: Str) {
  require at < @statements.size and fact.is_among(@entries.size, @clocks.size)
  spec was = old self
  spec former = was.statements[at]
  claim if fails { identical(self, was) } else { @is_consistent() }
  claim if was.is_consistent() {
    fails
      == (former.standing is :accepted
        and not can_hold(fact, was.midnight(), was.statements.without(at)))
  }

  claim if succeeds and was.is_consistent() and fact != former.fact {
    standing: Standing = if former.standing is :withdrawn { :withdrawn } else { :accepted }
    @has_heard(was, at, Statement { fact, source, standing })
  }

  // No edit costs the timeline a statement that it had accepted.
  claim if was.is_consistent() {
    every i, statement in was.statements {
      if statement.standing is :accepted { @statements.get(i)?.standing == :accepted }
    }
  }

  // Saying who vouches for a statement neither lets it in nor puts it out.
  claim if was.is_consistent() and fact == former.fact {
    statements = revisions.replaced(was.statements, at, Statement { ..former, source })
    self == Incident { ..was, statements }
  }

  told = @statements[at]
  keeps_standing = told.standing is :withdrawn or fact == told.fact
  standing: Standing = if keeps_standing { told.standing } else { :accepted }
  revised = revisions.restated(@timeline(), at, Statement { fact, source, standing })
  if told.standing is :accepted and conflict_at(revised, at) is some(found) { fail found }
  @record(revised)
}

pub fn Incident.withdraw(edit self, at: Size) {
  require at < @statements.size
  spec was = old self
  claim @is_consistent()
  claim if was.is_consistent() {
    @has_heard(was, at, Statement { ..was.statements[at], standing: :withdrawn })
  }

  // The ranges, the offsets and the order are just those of an incident in which it was never said.
  claim if Timeline(@entries.size, @clocks.size, was.statements.without(at)) returns never_said {
    if was.is_consistent() { shows_the_same(@timeline(), never_said) }
  }

  // Taking something back never leaves the review claiming to know more than it did.
  claim if Timeline(@entries.size, @clocks.size, was.statements.without(at)) returns _ {
    if was.is_consistent() { shows_no_more(@timeline(), was.timeline()) }
  }

  @record(revisions.withdrawn(@timeline(), at))
  prove if was.is_consistent() {
    is_possible(@timeline().some_schedule(), @midnight(), was.statements.without(at))
  }

  proof if was.is_consistent() {
    never_said = Timeline(@entries.size, @clocks.size, was.statements.without(at))
    revisions.withdrawing_leaves_no_trace(was.timeline(), at, @timeline(), never_said)
  }
}

pub fn Incident.erase(edit self, at: Size) {
  require at < @statements.size
  spec was = old self
  claim @is_consistent()
  claim if was.is_consistent() {
    self == Incident { ..was, statements: was.statements.without(at) }
  }

  @record(revisions.erased(@timeline(), at))
}

fn Incident.record(edit self, timeline: Timeline) {
  require timeline.entry_count == @entries.size and timeline.clock_count == @clocks.size
  claim @is_consistent()

  prove is_possible(timeline.some_schedule(), @midnight(), timeline.statements)

  // allow(slow-guard): One pass over the statements is nothing beside building their timeline.
  self = Incident { ..self, statements: timeline.statements }
}

pub fn Incident.add_entry(edit self, team: Team, label: Str) -> Size {
  require @entries.size + @clocks.size < most_points
  spec was = old self
  claim @entries == was.entries + [Entry { team, label }] and result == was.entries.size
  claim self == Incident { ..was, entries: @entries }
  claim if was.is_consistent() { @is_consistent() }

  @entries.push(Entry { team, label })

  // Nothing is said of the new entry yet, so it may as well be at midnight.
  prove every times: List<Int> {
    if is_possible(times, was.midnight(), @statements) {
      is_possible(with_new_point(times, was.entries.size), @midnight(), @statements)
    }
  }

  @entries.size - 1
}

pub fn Incident.add_clock(edit self, name: Str) -> Size {
  require @entries.size + @clocks.size < most_points
  spec was = old self
  claim @clocks.size == result + 1 and @clocks[..result] == was.clocks and @clocks[result] == name
  claim self == Incident { ..was, clocks: @clocks }
  claim if was.is_consistent() { @is_consistent() }

  @clocks.push(name)

  // Nothing is said of the new clock yet, so it may as well agree with the reference.
  prove every times: List<Int> {
    if is_possible(times, was.midnight(), @statements) {
      is_possible(with_new_point(times, was.entries.size), @midnight(), @statements)
    }
  }

  @clocks.size - 1
}

// A schedule with one more point, which is at midnight.
spec fn with_new_point(times: [Int], at: Int) -> [Int] {
  require 0 <= at < times.size

  times[..at] + [times[times.size - 1]] + times[at..]
}

// Chooses the start, or clears it. It isn't a statement, so the timeline takes no notice.
pub fn Incident.set_start(edit self, start: Size?) {
  require (start else -1) < @entries.size
  spec was = old self
  claim self == Incident { ..was, start }
  claim if was.is_consistent() {
    @is_consistent() and shows_the_same(@timeline(), was.timeline())
  }

  @start = start
}

// Removes an entry along with every statement that mentions it.
pub fn Incident.remove_entry(edit self, entry: Size) {
  require entry < @entries.size
  spec was = old self
  spec kept = was.statements.filter(statement => not statement.fact.mentions(entry))
  claim self == Incident {
    ..was,
    entries: was.entries.without(entry),
    statements: @statements,
    start: @start,
  }

  claim if was.is_consistent() { @is_consistent() }

  // The start goes with its own entry, and never passes to another, even one with the same label.
  claim (@start is none) == (was.start is none or was.start == entry)
  claim if @start is some(now) and was.start is some(chosen) {
    range_list(0, was.entries.size).without(entry)[now] == chosen
  }

  // The other statements keep their standing, and still say the same of the same events.
  claim @statements.size == kept.size and every at, statement in @statements {
    statement == Statement { ..kept[at], fact: statement.fact }
      and means_the_same(statement.fact, kept[at].fact, entry, was.midnight())
  }

  statements = @statements
    .filter(statement => not statement.fact.mentions(entry))
    .map(statement => Statement { ..statement, fact: renumbered(statement.fact, entry) })

  start = if @start == entry { none } else { @start.map(it => moved_up(it, entry)) }

  // allow(slow-guard): It's one more pass over the statements.
  self = Incident { ..self, entries: @entries[..entry] + @entries[entry + 1..], statements, start }
  prove every times: List<Int> {
    if is_possible(times, was.midnight(), was.statements) {
      is_possible(times.without(entry), @midnight(), @statements)
    }
  }
}

// The statements, of any standing, whose times were read from a clock.
pub fn Incident.readings(self, clock: Size) -> List<Size> {
  claim every at: Size {
    result.has(at) == (@statements.get(at) is some(it) and is_read_from(it.fact, clock))
  }

  @statements_where(statement => statement.fact.read_from() == clock)
}

spec fn is_read_from(fact: Fact, clock: Size) -> Bool {
  fact is :time(range) and range.clock == clock
}

pub data ClockInUse {}

// Removes a clock along with its offset statements, unless a time is read from it.
pub fn Incident.remove_clock(edit self, clock: Size) {
  require clock < @clocks.size
  spec was = old self
  spec kept = was.statements.filter(statement => statement.fact.subject() != :clock(clock))
  spec point = was.midnight() - 1 - clock
  claim fails == any statement in was.statements { is_read_from(statement.fact, clock) }
  claim if fails {
    identical(self, was)
  } else {
    self == Incident { ..was, clocks: was.clocks.without(clock), statements: @statements }
  }

  claim if was.is_consistent() { @is_consistent() }

  // The other statements keep their standing, and still say the same of the same events and clocks.
  claim if succeeds {
    @statements.size == kept.size and every at, statement in @statements {
      statement == Statement { ..kept[at], fact: statement.fact }
        and means_the_same(statement.fact, kept[at].fact, point, was.midnight())
    }
  }

  if @statements.any(statement => statement.fact.read_from() == clock) { fail ClockInUse {} }
  statements = @statements
    .filter(statement => statement.fact.subject() != :clock(clock))
    .map(statement => Statement {
      ..statement,
      fact: with_clocks_renumbered(statement.fact, clock),
    })

  // allow(slow-guard): It's one more pass over the statements.
  self = Incident { ..self, clocks: @clocks[..clock] + @clocks[clock + 1..], statements }
  prove every times: List<Int> {
    if is_possible(times, was.midnight(), was.statements) {
      is_possible(times.without(point), @midnight(), @statements)
    }
  }
}

// Whether `now` is true of a schedule with one point taken out just when `was` is true of the
// whole.
spec fn means_the_same(now: Fact, was: Fact, removed: Int, midnight: Int) -> Bool {
  every times: List<Int> {
    if times.size == midnight + 1 and 0 <= removed < midnight {
      now.holds(times.without(removed)) == was.holds(times)
    }
  }
}

// The entries after a removed one each move up a place.
fn renumbered(fact: Fact, removed: Size) -> Fact {
  claim every entry_count: Size {
    every clock_count: Size {
      if fact.is_among(entry_count, clock_count)
          and removed < entry_count
          and not fact.mentions(removed) {
        result.is_among(entry_count - 1, clock_count)
          and means_the_same(result, fact, removed, entry_count + clock_count)
      }
    }
  }

  match fact {
    :time(range) => :time(TimeRange { ..range, entry: moved_up(range.entry, removed) })
    :gap(gap) =>
      :gap(Gap { ..gap, entry: moved_up(gap.entry, removed), other: moved_up(gap.other, removed) })
    :same(pairing) => :same(Pairing {
      entry: moved_up(pairing.entry, removed),
      other: moved_up(pairing.other, removed),
    })
    :offset(_) => fact
  }
}

// So do the clocks after a removed one.
fn with_clocks_renumbered(fact: Fact, removed: Size) -> Fact {
  claim every entry_count: Size {
    every clock_count: Size {
      midnight = entry_count + clock_count
      if fact.is_among(entry_count, clock_count)
          and removed < clock_count
          and fact.clock() != removed {
        result.is_among(entry_count, clock_count - 1)
          and means_the_same(result, fact, midnight - 1 - removed, midnight)
      }
    }
  }

  match fact {
    :time(range) =>
      :time(TimeRange { ..range, clock: range.clock.map(it => moved_up(it, removed)) })
    :offset(range) => :offset(OffsetRange { ..range, clock: moved_up(range.clock, removed) })
    :gap(_) | :same(_) => fact
  }
}

fn moved_up(position: Size, removed: Size) -> Size {
  if position > removed { position - 1 } else { position }
}
