// What's been typed in a form, and what's wrong with it if it can't be used.
import unicode
import ../rules/facts { Fact, Gap, Offset, OffsetRange, Seconds, Side, Subject, Time, TimeRange }
import ../rules/incident { Incident, Team }
import ../rules/name_clashes { check_clock_name, look }
import ../rules/timeline { Statement }
import ./times

pub table Kind | label: Str {
  time         | "By the clock"
  gap          | "Before or after"
  offset       | "Ahead or behind"
  unknown      | "Not known yet"
}

pub data StatementDraft {
  kind: Kind = :time,
  earliest: Text = "",
  latest: Text = "",
  clock: Size? = none,
  least: Text = "",
  most: Text = "",
  side: Side = :after,
  other: Size? = none,
  lowest: Text = "",
  highest: Text = "",
  source: Text = "",
}

pub data Mistake { advice: Text }

// "After", with no least gap, means strictly after.
const shortest_gap = 1

pub fn StatementDraft.of(statement: Statement) -> StatementDraft {
  match statement.fact {
    :time(range) => StatementDraft {
      earliest: range.earliest.map(time => times.time_text(time)) else "",
      latest: range.latest.map(time => times.time_text(time)) else "",
      clock: range.clock,
      source: statement.source,
    }
    :gap(gap) => StatementDraft {
      kind: :gap,
      least: if gap.least == shortest_gap { "" } else { times.length_text(gap.least) },
      most: gap.most.map(length => times.length_text(length)) else "",
      side: gap.side,
      other: gap.other,
      source: statement.source,
    }
    :offset(range) => StatementDraft {
      kind: :offset,
      lowest: range.lowest.map(offset => times.offset_text(offset)) else "",
      highest: range.highest.map(offset => times.offset_text(offset)) else "",
      source: statement.source,
    }
    :same(_) => panic("a pairing has nothing to edit")
  }
}

// What the draft says about an entry or a clock, which is none if nothing is known yet.
pub fn StatementDraft.fact(self, subject: Subject) -> Fact? {
  match (@kind, subject) {
    (:time, :entry(entry)) => Fact.time(@time_range(entry))
    (:gap, :entry(entry)) => Fact.gap(@gap(entry))
    (:offset, :clock(named)) => Fact.offset(@offset_range(named))
    (:unknown, _) => none
    else => panic("a form offers only the kinds that suit its subject")
  }
}

fn StatementDraft.time_range(self, entry: Size) -> TimeRange {
  (earliest, latest) = (time_field(@earliest), time_field(@latest))
  if earliest is none and latest is none {
    fail Mistake { advice: "Give an earliest time, a latest time, or both." }
  }

  if earliest is some(from) and latest is some(to) and from > to {
    fail Mistake {
      advice: "The latest time is before the earliest. If it's past midnight, add +1d.",
    }
  }

  TimeRange { entry, earliest, latest, clock: @clock }
}

fn StatementDraft.gap(self, entry: Size) -> Gap {
  most = length_field(@most)
  least = length_field(@least) else (if most == 0 { 0 } else { shortest_gap })
  if least > (most else least) {
    fail Mistake { advice: "“At least” is longer than “At most”." }
  }

  if @other is some(other) and other != entry {
    return Gap { entry, least, most, side: @side, other }
  }

  fail Mistake { advice: "Choose the other event." }
}

fn StatementDraft.offset_range(self, named: Size) -> OffsetRange {
  (lowest, highest) = (offset_field(@lowest), offset_field(@highest))
  if lowest is none and highest is none {
    fail Mistake { advice: "Give a lowest offset, a highest offset, or both." }
  }

  if lowest is some(low) and highest is some(high) and low > high {
    fail Mistake { advice: "The lowest offset is above the highest. Behind is lower than ahead." }
  }

  OffsetRange { clock: named, lowest, highest }
}

fn time_field(typed: Str) -> Time? {
  if typed.is_blank() { return none }
  if times.read_time(typed) is some(time) { return time }
  fail Mistake { advice: "“{typed}” isn't a time such as 14:05, 14:05:30 or 00:10 +1d." }
}

fn length_field(typed: Str) -> Seconds? {
  if typed.is_blank() { return none }
  if times.read_length(typed) is some(length) { return length }
  fail Mistake { advice: "“{typed}” isn't a length such as 5 min, 90 s or 1 h 30 min." }
}

fn offset_field(typed: Str) -> Offset? {
  if typed.is_blank() { return none }
  if times.read_offset(typed) is some(offset) { return offset }
  if times.could_be_time_zone(typed) {
    fail Mistake {
      advice: "“{typed}” needs a unit. Write a time zone as in -5h or 5h 30m, and minutes as in 90 min.",
    }
  }

  fail Mistake { advice: "“{typed}” isn't an offset such as -2, 90 s or -5 h." }
}

// Statements refer to events by name, so no two in one account may share one.
pub fn entry_label(typed: Str, incident: Incident, team: Team, renaming: Size? = none) -> Text {
  label = unicode.trim(typed)
  if look(label).is_empty() { fail Mistake { advice: "Say what happened." } }
  others = incident.entries_of(team).filter(at => at != renaming)
  if others.any(at => look(incident.entries[at].label) == look(label)) {
    fail Mistake { advice: "This account already has an event by that name." }
  }

  label
}

pub fn clock_name(typed: Str, incident: Incident, renaming: Size? = none) -> Text {
  name = unicode.trim(typed)
  var others = copy incident.clocks
  if renaming is some(at) { others.remove(at) }
  check_clock_name(name, others) catch bad {
    fail Mistake {
      advice: if bad is :blank {
        "Give the clock a name."
      } else {
        "There's already a clock by that name."
      },
    }
  }

  name
}

// Checks the name that an entry or a clock is to have in place of its own.
pub fn new_name(typed: Str, incident: Incident, subject: Subject) -> Text {
  match subject {
    :entry(entry) => entry_label(typed, incident, incident.entries[entry].team, renaming: entry)
    :clock(at) => clock_name(typed, incident, renaming: at)
  }
}

// Checks the names that have been typed for an incident and its teams, and trims them.
pub fn named(typed: Incident) -> Incident {
  title = unicode.trim(typed.title)
  (first_team, second_team) = (unicode.trim(typed.first_team), unicode.trim(typed.second_team))
  if title.is_empty() { fail Mistake { advice: "Give the incident a title." } }
  if first_team.is_empty() or second_team.is_empty() or first_team == second_team {
    fail Mistake { advice: "Give each team a name of its own." }
  }

  Incident { ..typed, title, first_team, second_team }
}
