// How large an incident may be. A file and a change are both held to this.
import ./incident { Incident }

// The work for each change grows as the cube of the size, so these are all that an incident may
// have. Two joined entries count as two, and statements of every kind and standing count.
pub const most_entries = 200
pub const most_statements = 600
pub const most_clocks = 20

// The limits on entries and on statements are always given together.
pub type SizeLimit = entries_and_statements | clocks

pub data Counts { entries: Size = 0, statements: Size = 0, clocks: Size = 0 }

pub const most_counts = Counts {
  entries: most_entries,
  statements: most_statements,
  clocks: most_clocks,
}

pub fn Counts.of(incident: Incident) -> Counts {
  Counts {
    entries: incident.entries.size,
    statements: incident.statements.size,
    clocks: incident.clocks.size,
  }
}

// The first limit that an incident passes by growing from `was` to this. One that the browser saved
// before there were limits may be over one already, and can be changed in any way that adds none of
// that kind.
pub fn Counts.limit_passed(self, was: Counts = Counts {}) -> SizeLimit? {
  if @entries > max(most_entries, was.entries)
      or @statements > max(most_statements, was.statements) {
    return :entries_and_statements
  }

  if @clocks > max(most_clocks, was.clocks) { :clocks } else { none }
}
