// Which files can be opened. The browser's own save isn't held to this, and is read by
// `Incident.read` alone.
import json
import ./incident { Incident, most_entries, most_statements }

pub type BadFile = unreadable | too_large(entries: Size, statements: Size)

pub fn read_file(text: Str) -> Incident {
  claim succeeds
    == (json.try_decode<Incident>(text) is some(it)
      and it.entries.size <= most_entries
      and it.statements.size <= most_statements)
  claim if succeeds { Incident.read(text) == result }

  // A file is refused at once, without working out its timeline.
  claim if fails { Incident.timeline never called }

  written = json.try_decode<Incident>(text) else fail BadFile.unreadable
  if written.entries.size > most_entries or written.statements.size > most_statements {
    fail BadFile.too_large(written.entries.size, written.statements.size)
  }

  Incident.read(text) else panic("it has just been decoded")
}
