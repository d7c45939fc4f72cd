// Which files can be opened. The browser's own save isn't held to this, and is read by
// `Incident.read` alone.
import json
import ./incident { Incident }
import ./name_clashes { BadName, check_clock_name, look }
import ./size_limits { Counts, SizeLimit, most_clocks, most_entries, most_statements }

// `statement` is the position of the statement that the field is in, if it's in one.
pub type BadFile =
  | unreadable
  | unknown_field(name: Text, statement: Size?)
  | too_large(SizeLimit, Counts)
  | clock_name(BadName)

pub fn read_file(text: Str) -> Incident {
  claim succeeds
    == (deny_unknown_fields(text) succeeds
      and json.try_decode<Incident>(text) is some(it)
      and it.entries.size <= most_entries
      and it.statements.size <= most_statements
      and it.clocks.size <= most_clocks
      and it.clocks.all(name => not look(name).is_empty())
      and it.clocks.all_distinct(name => look(name)))
  claim if succeeds { Incident.read(text) == result }

  // A file is refused at once, without working out its timeline.
  claim if fails { Incident.timeline never called }

  deny_unknown_fields(text)
  written = json.try_decode<Incident>(text) else fail BadFile.unreadable
  counts = Counts.of(written)
  if counts.limit_passed() is some(limit) { fail BadFile.too_large(limit, counts) }
  for at, name in written.clocks {
    check_clock_name(name, written.clocks[..at]) catch bad { fail BadFile.clock_name(bad) }
  }

  Incident.read(text) else panic("it has just been decoded")
}

// `json.decode_strict` won't do here. It also refuses 60.0 for a time and null for a source, which
// a file may have, and its failure doesn't tell those from an unknown field.
fn deny_unknown_fields(text: Str) {
  options = json.Options { allow_duplicates: true, keep_deeper_raw: true }
  file = json.parse_with(text, options) catch _ { fail BadFile.unreadable }
  allow_only(file.root(), [
    "title", "first_team", "second_team", "entries", "clocks", "statements", "start",
  ])
  for entry in file.at("entries").as_list() else json.no_items {
    allow_only(entry, ["team", "label"])
  }

  for at, statement in file.at("statements").as_list() else json.no_items {
    allow_only(statement, ["fact", "source", "standing"], statement: at)
    fact = statement.at("fact")
    allow_only(fact, fact_fields(fact.at("kind").as_text()), statement: at)
  }
}

fn fact_fields(kind: Str?) -> List<Str> {
  match kind {
    some("time") => ["kind", "entry", "earliest", "latest", "clock"]
    some("gap") => ["kind", "entry", "least", "most", "side", "other"]
    some("same") => ["kind", "entry", "other"]
    some("offset") => ["kind", "clock", "lowest", "highest"]
    // This fact can't be read, but the reason may be that "kind" itself is misspelled.
    else => [
      "kind", "entry", "earliest", "latest", "clock", "least", "most", "side", "other", "lowest",
      "highest",
    ]
  }
}

fn allow_only(object: json.Node, known: [Str], statement: Size? = none) {
  for field in object.as_object() else json.no_members {
    if not known.has(field.name) { fail BadFile.unknown_field(field.name, statement) }
  }
}
