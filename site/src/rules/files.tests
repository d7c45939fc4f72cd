import ./facts { Fact, earlier, off_by, reading, same }
import ./incident { Team, incident_of }
import ./timeline { Standing }

// It has every field of every kind of object.
fn full_file() -> Text {
  told = [reading(0, 0, 60, 0), earlier(1, 5, 9, 0), same(0, 1), off_by(0, -3, 4)]
  json.encode(Incident { ..incident_of(["a", "b"], told, clocks: ["db-1"]), start: 1 })
}

fn positions_of(text: Str, wanted: Str) -> List<Int> {
  List.filled_by(text.size, at => Int(at)).filter(at => text.bytes[at..].starts_with(wanted))
}

fn unknown_field_in(text: Str) -> Text? {
  _ = read_file(text) catch bad {
    if bad is :unknown_field(name, _) { return copy name }
    return none
  }

  none
}

test "any field with a letter too many is refused, by name" {
  text = full_file()
  for end in positions_of(text, `":`) {
    field = text[..end].cut_last('"').1 else panic("a name is in quotes")
    expect unknown_field_in("{text[..end]}x{text[end..]}") == "{field}x"
  }
}

// Some of these names belong in one kind of object, and are unknown in the rest.
test "a field that's added to any object is refused, whatever it holds" {
  name = each(
    "notes",
    "",
    "title",
    "label",
    "source",
    "kind",
    "latest",
    "most",
    "other",
    "clock",
    "lowest",
    "start",
  )
  value = each("null", "1", `{"a": [1]}`)
  text = full_file()
  for end in positions_of(text, "}") {
    added = "{text[..end]},\"{name}\":{value}{text[end..]}"
    expect read_file(added) fails _

    // Where the name does belong, it's a repeat, and the decoder refuses that.
    if Incident.read(added) is not none { expect unknown_field_in(added) == name }
  }
}

test "whatever the page writes opens again" (
  names: (Text, Text, Text, Text),
  told: [(Fact, Text, Standing); 20],
  start: Team?,
) {
  var incident = Incident { ..Incident.blank(names.0), first_team: names.1, second_team: names.2 }
  for team in Team.all { _ = incident.add_entry(team, names.3) }
  incident.clocks = ["a{names.3}", "b{names.3}"]
  incident.set_start(start.map(team => incident.entries_of(team)[0]))
  for (fact, source, standing) in told {
    if not fact.is_among(2, 2) { continue }
    at = incident.state(fact, source)
    if standing is :withdrawn { incident.withdraw(at) }
  }

  expect read_file(json.encode(incident)) == incident
}

test "a file with no unknown field is read just as the browser's own save is" {
  (good, loose) = each(
    (`"earliest":0,`, ""),
    (`,"latest":60`, ""),
    (`"most":9,`, ""),
    (`"lowest":-3,`, ""),
    (`,"highest":4`, ""),
    (`60,"clock":0`, `60`),
    (`60,"clock":0`, `60,"clock":null`),
    (`,"start":1`, ""),
    (`"start":1`, `"start":null`),
    (`,"source":""`, ""),
    (`,"standing":"accepted"`, ""),
    (`"latest":60`, `"latest":null`),
    (`"latest":60`, `"latest":60.0`),
    (`"latest":60`, `"l\u0061test":60`),
    (`"source":""`, `"source":null`),
    (`"source":""`, `"source":"\ud83d"`),
  )
  text = full_file().replace(good, loose)
  expect text != full_file() and Incident.read(text) == read_file(text)
}

test "the browser's own save may have an unknown field" {
  expect Incident.read(full_file().replace(`"title":`, `"notes":1,"title":`))
    == read_file(full_file())
}

test "an unknown field is named even if it's repeated, or holds something very deep" {
  value = each(`1,"notes":2`, "[".repeat(500) + "]".repeat(500))
  expect unknown_field_in(full_file().replace(`"title":`, "\"notes\":{value},\"title\":"))
    == "notes"
}

test "a file's start has to be one of its entries" {
  expect read_file(full_file()).start == 1
  start = each("2", "-1", "0.5", `"a"`)
  expect read_file(full_file().replace(`"start":1`, "\"start\":{start}")) fails BadFile.unreadable
}
