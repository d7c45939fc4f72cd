import ../example
import ../rules/facts { between, later, off_by, reading, same }
import ../rules/incident { Incident, incident_of }

fn review_of(incident: Incident) -> Text { markdown_of(Report.of(incident, incident.timeline())) }

test "the Markdown has the timeline, and every statement under its standing" {
  var incident = incident_of(
    ["Restart", "Restart", "<b>|c"],
    [
      between(0, 60, 300), between(1, 120, 600), same(0, 1), later(2, 60, none, 0),
      between(2, 0, 900),
    ],
  )
  incident.withdraw(4)
  _ = incident.state(between(2, none, 60), "Tom")

  expect review_of(incident) == """
    # Drill

    {reading_note}

    | When | What happened | Told by | Certainly after | Also certain | No certain order with |
    |---|---|---|---|---|---|
    | 00:02–00:05 | Restart (Network) / Restart (Database) | Network and Database | — | — | — |
    | 00:03 or later | \\<b>\\|c | Network | Restart (Network) / Restart (Database) | — | — |

    ## Still in dispute

    - `#6` “\\<b>\\|c” no later than 00:01 (Tom). It conflicts with #2, #3 and #4 by 2 min.

    ## Withdrawn

    - `#5` “\\<b>\\|c” between 00:00 and 00:15.

    ## Accepted statements

    - `#1` “Restart (Network)” between 00:01 and 00:05.
    - `#2` “Restart (Database)” between 00:02 and 00:10.
    - `#3` “Restart (Network)” is the same event as “Restart (Database)”.
    - `#4` “\\<b>\\|c” at least 1 min after “Restart (Network)”.

    """
}

test "the Markdown gives each clock's offsets, and each reading as it was read" {
  told = [off_by(0, -120, 60), reading(0, 600, 660, 0), between(0, none, 570), off_by(0, none, 0)]
  var incident = incident_of(["Restart"], told[..3], clocks: ["db_1", "# spare"])
  _ = incident.state(told[3], "Tom")

  expect review_of(incident) == """
    # Drill

    {reading_note}

    | When | What happened | Told by | Certainly after | Also certain | No certain order with |
    |---|---|---|---|---|---|
    | 00:09–00:09:30 | Restart | Network | — | — | — |

    ## Clocks

    {clocks_note}

    - “db\\_1”: 30 s to 1 min ahead.
    - “# spare”: offset unknown.

    ## Still in dispute

    - `#4` The clock “db\\_1” is not ahead (Tom). It conflicts with #2 and #3 by 30 s.

    ## Accepted statements

    - `#1` The clock “db\\_1” is from 2 min behind to 1 min ahead.
    - `#2` “Restart” between 00:10 and 00:11 on db\\_1.
    - `#3` “Restart” no later than 00:09:30.

    """
}

test "with a start, the Markdown names it and has its column" {
  var incident = incident_of(
    ["Restart", "<b>|c", "Alert"],
    [between(0, 60, 300), same(0, 1), later(2, 60, 120, 0)],
  )
  incident.set_start(1)

  expect review_of(incident) == """
    # Drill

    {reading_note}

    The start is “\\<b>\\|c”. “Since start” gives how long after it each event happened.

    | When | Since start | What happened | Told by | Certainly after | Also certain | No certain order with |
    |---|---|---|---|---|---|---|
    | 00:01–00:05 | start | Restart / \\<b>\\|c | Network and Database | — | — | — |
    | 00:02–00:07 | 1 to 2 min after | Alert | Network | Restart / \\<b>\\|c | — | — |

    ## Accepted statements

    - `#1` “Restart” between 00:01 and 00:05.
    - `#2` “Restart” is the same event as “\\<b>\\|c”.
    - `#3` “Alert” 1 to 2 min after “Restart”.

    """
}

test "an address in a source is written whole, between angle brackets" {
  (source, written) = each(
    (
      "https://grafana.example/d/net_core?from=1&to=2",
      "<https://grafana.example/d/net_core?from=1&to=2>",
    ),
    (
      "db_1 graph, http://a.example/x_y, and https://b.example/?q=(a_b)",
      `db\_1 graph, <http://a.example/x_y>, and <https://b.example/?q=(a_b)>`,
    ),
    ("https://a.example/x<b>*y*", `<https://a.example/x>\<b>\*y\*`),
  )
  var outage = example.checkout_outage()
  outage.statements[7].source = source
  expect review_of(outage)
    .lines()
    .has("- `#8` “Replica loses the primary” between 14:05 and 14:12 ({written}).")
}

// What a reader of CommonMark finds. A link is put in ‹ and ›, and whatever else could be markup is
// put in « and ».
fn rendered(markdown: Str) -> Text {
  var shown = "", rest = markdown
  while not rest.is_empty() {
    (link, after) = rest.cut('>')
    char = rest.first_chars(1)
    if char == "<"
        and after is some(next)
        and link.starts_with("<http")
        and not link.bytes[1..].any(byte => byte <= ' ' or byte is '<' | 127) {
      shown += "‹{link[1..]}›"
      rest = next
    } else if char == "\\" and "\\|*_`[~&<".contains(rest[1..].first_chars(1)) {
      shown += rest[1..2]
      rest = rest[2..]
    } else {
      if "\\|*_`[~&<\r\n".contains(char) { shown += "«{char}»" } else { shown += char }
      rest = rest[char.size..]
    }
  }

  shown
}

const marks = ["a", "é", ",", ".", "_", "*", "`", "\\", "|", "&amp;", "~", "[", "](", ")", "!", "#"]
const schemes = ["http://", "https://"]
const breaks = [" ", "\n", "\r\n", "\t", "\u{a0}", "\u{3000}", "<", ">", "\u{1}", "\u{7f}"]

// A break, and then some marks, which may run straight on into an address. Each number picks one.
data Word { opening: u8, before: List<u8>, scheme: u8?, path: List<u8> }

fn spelled(picks: [u8]) -> Text { picks.map(pick => "{marks[pick % 16]}").join("") }

// Gives the words as they're typed, and then with their addresses shown as links.
fn written_out(words: [Word]) -> (Text, Text) {
  var typed = "", linked = ""
  for word in words {
    plain = "{breaks[word.opening % 10]}{spelled(word.before)}"
    typed += plain
    linked += plain
    scheme = word.scheme else continue
    run = "{schemes[scheme % 2]}{spelled(word.path)}"
    end = if run[run.size - 1] is ',' | '.' { run.size - 1 } else { run.size }
    typed += run
    linked += "‹{run[..end]}›{run[end..]}"
  }

  (typed, linked)
}

// It has the name in the title, a team, a label and a clock, and the source in two statements.
fn markdown_with(name: Str, source: Str) -> Text {
  var incident = incident_of(["a{name}"], [between(0, 0, 60)], clocks: ["b{name}"])
  incident.title = "c{name}"
  incident.first_team = "d{name}"
  incident.set_start(0)
  _ = incident.state(reading(0, 0, 60, 0), "e{source}")
  _ = incident.state(between(0, 120, 180), "f{source}")
  review_of(incident)
}

fn on_one_line(text: Str) -> Text { text.replace("\r", " ").replace("\n", " ") }

test "no name or source changes the Markdown around it, and only a source has links" (
  name_words: List<Word>,
  source_words: List<Word>,
) {
  (name, _) = written_out(name_words)
  (source, linked) = written_out(source_words)
  expect rendered(markdown_with(name, source))
    == rendered(markdown_with("NAME", "SOURCE"))
      .replace("NAME", on_one_line(name))
      .replace("SOURCE", on_one_line(linked))
}
