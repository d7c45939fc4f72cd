// Whole sessions with a start, from choosing it to reading the review's "Since start" column.
import json
import random
import test_tabs { BrowserTab, css, open_tab, wait }
import ../helpers {
  ReviewRow, add_clock, add_event, choose_file, copy_markdown, delete_event, open_incident,
  review_lines, review_rows, save_from_another_tab, save_to_file, start_editing, stored_text,
  table_lines, type_times,
}
import ../rules/incident { Incident, incident_of }

with test_tabs

// Each row's "What happened" and "Since start".
fn times_since(tab: BrowserTab) -> List<(Text, Text)> {
  tab.click("Review")
  review_rows(tab).map(row => (row.what_happened, row.since_start else panic("there's no start")))
}

fn choose_start(tab: BrowserTab, name: Str) {
  tab.click("Review")
  tab.type("Start", name)
}

fn expect_start(tab: BrowserTab, name: Str) {
  expect tab.has_text(css(".start-note"), "The start is “{name}”.")
}

fn expect_no_start(tab: BrowserTab) {
  tab.click("Review")
  expect review_rows(tab).all(row => row.since_start is none) and tab.count(css(".start-note")) == 0
  expect tab.value("Start") == ""
}

fn open_example_with_start() -> BrowserTab {
  tab = open_tab("/")
  start_editing(tab, "#8")
  type_times(tab, "14:06", "14:06")
  tab.click("Save")
  choose_start(tab, "Replica loses the primary")
  tab
}

const example_times_since: List<(Text, Text)> = [
  ("Firmware push starts", "6 to 8 min before"),
  ("Core switch restarts / Replica loses the primary", "start"),
  ("Packet-loss alert fires", "1 to 2 min after"),
  ("Writes start timing out", "0 to 3 min after"),
  ("Routes come back", "5 to 10 min after"),
  ("Failover to the standby", "8 to 12 min after"),
  ("Traffic surges to site B", "11 to 19 min after"),
  ("Replica reconnects", "15 to 20 min after"),
  ("Checkout recovers", "16 to 27 min after"),
  ("All-clear is called", "21 to 34 min after"),
]

test "each row says how long after the start it was, on the page and in the Markdown" {
  tab = open_example_with_start()
  expect times_since(tab) == example_times_since and tab.count(css(".record .cite")) == 15
  expect_start(tab, "Replica loses the primary")
  markdown = copy_markdown(tab)
  expect markdown.lines().has(tab.texts(css(".start-note"))[0])
  expect table_lines(markdown) == review_lines(tab)
}

test "the start stays with the chosen entry when its row is parted" {
  tab = open_example_with_start()
  tab.click("Merge")
  tab.click("Withdraw #14")
  parted = times_since(tab)
  expect parted.has(("Replica loses the primary", "start"))
  expect parted.has(("Core switch restarts", "from 8 min before to 2 min after"))
  expect parted.has(("Routes come back", "from 3 min before to 12 min after"))
  tab.click("Merge")
  tab.click("Restore #14")
  expect times_since(tab) == example_times_since
}

test "the start outlasts deleting another entry, a reload and a file, and goes with its own" {
  tab = open_example_with_start()
  tab.click("Merge")
  delete_event(tab, "Firmware push starts")
  expect times_since(tab) == example_times_since[1..]
  expect_start(tab, "Replica loses the primary")
  tab.reload()
  expect times_since(tab) == example_times_since[1..]

  another = open_tab("/", browser: "colleague")
  choose_file(another, save_to_file(tab))
  expect times_since(another) == example_times_since[1..]
  expect_start(another, "Replica loses the primary")

  tab.click("Merge")
  delete_event(tab, "Replica loses the primary")
  expect_no_start(tab)
  tab.click("Undo")
  expect times_since(tab) == example_times_since[1..] and tab.value("Start") == "5"
  expect_start(tab, "Replica loses the primary")
}

test "the column follows new events, and changing the start is one step of Undo" {
  tab = open_incident(Incident.blank("Drill"))
  add_event(tab, "Deploy", :at("23:50"))
  choose_start(tab, "Deploy")
  tab.click("Merge")
  add_event(tab, "Canary fails", :at("23:49:30"))
  add_event(tab, "Flag flips", :at("23:50"))
  add_event(tab, "Page sent", :between("23:55", ""))
  add_event(tab, "Rollback", :between("00:10 +1d", "00:20 +1d"))
  add_event(tab, "Ticket filed", :not_known)
  from_deploy: List<(Text, Text)> = [
    ("Canary fails", "exactly 30 s before"),
    ("Deploy", "start"),
    ("Flag flips", "same time"),
    ("Rollback", "20 to 30 min after"),
    ("Ticket filed", "unknown"),
    ("Page sent", "at least 5 min after"),
  ]
  expect times_since(tab).sorted() == from_deploy.sorted()

  choose_start(tab, "Canary fails")
  expect times_since(tab)[..2] == [("Canary fails", "start"), ("Deploy", "exactly 30 s after")]
  tab.click("Undo")
  expect times_since(tab).sorted() == from_deploy.sorted() and tab.value("Start") == "0"
}

test "a reading from another clock is corrected by its offset" {
  tab = open_incident(Incident.blank("Drill"))
  add_event(tab, "Link drops", :at("14:00"))
  choose_start(tab, "Link drops")
  tab.click("Merge")
  add_clock(tab, "New York", ("-5h", "-5h"))
  add_event(tab, "Customer calls", :between("09:12", "09:15"), clock: "New York")
  expect times_since(tab) == [("Link drops", "start"), ("Customer calls", "12 to 15 min after")]
  tab.click("Merge")
  tab.click("Withdraw #2")
  expect times_since(tab) == [("Link drops", "start"), ("Customer calls", "unknown")]
}

test "a start changes no other column, and once it's cleared it leaves no trace" {
  set_time_limit(120s)
  tab = open_tab("/")
  expect_no_start(tab)
  (rows, chart) = (review_rows(tab), tab.texts(css(".chart")))
  before = (tab.texts(css(".review")), copy_markdown(tab), save_to_file(tab))
  choose_start(tab, each("Firmware push starts", "Replica loses the primary", "Checkout recovers"))
  expect review_rows(tab).map(row => ReviewRow { ..row, since_start: none }) == rows
  expect tab.texts(css(".chart")) == chart
  chosen = times_since(tab)

  choose_start(tab, "No start")
  expect (tab.texts(css(".review")), copy_markdown(tab), save_to_file(tab)) == before
  tab.click("Undo")
  expect times_since(tab) == chosen
  tab.press_in("Start", "ctrl+z")
  expect_no_start(tab)
  expect tab.is_disabled("Undo")
}

test "the start outlasts renaming, and a new incident has none" {
  tab = open_example_with_start()
  tab.click("Merge")
  tab.click("More for Replica loses the primary")
  tab.click("Rename…")
  tab.type(css("dialog input[autofocus]"), "Primary is lost")
  tab.click("Save")
  tab.click("More for this incident")
  tab.click("Rename the incident or its teams…")
  tab.type("Title", "Checkout outage")
  tab.click("Save")
  tab.click("Review")
  expect_start(tab, "Primary is lost")

  tab.click("Merge")
  tab.click("New incident")
  tab.type("Title", "Drill")
  tab.click("Save")
  add_event(tab, "Deploy", :not_known)
  expect_no_start(tab)
}

test "the field shows an opened file's start, though it's at the same position in the other team" {
  tab = open_incident(Incident { ..incident_of(["Restart", "Alert"], []), start: 1 })
  tab.click("Review")
  var other = Incident { ..incident_of(["Deploy", "Rollback"], []), start: 1 }
  other.entries[1].team = :first
  choose_file(tab, json.encode(other))
  tab.click("Open it")
  expect_start(tab, "Rollback")
  expect tab.value("Start") == "1"
}

test "two tabs share the start, and it follows a deletion in either" {
  (one, another) = (open_example_with_start(), open_tab("/"))
  delete_event(another, "Firmware push starts")
  expect times_since(one) == example_times_since[1..] and one.value("Start") == "5"
  choose_start(another, "No start")
  expect_no_start(one)
}

test "a tab that missed another's change doesn't choose a start, or show one" {
  tab = open_incident(incident_of(["Restart", "Alert"], []))
  tab.click("Review")
  theirs =
    save_from_another_tab(tab, incident_of(["Deploy", "Restart", "Alert"], []), is_heard: false)
  tab.type("Start", "Alert")
  expect stored_text(tab) == theirs
  expect tab.is_visible("Another tab had changed the incident, so that wasn't done.")
  expect_no_start(tab)
}

test "a start with a long name fits a phone" {
  name = "db-replica-eu-west-".repeat(8)
  tab = open_incident(incident_of([name, "Alert"], []))
  tab.resize(360, 740)
  choose_start(tab, name)
  expect_start(tab, name)
  expect not tab.overflows_horizontally(css("html"))
}

// Gives "" if there's no start.
fn start_name(tab: BrowserTab) -> Text {
  note = copy tab.texts(css(".start-note")).first() else return ""
  note.cut_text("“").1?.cut_text("”").0 else panic("the note quotes the start")
}

test "all that's typed or arrowed through in the closed field is one step of Undo" {
  tab = open_tab("/")
  tab.click("Review")
  tab.focus("Start")
  for key in ["R", "e", "p", "l", "i", "c", "a", "space", "r"] { tab.press(key) }
  expect_start(tab, "Replica reconnects")
  tab.click("Undo")
  expect start_name(tab) == "" and tab.is_disabled("Undo")
  tab.click("Redo")
  expect_start(tab, "Replica reconnects")

  for _ in 0..2 { tab.press_in("Start", "up") }
  expect_start(tab, "Writes start timing out")
  tab.click("Undo")
  expect_start(tab, "Replica reconnects")

  tab.type("Start", "Routes come back")
  tab.type("Start", "Checkout recovers")
  tab.click("Undo")
  expect_start(tab, "Routes come back")
}

test "keys that end at the start they began from are still a step of Undo" {
  tab = open_tab("/")
  tab.click("Withdraw #11")
  tab.click("Review")
  for key in ["down", "up"] { tab.press_in("Start", key) }
  expect_no_start(tab)
  tab.click("Undo")
  expect_no_start(tab)
  expect tab.texts(css("[aria-label=Withdrawn] .cite")) == ["#11"]
  tab.click("Undo")
  expect tab.count(css("[aria-label=Withdrawn]")) == 0 and tab.is_disabled("Undo")
}

// The starts that Undo and Redo should go back through, as the field's values.
data Steps {
  start: Text = "",
  undos: List<Text> = [],
  redos: List<Text> = [],
  is_keying: Bool = false,
}

fn Steps.choose(edit self, start: Str, by_key: Bool) {
  if start == @start { return }
  if not (by_key and @is_keying) { @undos.push(@start) }
  self = Steps { start, undos: @undos, is_keying: by_key }
}

fn Steps.undo(edit self) {
  start = @undos.pop() else return
  self = Steps { start, undos: @undos, redos: @redos + [@start] }
}

fn Steps.redo(edit self) {
  start = @redos.pop() else return
  self = Steps { start, undos: @undos + [@start], redos: @redos }
}

test "in any mix of keys, mouse, leaving, Undo and Redo, each run of keys is one step" {
  set_time_limit(120s)
  var rng = random.new(each(0..6))
  labels = ["Alert", "Backup", "Blip", "Cutover", "Deploy"]
  tab = open_incident(incident_of(labels, []))
  tab.click("Review")
  var steps = Steps {}
  for _ in 0..30 {
    tab.focus("Start")
    match rng.below(12) {
      0 => {
        tab.focus("Review")
        steps.is_keying = false
      }
      1 => {
        tab.press("ctrl+z")
        steps.undo()
      }
      2 => {
        tab.press("ctrl+shift+z")
        steps.redo()
      }
      3..=4 => {
        // The page never hears the release of a key that opens the list. A held one is like that.
        is_opened_by_key = rng.below(2) == 0
        if is_opened_by_key {
          tab.key_down("shift")
          wait(300ms)
        }

        tab.type("Start", labels[rng.below(labels.size)])
        if is_opened_by_key { tab.key_up("shift") }
        steps.choose(tab.value("Start"), by_key: false)
      }
      5 => wait(5s)
      else => {
        tab.press(["up", "down", "down", "home", "end", "b"][rng.below(6)])
        steps.choose(tab.value("Start"), by_key: true)
      }
    }

    expect tab.value("Start") == steps.start
  }

  for start in reverse steps.undos {
    tab.press("ctrl+z")
    expect tab.value("Start") == start
  }

  expect tab.is_disabled("Undo")
}

test "keys after another tab's change begin a step of their own" {
  tab = open_tab("/")
  tab.click("Review")
  tab.press_in("Start", "down")
  _ = save_from_another_tab(tab, incident_of(["Restart", "Alert"], []))
  for _ in 0..2 { tab.press("down") }
  expect_start(tab, "Alert")
  tab.press("ctrl+z")
  expect start_name(tab) == "" and tab.texts(css("h1")) == ["Drill"] and tab.is_disabled("Undo")
}
