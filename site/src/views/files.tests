import test_tabs { BrowserTab, css, open_tab }
import ../helpers {
  all_ranges, choose_file, copy_markdown, open_incident, range_of, review_lines, save_to_file,
  select, stored_text, table_lines,
}
import ../rules/facts { between, reading }
import ../rules/incident { clock_names, incident_of, incident_with }

with test_tabs

test "a new incident starts empty, with its own teams, and can be undone" {
  tab = open_tab("/")
  select(tab, "Checkout recovers")
  tab.click("New incident")
  tab.click("Save")
  expect tab.is_visible("Give the incident a title.")
  tab.type("Title", "Login outage")
  tab.type("Second team", "Network ")
  tab.click("Save")
  expect tab.is_visible("Give each team a name of its own.")
  tab.type("Second team", "Storage")
  tab.click("Save")
  expect tab.is_visible("Login outage") and tab.is_visible("Add Storage event")
  expect all_ranges(tab).is_empty() and tab.is_disabled("Join two events")
  tab.click("Undo")
  expect all_ranges(tab).size == 10
}

test "renaming a team keeps its events" {
  tab = open_tab("/")
  tab.click("More for this incident")
  tab.click("Rename the incident or its teams…")
  tab.type("First team", "NOC")
  tab.click("Save")
  expect tab.is_visible("Add NOC event") and all_ranges(tab).size == 10
}

test "a saved file opens in another browser, which asks before it replaces any work" {
  one = open_tab("/")
  one.click("Withdraw #11")
  saved = save_to_file(one)

  another = open_tab("/", browser: "colleague")
  another.click("Withdraw #7")
  choose_file(another, saved)
  another.click("Cancel")
  expect another.is_visible("Restore #7")
  choose_file(another, saved)
  another.click("Open it")
  expect all_ranges(another) == all_ranges(one) and another.is_visible("Explain #15")
}

test "a file's statements that contradict each other aren't both accepted" {
  tab = open_tab("/")
  choose_file(tab, json.encode(incident_of(["Restart"], [between(0, 0, 60), between(0, 120, 180)])))
  expect all_ranges(tab) == ["00:00–00:01"]
  expect tab.texts(css(".account [data-standing=refused] .cite")) == ["#2"]
}

test "a file that isn't an incident changes nothing" {
  tab = open_tab("/")
  choose_file(tab, each("", "\{}", "a,b"))
  expect tab.is_visible("That file isn't an incident that this page can read.")
  expect tab.is_disabled("Undo")
}

test "the example can be had again" {
  tab = open_tab("/")
  tab.click("Withdraw #11")
  tab.click("More for this incident")
  tab.click("Open the example")
  tab.click("Open it")
  expect range_of(tab, "Failover") == "14:14–14:20"
}

test "a new incident comes with a warning only if there's work to lose" {
  tab = open_tab("/")
  tab.click("New incident")
  expect tab.count(css("dialog .warning")) == 0
  tab.click("Cancel")
  tab.click("Withdraw #11")
  tab.click("New incident")
  expect tab.count(css("dialog .warning")) == 1
}

// Tries a file in place of some saved work, which has to come through untouched.
fn expect_refusal(text: Str, message: Str) {
  tab = open_tab("/")
  tab.click("Withdraw #11")
  (ranges, saved) = (all_ranges(tab), stored_text(tab))
  choose_file(tab, text)
  expect tab.count(css("dialog")) == 0 and tab.is_visible(message)
  expect all_ranges(tab) == ranges and stored_text(tab) == saved
  tab.reload()
  expect all_ranges(tab) == ranges
}

test "a file over either limit is refused" {
  (events, statements) = each<(Size, Size)>((201, 0), (2, 601))
  expect_refusal(
    json.encode(incident_with(events, statements)),
    "That file wasn't opened. It has {events} events and {statements} statements. An incident may have at most 200 events and 600 statements.",
  )
}

test "a file of a thousand timed events is refused at once" {
  labels = List.filled_by(1000, i => "Event {i}")
  told = List.filled_by(1000, i => between(i, i * 60, i * 60 + 300))
  expect_refusal(
    json.encode(incident_of(labels.map(it => it[..]), told)),
    "That file wasn't opened. It has 1,000 events and 1,000 statements. An incident may have at most 200 events and 600 statements.",
  )
}

test "a file that's at both limits opens" {
  set_time_limit(120s)
  tab = open_tab("/")
  choose_file(tab, json.encode(incident_with(200, 600)))
  expect all_ranges(tab).size == 200 and tab.count(css(".account .statement")) == 600
}

fn example_file() -> Text { save_to_file(open_tab("/", browser: "author")) }

test "a file with an unknown field is refused, and the field is named" {
  (good, bad, named) = each(
    (`"latest":50400`, `"lastest":50400`, "“lastest”, in statement #1"),
    (`graph","standing":"accepted"`, `graph","status":"withdrawn"`, "“status”, in statement #8"),
    (`"title":`, `"notes":"","title":`, "“notes”"),
  )
  expect_refusal(
    example_file().replace(good, bad),
    "That file wasn't opened. It has an unknown field, {named}.",
  )
}

test "a file may leave an end out" {
  text = example_file().replace(`,"latest":50400`, "")
  tab = open_tab("/")
  choose_file(tab, text)
  expect range_of(tab, "Firmware") == "13:57–14:09"
}

// The page wrote both of these before it had named clocks.
const earlier_file: [u8] = embed "samples/before_clocks.json"
const earlier_markdown: [u8] = embed "samples/before_clocks.md"

test "the example's file from before there were clocks opens, with the same review" {
  tab = open_incident(Incident.blank("Drill"))
  choose_file(tab, earlier_file.utf8_lossy())
  tab.click("Review")
  markdown = earlier_markdown.utf8_lossy()
  expect review_lines(tab) == table_lines(markdown)
  expect tab.texts(css(".review h2"))
    == ["Merged timeline", "Shared timeline", "Still in dispute", "Accepted statements"]
  expect not tab.has_text(css(".review"), "clock")
  expect copy_markdown(tab) == markdown
}

test "an incident with no named clocks is written as it was before there were any" {
  expect example_file() == earlier_file.utf8_lossy()
}

test "a file is refused if it has 21 clocks, or a clock's name is blank or repeated" {
  (clocks, reason) = each<(List<Text>, Str)>(
    (clock_names(21), "It has 21 clocks. An incident may have at most 20 clocks."),
    (["db-1", " \u{200b}"], "One of its clocks has no name."),
    (["db-1", "db-2", "DB-1 "], "It has two clocks named “DB-1 ”."),
  )
  expect_refusal(
    json.encode(incident_of([], [], clocks: clocks)),
    "That file wasn't opened. {reason}",
  )
}

test "a file with several faults is refused for its fields, then its size, then its clocks' names" {
  too_large = json.encode(Incident { ..incident_with(201, 0), clocks: clock_names(21) })
  (text, reason) = each<(Text, Str)>(
    (too_large.replace(`"title":`, `"notes":"","title":`), "It has an unknown field, “notes”."),
    (
      too_large,
      "It has 201 events and 0 statements. An incident may have at most 200 events and 600 statements.",
    ),
    (
      json.encode(incident_of([], [], clocks: clock_names(20) + clock_names(1))),
      "It has 21 clocks. An incident may have at most 20 clocks.",
    ),
  )
  expect_refusal(text, "That file wasn't opened. {reason}")
}

test "a file is refused if a reading is from a clock that it lacks" {
  text = json.encode(incident_of(["Restart"], [reading(0, 0, 60, 0)], clocks: ["db-1"]))
  (good, bad) = each((`"clock":0`, `"clock":1`), (`"clocks":["db-1"],`, ""))
  expect_refusal(text.replace(good, bad), "That file isn't an incident that this page can read.")
}

test "a file is refused if its start is an entry that it lacks" {
  labels = each<List<Str>>([], ["Restart", "Alert"])
  expect_refusal(
    json.encode(incident_of(labels, [])).replace(`"title":`, "\"start\":{labels.size},\"title\":"),
    "That file isn't an incident that this page can read.",
  )
}

test "a file with 20 clocks opens, and they count as work to lose" {
  tab = open_tab("/")
  choose_file(tab, json.encode(incident_of([], [], clocks: clock_names(20))))
  expect tab.texts(css("h1")) == ["Drill"]
  tab.click("New incident")
  expect tab.count(css("dialog .warning")) == 1
}

// Saves the incident and downloads its review, which must both have the whole title. Gives their
// names.
fn saved_names(tab: BrowserTab, title: Str) -> (Text, Text) {
  _ = save_to_file(tab)
  tab.click("Review")
  tab.click("Download")
  [file, review] = tab.downloads() else panic("there should be two files")
  expect read_file(file.text()) == Incident { ..example.checkout_outage(), title }
  expect review.text().starts_with("# {title}\n")
  (file.name, review.name)
}

test "a title that's very long, or only dots, still gives files that a browser will save" {
  (title, stem) = each<(Text, Text)>(
    ("a".repeat(260), "a".repeat(215)),
    ("障".repeat(90), "障".repeat(71)),
    ("...", "incident"),
    ("An example outage", "An example outage"),
  )
  tab = open_tab("/")
  tab.click("More for this incident")
  tab.click("Rename the incident or its teams…")
  tab.type("Title", title)
  tab.click("Save")
  expect saved_names(tab, title) == ("{stem}.json", "{stem}.md")
}
