import test_tabs { BrowserTab, css, open_tab, role }
import ../helpers {
  add_clock, add_event, add_statement, all_offsets, all_ranges, choose_file, copy_markdown,
  delete_clock, delete_event, join, open_incident, range_of, review_rows, save_from_another_tab,
  save_to_file, select, start_editing, stored_text, type_offsets, type_times,
}
import ../rules/facts { between, off_by, reading }
import ../rules/incident { Incident, clock_names, incident_of }

with test_tabs

test "a clock stays while a time of any standing is read from it" {
  told = [
    reading(0, 0, 60, 0), off_by(0, 0, 0), reading(0, 90, 99, 0), between(0, 0, 9),
    reading(0, 5, 6, 0),
  ]
  var incident = incident_of(["Restart"], told, clocks: ["db-1"])
  incident.withdraw(4)
  tab = open_incident(incident)
  expect tab.texts(css(".contradictions .cite")) == ["#3"]
  delete_clock(tab, "db-1")
  expect tab.texts(css("dialog p"))
    == ["#1, #3 and #5 are read from this clock. Delete them first, or move them to another clock."]
  tab.click("Close")
  expect all_offsets(tab) == ["neither ahead nor behind"] and tab.is_disabled("Undo")
}

test "deleting a clock takes its offset statements with it, and can be undone" {
  told = [off_by(0, 60, 60), off_by(1, -60, 0), reading(0, 600, 600, 1), off_by(0, 0, 0)]
  tab = open_incident(incident_of(["Restart"], told, clocks: ["spare", "db-1"]))
  delete_clock(tab, "spare")
  expect tab.is_visible("Deleted the clock “spare” and 2 statements.")
  expect tab.texts(css(".statement .cite")) == ["#1", "#2"]
  expect tab.texts(css(".account .sentence")) == ["at 00:10 on db-1"]
  expect all_offsets(tab) == ["0 to 1 min behind"] and all_ranges(tab) == ["00:10–00:11"]
  tab.click("Undo")
  expect all_offsets(tab) == ["exactly 1 min ahead", "0 to 1 min behind"]
}

test "an undo doesn't pass an open menu to another clock" {
  tab = open_incident(incident_of([], [], clocks: clock_names(3)))
  delete_clock(tab, "Clock 0")
  tab.click("More for the clock Clock 1")
  expect tab.count(role(:menuitem)) == 2
  tab.press("ctrl+z")
  expect tab.count(role(:menuitem)) == 0 and all_offsets(tab).size == 3
}

test "a tab that missed another's change doesn't delete a clock, or say that it did" {
  tab = open_incident(incident_of(["Restart"], [], clocks: ["db-1"]))
  theirs = save_from_another_tab(
    tab,
    incident_of(["Restart"], [reading(0, 0, 60, 0)], clocks: ["db-1"]),
    is_heard: false,
  )
  delete_clock(tab, "db-1")
  expect stored_text(tab) == theirs and all_offsets(tab) == ["offset unknown"]
  expect tab.is_visible("Another tab had changed the incident, so that wasn't done.")
  expect tab.count(css("[data-kind=info]")) == 0
}

// The rest are whole sessions, from adding a clock to reading the review.

// Two events from one host's log, with the other team's event between them as they were read.
fn open_two_logs() -> BrowserTab {
  tab = open_incident(Incident.blank("Drill"))
  add_clock(tab, "db-1", ("-2", "2"))
  add_event(tab, "Lock taken", :at("14:05:10"), team: "Database", clock: "db-1")
  add_event(tab, "Writes stall", :at("14:05:40"), team: "Database", clock: "db-1")
  add_event(tab, "Link drops", :at("14:05:30"))
  tab
}

fn expect_first_answers(tab: BrowserTab) {
  expect all_ranges(tab).size == 3 and all_offsets(tab) == ["from 2 min behind to 2 min ahead"]
  expect ["Lock taken", "Writes stall", "Link drops"].map(it => range_of(tab, it))
    == ["14:03:10–14:07:10", "14:03:40–14:07:40", "14:05:30"]
}

fn expect_stall_after_lock(tab: BrowserTab) {
  select(tab, "Writes stall")
  expect tab.texts(css(".what-order summary")) == ["at least 30 s after Lock taken"]
  tab.click(css(".what-order summary"))
  expect tab.texts(css(".what-order .cite")) == ["#2", "#3"]
  tab.click("Close the selected event")
}

test "one clock's readings keep their order, and have none with another's" {
  tab = open_two_logs()
  expect_first_answers(tab)
  expect_stall_after_lock(tab)
  select(tab, "Link drops")
  expect tab.texts(css(".candidate .entry-name")) == ["Lock taken", "Writes stall"]
  tab.click("Review")
  rows = review_rows(tab)
  expect rows.map(row => (row.what_happened, row.certainly_after, row.no_certain_order_with)) == [
    ("Link drops", "—", "Lock taken; Writes stall"),
    ("Lock taken", "—", "Link drops"),
    ("Writes stall", "Lock taken", "Link drops"),
  ]
}

test "a pairing reveals how far off a clock was, until it's withdrawn" {
  tab = open_two_logs()
  join(tab, "Writes stall", "Link drops")
  expect tab.is_visible("Joined. 2 ranges and 1 offset changed.")
  expect all_ranges(tab) == ["14:05", "14:05:30"] and range_of(tab, "Lock taken") == "14:05"
  expect all_offsets(tab) == ["exactly 10 s ahead"]

  tab.click("Review")
  expect tab.texts(css("[aria-label=Clocks] li")) == ["“db-1”: exactly 10 s ahead."]
  expect tab.has_text(
    css("[aria-label='Accepted statements']"),
    "“Lock taken” at 14:05:10 on db-1.",
  )
  lines = copy_markdown(tab).lines()
  expect lines.has("## Clocks") and lines.has("- “db-1”: exactly 10 s ahead.")
  expect lines.has("- `#2` “Lock taken” at 14:05:10 on db-1.")

  tab.click("Merge")
  start_editing(tab, "#1")
  type_offsets(tab, "-2", "0")
  tab.click("Save")
  expect tab.has_text(
    css("dialog .alert"),
    "Nothing was saved. It conflicts with #3, #4 and #5 by 10 s.",
  )
  tab.click("Cancel")
  tab.click("Withdraw #5")
  expect_first_answers(tab)
}

test "a refusal leaves out an offset statement that it doesn't need" {
  tab = open_two_logs()
  join(tab, "Writes stall", "Link drops")
  add_event(tab, "Alert fires", :at("14:06"))
  join(tab, "Alert fires", "Lock taken")
  expect tab.is_visible("Pairing #7 is refused")
  expect tab.texts(css(".step .cite")).sorted() == ["#2", "#3", "#4", "#5", "#6", "#7"]
  expect tab.texts(css(".verdict")) == ["It conflicts with #2, #3, #4, #5 and #6 by 1 min."]
}

test "a clock with no accepted offset could be off by any amount" {
  tab = open_two_logs()
  tab.click("Withdraw #1")
  expect all_offsets(tab) == ["offset unknown"]
  expect range_of(tab, "Lock taken") == "time unknown"
    and range_of(tab, "Writes stall") == "time unknown"
  expect_stall_after_lock(tab)
  join(tab, "Writes stall", "Link drops")
  expect range_of(tab, "Lock taken") == "14:05" and all_offsets(tab) == ["exactly 10 s ahead"]
  tab.click("Add an offset for db-1")
  type_offsets(tab, "1", "2")
  tab.click("Save")
  expect tab.is_visible("Statement #6 is refused")
  expect tab.texts(css(".verdict")) == ["It conflicts with #3, #4 and #5 by 50 s."]
}

test "an offset is loosened from a chain, as any statement is" {
  tab = open_tab("/")
  add_clock(tab, "Tom's laptop", ("0", "2"))
  start_editing(tab, "#12")
  tab.type("Read from", "Tom's laptop")
  tab.click("Save")
  expect range_of(tab, "Replica reconnects") == "14:19–14:26"
  select(tab, "Replica reconnects")
  failover = tab.texts(css(".event[aria-pressed=false] .names")).find("Failover to the standby")
  expect tab.texts(css(".event .order"))[failover else panic("it has a row")] == "either way"
  tab.click("Close the selected event")
  expect tab.texts(css(".verdict")) == ["It conflicts with #1, #2, #4, #12 and #16 by 1 min."]

  tab.click("Explain #15")
  tab.click("Loosen #16")
  expect tab.value("Lowest offset") == "0 min" and tab.value("Highest offset") == "3 min"
  tab.click("Save")
  expect tab.is_visible("Pairing #15 fits now")
    and tab.texts(css(".contradictions .cite")) == ["#15"]
  tab.click("Accept it")
  expect all_offsets(tab) == ["exactly 3 min ahead"]
  expect ["Routes come back", "Core switch", "All-clear"].map(it => range_of(tab, it))
    == ["14:18", "14:08", "14:34–14:40"]
}

test "a time zone is an exact offset" {
  tab = open_tab("/")
  at_first = all_ranges(tab)
  add_clock(tab, "New York", ("-5h", "-5h"))
  start_editing(tab, "#8")
  type_times(tab, "09:05", "09:12")
  tab.type("Read from", "New York")
  tab.click("Save")
  expect tab.count(css("dialog")) == 0 and all_ranges(tab) == at_first and at_first.size == 10
  expect tab.texts(css(".account .sentence")).has("between 09:05 and 09:12 on New York")

  start_editing(tab, "#8")
  tab.type("Read from", "The reference clock")
  tab.click("Save")
  expect tab.has_text(
    css("dialog .alert"),
    "Nothing was saved. It conflicts with #9, #10 and #11 by 4 h 50 min.",
  )
  tab.click("Cancel")

  tab.click("Withdraw #8")
  delete_clock(tab, "New York")
  expect tab.has_text(css("dialog"), "#8 is read from this clock.")
  tab.click("Close")
  add_event(tab, "Postmortem is booked", :at("19:10"), clock: "New York")
  expect range_of(tab, "Postmortem") == "00:10 +1d"
}

fn expect_p_and_q(tab: BrowserTab) {
  expect range_of(tab, "P") == "14:09–14:10" and range_of(tab, "Q") == "14:11–14:13"
  expect tab.texts(css(".clock h3")).last() == "b" and all_offsets(tab).last() == "7 to 9 min ahead"
}

test "the answers outlast deleting a clock and an event, a reload, and a file" {
  tab = open_incident(Incident.blank("Drill"))
  add_clock(tab, "spare", ("1", "1"))
  add_clock(tab, "a", ("0", "1"))
  add_clock(tab, "b", none)
  add_event(tab, "X", :not_known)
  add_event(tab, "P", :at("14:10"), clock: "a")
  add_event(tab, "Q", :at("14:20"), clock: "b")
  add_statement(tab, "Q", :after("2", "3", "P"))
  expect_p_and_q(tab)

  delete_clock(tab, "spare")
  delete_event(tab, "X")
  expect tab.count(css(".statement")) == 4 and all_ranges(tab).size == 2
  expect_p_and_q(tab)
  tab.reload()
  expect_p_and_q(tab)

  another = open_tab("/", browser: "colleague")
  choose_file(another, save_to_file(tab))
  expect_p_and_q(another)
  expect another.count(css(".statement")) == 4 and all_offsets(another).size == 2
}

// An event is timed on each of two clocks, and only one of them has an offset statement.
fn open_two_clocks() -> BrowserTab {
  tab = open_incident(Incident.blank("Drill"))
  add_clock(tab, "sw_1", ("-2", "2"), source: " ntp ")
  add_clock(tab, "db-1", none)
  add_event(tab, "Link drops", :at("14:00"), clock: "sw_1", source: " https://logs.example/a_b ")
  add_event(tab, "Writes stall", :at("14:03"), team: "Database", clock: "db-1")
  add_event(tab, "Failover", :between("14:08", "14:10"), team: "Database", clock: "db-1")
  join(tab, "Link drops", "Writes stall")
  tab
}

test "one clock's offset reaches another through a pairing, and each change says what it moved" {
  tab = open_two_clocks()
  expect tab.is_visible("Joined. 2 ranges and 1 offset changed.")
  expect range_of(tab, "Failover") == "14:03–14:09" and all_offsets(tab)[1] == "1 to 5 min ahead"
  tab.click("Withdraw #1")
  expect tab.is_visible("Withdrew #1. 2 ranges and 2 offsets changed.")
  expect tab.texts(css(".was")) == ["was 13:58–14:02", "was 14:03–14:09"]
}

test "a start ends the notes on what moved, and gives a time since it though no offset is known" {
  tab = open_two_clocks()
  tab.click("Withdraw #1")
  tab.click("Review")
  expect tab.count(css(".was")) == 2
  tab.type("Start", "Link drops")
  expect tab.count(css(".was")) == 0

  markdown = copy_markdown(tab)
  lines = markdown.lines()
  expect lines.filter(line => line.starts_with("## "))
    == ["## Clocks", "## Withdrawn", "## Accepted statements"]
  expect lines.has(
    "| time unknown | 5 to 7 min after | Failover | Database | Link drops / Writes stall | — | — |"
  )
  expect lines.has("- `#1` The clock “sw\\_1” is from 2 min behind to 2 min ahead (ntp).")
  expect lines.has("- `#2` “Link drops” at 14:00 on sw\\_1 (<https://logs.example/a_b>).")
}
