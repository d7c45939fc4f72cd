// The page at its size limits, and past them.
//
// The simulated browser takes seconds over each step on a page this large. So the time limits here
// are some ten times what a test takes, or more, to leave room for a slower or busier machine.
import test_tabs { BrowserTab, css, wait }
import ./helpers {
  add_clock, add_event, add_statement, all_offsets, all_ranges, delete_clock, delete_event,
  delete_statement, join, open_incident, range_of, select, stored_text,
}
import ./rules/facts { same }
import ./rules/incident { Incident, clock_names, incident_of, incident_with }
import ./rules/timeline { Statement }

with test_tabs

// Takes a step that has to be declined, and closes its form.
fn expect_no_room(tab: BrowserTab, size: Str, add: fn()) {
  (ranges, saved, had_undo) = (all_ranges(tab), stored_text(tab), tab.is_enabled("Undo"))
  add()
  expect tab.is_visible(
    "Nothing was added. This incident has {size}. An incident may have at most 200 events and 600 statements."
  )
  tab.click("Cancel")
  expect all_ranges(tab) == ranges and stored_text(tab) == saved
  expect tab.is_enabled("Undo") == had_undo
  wait(10s)
}

test "at 600 statements, only what adds no statement can be done" {
  // Its dozens of steps, each with 600 statements on the page, take some 50 s.
  set_time_limit(480s)
  var full = incident_with(3, 600)
  full.statements[599] = Statement { fact: same(0, 1), standing: :withdrawn }
  tab = open_incident(full)
  size = "3 events and 600 statements"
  expect_no_room(tab, size, () => add_statement(tab, "Event 2", :between("14:00", "")))
  expect_no_room(tab, size, () => join(tab, "Event 1", "Event 2"))
  expect_no_room(tab, size, () => add_event(tab, "Timed", :between("14:00", "")))
  select(tab, "Event 2")
  tab.click(css(".candidate"))
  expect tab.has_text(css("[data-kind=error]"), "Nothing was added.") and all_ranges(tab).size == 3
  tab.press("escape")

  add_event(tab, "Untimed", :not_known)
  expect all_ranges(tab).size == 4
  join(tab, "Event 1", "Event 0")
  expect tab.texts(css("[data-standing=accepted] .cite")) == ["#600"]
  delete_statement(tab, "#1")
  add_statement(tab, "Event 2", :between("14:00", ""))
  expect range_of(tab, "Event 2") == "14:00 or later"
}

test "the 200th event is the last, and two that are joined count as two" {
  // With 200 events on the page, it takes 15 to 30 s.
  set_time_limit(480s)
  tab = open_incident(Incident {
    ..incident_with(199, 0),
    statements: [Statement { fact: same(0, 1) }],
  })

  add_event(tab, "Last", :not_known)
  expect all_ranges(tab).size == 199
  expect_no_room(tab, "200 events and 1 statement", () => add_event(tab, "Extra", :not_known))
  add_statement(tab, "Event 2", :between("14:00", ""))
  expect all_ranges(tab).has("14:00 or later")
}

test "a larger incident that the browser holds opens, and can be edited and cut down" {
  // This is the largest page in any test, with over 200 events and 600 statements. It takes 100 s.
  set_time_limit(1920s)
  tab = open_incident(incident_with(202, 602))
  tab.click("Restore #1")
  expect range_of(tab, "Event 0") == "00:00–00:01"
  delete_statement(tab, "#2")
  delete_event(tab, "Event 201")
  size = "201 events and 601 statements"
  expect_no_room(tab, size, () => add_event(tab, "Extra", :not_known))
  expect_no_room(tab, size, () => add_statement(tab, "Event 2", :between("14:00", "")))
  tab.click("Undo")
  tab.reload()
  expect all_ranges(tab).size == 202 and tab.count(css(".account .statement")) == 601
}

test "the 20th clock is the last" {
  tab = open_incident(incident_of([], [], clocks: clock_names(19)))
  add_clock(tab, "Last", none)
  saved = stored_text(tab)
  add_clock(tab, "Extra", ("0", "1"))
  expect tab.is_visible(
    "Nothing was added. This incident has 20 clocks. An incident may have at most 20 clocks."
  )
  expect tab.value("Name") == "Extra" and stored_text(tab) == saved
  expect all_offsets(tab).size == 20
}

test "offset statements count among the 600" {
  // With 600 statements on the page, it takes up to 10 s.
  set_time_limit(120s)
  tab = open_incident(incident_with(1, 600))
  add_clock(tab, "db-1", ("0", "1"))
  expect tab.has_text(css("[data-kind=error]"), "This incident has 1 event and 600 statements.")
  expect all_offsets(tab).is_empty()
  tab.click("Not known yet")
  tab.click("Add")
  expect all_offsets(tab) == ["offset unknown"]
}

test "an addition that would pass two limits is declined for just the first" {
  // With 600 statements on the page, it takes up to 10 s.
  set_time_limit(120s)
  tab = open_incident(Incident { ..incident_with(1, 600), clocks: clock_names(20) })
  add_clock(tab, "Extra", ("0", "1"))
  expect tab.count(css("[data-kind=error]")) == 1
    and tab.is_visible(
      "Nothing was added. This incident has 1 event and 600 statements. An incident may have at most 200 events and 600 statements."
    )
  tab.click("Not known yet")
  tab.click("Add")
  expect tab.is_visible(
    "Nothing was added. This incident has 20 clocks. An incident may have at most 20 clocks."
  )
}

test "more clocks than the limit, if the browser holds them, open and can be cut down" {
  tab = open_incident(incident_of([], [], clocks: clock_names(22)))
  delete_clock(tab, "Clock 3")
  expect all_offsets(tab).size == 21
  tab.click("Undo")
  expect all_offsets(tab).size == 22
}
