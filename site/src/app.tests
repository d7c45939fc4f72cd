import test_tabs { css, open_tab }
import ./helpers {
  add_clock, add_event, all_ranges, join, open_incident, range_of, review_lines, select,
  start_editing,
}
import ./rules/facts { between, later, longest, off_by, reading, same }
import ./rules/incident { incident_of }

with test_tabs

test "the example in README.md runs as it's shown" {
  tab = open_tab("/")
  tab.click("New incident")
  tab.type("Title", "Drill")
  tab.click("Save")
  add_event(tab, "Switch restarts", :between("14:00", "14:10"))
  add_event(tab, "Routes return", :after("5", "10", "Switch restarts"))
  add_event(tab, "Replica drops", :between("14:06", "14:12"), team: "Database")
  add_event(tab, "Replica reconnects", :between("14:22", "14:25"), team: "Database")

  join(tab, "Switch restarts", "Replica drops")
  expect ["Switch restarts", "Replica drops", "Routes return"].map(it => range_of(tab, it))
    == ["14:06–14:10", "14:06–14:10", "14:11–14:20"]

  join(tab, "Routes return", "Replica reconnects")
  expect tab.is_visible("Pairing #6 is refused")
  expect tab.has_text(css(".crux"), "at 14:22 or later, and also at 14:20 or earlier.")
  expect tab.texts(css(".verdict")) == ["It conflicts with #1, #2 and #4 by 2 min."]

  tab.click("Loosen #2")
  expect tab.value("At least") == "5 min" and tab.value("At most") == "12 min"
  tab.click("Save")
  tab.click("Accept it")

  tab.click("Review")
  expect review_lines(tab) == [
    "| When | What happened | Told by | Certainly after | Also certain | No certain order with |",
    "| 14:10 | Switch restarts / Replica drops | Network and Database | — | — | — |",
    "| 14:22 | Routes return / Replica reconnects | Network and Database | Switch restarts / Replica drops | — | — |",
  ]
}

test "one clock time places a chain of a hundred events" {
  set_time_limit(120s)
  labels = List.filled_by(100, i => "Event {i}")
  told = [between(0, 0, 0)] + List.filled_by(99, i => later(i + 1, 60, 120, i))
  tab = open_incident(incident_of(labels.map(it => it[..]), told))
  expect all_ranges(tab).last() == "01:39–03:18"
  tab.click("Withdraw #1")
  expect all_ranges(tab).count(range => range == "time unknown") == 100
  tab.click("Review")
  expect tab.count(css("tbody tr")) == 100
}

test "a refusal with a hundred links shows every one" {
  set_time_limit(120s)
  labels = List.filled_by(100, i => "Event {i}")
  told = List.filled_by(99, i => later(i + 1, longest, none, i)) + [same(0, 99)]
  tab = open_incident(incident_of(labels.map(it => it[..]), told))
  tab.click("Explain #100")
  expect tab.texts(css(".step .cite")) == List.filled_by(100, i => "#{i + 1}")
  expect tab.has_text(css(".crux"), "That's 98901 d apart")
}

test "no run of clicks and typing breaks the page" {
  set_time_limit(120s)
  tab = open_tab("/")
  tab.run_random_steps(150)
}

test "each screen fits a phone" {
  tab = open_tab("/")
  tab.resize(360, 740)
  select(tab, "Routes come back")
  expect not tab.overflows_horizontally(css("html"))
  tab.click("Explain #15")
  expect not tab.overflows_horizontally(css("dialog"))
  tab.click("Loosen #4")
  expect not tab.overflows_horizontally(css("dialog"))
  tab.click("Cancel")
  tab.click("Leave it for now")
  tab.click("Review")
  expect not tab.overflows_horizontally(css("html"))
}

test "no run of clicks and typing breaks a page that has clocks" {
  set_time_limit(120s)
  told = [
    off_by(1, -60, 60), reading(0, 0, 60, 1), reading(1, 30, 90, 2), same(0, 1),
    off_by(1, 90, none),
  ]
  tab = open_incident(incident_of(["Restart", "Alert"], told, clocks: ["spare", "a", "b"]))
  tab.run_random_steps(150)
}

test "a clock with a long name fits a phone" {
  name = "db-replica-eu-west-".repeat(5)
  tab = open_tab("/")
  tab.resize(360, 740)
  add_clock(tab, name, ("0", "2"))
  start_editing(tab, "#12")
  tab.type("Read from", name)
  expect not tab.overflows_horizontally(css("dialog"))
  tab.click("Save")
  expect not tab.overflows_horizontally(css("html"))
  tab.click("Explain #15")
  expect not tab.overflows_horizontally(css("dialog"))
  tab.click("Leave it for now")
  tab.click("Review")
  expect not tab.overflows_horizontally(css("html"))
}
