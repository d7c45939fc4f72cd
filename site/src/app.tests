import test_tabs { css, open_tab }
import ./helpers { add_clock, all_ranges, open_incident, select, start_editing }
import ./rules/facts { between, later, longest, off_by, reading, same }
import ./rules/incident { incident_of }

with test_tabs

test "one clock time places a chain of a hundred events" {
  set_time_limit(120s)
  labels = List.filled_by(100, i => "Event {i}")
  told = [between(0, 0, 0)] + List.filled_by(99, i => later(i + 1, 60, 120, i))
  tab = open_incident(incident_of(labels.map(it => it[..]), told))
  expect all_ranges(tab).last() == "01:39–03:18"
  tab.click("Withdraw #1")
  expect all_ranges(tab).count(range => range == "time unknown") == 100
  tab.click("Review")
  expect tab.count(css("tbody tr")) == 100
}

test "a refusal with a hundred links shows every one" {
  set_time_limit(120s)
  labels = List.filled_by(100, i => "Event {i}")
  told = List.filled_by(99, i => later(i + 1, longest, none, i)) + [same(0, 99)]
  tab = open_incident(incident_of(labels.map(it => it[..]), told))
  tab.click("Explain #100")
  expect tab.texts(css(".step .cite")) == List.filled_by(100, i => "#{i + 1}")
  expect tab.has_text(css(".crux"), "That's 98901 d apart")
}

test "no run of clicks and typing breaks the page" {
  set_time_limit(120s)
  tab = open_tab("/")
  tab.run_random_steps(150)
}

test "each screen fits a phone" {
  tab = open_tab("/")
  tab.resize(360, 740)
  select(tab, "Routes come back")
  expect not tab.overflows_horizontally(css("html"))
  tab.click("Explain #15")
  expect not tab.overflows_horizontally(css("dialog"))
  tab.click("Loosen #4")
  expect not tab.overflows_horizontally(css("dialog"))
  tab.click("Cancel")
  tab.click("Leave it for now")
  tab.click("Review")
  expect not tab.overflows_horizontally(css("html"))
}

test "no run of clicks and typing breaks a page that has clocks" {
  set_time_limit(120s)
  told = [
    off_by(1, -60, 60), reading(0, 0, 60, 1), reading(1, 30, 90, 2), same(0, 1),
    off_by(1, 90, none),
  ]
  tab = open_incident(incident_of(["Restart", "Alert"], told, clocks: ["spare", "a", "b"]))
  tab.run_random_steps(150)
}

test "a clock with a long name fits a phone" {
  name = "db-replica-eu-west-".repeat(5)
  tab = open_tab("/")
  tab.resize(360, 740)
  add_clock(tab, name, ("0", "2"))
  start_editing(tab, "#12")
  tab.type("Read from", name)
  expect not tab.overflows_horizontally(css("dialog"))
  tab.click("Save")
  expect not tab.overflows_horizontally(css("html"))
  tab.click("Explain #15")
  expect not tab.overflows_horizontally(css("dialog"))
  tab.click("Leave it for now")
  tab.click("Review")
  expect not tab.overflows_horizontally(css("html"))
}
