import test_tabs { css, role }
import ../helpers { all_offsets, all_ranges, delete_clock, open_incident }
import ../rules/facts { between, off_by, reading }
import ../rules/incident { clock_names, incident_of }

with test_tabs

test "a clock stays while a time of any standing is read from it" {
  told = [
    reading(0, 0, 60, 0), off_by(0, 0, 0), reading(0, 90, 99, 0), between(0, 0, 9),
    reading(0, 5, 6, 0),
  ]
  var incident = incident_of(["Restart"], told, clocks: ["db-1"])
  incident.withdraw(4)
  tab = open_incident(incident)
  expect tab.texts(css(".contradictions .cite")) == ["#3"]
  delete_clock(tab, "db-1")
  expect tab.texts(css("dialog p"))
    == ["#1, #3 and #5 are read from this clock. Delete them first, or move them to another clock."]
  tab.click("Close")
  expect all_offsets(tab) == ["neither ahead nor behind"] and tab.is_disabled("Undo")
}

test "deleting a clock takes its offset statements with it, and can be undone" {
  told = [off_by(0, 60, 60), off_by(1, -60, 0), reading(0, 600, 600, 1), off_by(0, 0, 0)]
  tab = open_incident(incident_of(["Restart"], told, clocks: ["spare", "db-1"]))
  delete_clock(tab, "spare")
  expect tab.is_visible("Deleted the clock “spare” and 2 statements.")
  expect tab.texts(css(".statement .cite")) == ["#1", "#2"]
  expect tab.texts(css(".account .sentence")) == ["at 00:10 on db-1"]
  expect all_offsets(tab) == ["0 to 1 min behind"] and all_ranges(tab) == ["00:10–00:11"]
  tab.click("Undo")
  expect all_offsets(tab) == ["exactly 1 min ahead", "0 to 1 min behind"]
}

test "an undo doesn't pass an open menu to another clock" {
  tab = open_incident(incident_of([], [], clocks: clock_names(3)))
  delete_clock(tab, "Clock 0")
  tab.click("More for the clock Clock 1")
  expect tab.count(role(:menuitem)) == 2
  tab.press("ctrl+z")
  expect tab.count(role(:menuitem)) == 0 and all_offsets(tab).size == 3
}

test "more clocks than the limit, if the browser holds them, open and can be cut down" {
  tab = open_incident(incident_of([], [], clocks: clock_names(22)))
  delete_clock(tab, "Clock 3")
  expect all_offsets(tab).size == 21
  tab.click("Undo")
  expect all_offsets(tab).size == 22
}
