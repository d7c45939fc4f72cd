import test_tabs { css, open_tab }
import ../helpers { add_event, all_ranges, delete_event, open_incident, range_of }
import ../rules/incident { Incident }

with test_tabs

test "an account is entered from nothing, across midnight" {
  tab = open_incident(Incident.blank("Drill"))
  add_event(tab, "Restart", :between("23:50", "23:55"), source: "syslog")
  add_event(tab, "Failover", :after("5", "10", "Restart"), team: "Database")
  expect all_ranges(tab) == ["23:50–23:55", "23:55–00:05 +1d"]
  expect tab.has_text(css(".account[data-team=first]"), "syslog")
  expect tab.texts(css(".account[data-team=second] .sentence")) == ["5 to 10 min after Restart"]
}

test "a mistake is explained, adds nothing, and loses nothing that was typed" {
  tab = open_tab("/")
  tab.click("Add Network event")
  tab.click("Add")
  expect tab.has_text(css("dialog .alert"), "Say what happened.")
  tab.type("What happened", "routes come back ")
  tab.click("Add")
  expect tab.has_text(css("dialog .alert"), "already has an event")
  tab.type("What happened", "Rollback")
  tab.type("Latest", "2pm")
  tab.click("Add")
  expect tab.has_text(css("dialog .alert"), "“2pm” isn't a time")
  expect tab.value("What happened") == "Rollback"
  tab.click("Cancel")
  expect tab.is_disabled("Undo")
}

test "an event can wait for its time, and can share its name with the other team's" {
  tab = open_tab("/")
  add_event(tab, "Routes come back", :not_known, team: "Database")
  expect all_ranges(tab).last() == "time unknown"
  tab.click("Add Database event")
  tab.click("Before or after")
  expect tab.texts(css("optgroup:last-child option")).last() == "Routes come back (Database)"
}

test "deleting an event takes its statements with it, and can be undone" {
  tab = open_tab("/")
  at_first = all_ranges(tab)
  delete_event(tab, "Firmware push starts")
  expect range_of(tab, "Core switch") == "14:05–14:12" and range_of(tab, "Packet") == "14:06–14:14"
  expect tab.is_visible("Deleted “Firmware push starts” and 2 statements.")
  expect tab.count(css(".was")) == 0
  tab.click("Undo")
  expect all_ranges(tab) == at_first
}
