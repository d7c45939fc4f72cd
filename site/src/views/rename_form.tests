import test_tabs { css, open_tab }
import ../helpers { open_incident, range_of }
import ../rules/facts { reading }
import ../rules/incident { incident_of }

with test_tabs

test "the form says what it renames, and begins with its name" {
  (menu, title, field, name) = each(
    ("More for Alert", "Rename event", "What happened", "Alert"),
    ("More for the clock db-2", "Rename clock", "Name", "db-2"),
  )
  tab = open_incident(incident_of(["Restart", "Alert"], [], clocks: ["db-1", "db-2"]))
  tab.click(menu)
  tab.click("Rename…")
  expect tab.texts(css("dialog h2")) == [title] and tab.value(field) == name
}

test "a renamed event is renamed in every statement" {
  tab = open_tab("/")
  tab.click("More for Failover to the standby")
  tab.click("Rename…")
  tab.type("What happened", "Failover to the STANDBY")
  tab.click("Save")
  expect tab.texts(css(".sentence")).has("8 to 15 min after Failover to the STANDBY")
}

test "an event can be renamed as one of the other team's, but not as one of its own" {
  tab = open_tab("/")
  tab.click("More for Traffic surges to site B")
  tab.click("Rename…")
  tab.type("What happened", "ROUTES  come back")
  tab.click("Save")
  expect tab.texts(css("dialog .alert")) == ["This account already has an event by that name."]
  tab.type("What happened", "Replica reconnects")
  tab.click("Save")
  expect range_of(tab, "Replica reconnects (Database)") == "14:21–14:26"
  expect range_of(tab, "Replica reconnects (Network)") == "14:16–14:27"
  tab.click("Review")
  expect tab.has_text(css(".record li", showing: "#15"), "“Replica reconnects (Database)”")
  expect tab.has_text(css(".record li", showing: "#5"), "“Replica reconnects (Network)”")
}

test "a renamed clock is renamed in every reading, and can't take another's name" {
  tab = open_incident(incident_of(["Restart"], [reading(0, 60, 60, 1)], clocks: ["db-1", "db-2"]))
  tab.click("More for the clock db-2")
  tab.click("Rename…")
  tab.type("Name", "DB-1")
  tab.click("Save")
  expect tab.is_visible("There's already a clock by that name.")
  tab.type("Name", "DB-2")
  tab.click("Save")
  expect tab.texts(css(".account .sentence")) == ["at 00:01 on DB-2"]
}
