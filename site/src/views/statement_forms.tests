import test_tabs { BrowserTab, css, open_tab }
import ../helpers {
  all_ranges, delete_statement, open_incident, range_of, start_editing, type_times,
}
import ../rules/facts { between }
import ../rules/incident { incident_of }

with test_tabs

test "a statement can tie one team's event to the other's, and its effect is foretold" {
  tab = open_tab("/")
  tab.click("Add a statement about Writes start timing out")
  tab.click("Before or after")
  tab.type("At least", "90 s")
  tab.type("Direction", "before")
  tab.click("Save")
  expect tab.is_visible("Choose the other event.")
  tab.type("Other event", "Packet-loss alert fires")
  expect tab.texts(css("dialog .alert")) == ["This fits. Possible times: 14:05–14:08:30."]
  tab.click("Save")
  expect range_of(tab, "Writes") == "14:05–14:08:30" and range_of(tab, "Packet") == "14:06:30–14:10"
}

test "a statement is edited from what it said, and isn't held to its old self" {
  tab = open_tab("/")
  start_editing(tab, "#6")
  expect tab.value("Earliest") == "14:25" and tab.value("Source") == "bridge call"
  type_times(tab, "14:45", "14:50")
  expect tab.is_visible("This fits. Possible times: 14:45–14:50.")
  tab.click("Save")
  expect range_of(tab, "All-clear") == "14:45–14:50"
  expect tab.has_text(css(".account[data-team=first]"), "bridge call")
}

test "a statement that contradicts the others is kept, refused, with no effect" {
  tab = open_tab("/")
  at_first = all_ranges(tab)
  tab.click("Add a statement about Core switch restarts")
  tab.type("Earliest", "14:10")
  expect tab.is_visible("This can't be accepted. It conflicts with #1 and #2 by 2 min.")
  tab.click("Save")
  tab.reload()
  expect all_ranges(tab) == at_first
  expect tab.texts(css(".account [data-standing=refused] .cite")) == ["#16"]
}

test "editing a withdrawn statement doesn't restore it" {
  tab = open_tab("/")
  tab.click("Withdraw #11")
  start_editing(tab, "#11")
  expect tab.is_visible("This statement stays withdrawn until you restore it.")
  tab.type("Earliest", "14:15")
  tab.click("Save")
  expect range_of(tab, "Failover") == "14:09–14:20"
  tab.click("Restore #11")
  expect range_of(tab, "Failover") == "14:15–14:20"
}

test "a form is closed if another tab deletes from under it" {
  (one, another) = (open_tab("/"), open_tab("/"))
  start_editing(one, "#11")
  delete_statement(another, "#11")
  expect one.is_visible("Another tab changed the incident, so the dialog was closed.")
  expect one.count(css("dialog")) == 0 and range_of(one, "Failover") == "14:09–14:20"
}

test "giving a refused statement its source doesn't accept it, though it would fit now" {
  tab = open_incident(incident_of(["Restart"], [between(0, 0, 60), between(0, 120, 180)]))
  tab.click("Withdraw #1")
  start_editing(tab, "#2")
  tab.type("Source", "Tom")
  tab.click("Save")
  expect all_ranges(tab) == ["time unknown"]
  expect tab.has_text(css(".contradictions"), "Tom")
  tab.click("Accept it")
  expect all_ranges(tab) == ["00:02–00:03"]
}

test "a mistyped edit of an accepted statement isn't saved" {
  tab = open_tab("/")
  at_first = all_ranges(tab)
  start_editing(tab, "#8")
  type_times(tab, "15:05", "15:12")
  tab.type("Source", "Tom")
  tab.click("Save")
  expect all_ranges(tab) == at_first
  expect tab.texts(css("dialog .alert")) == [
    "Nothing was saved. It conflicts with #1, #2 and #14 by 57 min. If the new wording should go on the record, withdraw the statement first.",
  ]
  expect ["Earliest", "Latest", "Source"].map(it => tab.value(it)) == ["15:05", "15:12", "Tom"]
  tab.click("Cancel")
  expect tab.is_disabled("Undo")

  if each(false, true) { tab.reload() }
  accepted = ".account[data-team=second] [data-standing=accepted]"
  expect tab.texts(css("{accepted} .cite"))[0] == "#8"
  expect tab.texts(css("{accepted} .sentence"))[0] == "between 14:05 and 14:12"
  expect tab.texts(css("{accepted} small"))[0] == "replication graph"
  expect range_of(tab, "Core switch") == "14:05–14:08"
  expect tab.texts(css(".contradictions .cite")) == ["#15"]
}

fn retime(tab: BrowserTab, statement: Str, earliest: Str, latest: Str) {
  start_editing(tab, statement)
  type_times(tab, earliest, latest)
  tab.click("Save")
}

test "an edit that's turned away can be corrected in the same form, as one step" {
  tab = open_tab("/")
  at_first = all_ranges(tab)
  retime(tab, "#8", "14:09", "14:12")
  expect tab.has_text(css("dialog .alert"), "saved. It conflicts with #1, #2 and #14 by 1 min.")
  tab.type("Earliest", "14:08")
  expect tab.texts(css("dialog .alert")) == ["This fits. Possible times: 14:08."]
  tab.click("Save")
  expect tab.count(css("dialog")) == 0
  expect ["Firmware", "Core switch", "All-clear"].map(it => range_of(tab, it))
    == ["14:00", "14:08", "14:29–14:40"]
  tab.click("Undo")
  expect all_ranges(tab) == at_first and tab.is_disabled("Undo")
}

test "a wording that doesn't fit goes on the record once its statement is withdrawn" {
  tab = open_tab("/")
  tab.click("Withdraw #8")
  retime(tab, "#8", "15:05", "15:12")
  expect tab.texts(css("[data-standing=withdrawn] .sentence")) == ["between 15:05 and 15:12"]
  tab.click("Restore #8")
  expect tab.is_visible("Statement #8 is refused")
  expect tab.texts(css(".step .cite")) == ["#8", "#1", "#2", "#14"]
  expect range_of(tab, "Core switch") == "14:02–14:08"
}

test "a refused statement takes a new wording that still doesn't fit" {
  tab = open_incident(incident_of(["Restart"], [between(0, 0, 60), between(0, 120, 180)]))
  retime(tab, "#2", "00:05", "00:06")
  expect tab.is_visible("Statement #2 is refused")
  expect tab.texts(css(".account [data-standing=refused] .sentence")) == ["between 00:05 and 00:06"]
}

test "an edit that's turned away leaves the last change's marks, and Redo" {
  tab = open_tab("/")
  tab.click("Withdraw #11")
  retime(tab, "#8", "15:05", "15:12")
  tab.click("Cancel")
  expect tab.texts(css(".was")) == ["was 14:14–14:20", "was 14:22–14:35"]
  tab.click("Undo")
  retime(tab, "#8", "15:05", "15:12")
  tab.click("Cancel")
  expect tab.is_disabled("Undo") and tab.is_enabled("Redo")
}
