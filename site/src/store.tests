import json
import test_tabs { TabStorageArea, css, open_blank_tab, open_tab }
import ./helpers {
  all_ranges, open_incident, range_of, save_from_another_tab, storage_key, stored_incident,
  stored_text,
}
import ./rules/facts { between }
import ./rules/incident { incident_of }

with test_tabs

test "a change outlasts a reload" {
  tab = open_tab("/")
  tab.click("Withdraw #11")
  tab.reload()
  expect range_of(tab, "Failover") == "14:09–14:20"
}

// A test can't kill its browser, so this looks for the change in the one area that outlasts that.
test "a change is saved where a crash can't take it" {
  tab = open_tab("/")
  tab.click("Withdraw #11")
  expect stored_incident(tab)?.statements_where(it => it.standing is :withdrawn) == [10]
}

test "what an earlier version saved is opened, and carried on from" {
  tab = open_blank_tab()
  tab.store(:local, storage_key, json.encode(incident_of(["Restart"], [between(0, 0, 60)])))
  tab.visit("/")
  expect all_ranges(tab) == ["00:00–00:01"]
  tab.click("Withdraw #1")
  tab.reload()
  expect all_ranges(tab) == ["time unknown"]
}

test "the example can take the place of what an earlier version saved" {
  tab = open_blank_tab()
  tab.store(:local, storage_key, json.encode(incident_of(["Restart"], [])))
  tab.visit("/")
  tab.click("More for this incident")
  tab.click("Open the example")
  tab.click("Open it")
  tab.reload()
  expect tab.texts(css("h1")) == ["An example outage"]
}

test "saved text that can't be read is owned up to" {
  tab = open_tab("/")
  tab.store(each<TabStorageArea>(:unsent, :local), storage_key, "[1, 2")
  tab.reload()
  expect tab.is_visible("What this browser had saved couldn't be read, so this is the example.")
}

test "saved text that can't be read is set aside by the next change" {
  tab = open_tab("/")
  tab.store(:unsent, storage_key, "[1, 2")
  tab.reload()
  tab.click("Withdraw #7")
  tab.reload()
  expect tab.is_visible("Restore #7") and tab.stored(:unsent, "{storage_key}.unread") == "[1, 2"
}

test "saved statements that contradict each other aren't both accepted" {
  tab = open_incident(incident_of(["Restart"], [between(0, 0, 60), between(0, 120, 180)]))
  expect all_ranges(tab) == ["00:00–00:01"]
  expect tab.texts(css(".account [data-standing=refused] .cite")) == ["#2"]
}

test "a tab that missed another's change doesn't save over it" {
  tab = open_tab("/")
  theirs = save_from_another_tab(tab, incident_of(["Restart"], []), is_heard: false)
  tab.click("Withdraw #7")
  expect stored_text(tab) == theirs
}

test "changes still build on each other when they can't be saved" {
  tab = open_tab("/")
  tab.click("Withdraw #11")
  tab.set_storage_full(true)
  tab.click("Withdraw #7")
  tab.click("Withdraw #6")
  expect tab.texts(css(".account [data-standing=withdrawn] .cite")) == ["#6", "#7", "#11"]
  expect tab.has_text(css("body"), "Your changes couldn't be saved on this device.")

  tab.set_storage_full(false)
  tab.click("Withdraw #5")
  tab.reload()
  expect tab.texts(css(".account [data-standing=withdrawn] .cite")) == ["#5", "#6", "#7", "#11"]
}
