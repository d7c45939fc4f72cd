import test_tabs { css, open_tab }
import ../helpers { all_ranges, join, open_incident, range_of }
import ../rules/facts { between, later, off_by, reading }
import ../rules/incident { incident_of }

with test_tabs

test "a refusal shows its chain, and what follows from each link" {
  tab = open_tab("/")
  join(tab, "Routes come back", "Replica reconnects")
  expect tab.is_visible("Pairing #15 is refused")
  expect tab.texts(css(".step .cite")) == ["#12", "#15", "#1", "#2", "#4"]
  expect tab.texts(css(".follows")) == [
    "So Replica reconnects is at 14:21 or later",
    "So Routes come back is at 14:21 or later",
    "So Firmware push starts is at 14:00 or earlier",
    "So Core switch restarts is at 14:08 or earlier",
    "So Routes come back is at 14:18 or earlier",
  ]
  expect tab.has_text(
    css(".crux"),
    "at 14:21 or later, and also at 14:18 or earlier. That's 3 min apart",
  )

  // The last ray of each argument stops at its own side of the gulf.
  (rays, gulf) = (tab.bounding_boxes(css(".ray")), tab.bounding_boxes(css(".gulf"))[0])
  expect (rays[1].x - gulf.x - gulf.width).abs() < 1.0
  expect (rays[4].x + rays[4].width - gulf.x).abs() < 1.0
}

test "loosening a link suggests the least change, and leads back to the pairing" {
  tab = open_tab("/")
  tab.click("Explain #15")
  tab.click("Loosen #12")
  expect tab.value("Earliest") == "14:18" and tab.value("Latest") == "14:26"
  tab.click("Cancel")
  tab.click("Loosen #4")
  expect tab.value("At least") == "5 min" and tab.value("At most") == "13 min"
  tab.type("At most", "15")
  tab.click("Save")
  tab.click("Accept it")
  expect range_of(tab, "Routes") == "14:21–14:23"
  expect tab.count(css("dialog")) == 0 and tab.count(css(".contradictions")) == 0
}

test "a link on the other hand gives at the right end, and isn't held to its old self" {
  tab = open_incident(
    incident_of(
      ["Cause", "Effect"],
      [between(1, none, 300), later(1, 120, 600, 0), between(0, 240, none)],
    )
  )
  tab.click(css(".contradictions button", text: "Explain"))
  tab.click("Loosen #2")
  expect tab.value("At least") == "1 min" and tab.value("At most") == "10 min"
  tab.click("Cancel")
  tab.click("Loosen #1")
  expect tab.is_visible("This fits. Possible times: by 00:06.")
}

test "two links can each give part of the way" {
  tab = open_tab("/")
  tab.click("Explain #15")
  tab.click("Loosen #4")
  tab.type("At most", "12")
  tab.click("Save")
  expect tab.has_text(css(".crux"), "That's 1 min apart")
  tab.click("Loosen #12")
  tab.click("Save")
  tab.click("Accept it")
  expect range_of(tab, "Routes") == "14:20"
}

test "withdrawing one link brings out the next chain, if there is one" {
  tab = open_incident(
    incident_of(
      ["Cause", "Effect"],
      [between(0, 0, 60), between(1, 180, 900), later(1, 300, none, 0)],
    )
  )
  join(tab, "Cause", "Effect")
  expect tab.texts(css(".follows"))
    == ["So Effect is at least 5 min after Cause", "So Effect is no later than Cause"]
  tab.click("Withdraw #3")
  expect tab.texts(css(".step .cite")) == ["#2", "#4", "#1"]
  tab.click("Withdraw #4")
  expect tab.count(css("dialog")) == 0 and all_ranges(tab) == ["00:00–00:01", "00:03–00:15"]
}

test "a refused statement that's loosened enough is accepted" {
  tab = open_incident(incident_of(["Restart"], [between(0, 0, 60), between(0, 120, 180)]))
  tab.click(css(".contradictions button", text: "Explain"))
  tab.click("Loosen #2")
  tab.click("Save")
  expect tab.count(css("dialog")) == 0 and all_ranges(tab) == ["00:01"]
}

test "a double click doesn't close the explanation that it has just opened or changed" {
  tab = open_tab("/")
  tab.double_click("Explain #15")
  expect tab.is_visible("Pairing #15 is refused")
  tab.double_click(css("dialog [aria-label='Withdraw #4']"))
  expect tab.is_visible("Pairing #15 fits now")
}

test "a loosening that doesn't fit is turned away, and the chain is still there" {
  tab = open_tab("/")
  at_first = all_ranges(tab)
  tab.click("Explain #15")
  tab.click("Loosen #4")
  tab.type("At least", "30")
  tab.type("At most", "40")
  tab.click("Save")
  expect tab.has_text(
    css("dialog .alert"),
    "Nothing was saved. It conflicts with #5, #6, #7, #8 and #14 by 11 min.",
  )
  expect tab.value("At least") == "30"
  tab.click("Cancel")
  expect tab.texts(css(".step .cite")) == ["#12", "#15", "#1", "#2", "#4"]
  expect all_ranges(tab) == at_first and tab.is_disabled("Undo")
}

test "a refused reading is argued to its event, by way of its clock's offset" {
  told = [off_by(0, -60, 120), between(0, 600, 660), reading(0, 300, 360, 0)]
  tab = open_incident(incident_of(["Restart"], told, clocks: ["db-1"]))
  tab.click(css(".contradictions button", text: "Explain"))
  expect tab.texts(css(".step .sentence")) == [
    "Restart between 00:10 and 00:11",
    "db-1 from 1 min behind to 2 min ahead",
    "Restart between 00:05 and 00:06 on db-1",
  ]
  expect tab.texts(css(".follows")) == [
    "So Restart is at 00:10 or later",
    "So db-1's offset is at most 1 min behind",
    "So Restart is at 00:07 or earlier",
  ]
  expect tab.count(css(".ray")) == 2
  tab.click("Loosen #1")
  expect tab.value("Lowest offset") == "-4 min" and tab.value("Highest offset") == "2 min"
}

test "two offset statements can conflict with no event between them" {
  tab = open_incident(incident_of([], [off_by(0, -60, 0), off_by(0, 30, none)], clocks: ["db-1"]))
  tab.click(css(".contradictions button", text: "Explain"))
  expect tab.has_text(
    css(".crux"),
    "db-1's offset would have to be not ahead, and also at least 30 s ahead. That's 30 s apart",
  )

  // Further ahead is further right.
  (rays, gulf) = (tab.bounding_boxes(css(".ray")), tab.bounding_boxes(css(".gulf"))[0])
  expect (rays[0].x + rays[0].width - gulf.x).abs() < 1.0
  expect (rays[1].x - gulf.x - gulf.width).abs() < 1.0
}

test "a conflict between two named clocks needs no offset statement" {
  told = [
    off_by(0, 0, 0), reading(0, 60, 60, 0), reading(0, 300, 300, 1), reading(1, 120, 120, 0),
    reading(1, 420, 420, 1),
  ]
  tab = open_incident(incident_of(["Restart", "Alert"], told, clocks: ["a", "b"]))
  tab.click(css(".contradictions button", text: "Explain"))
  expect tab.texts(css(".step .cite")) == ["#2", "#3", "#5", "#4"]
  expect tab.texts(css(".follows")) == [
    "So Restart is at 00:01 or later on a",
    "So b's offset is at most 4 min ahead of a's",
    "So Alert is at 00:03 or later on a",
    "So Alert is at 00:02 or earlier on a",
  ]
}
