import test_tabs { css, open_tab }
import ../helpers {
  add_clock, all_offsets, open_incident, start_editing, stored_text, type_offsets,
}
import ../rules/facts { off_by }
import ../rules/incident { Incident, incident_of }

with test_tabs

test "a clock and its first offset are added as one step" {
  tab = open_incident(Incident.blank("Drill"))
  add_clock(tab, " db-1 ", ("-2", "3"))
  expect tab.texts(css(".clock h3")) == ["db-1"] and tab.texts(css(".clock .cite")) == ["#1"]
  expect all_offsets(tab) == ["from 2 min behind to 3 min ahead"]
  tab.click("Undo")
  expect all_offsets(tab).is_empty() and tab.is_disabled("Undo")
  tab.click("Redo")
  expect all_offsets(tab) == ["from 2 min behind to 3 min ahead"]
}

test "a clock may have several offset statements, and one's effect is foretold" {
  tab = open_incident(incident_of([], [off_by(0, -120, 180)], clocks: ["db-1"]))
  tab.click("Add an offset for db-1")
  type_offsets(tab, "", "-30 s")
  tab.type("Source", "ntp log")
  expect tab.texts(css("dialog .alert")) == ["This fits. Possible offsets: 30 s to 2 min behind."]
  tab.click("Save")
  expect tab.is_visible("Added #2. 1 offset changed.") and tab.has_text(css(".clock"), "ntp log")
  expect tab.texts(css(".clock .sentence"))
    == ["from 2 min behind to 3 min ahead", "at least 30 s behind"]
  expect all_offsets(tab) == ["30 s to 2 min behind"]
}

test "a bad name or a bad offset is declined, and adds nothing" {
  (name, lowest, highest, advice) = each(
    ("DB-1", "0", "1", "There's already a clock by that name."),
    (" \u{200b}", "0", "1", "Give the clock a name."),
    ("db-2", "3", "-2", "The lowest offset is above the highest. Behind is lower than ahead."),
    ("db-2", "", "", "Give a lowest offset, a highest offset, or both."),
  )
  tab = open_incident(incident_of([], [], clocks: ["db-1"]))
  add_clock(tab, name, (lowest, highest))
  expect tab.texts(css("dialog .alert")) == [advice]
  tab.click("Cancel")
  expect all_offsets(tab) == ["offset unknown"] and tab.is_disabled("Undo")
}

test "a time is on the reference clock until another is chosen" {
  tab = open_tab("/")
  tab.click("Add a statement about Checkout recovers")
  expect tab.count("Read from") == 0
  tab.click("Cancel")
  add_clock(tab, "Paris", ("1h", "1h"))
  tab.click("Add a statement about Checkout recovers")
  tab.type("Latest", "15:30")
  expect tab.is_visible("This fits. Possible times on the reference clock: 14:22–14:35.")
  tab.type("Read from", "Paris")
  expect tab.is_visible("This fits. Possible times on the reference clock: 14:22–14:30.")
  tab.click("Save")
  expect tab.texts(css(".account .sentence")).has("no later than 15:30 on Paris")
}

type OffsetForm = new_clock | new_statement | editing

test "a time zone as logs write it is declined in every form, at either end" {
  form = each(OffsetForm.new_clock, OffsetForm.new_statement, OffsetForm.editing)
  tab = open_incident(incident_of([], [off_by(0, -120, 180)], clocks: ["db-1"]))
  saved = stored_text(tab)
  match form {
    :new_clock => {
      tab.click("Add a clock")
      tab.type("Name", "New York")
    }
    :new_statement => tab.click("Add an offset for db-1")
    :editing => { start_editing(tab, "#1") }
  }

  for zone in ["-0500", "+0530", "0100", "+1000", "+0000", "-05"] {
    for (lowest, highest) in [(zone, ""), ("", zone)] {
      type_offsets(tab, lowest, highest)
      tab.click(css("dialog .primary"))
      expect tab.texts(css("dialog .alert")) == [
        "“{zone}” needs a unit. Write a time zone as in -5h or 5h 30m, and minutes as in 90 min.",
      ]
      expect stored_text(tab) == saved and tab.is_disabled("Undo")
    }
  }
}

test "an offset that has a unit, or is a small plain number, is read" {
  (typed, shown) = each(
    ("-5h", "exactly 5 h behind"),
    ("330", "exactly 5 h 30 min ahead"),
    ("-5", "exactly 5 min behind"),
    ("-500", "exactly 8 h 20 min behind"),
    ("1000 min", "exactly 16 h 40 min ahead"),
    ("0", "neither ahead nor behind"),
  )
  tab = open_incident(Incident.blank("Drill"))
  add_clock(tab, "db-1", (typed, typed))
  expect all_offsets(tab) == [shown]
}
