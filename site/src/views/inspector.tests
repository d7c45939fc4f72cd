import test_tabs { css, open_tab }
import ../helpers { open_incident, select }
import ../rules/facts { between, later, off_by, reading }
import ../rules/incident { incident_of }

with test_tabs

test "the chart calls an event before or after the selected one only where that's forced" {
  tab = open_tab("/")
  select(tab, "Routes come back")

  // The alert's range touches this one's, and the surge's overlaps it, yet both orders are forced.
  expect tab.texts(css(".event .order"))
    == ["before", "before", "before", "before", "either way", "after", "after", "after", "after"]
  select(tab, "Writes start timing out")
  expect tab.texts(css(".event .order"))[..3] == ["before", "not after", "either way"]
  tab.press("escape")
  expect tab.count(css(".order")) == 0
}

test "events that may be at the same moment aren't given a certain order" {
  tab = open_incident(
    incident_of(
      ["Cause", "Middle", "Echo", "Effect"],
      [between(0, 0, 60), between(1, 60, 120), later(2, 0, 0, 1), between(3, 120, 180)],
    )
  )
  select(tab, "Middle")
  expect tab.texts(css(".event .order")) == ["not after", "same time", "not before"]
  expect tab.count(css(".what-order summary")) == 0
  expect tab.is_visible("Nothing forces it before or after any other event.")
}

test "an earliest time is traced to its statements" {
  tab = open_tab("/")
  select(tab, "Firmware push starts")
  tab.click(css("summary", text: "No earlier than 13:57"))
  expect tab.texts(css(".why-then .cite")) == ["#8", "#14", "#2"]
  expect tab.texts(css(".why-then .so")).last() == "So Firmware push starts is at 13:57 or later"
  tab.click(css(".why-then [aria-label='Withdraw #8']"))
  expect tab.texts(css(".why-then summary")) == ["No earlier than 13:55", "No later than 14:00"]
}

test "a latest time is argued from the clock toward the event" {
  tab = open_tab("/")
  select(tab, "Routes come back")
  tab.click(css("summary", text: "No later than 14:18"))
  expect tab.texts(css(".why-then .cite")) == ["#1", "#2", "#4"]
  expect tab.texts(css(".why-then .so")).last() == "So Routes come back is at 14:18 or earlier"
}

test "each certain order has its least distance" {
  tab = open_tab("/")
  select(tab, "Routes come back")
  expect tab.texts(css(".what-order summary")) == [
    "at least 10 min after Firmware push starts",
    "at least 5 min after Core switch restarts",
    "at least 3 min after Packet-loss alert fires",
    "at least 2 min after Writes start timing out",
    "at least 3 min before Replica reconnects",
    "at least 6 min before Traffic surges to site B",
    "at least 4 min before Checkout recovers",
    "at least 16 min before All-clear is called",
  ]
}

test "an order that's forced by the clock is argued from events' times" {
  tab = open_incident(incident_of(["Cause", "Effect"], [between(0, 0, 60), between(1, 180, 900)]))
  select(tab, "Effect")
  tab.click(css(".what-order summary"))
  expect tab.texts(css(".what-order .so"))
    == ["So Cause is at 00:01 or earlier", "So Effect is at least 2 min after Cause"]
  select(tab, "Cause")
  tab.click(css(".what-order summary"))
  expect tab.texts(css(".what-order .so"))
    == ["So Effect is at 00:03 or later", "So Cause is at least 2 min before Effect"]
}

test "deleting an event doesn't leave its neighbor selected" {
  tab = open_tab("/")
  select(tab, each("Routes come back", "Checkout recovers"))
  tab.click(css(".inspector .entry-heading [aria-haspopup]"))
  tab.click("Delete event")
  expect tab.count(css(".inspector")) == 0 and tab.count(css(".event")) == 9
}

test "a range cites its clock's offset, and an order on one clock doesn't" {
  told = [off_by(0, -120, 60), reading(0, 600, 600, 0), reading(1, 630, 630, 0)]
  tab = open_incident(incident_of(["Cause", "Effect"], told, clocks: ["db-1"]))
  select(tab, "Effect")
  tab.click(css("summary", text: "No earlier than 00:09:30"))
  expect tab.texts(css(".why-then .cite")) == ["#1", "#3"]
  expect tab.texts(css(".why-then .so"))
    == ["So db-1's offset is at most 1 min ahead", "So Effect is at 00:09:30 or later"]
  tab.click(css(".what-order summary"))
  expect tab.texts(css(".what-order .cite")) == ["#2", "#3"]
  expect tab.texts(css(".what-order .so"))
    == ["So Cause is at 00:10 or earlier on db-1", "So Effect is at least 30 s after Cause"]
}
