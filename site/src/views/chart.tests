import test_tabs { css, open_tab }
import ../helpers { open_incident }
import ../rules/facts { between }
import ../rules/incident { incident_of }

with test_tabs

test "the example's events are listed in order, each with its range" {
  tab = open_tab("/")
  expect tab.texts(css(".event .entry-name")) == [
    "Firmware push starts",
    "Core switch restarts",
    "Replica loses the primary",
    "Packet-loss alert fires",
    "Writes start timing out",
    "Routes come back",
    "Failover to the standby",
    "Replica reconnects",
    "Traffic surges to site B",
    "Checkout recovers",
    "All-clear is called",
  ]
  expect tab.texts(css(".event .when")) == [
    "13:57–14:00", "14:05–14:08", "14:06–14:10", "14:05–14:11", "14:10–14:18", "14:14–14:20",
    "14:21–14:26", "14:16–14:27", "14:22–14:35", "14:26–14:40",
  ]
}

test "bars and outlines are drawn against the right ticks" {
  tab = open_tab("/")
  tab.resize(1500, 900)
  expect tab.texts(css(".tick"))[..2] == ["13:55", "14:00"]
  start = tab.bounding_box(css(".tick", text: "14:00")).x
  minute = (tab.bounding_box(css(".tick", text: "14:40")).x - start) / 40.0

  // The joined event is the second row. Each pair is in minutes past 14:00.
  for (part, from, to) in [
    (".bar", 5.0, 8.0),
    (".outline[data-team=first]", -2.0, 8.0),
    (".outline[data-team=second]", 5.0, 12.0),
  ] {
    box = tab.bounding_box(css(".event:has(.joined) {part}"))
    expect (box.x - start - from * minute).abs() < 1.0
    expect (box.width - (to - from) * minute).abs() < 1.0
  }
}

test "a bar fades out at the end that's open" {
  tab = open_incident(incident_of(["Restart"], [between(0, 60, none)]))
  expect tab.count(css(".bar.open-end")) == 1 and tab.count(css(".bar.open-start")) == 0
}
