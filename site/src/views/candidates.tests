import random
import test_tabs { BrowserTab, css, open_tab, wait }
import ../example
import ../helpers { open_incident, range_of, select, stored_incident }
import ../rules/facts { Time, TimeRange, between, same }
import ../rules/incident { Incident, incident_of }

with test_tabs

test "the events that could be the same come first, and the others explain why not" {
  tab = open_tab("/")
  select(tab, "Traffic surges to site B")
  expect tab.texts(css(".candidate .entry-name")) == [
    "Failover to the standby",
    "Replica reconnects",
    "Checkout recovers",
    "Writes start timing out",
  ]
  expect tab.texts(css(".ruled-out .entry-name")) == ["Writes start timing out"]
  tab.click(css(".ruled-out"))
  expect tab.is_visible("Pairing #16 is refused")
}

test "pointing at a candidate previews the pairing, and only a click makes it" {
  tab = open_tab("/")
  select(tab, "Traffic surges to site B")
  failover = css(".candidate .entry-name", text: "Failover to the standby")
  tab.hover(failover)
  expect tab.texts(css(".would-be"))
    == ["→ 14:07–14:11", "→ 14:10–14:14", "→ 14:16–14:20", "→ 14:16–14:20", "→ 14:24–14:35"]
  tab.hover(css("h1"))
  expect tab.count(css(".would-be")) == 0 and tab.is_disabled("Undo")

  tab.click(failover)
  expect range_of(tab, "Routes") == "14:10–14:14"
  tab.click("Withdraw #16")
  expect tab.count(css(".would-be")) == 0
}

test "a preview ends with the selection, though the pointer hasn't moved" {
  tab = open_tab("/")
  select(tab, "Traffic surges to site B")
  tab.hover(css(".candidate .entry-name", text: "Failover to the standby"))
  tab.press("escape")
  expect tab.count(css(".would-be")) == 0
}

test "a preview shrinks the bars too" {
  tab = open_tab("/")
  tab.set_reduced_motion(true)
  select(tab, "Traffic surges to site B")
  bar = css(".event[aria-pressed=true] .bar")
  minute = tab.bounding_box(bar).width / 11.0
  tab.hover(css(".candidate .entry-name", text: "Failover to the standby"))
  expect (tab.bounding_box(bar).width - 4.0 * minute).abs() < 1.0
}

test "a preview doesn't follow the keyboard to the review" {
  tab = open_tab("/")
  select(tab, "Traffic surges to site B")
  tab.focus("Merge")
  tab.hover(css(".candidate .entry-name", text: "Failover to the standby"))
  expect tab.count(css(".would-be")) == 5
  tab.press("right")
  expect tab.count(css(".review")) == 1 and tab.count(css(".would-be")) == 0
}

table Device | width: Int | height: Int {
  laptop     | 960        | 1000
  tablet     | 820        | 1180
  phone      | 390        | 844
}

fn candidate(label: Str) -> Text { css(".candidate", showing: label) }

// Chooses the failover, and scrolls until the surge is in the middle of the window.
fn open_candidates(incident: Incident, device: Device) -> BrowserTab {
  tab = open_incident(incident)
  tab.resize(device.width, device.height)
  select(tab, "Failover to the standby")
  below = tab.bounding_box(candidate("Traffic surges to site B")).y - F64(device.height) / 2.0
  tab.scroll_by(css(".event[aria-pressed=true]"), 0.0, below)
  wait(1s)
  tab
}

// Clicks on a laptop, and otherwise taps. Neither follows a candidate that moves.
fn choose(tab: BrowserTab, label: Str, device: Device) {
  was = tab.bounding_box(candidate(label))
  if device is :laptop {
    tab.hover(candidate(label))
    tab.pointer_down()
  } else {
    tab.finger_down(candidate(label), was.width / 2.0, was.height / 2.0)
  }

  expect tab.bounding_box(candidate(label)) == was
  if device is :laptop { tab.pointer_up() } else { tab.finger_up() }
}

// The example, with #8 at 14:05:30–14:07:30.
fn outage_with_seconds() -> Incident {
  var outage = example.checkout_outage()
  outage.statements[7].fact = between(6, 50_730, 50_850)
  outage
}

test "a candidate stays under the mouse while times with seconds are previewed" {
  tab = open_candidates(outage_with_seconds(), :laptop)
  surge = candidate("Traffic surges to site B")
  was = tab.bounding_box(surge)
  tab.hover(surge)
  expect tab.bounding_box(surge) == was
  for label in ["Failover to the standby", "Traffic surges to site B"] {
    expect tab.has_text(css(".event", showing: label), "→ 14:16:30–14:19:30")
  }
}

test "one click or tap joins a candidate, when times have seconds" {
  device = each(Device.laptop, Device.tablet, Device.phone)
  tab = open_candidates(outage_with_seconds(), device)
  choose(tab, "Traffic surges to site B", device)
  expect range_of(tab, "Failover") == "14:16:30–14:19:30"
  expect range_of(tab, "Traffic surges") == "14:16:30–14:19:30"
}

test "one click or tap on a candidate that can't be is refused, when times have seconds" {
  device = each(Device.laptop, Device.tablet, Device.phone)
  tab = open_candidates(outage_with_seconds(), device)
  choose(tab, "All-clear is called", device)
  expect tab.is_visible("Pairing #16 is refused") and tab.has_text(css(".crux"), "9 min apart")
}

test "one click or tap joins a candidate, when times are on the next day" {
  var outage = example.checkout_outage()
  for edit statement in outage.statements {
    if statement.fact is :time(range) {
      (earliest, latest) =
        (range.earliest.map(it => it + 36_000), range.latest.map(it => it + 36_000))
      statement.fact = :time(TimeRange { ..range, earliest, latest })
    }
  }

  device = each(Device.laptop, Device.tablet, Device.phone)
  tab = open_candidates(outage, device)
  choose(tab, "Traffic surges to site B", device)
  expect range_of(tab, "Failover") == "00:16 +1d–00:20 +1d"
  expect range_of(tab, "Traffic surges") == "00:16 +1d–00:20 +1d"
}

// Six events, whose labels and times run from the shortest to several lines. Each is within an hour
// of the others, so that most pairings fit and move some range.
fn draw_incident(edit rng: random.Rng) -> Incident {
  labels = List.filled_by(6, i => "Event {i}{" goes on".repeat(rng.below(4) * rng.below(6))}")
  day = [0, 1, -1, 998][rng.below(4)] * 86_400
  told = List.filled_by(6, entry => {
    step = [60, 1][rng.below(2)]
    earliest = Time(day + rng.below(1800 / step) * step)
    latest = Time(earliest + 1200 + rng.below(600 / step) * step)
    match rng.below(5) {
      0 => between(entry, earliest, none)
      1 => between(entry, none, latest)
      else => between(entry, earliest, latest)
    }
  })

  incident_of(labels.map(it => it[..]), told)
}

fn expect_legible_previews(tab: BrowserTab) {
  if tab.count(css(".would-be")) == 0 { return }
  others = tab.bounding_boxes(css(".event :is(.entry-name, .when, .was, .order, .bar)"))
  chart = tab.bounding_box(css(".chart"))
  for preview in tab.bounding_boxes(css(".would-be")) {
    expect not others.any(other => other.overlaps(preview))
    expect chart.x <= preview.x and preview.x + preview.width <= chart.x + chart.width
  }
}

// Whatever moves in the chart can move the candidates, at some width or scroll position. So nothing
// may, and the window is tall enough that no scrolling can make up for it.
test "with any times, labels and width, a preview moves nothing, and a press tries that pairing" {
  set_time_limit(120s)
  width = each(320, 390, 600, 720, 820, 960, 1023, 1024, 1400)
  var rng = random.new(width)
  incident = draw_incident(edit rng)
  tab = open_incident(incident)
  tab.resize(width, 3000)

  // The second round starts with the "was…" notes that the first one leaves.
  for chosen in [0, 2] {
    select(tab, incident.entries[chosen].label)
    others = tab.texts(css(".candidate .entry-name"))
    parts = css(".event, .candidate, .panel")
    was = tab.bounding_boxes(parts)
    for label in others {
      tab.hover(candidate(label))
      expect tab.bounding_boxes(parts) == was
      expect_legible_previews(tab)
      tab.hover(css("h1"))
      tab.focus(candidate(label))
      expect tab.bounding_boxes(parts) == was
      tab.focus("Merge")
    }

    label = others[rng.below(others.size)]
    choose(tab, label, if chosen == 0 { :laptop } else { :phone })
    other = incident.entries.find_where(it => it.label == label) else panic("it's a candidate")
    expect stored_incident(tab)?.statements.last()?.fact == same(chosen, other)
    tab.press("escape")
    wait(10s)
  }
}
