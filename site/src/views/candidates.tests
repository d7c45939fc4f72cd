import test_tabs { css, open_tab }
import ../helpers { range_of, select }

with test_tabs

test "the events that could be the same come first, and the others explain why not" {
  tab = open_tab("/")
  select(tab, "Traffic surges to site B")
  expect tab.texts(css(".candidate .entry-name")) == [
    "Failover to the standby",
    "Replica reconnects",
    "Checkout recovers",
    "Writes start timing out",
  ]
  expect tab.texts(css(".ruled-out .entry-name")) == ["Writes start timing out"]
  tab.click(css(".ruled-out"))
  expect tab.is_visible("Pairing #16 is refused")
}

test "pointing at a candidate previews the pairing, and only a click makes it" {
  tab = open_tab("/")
  select(tab, "Traffic surges to site B")
  failover = css(".candidate .entry-name", text: "Failover to the standby")
  tab.hover(failover)
  expect tab.texts(css(".would-be"))
    == ["→ 14:07–14:11", "→ 14:10–14:14", "→ 14:16–14:20", "→ 14:16–14:20", "→ 14:24–14:35"]
  tab.hover(css("h1"))
  expect tab.count(css(".would-be")) == 0 and tab.is_disabled("Undo")

  tab.click(failover)
  expect range_of(tab, "Routes") == "14:10–14:14"
  tab.click("Withdraw #16")
  expect tab.count(css(".would-be")) == 0
}

test "a preview ends with the selection, though the pointer hasn't moved" {
  tab = open_tab("/")
  select(tab, "Traffic surges to site B")
  tab.hover(css(".candidate .entry-name", text: "Failover to the standby"))
  tab.press("escape")
  expect tab.count(css(".would-be")) == 0
}

test "a preview shrinks the bars too" {
  tab = open_tab("/")
  tab.set_reduced_motion(true)
  select(tab, "Traffic surges to site B")
  bar = css(".event[aria-pressed=true] .bar")
  minute = tab.bounding_box(bar).width / 11.0
  tab.hover(css(".candidate .entry-name", text: "Failover to the standby"))
  expect (tab.bounding_box(bar).width - 4.0 * minute).abs() < 1.0
}

test "a preview doesn't follow the keyboard to the review" {
  tab = open_tab("/")
  select(tab, "Traffic surges to site B")
  tab.focus("Merge")
  tab.hover(css(".candidate .entry-name", text: "Failover to the standby"))
  expect tab.count(css(".would-be")) == 5
  tab.press("right")
  expect tab.count(css(".review")) == 1 and tab.count(css(".would-be")) == 0
}
