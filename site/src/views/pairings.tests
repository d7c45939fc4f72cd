import test_tabs { css, open_tab }
import ../helpers { all_ranges, join, range_of }

with test_tabs

test "a pairing tightens both accounts, and withdrawing it puts every range back" {
  tab = open_tab("/")
  at_first = all_ranges(tab)
  join(tab, "Traffic surges to site B", "Failover to the standby")
  expect all_ranges(tab) == [
    "13:57–14:00", "14:05–14:08", "14:06–14:10", "14:07–14:11", "14:10–14:14", "14:16–14:20",
    "14:21–14:26", "14:24–14:35", "14:26–14:40",
  ]
  expect tab.is_visible("Joined. 4 ranges changed.")
  tab.click("Withdraw #16")
  expect all_ranges(tab) == at_first
}

test "a pairing that can't be is refused, though the two ranges overlap" {
  tab = open_tab("/")
  at_first = all_ranges(tab)
  join(tab, "Packet-loss alert fires", "Replica loses the primary")
  tab.reload()
  expect all_ranges(tab) == at_first
  expect tab.texts(css(".verdict"))
    == ["It conflicts with #1, #2, #4 and #12 by 3 min.", "It conflicts with #3 and #14 by 1 min."]
}

test "a pairing that only another pairing rules out is foretold, and isn't offered as fitting" {
  tab = open_tab("/")
  tab.click("Join two events")
  tab.type("This event", "Packet-loss alert fires")
  tab.type("Is the same as", "Replica loses the primary")
  expect tab.is_visible("This can't be accepted. It conflicts with #3 and #14 by 1 min.")
  tab.click("Join")
  tab.click("Leave it for now")
  expect tab.is_visible("Explain #16")
}

test "a refused pairing waits to be accepted once it fits" {
  tab = open_tab("/")
  tab.click("Withdraw #12")
  expect range_of(tab, "Replica reconnects") == "time unknown"
  tab.click("Accept #15")
  expect range_of(tab, "Replica reconnects") == "14:10–14:18"
  tab.click("Restore #12")
  tab.reload()
  expect tab.texts(css(".verdict")) == ["It conflicts with #1, #2, #4 and #15 by 3 min."]
}

test "an event can't be joined to itself, and joining twice records one pairing" {
  tab = open_tab("/")
  join(tab, "Core switch restarts", "Core switch restarts")
  expect tab.is_visible("Choose two different events.")
  tab.type("This event", "Replica loses the primary")
  tab.click("Join")
  expect tab.texts(css(".pairings .cite")) == ["#14"] and tab.is_disabled("Undo")
}
