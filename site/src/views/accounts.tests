import test_tabs { css, open_tab }
import ../helpers { all_ranges, range_of }

with test_tabs

test "an account has its own team's statements, in words" {
  tab = open_tab("/")
  expect tab.texts(css(".account[data-team=second] .sentence")) == [
    "between 14:05 and 14:12",
    "0 to 3 min after Replica loses the primary",
    "4 to 9 min after Writes start timing out",
    "between 14:14 and 14:28",
    "between 14:21 and 14:26",
    "8 to 15 min after Failover to the standby",
  ]
}

test "withdrawing a statement widens the ranges that rested on it, and restoring it narrows them" {
  tab = open_tab("/")
  at_first = all_ranges(tab)
  tab.click("Withdraw #11")
  expect range_of(tab, "Failover") == "14:09–14:20" and range_of(tab, "Checkout") == "14:17–14:35"
  expect tab.texts(css(".was")) == ["was 14:14–14:20", "was 14:22–14:35"]
  expect tab.is_visible("Withdrew #11. 2 ranges changed.")
  tab.click("Restore #11")
  expect all_ranges(tab) == at_first
}

test "a double click on Withdraw doesn't go on to restore" {
  tab = open_tab("/")
  tab.double_click("Withdraw #11")
  expect range_of(tab, "Failover") == "14:09–14:20"
}

test "after deleting an event, the keyboard goes on from the same place" {
  tab = open_tab("/")
  tab.press_in("More for Routes come back", "enter")
  tab.press_in("Delete event", "enter")
  tab.press("tab")
  expect tab.is_focused("Add a statement about Traffic surges to site B")
}
