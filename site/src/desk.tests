import test_tabs { css, open_tab, role, wait }
import ./helpers { all_ranges, delete_event, range_of, save_from_another_tab, select, stored_text }
import ./rules/incident { incident_of }

with test_tabs

test "undo and redo work from their buttons and their keys" {
  tab = open_tab("/")
  expect tab.is_disabled("Undo")
  tab.click("Withdraw #11")
  tab.click("Undo")
  expect range_of(tab, "Failover") == "14:14–14:20"
  tab.press("ctrl+shift+z")
  expect range_of(tab, "Failover") == "14:09–14:20" and tab.is_disabled("Redo")
  tab.press("ctrl+z")
  expect range_of(tab, "Failover") == "14:14–14:20"
}

test "two tabs build on each other's changes, and neither can undo the other's" {
  (one, another) = (open_tab("/"), open_tab("/"))
  one.click("Withdraw #11")
  another.click("Withdraw #7")
  expect one.is_visible("Restore #7") and another.is_visible("Restore #11")
  expect one.is_disabled("Undo") and all_ranges(one) == all_ranges(another)
}

test "undoing a deletion doesn't pass the selection to another event" {
  tab = open_tab("/")
  delete_event(tab, "Firmware push starts")
  select(tab, "Routes come back")
  expect tab.count(css(".inspector")) == 1
  tab.click("Undo")
  expect tab.count(css(".inspector")) == 0
}

test "whatever a tab does after missing a change, it catches up, and says just that" {
  set_time_limit(120s)
  (ready, last) = each<(List<Str>, Str)>(
    ([], "Withdraw #7"),
    ([], "Restore #11"),
    ([], "Undo"),
    (["Undo"], "Redo"),
    (["More for #7"], "Delete statement"),
    (["More for Checkout recovers"], "Delete event"),
    (["More for Checkout recovers", "Rename…"], "Save"),
    (["Explain #15", "Loosen #4"], "Save"),
    (["More for this incident", "Rename the incident or its teams…"], "Save"),
    (["More for this incident", "Open the example"], "Open it"),
  )

  tab = open_tab("/")
  tab.click("Withdraw #11")
  for label in ready { tab.click(label) }
  name_field = css("dialog input[autofocus]")
  if tab.count(name_field) > 0 { tab.type(name_field, "Another name") }
  wait(10s)
  theirs = save_from_another_tab(tab, incident_of(["Restart"], []), is_heard: false)
  tab.click(last)

  expect stored_text(tab) == theirs and all_ranges(tab) == ["time unknown"]
  expect tab.count(css("dialog")) == 0 and tab.is_disabled("Undo") and tab.is_disabled("Redo")
  expect tab.is_visible("Another tab had changed the incident, so that wasn't done.")
  expect tab.count(css("[data-kind=info]")) == 0
}

test "an undo doesn't pass an open menu to another event" {
  tab = open_tab("/")
  delete_event(tab, "Firmware push starts")
  tab.click("More for Routes come back")
  tab.press("ctrl+z")
  if tab.is_visible("Delete event") { tab.click("Delete event") }
  expect tab.texts(css(".account h3")).has("Packet-loss alert fires")
}

type Shift = undo | redo | other_tab

test "no event's or statement's menu stays open when the positions move" {
  set_time_limit(120s)
  shift = each(Shift.undo, Shift.redo, Shift.other_tab)
  menu = each(
    ".account [aria-label='More for Routes come back']",
    ".inspector [aria-label='More for Routes come back']",
    ".account [aria-label='More for #5']",
  )

  tab = open_tab("/")
  delete_event(tab, "Firmware push starts")
  if shift is :redo { tab.click("Undo") }
  select(tab, "Routes come back")
  tab.click(css(menu))
  expect tab.count(role(:menuitem)) == 2
  match shift {
    :undo => tab.press("ctrl+z")
    :redo => tab.press("ctrl+shift+z")
    :other_tab => open_tab("/").click("Withdraw #1")
  }

  expect tab.count(role(:menuitem)) == 0
}
