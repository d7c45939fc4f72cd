import test_tabs { css, open_tab }
import ../example
import ../helpers {
  ReviewRow, add_event, add_statement, copy_markdown, open_incident, review_lines, review_rows,
  start_editing, table_lines,
}
import ../rules/facts { between, later, off_by }
import ../rules/incident { Incident, incident_of }

with test_tabs

test "the review gives each event's range, and only the order that's forced" {
  tab = open_tab("/")
  tab.click("Review")
  rows = review_rows(tab)
  expect rows.size == 10
  expect rows[1] == ReviewRow {
    when: "14:05–14:08",
    what_happened: "Core switch restarts / Replica loses the primary",
    told_by: "Network and Database",
    certainly_after: "Firmware push starts",
    also_certain: "not after Writes start timing out",
    no_certain_order_with: "—",
  }

  expect rows[4] == ReviewRow {
    when: "14:10–14:18",
    what_happened: "Routes come back",
    told_by: "Network",
    certainly_after: "Packet-loss alert fires; Writes start timing out",
    also_certain: "—",
    no_certain_order_with: "Failover to the standby",
  }

  expect tab.texts(css("[aria-label='Still in dispute'] .cite")) == ["#15"]
}

test "what's copied and downloaded follows the latest change" {
  tab = open_tab("/")
  tab.click("Withdraw #11")
  tab.click("Review")
  expect tab.texts(css("[aria-label=Withdrawn] .cite")) == ["#11"]
  copied = copy_markdown(tab)
  expect copied.contains("| 14:09–14:20 | Failover to the standby | Database |")
  tab.click("Download")
  expect tab.downloads().map(it => (it.name, it.text())) == [("An example outage.md", copied)]
}

test "an empty incident has an empty review" {
  tab = open_incident(Incident.blank("Drill"))
  tab.click("Review")
  expect tab.is_visible("There are no events yet.") and tab.count(css(".record")) == 0
}

test "two events that a file gives one name are told apart" {
  told = [between(0, 0, 60), later(2, 60, 60, 0)]
  tab = open_incident(incident_of(["Restart", "Alert", "Restart"], told))
  tab.click("Review")
  expect tab.texts(css(".event .entry-name")) == ["Restart", "Restart (2)", "Alert"]
  row = review_rows(tab)[1]
  expect (row.what_happened, row.told_by, row.certainly_after)
    == ("Restart (2)", "Network", "Restart")
}

test "the review doesn't deny an order that the statements force" {
  tab = open_tab("/")
  tab.click("Review")
  expect review_rows(tab).map(row => (row.also_certain, row.no_certain_order_with)) == [
    ("—", "—"),
    ("not after Writes start timing out", "—"),
    ("—", "Writes start timing out"),
    ("not before Core switch restarts / Replica loses the primary", "Packet-loss alert fires"),
    ("—", "Failover to the standby"),
    ("—", "Routes come back; Traffic surges to site B"),
    ("not after All-clear is called", "Traffic surges to site B; Checkout recovers"),
    ("—", "Failover to the standby; Replica reconnects; Checkout recovers"),
    ("—", "Replica reconnects; Traffic surges to site B; All-clear is called"),
    ("not before Replica reconnects", "Checkout recovers"),
  ]

  expect table_lines(copy_markdown(tab)) == review_lines(tab)
}

test "the printout has room for every column" {
  tab = open_tab("/")
  tab.click("Review")
  tab.resize(700, 1000)
  tab.set_printing(true)
  expect tab.is_visible("Also certain") and not tab.overflows_horizontally(css("html"))
}

test "a cause is listed above its effect, though their ranges are equal" {
  tab = open_incident(Incident.blank("Drill"))
  for label in ["Effect", "Cause"] { add_event(tab, label, :between("14:00", "14:10")) }
  add_statement(tab, "Effect", :after("0", "3", "Cause"))
  expect tab.texts(css(".event .entry-name")) == ["Cause", "Effect"]
  tab.click("Review")
  expect review_rows(tab)
      .map(row => (row.what_happened, row.also_certain, row.no_certain_order_with))
    == [("Cause", "not after Effect", "—"), ("Effect", "not before Cause", "—")]

  tab.click("Merge")
  start_editing(tab, "#3")
  tab.type("At most", "0")
  tab.click("Save")
  tab.click("Review")
  expect review_rows(tab)
      .map(row => (row.what_happened, row.also_certain, row.no_certain_order_with))
    == [("Effect", "same time as Cause", "—"), ("Cause", "same time as Effect", "—")]
}

test "the review and the printout give the clocks, and say which one the timeline is on" {
  tab = open_incident(incident_of(["Restart"], [off_by(1, 60, 120)], clocks: ["a", "b"]))
  tab.click("Review")
  tab.set_printing(each(false, true))
  expect tab.texts(css("[aria-label=Clocks] li"))
    == ["“a”: offset unknown.", "“b”: 1 to 2 min ahead."]
  expect tab.is_visible("Clocks") and tab.is_visible("Merged timeline, on the reference clock")
  expect tab.has_text(css("[aria-label=Clocks]"), "The timeline is on the reference clock.")
  expect tab.count(css("tbody tr")) == 1
}

test "with a start, the review and the printout name it and have its column" {
  tab = open_incident(Incident { ..example.checkout_outage(), start: 3 })
  tab.click("Review")
  is_printing = each(false, true)
  tab.set_printing(is_printing)
  expect tab.is_visible("Start") == not is_printing
  expect tab.is_visible(
    "The start is “Routes come back”. “Since start” gives how long after it each event happened."
  )
  row = review_rows(tab)[0]
  expect row.when == "13:57–14:00" and row.since_start == "10 to 18 min before"
  expect row.what_happened == "Firmware push starts"
  expect tab.texts(css("td.what-cell"))[0] == "Firmware push starts"
}

test "the printout has room for a start's column, even beside long times" {
  var outage = example.checkout_outage()
  _ = outage.state(between(outage.add_entry(:first, "Rollback"), 87_030, 87_630), "")
  outage.set_start(each<Size?>(none, 3))
  tab = open_incident(outage)
  tab.click("Review")
  tab.resize(700, 1000)
  tab.set_printing(true)
  expect tab.texts(css("td.clock-cell")).last() == "00:10:30 +1d–00:20:30 +1d"
  expect not tab.overflows_horizontally(css("html"))
  (table, panel) = (tab.bounding_box(css("table")), tab.bounding_box(css(".panel:has(table)")))
  expect table.x + table.width <= panel.x + panel.width
}

test "the review shows a source's address as it was typed, and the Markdown links it" {
  var outage = example.checkout_outage()
  outage.statements[14].source = "db_1, https://a.example/x_y."
  tab = open_incident(outage)
  tab.click("Review")
  expect tab.has_text(css("[aria-label='Still in dispute']"), "(db_1, https://a.example/x_y.). It")
  expect copy_markdown(tab).contains(`(db\_1, <https://a.example/x_y>.). It`)
}
