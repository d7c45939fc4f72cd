// The made-up outage that a first visit opens with. One pairing has been made, one has been
// refused, and two more are there to be found.
import ./rules/facts { Fact, Gap, Pairing, Seconds, TimeRange }
import ./rules/incident { Incident }
import ./words/times

pub fn checkout_outage() -> Incident {
  var outage = Incident.blank("An example outage")

  push = outage.add_entry(:first, "Firmware push starts")
  restart = outage.add_entry(:first, "Core switch restarts")
  alert = outage.add_entry(:first, "Packet-loss alert fires")
  routes = outage.add_entry(:first, "Routes come back")
  surge = outage.add_entry(:first, "Traffic surges to site B")
  all_clear = outage.add_entry(:first, "All-clear is called")

  lost = outage.add_entry(:second, "Replica loses the primary")
  timeouts = outage.add_entry(:second, "Writes start timing out")
  failover = outage.add_entry(:second, "Failover to the standby")
  reconnect = outage.add_entry(:second, "Replica reconnects")
  recovery = outage.add_entry(:second, "Checkout recovers")

  told: List<(Fact, Str)> = [
    (timed(push, "13:55", "14:00"), "change ticket"),
    (after(restart, 3, 8, push), "vendor's upgrade notes"),
    (after(alert, 1, 2, restart), "alert rule"),
    (after(routes, 5, 10, restart), "Priya, from memory"),
    (after(surge, 6, 9, routes), "Priya, from memory"),
    (timed(all_clear, "14:25", "14:40"), "bridge call"),
    (after(all_clear, 10, none, surge), "runbook"),
    (timed(lost, "14:05", "14:12"), "replication graph"),
    (after(timeouts, 0, 3, lost), "pool timeout"),
    (after(failover, 4, 9, timeouts), "Tom, from memory"),
    (timed(failover, "14:14", "14:28"), "chat log"),
    (timed(reconnect, "14:21", "14:26"), "Tom, from memory"),
    (after(recovery, 8, 15, failover), "cache warm-up"),
    (:same(Pairing { entry: restart, other: lost }), ""),
    (:same(Pairing { entry: routes, other: reconnect }), ""),
  ]

  for (fact, source) in told { _ = outage.state(fact, source) }
  outage
}

fn timed(entry: Size, earliest: Str, latest: Str) -> Fact {
  :time(TimeRange { entry, earliest: times.read_time(earliest), latest: times.read_time(latest) })
}

fn after(entry: Size, least_minutes: Int, most_minutes: Int?, other: Size) -> Fact {
  most = most_minutes.map(minutes => Seconds(minutes * 60))
  :gap(Gap { entry, least: least_minutes * 60, most, side: :after, other })
}
