# An example outage

Each event happened at some moment within its range. A row's place in the list isn't evidence of order: one event follows another only where the accepted statements force it. “Certainly after” names only the nearest such events. “Also certain” names each event that this one was at the same time as, not before or not after, where “not before” and “not after” allow the same moment. “No certain order with” names those that could fall on either side.

| When | What happened | Told by | Certainly after | Also certain | No certain order with |
|---|---|---|---|---|---|
| 13:57–14:00 | Firmware push starts | Network | — | — | — |
| 14:05–14:08 | Core switch restarts / Replica loses the primary | Network and Database | Firmware push starts | not after Writes start timing out | — |
| 14:06–14:10 | Packet-loss alert fires | Network | Core switch restarts / Replica loses the primary | — | Writes start timing out |
| 14:05–14:11 | Writes start timing out | Database | Firmware push starts | not before Core switch restarts / Replica loses the primary | Packet-loss alert fires |
| 14:10–14:18 | Routes come back | Network | Packet-loss alert fires; Writes start timing out | — | Failover to the standby |
| 14:14–14:20 | Failover to the standby | Database | Packet-loss alert fires; Writes start timing out | — | Routes come back; Traffic surges to site B |
| 14:21–14:26 | Replica reconnects | Database | Routes come back; Failover to the standby | not after All-clear is called | Traffic surges to site B; Checkout recovers |
| 14:16–14:27 | Traffic surges to site B | Network | Routes come back | — | Failover to the standby; Replica reconnects; Checkout recovers |
| 14:22–14:35 | Checkout recovers | Database | Routes come back; Failover to the standby | — | Replica reconnects; Traffic surges to site B; All-clear is called |
| 14:26–14:40 | All-clear is called | Network | Failover to the standby; Traffic surges to site B | not before Replica reconnects | Checkout recovers |

## Still in dispute

- `#15` “Routes come back” is the same event as “Replica reconnects”. It conflicts with #1, #2, #4 and #12 by 3 min.

## Accepted statements

- `#1` “Firmware push starts” between 13:55 and 14:00 (change ticket).
- `#2` “Core switch restarts” 3 to 8 min after “Firmware push starts” (vendor's upgrade notes).
- `#3` “Packet-loss alert fires” 1 to 2 min after “Core switch restarts” (alert rule).
- `#4` “Routes come back” 5 to 10 min after “Core switch restarts” (Priya, from memory).
- `#5` “Traffic surges to site B” 6 to 9 min after “Routes come back” (Priya, from memory).
- `#6` “All-clear is called” between 14:25 and 14:40 (bridge call).
- `#7` “All-clear is called” at least 10 min after “Traffic surges to site B” (runbook).
- `#8` “Replica loses the primary” between 14:05 and 14:12 (replication graph).
- `#9` “Writes start timing out” 0 to 3 min after “Replica loses the primary” (pool timeout).
- `#10` “Failover to the standby” 4 to 9 min after “Writes start timing out” (Tom, from memory).
- `#11` “Failover to the standby” between 14:14 and 14:28 (chat log).
- `#12` “Replica reconnects” between 14:21 and 14:26 (Tom, from memory).
- `#13` “Checkout recovers” 8 to 15 min after “Failover to the standby” (cache warm-up).
- `#14` “Core switch restarts” is the same event as “Replica loses the primary”.
