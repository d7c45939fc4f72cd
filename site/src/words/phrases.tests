import ../rules/facts { between, earlier, later }
import ../rules/network { horizon }

expect range_text(Range { earliest: 60, latest: 60 }) == "00:01"
expect range_text(Range { earliest: 60, latest: horizon - 5 }) == "00:01 or later"
expect range_text(Range { earliest: -horizon, latest: 60 }) == "by 00:01"
expect range_text(Range { earliest: -horizon, latest: horizon }) == "time unknown"

expect predicate(between(0, 60, 60)) == "at 00:01"
expect predicate(between(0, 60, none)) == "no earlier than 00:01"
expect predicate(between(0, none, 60)) == "no later than 00:01"
expect predicate(later(0, 0, none, 1)) == "at or after"
expect predicate(later(0, 1, 120, 1)) == "up to 2 min after"
expect predicate(earlier(0, 1, none, 1)) == "some time before"
expect predicate(earlier(0, 300, 600, 1)) == "5 to 10 min before"

expect listed(["a"]) == "a" and listed(["a", "b", "c"]) == "a, b and c"
