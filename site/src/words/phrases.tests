import ../rules/facts { Offset, between, earlier, later, off_by, reading }
import ../rules/network { horizon }
import ../rules/reasoning { Measure }

expect range_text(Range { earliest: 60, latest: 60 }) == "00:01"
expect range_text(Range { earliest: 60, latest: horizon - 5 }) == "00:01 or later"
expect range_text(Range { earliest: -horizon, latest: 60 }) == "by 00:01"
expect range_text(Range { earliest: -horizon, latest: horizon }) == "time unknown"

expect predicate(between(0, 60, 60)) == "at 00:01"
expect predicate(between(0, 60, none)) == "no earlier than 00:01"
expect predicate(between(0, none, 60)) == "no later than 00:01"
expect predicate(later(0, 0, none, 1)) == "at or after"
expect predicate(later(0, 1, 120, 1)) == "up to 2 min after"
expect predicate(earlier(0, 1, none, 1)) == "some time before"
expect predicate(earlier(0, 300, 600, 1)) == "5 to 10 min before"

expect listed(["a"]) == "a" and listed(["a", "b", "c"]) == "a, b and c"

test "a bound on the far side of its anchor is worded the other way round" {
  (is_at_least, seconds, words) = each(
    (true, 60, "at least 1 min after"),
    (true, -60, "at most 1 min before"),
    (false, 60, "at most 1 min after"),
    (false, -60, "at least 1 min before"),
    (true, 0, "no earlier than"),
    (false, 0, "no later than"),
  )
  expect conclusion(Upshot { measure: :gap(1, 0), is_at_least, seconds }) == words
}

expect predicate(reading(0, 60, 60, 0)) == "at 00:01 on"
expect predicate(off_by(0, none, none)) == "off by any amount"
expect offsets_text(Range { earliest: 5 - horizon, latest: horizon }) == "offset unknown"

test "offsets are worded as ahead or behind" {
  (lowest, highest, words) = each<(Int?, Int?, Str)>(
    (-120, 180, "from 2 min behind to 3 min ahead"),
    (420, 540, "7 to 9 min ahead"),
    (0, 120, "0 to 2 min ahead"),
    (-300, -30, "30 s to 5 min behind"),
    (-120, 0, "0 to 2 min behind"),
    (10, 10, "exactly 10 s ahead"),
    (-18_000, -18_000, "exactly 5 h behind"),
    (0, 0, "neither ahead nor behind"),
    (60, none, "at least 1 min ahead"),
    (0, none, "not behind"),
    (-60, none, "at most 1 min behind, or any amount ahead"),
    (none, 60, "at most 1 min ahead, or any amount behind"),
    (none, 0, "not ahead"),
    (none, -60, "at least 1 min behind"),
  )
  expect offsets_text(Range { earliest: lowest else -horizon, latest: highest else horizon })
    == words
  expect predicate(off_by(0, lowest.map(it => Offset(it)), highest.map(it => Offset(it)))) == words
}

test "a time since the start is worded as after or before" {
  (lowest, highest, words) = each<(Int?, Int?, Str)>(
    (-180, 720, "from 3 min before to 12 min after"),
    (60, 120, "1 to 2 min after"),
    (0, 180, "0 to 3 min after"),
    (-480, -360, "6 to 8 min before"),
    (-120, 0, "0 to 2 min before"),
    (30, 30, "exactly 30 s after"),
    (-30, -30, "exactly 30 s before"),
    (0, 0, "same time"),
    (300, none, "at least 5 min after"),
    (0, none, "not before"),
    (-60, none, "at most 1 min before, or any amount after"),
    (none, 60, "at most 1 min after, or any amount before"),
    (none, 0, "not after"),
    (none, -60, "at least 1 min before"),
    (none, none, "unknown"),
  )
  expect since_text(Range { earliest: lowest else -horizon, latest: highest else horizon }) == words
}

test "a conclusion leads up to the name of its clock" {
  (measure, is_at_least, seconds, words) = each<(Measure, Bool, Int, Str)>(
    (:time(0, none), true, 60, "at 00:01 or later"),
    (:time(0, 1), false, 60, "at 00:01 or earlier on"),
    (:offset(0, none), false, 60, "at most 1 min ahead"),
    (:offset(0, 1), true, 60, "at least 1 min ahead of"),
    (:offset(0, 1), true, -60, "at most 1 min behind"),
    (:offset(0, 1), false, 0, "not ahead of"),
  )
  expect conclusion(Upshot { measure, is_at_least, seconds }) == words
}
