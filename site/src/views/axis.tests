import ../rules/facts { Time }
import ../rules/network { horizon }

test "an axis leaves out open ends, which run to its edges" {
  axis = Axis.covering([0, 2000, horizon])
  expect axis.percent(1000) == 50.0 and axis.percent(horizon) == 100.0
  expect axis.ticks() == [0, 300, 600, 900, 1200, 1500, 1800, 2100]
}

test "any two times get a handful of ticks, all on the axis" (one: Time, another: Time) {
  axis = Axis.covering([one, another])
  expect 2 <= axis.ticks().size <= most_ticks + 1
  expect axis.ticks().all(tick => axis.start <= tick <= axis.end)
}
