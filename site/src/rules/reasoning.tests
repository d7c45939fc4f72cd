import ./conflicts { conflict }
import ./facts { between, earlier, later, same }
import ./timeline { timeline_of }

test "both arguments end at one entry, and disagree by the excess" {
  timeline = timeline_of(3, [between(0, 100, 200), later(1, 50, 60, 0), between(2, 0, 130)])
  fact =
    each(same(1, 2), same(1, 0), between(1, 300, 400), between(1, 0, 9), earlier(1, 5, none, 2))
  found = conflict(timeline, fact, 3) else panic("it can't be so")
  (late, early) = Dilemma.of(found, 3).conclusions()
  expect late.point == early.point and late.point < 3 and late.anchor == early.anchor
  expect late.seconds - early.seconds == found.excess
}
