import ./facts { between, later, same }
import ./timeline { Range, timeline_of }

test "withdrawing an early statement undoes what later ones drew from it" {
  timeline = timeline_of(3, [between(0, 10, 20), later(1, 5, 5, 0), between(2, 0, 99), same(1, 2)])
  expect timeline.range(2) == Range { earliest: 15, latest: 25 }
  expect withdrawn(timeline, 0).range(2) == Range { earliest: 0, latest: 99 }
  expect withdrawn(timeline, 0).range(0) == Range { earliest: -5, latest: 94 }
}

test "a refused statement isn't let in just because its opponent is withdrawn" {
  timeline = timeline_of(1, [between(0, 10, 20), between(0, 30, 40)])
  expect withdrawn(timeline, 0).statements.map(it => it.standing) == [:withdrawn, :refused]
}

test "a restated statement that doesn't fit is the one refused, though it came first" {
  timeline = timeline_of(1, [between(0, 10, 20), between(0, 15, 40)])
  revised = restated(timeline, 0, Statement { fact: between(0, 0, 5) })
  expect revised.statements.map(it => it.standing) == [:refused, :accepted]
  expect revised.range(0) == Range { earliest: 15, latest: 40 }
}
