import ./facts { between, earlier, later, off_by, reading, same }
import ./timeline { timeline_of }

test "a conflict has just the statements at fault, from the clock and back to it" {
  timeline = timeline_of(4, [
    between(2, 0, 130), between(3, 0, 500), later(1, 50, 60, 0), between(0, 100, 200),
  ])
  found = conflict(timeline, same(2, 1), 4) else panic("they can't be the same")
  expect found.excess == 20
  expect found.steps(4).map(step => step.source) == [3, 2, 4, 0]

  facts = timeline.statements.map(it => it.fact) + [same(2, 1)]
  expect found.steps(4).map(step => loosened(facts[step.source], step, 20, timeline))
    == [between(0, 80, 200), later(1, 30, 60, 0), none, between(2, 0, 150)]
}

test "a circle of gaps is a conflict, and loosening never turns a gap round" {
  timeline = timeline_of(3, [earlier(0, 10, none, 1), later(2, 5, none, 1)])
  found = conflict(timeline, same(0, 2), 2) else panic("they can't be the same")
  expect found.excess == 15
  expect found.steps(3).map(step => step.source) == [0, 1, 2]
  expect loosened(earlier(0, 10, none, 1), found.chain[0], 15, timeline) is none
}

test "an offset is loosened at its own end, even past zero, and a reading keeps its clock" {
  told = [off_by(0, 5, 9), reading(0, 100, 110, 0), between(0, 112, 120)]
  timeline = timeline_of(1, told, clock_count: 1)
  found = conflict_at(timeline, 2) else panic("the clock would have to be behind")
  expect found.excess == 7
  expect found.chain.map(step => loosened(told[step.source], step, 7, timeline))
    == [reading(0, 100, 117, 0), off_by(0, -2, 9)]
}
