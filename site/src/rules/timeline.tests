import ./facts { between, earlier, later, off_by, reading, same }

pub fn timeline_of(entry_count: Size, told: [Fact], clock_count: Size = 0) -> Timeline {
  Timeline(entry_count, clock_count, told.map(fact => Statement { fact }))
}

fn ends(timeline: Timeline, entry: Size) -> (Int, Int) {
  (timeline.range(entry).earliest, timeline.range(entry).latest)
}

test "a pairing tightens everything that's connected to it" {
  var timeline = timeline_of(4, [
    between(0, 100, 200), later(1, 5, 10, 0), between(2, 180, 300), earlier(3, 20, 30, 2),
  ])
  expect ends(timeline, 1) == (105, 210) and ends(timeline, 3) == (150, 280)
  timeline.add(Statement { fact: same(0, 2) })
  expect ends(timeline, 1) == (185, 210) and ends(timeline, 3) == (150, 180)
}

test "ranges that touch force no order, and ranges that overlap can still have one" {
  timeline = timeline_of(3, [between(0, 0, 60), between(1, 60, 90), later(2, 1, 5, 0)])
  expect not timeline.precedes(0, 1) and not timeline.precedes(1, 0)
  expect timeline.precedes(0, 2) and not timeline.precedes(2, 0)
}

test "an order can be forced with no clock time at all" {
  timeline = timeline_of(3, [later(1, 1, none, 0), later(2, 0, none, 1)])
  expect timeline.precedes(0, 2) and not timeline.precedes(1, 2)
}

test "a pairing that can't be is refused, and changes no range" {
  timeline = timeline_of(2, [between(0, 0, 60), between(1, 61, 90), same(0, 1)])
  expect timeline.statements[2].standing == :refused
  expect ends(timeline, 0) == (0, 60) and ends(timeline, 1) == (61, 90)
}

test "a clock's readings fix the time between their events, though its offset is unknown" {
  timeline = timeline_of(
    3,
    [reading(0, 10, 10, 0), reading(1, 40, 45, 0), reading(2, 90, 90, 1)],
    clock_count: 2,
  )
  expect timeline.least(0, 1) == 30 and timeline.least(1, 0) == -35
  expect not timeline.precedes(0, 2) and not timeline.precedes(2, 0)
  expect timeline.range(0).ends() == (none, none) and timeline.offsets(0).ends() == (none, none)
}

test "one event that's timed on two clocks gives the offset, and places the other readings" {
  timeline = timeline_of(
    2,
    [reading(0, 10, 10, 1), reading(1, 40, 40, 1), between(1, 25, 30)],
    clock_count: 2,
  )
  expect timeline.offsets(1) == Range { earliest: 10, latest: 15 } and ends(timeline, 0) == (-5, 0)
  expect timeline.offsets(0).ends() == (none, none)
  expect not timeline.fits(between(0, 1, none))
}

test "a clock that's ahead puts its readings earlier, all by one amount" {
  timeline = timeline_of(
    3,
    [off_by(0, -2, 30), reading(0, 100, 100, 0), reading(1, 105, 105, 0), between(2, 101, 101)],
    clock_count: 1,
  )
  expect ends(timeline, 0) == (70, 102) and ends(timeline, 1) == (75, 107)
  expect timeline.precedes(0, 1) and not timeline.precedes(0, 2) and not timeline.precedes(2, 1)
  expect timeline.fits(off_by(0, 30, none)) and not timeline.fits(off_by(0, none, -3))
}

test "the time since a start can be tighter than the two ranges, and needs no clock time" {
  timeline = timeline_of(5, [
    between(0, 0, 600), later(1, 5, 10, 0), between(2, 700, none), earlier(3, 20, 30, 4),
  ])
  expect timeline.since(0, 1).ends() == (5, 10) and timeline.since(1, 0).ends() == (-10, -5)
  expect timeline.since(0, 2).ends() == (100, none) and timeline.since(2, 0).ends() == (none, -100)
  expect timeline.since(4, 3).ends() == (-30, -20) and timeline.since(0, 3).ends() == (none, none)
}
