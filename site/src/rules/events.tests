import ./facts { between, later, same }
import ./revisions { withdrawn }
import ./timeline { timeline_of }

test "entries that are joined through another are one event, until a pairing is withdrawn" {
  timeline = timeline_of(4, [same(2, 3), same(0, 3), between(1, 0, 5), between(2, 10, 20)])
  expect merge(timeline).map(it => it.entries) == [[1], [0, 2, 3]]
  expect merge(withdrawn(timeline, 1)).map(it => it.entries) == [[1], [2, 3], [0]]
}

test "entries at the same moment stay two events" {
  timeline = timeline_of(2, [between(0, 5, 5), between(1, 5, 5)])
  expect merge(timeline).size == 2 and order(timeline, 0, 1) == :together
}

test "an order is only as strong as the statements make it" {
  timeline =
    timeline_of(4, [between(0, 0, 10), between(1, 10, 20), later(2, 1, 99, 0), later(3, 1, 1, 2)])
  expect order(timeline, 0, 1) == :not_after and order(timeline, 1, 0) == :not_before
  expect order(timeline, 0, 2) == :before and order(timeline, 2, 0) == :after
  expect order(timeline, 1, 2) == :unknown

  events = merge(timeline)
  expect just_before(timeline, events, events[3]).map(it => it.lead) == [2]
  expect also_certain(timeline, events, events[1]).map(it => it.lead) == [0]
  expect unordered_with(timeline, events, events[1]).map(it => it.lead) == [2, 3]
}

test "among equal ranges, only an event that's not after another is moved" {
  ranges = List.filled_by(5, entry => between(entry, 0, 10))
  timeline = timeline_of(5, ranges + [later(1, 0, 3, 2), later(2, 0, 3, 3)])
  expect merge(timeline).map(it => it.lead) == [0, 3, 2, 1, 4]
  timeline_in_order = timeline_of(5, ranges + [later(1, 0, 3, 0), later(3, 0, 3, 1)])
  expect merge(timeline_in_order).map(it => it.lead) == [0, 1, 2, 3, 4]
}
