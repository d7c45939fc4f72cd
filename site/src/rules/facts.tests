// Short ways to write facts, which the other tests share.

pub fn between(entry: Size, earliest: Time?, latest: Time?) -> Fact {
  :time(TimeRange { entry, earliest, latest })
}

pub fn reading(entry: Size, earliest: Time?, latest: Time?, clock: Size) -> Fact {
  :time(TimeRange { entry, earliest, latest, clock })
}

pub fn later(entry: Size, least: Seconds, most: Seconds?, other: Size) -> Fact {
  :gap(Gap { entry, least, most, side: :after, other })
}

pub fn earlier(entry: Size, least: Seconds, most: Seconds?, other: Size) -> Fact {
  :gap(Gap { entry, least, most, side: :before, other })
}

pub fn same(entry: Size, other: Size) -> Fact { :same(Pairing { entry, other }) }

pub fn off_by(clock: Size, lowest: Offset?, highest: Offset?) -> Fact {
  :offset(OffsetRange { clock, lowest, highest })
}

test "a time range is measured from midnight" {
  (forward, back) = between(0, 60, none).limits(2, 7)
  expect forward == Limit { from: 2, to: 0, least: 60, source: 7 }
  expect back == Limit { from: 0, to: 2, least: -horizon, source: 7 }
}

expect earlier(0, 5, 10, 1).limits(2, 0) == later(1, 5, 10, 0).limits(2, 0)
