// What a statement can say, and what it takes for that to be true.
import json { Json }
import ./network { Limit, horizon, is_schedule, keeps }

// Times and gaps may run to 999 days.
pub const longest = 999 * 24 * 60 * 60

// A chain of the longest gaps through this many entries gets less than halfway to the horizon. With
// more, the horizon could pass for a statement, so the claims about chains stop here.
pub const most_chained = 5000

// Seconds since the midnight that began the day of the outage.
pub type Time = Int where -longest <= it <= longest
pub type Seconds = Int where 0 <= it <= longest

// An entry is known by its position in the incident. A missing end is open.
pub data TimeRange { entry: Size, earliest: Time?, latest: Time? }
  where (earliest else -longest) <= (latest else longest)

pub type Side = after | before

// As in "`entry` was five to ten minutes after `other`".
pub data Gap { entry: Size, least: Seconds, most: Seconds?, side: Side, other: Size }
  where entry != other and least <= (most else longest)

// Two entries are the same event.
pub data Pairing { entry: Size, other: Size } where entry != other

pub type Fact = time(TimeRange) | gap(Gap) | same(Pairing)
pub Fact is Json { tag = :member("kind") }

// A schedule has a time for each entry, and then one for the midnight that times count from.
pub spec fn time_of(times: [Int], entry: Int) -> Int {
  require 0 <= entry < times.size

  times[entry] - times[times.size - 1]
}

// This is the meaning of each kind of fact. The claims about timelines all rest on it.
pub spec fn Fact.holds(self, times: [Int]) -> Bool {
  if not @is_among(times.size - 1) { return false }
  match self {
    :time(range) => {
      at = time_of(times, range.entry)
      (range.earliest else at) <= at <= (range.latest else at)
    }
    :gap(gap) => {
      later_by = time_of(times, gap.entry) - time_of(times, gap.other)
      apart = if gap.side is :after { later_by } else { -later_by }
      gap.least <= apart <= (gap.most else apart)
    }
    :same(pairing) => time_of(times, pairing.entry) == time_of(times, pairing.other)
  }
}

// The entry that the fact is about.
pub fn Fact.entry(self) -> Size {
  match self {
    :time(range) => range.entry
    :gap(gap) => gap.entry
    :same(pairing) => pairing.entry
  }
}

pub fn Fact.other(self) -> Size? {
  match self {
    :time(_) => none
    :gap(gap) => gap.other
    :same(pairing) => pairing.other
  }
}

pub fn Fact.mentions(self, entry: Size) -> Bool {
  claim result == match self {
    :time(range) => range.entry == entry
    :gap(gap) => gap.entry == entry or gap.other == entry
    :same(pairing) => pairing.entry == entry or pairing.other == entry
  }

  @entry() == entry or @other() == entry
}

pub fn Fact.is_among(self, entry_count: Int) -> Bool {
  claim result == every entry: Size {
    if @mentions(entry) { entry < entry_count }
  }

  @entry() < entry_count and (@other() else 0) < entry_count
}

// Every fact bounds the time between two points, so it comes to one limit in each direction.
pub fn Fact.limits(self, midnight: Size, source: Size) -> (Limit, Limit) {
  claim every times: List<Int> {
    if is_schedule(times, midnight + 1) and @is_among(midnight) {
      @holds(times) == (keeps(times, result.0) and keeps(times, result.1))
    }
  }

  (least, most) = match self {
    :time(range) => (Int(range.earliest else -horizon), Int(range.latest else horizon))
    :gap(gap) => (Int(gap.least), Int(gap.most else horizon))
    :same(_) => (0, 0)
  }

  is_backward = self is :gap(Gap { side: :before, .. })
  other = @other() else midnight
  (from, to) = if is_backward { (@entry(), other) } else { (other, @entry()) }
  (Limit { from, to, least, source }, Limit { from: to, to: from, least: -most, source })
}
