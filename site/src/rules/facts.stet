// What a statement can say, and what it takes for that to be true.
import json { Json }
import ./network { Limit, horizon, is_schedule, keeps }

// Times, gaps and offsets may run to 999 days.
pub const longest = 999 * 24 * 60 * 60

// A chain of the longest gaps through this many entries and clocks gets less than halfway to the
// horizon. With more, the horizon could pass for a statement, so the claims about chains stop here.
pub const most_chained = 5000

// Seconds since the midnight that began the day of the outage.
pub type Time = Int where -longest <= it <= longest
pub type Seconds = Int where 0 <= it <= longest

// How far ahead of the reference a clock reads, in seconds. It's negative if the clock is behind.
pub type Offset = Int where -longest <= it <= longest

// An entry or a named clock is known by its position in the incident. A missing end is open. The
// times are as `clock` read them, and none is the reference clock.
pub data TimeRange { entry: Size, earliest: Time?, latest: Time?, clock: Size? = none }
  where (earliest else -longest) <= (latest else longest)

pub type Side = after | before

// As in "`entry` was five to ten minutes after `other`".
pub data Gap { entry: Size, least: Seconds, most: Seconds?, side: Side, other: Size }
  where entry != other and least <= (most else longest)

// Two entries are the same event.
pub data Pairing { entry: Size, other: Size } where entry != other

// An offset statement, as in "`clock` is from 2 min behind to 3 min ahead".
pub data OffsetRange { clock: Size, lowest: Offset?, highest: Offset? }
  where (lowest else -longest) <= (highest else longest)

pub type Fact = time(TimeRange) | gap(Gap) | same(Pairing) | offset(OffsetRange)
pub Fact is Json { tag = :member("kind") }

// What a fact is about.
pub type Subject = entry(Size) | clock(Size)

// A schedule is a list of points in time. The entries come first, and the last point is the
// reference clock's midnight, which times count from. Counting back from there, each named clock
// has the point at which it read midnight.
pub spec fn time_of(times: [Int], entry: Int) -> Int {
  require 0 <= entry < times.size

  times[entry] - times[times.size - 1]
}

// How far ahead of the reference a clock reads. One that's ahead gets to its midnight sooner.
pub spec fn offset_of(times: [Int], clock: Size?) -> Int {
  require (clock else -1) < times.size - 1

  if clock is some(named) { -time_of(times, times.size - 2 - named) } else { 0 }
}

// The point at which a clock read midnight, given the reference clock's.
pub fn midnight_on(clock: Size?, midnight: Size) -> Size {
  require (clock else -1) < midnight

  if clock is some(named) { midnight - 1 - named } else { midnight }
}

// This is the meaning of each kind of fact. The claims about timelines all rest on it.
pub spec fn Fact.holds(self, times: [Int]) -> Bool {
  if not @is_within(times.size - 1) { return false }
  match self {
    :time(range) => {
      reading = time_of(times, range.entry) + offset_of(times, range.clock)
      (range.earliest else reading) <= reading <= (range.latest else reading)
    }
    :gap(gap) => {
      later_by = time_of(times, gap.entry) - time_of(times, gap.other)
      apart = if gap.side is :after { later_by } else { -later_by }
      gap.least <= apart <= (gap.most else apart)
    }
    :same(pairing) => time_of(times, pairing.entry) == time_of(times, pairing.other)
    :offset(range) => {
      offset = offset_of(times, range.clock)
      (range.lowest else offset) <= offset <= (range.highest else offset)
    }
  }
}

pub fn Fact.subject(self) -> Subject {
  match self {
    :time(range) => :entry(range.entry)
    :gap(gap) => :entry(gap.entry)
    :same(pairing) => :entry(pairing.entry)
    :offset(range) => :clock(range.clock)
  }
}

// The entry that the fact is about, unless it's about a clock.
pub fn Fact.entry(self) -> Size? {
  if @subject() is :entry(entry) { entry } else { none }
}

pub fn Fact.other(self) -> Size? {
  match self {
    :time(_) | :offset(_) => none
    :gap(gap) => gap.other
    :same(pairing) => pairing.other
  }
}

// The named clock that the fact uses.
pub fn Fact.clock(self) -> Size? {
  match self {
    :time(range) => range.clock
    :offset(range) => range.clock
    :gap(_) | :same(_) => none
  }
}

// The named clock that the fact's time was read from.
pub fn Fact.read_from(self) -> Size? {
  if self is :time(range) { range.clock } else { none }
}

pub fn Fact.mentions(self, entry: Size) -> Bool {
  claim result == match self {
    :time(range) => range.entry == entry
    :gap(gap) => gap.entry == entry or gap.other == entry
    :same(pairing) => pairing.entry == entry or pairing.other == entry
    :offset(_) => false
  }

  @entry() == entry or @other() == entry
}

pub fn Fact.is_among(self, entry_count: Int, clock_count: Int) -> Bool {
  claim result
    == ((if @clock() is some(clock) { clock < clock_count }) and every entry: Size {
      if @mentions(entry) { entry < entry_count }
    })

  is_below(@entry(), entry_count)
    and is_below(@other(), entry_count)
    and is_below(@clock(), clock_count)
}

fn is_below(position: Size?, count: Int) -> Bool {
  if position is some(at) { at < count } else { true }
}

// Whether a schedule that ends at this midnight has a point for all that the fact speaks of.
pub fn Fact.is_within(self, midnight: Int) -> Bool { @is_among(midnight, midnight) }

// Every fact bounds the time between two points, so it comes to one limit in each direction.
pub fn Fact.limits(self, midnight: Size, source: Size) -> (Limit, Limit) {
  require @is_within(midnight)
  claim every times: List<Int> {
    if is_schedule(times, midnight + 1) {
      @holds(times) == (keeps(times, result.0) and keeps(times, result.1))
    }
  }

  (least, most) = match self {
    :time(range) => (Int(range.earliest else -horizon), Int(range.latest else horizon))
    :gap(gap) => (Int(gap.least), Int(gap.most else horizon))
    :same(_) => (0, 0)
    :offset(range) => (Int(range.lowest else -horizon), Int(range.highest else horizon))
  }

  (from, to) = match self {
    :time(range) => (midnight_on(range.clock, midnight), range.entry)
    :gap(gap) if gap.side is :before => (gap.entry, gap.other)
    :gap(gap) => (gap.other, gap.entry)
    :same(pairing) => (pairing.other, pairing.entry)
    :offset(range) => (midnight_on(range.clock, midnight), midnight)
  }

  (Limit { from, to, least, source }, Limit { from: to, to: from, least: -most, source })
}
