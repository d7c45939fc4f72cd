// The merged timeline, in which entries that have been joined are one event.
import ./facts { time_of }
import ./network { horizon }
import ./timeline { Range, Statement, Timeline }

// `lead` is the first of its entries, and stands for them all.
pub data Event { key lead: Size, entries: List<Size>, range: Range }

// Whether the two entries of each accepted pairing have the same mark.
spec fn respects_pairings(marks: [Int], statements: [Statement]) -> Bool {
  every statement in statements {
    if statement.standing is :accepted and statement.fact is :same(pairing) {
      marks.get(pairing.entry) == marks.get(pairing.other)
    }
  }
}

// Whether accepted pairings lead from one entry to the other. If none did, the entries on each side
// could be marked differently without parting any pair.
spec fn are_joined(timeline: Timeline, entry: Size, other: Size) -> Bool {
  opaque

  every marks: List<Int> {
    if respects_pairings(marks, timeline.statements) { marks.get(entry) == marks.get(other) }
  }
}

// Lists the events by the time at which each must be over.
pub fn merge(timeline: Timeline) -> List<Event> {
  // Every entry is shown exactly once, and each row is led by one of its own.
  claim every entry in 0..timeline.entry_count {
    any event in result { event.entries.has(entry) }
  }

  claim every event in result {
    event.entries.all_distinct(entry => entry) and event.entries.has(event.lead)
  }

  claim every event in result {
    every entry in event.entries { entry < timeline.entry_count }
  }

  claim every below in 0..result.size {
    every above in 0..below {
      every entry in result[above].entries { not result[below].entries.has(entry) }
    }
  }

  // A row has just the entries that accepted pairings join.
  claim every event in result {
    every entry in 0..timeline.entry_count {
      event.entries.has(entry) == are_joined(timeline, event.lead, entry)
    }
  }

  claim every event in result {
    event.lead < timeline.entry_count and event.range == timeline.range(event.lead)
  }

  // No event is listed below one that it's known to precede.
  claim every below in 0..result.size {
    every above in 0..below {
      not timeline.precedes(result[below].lead, result[above].lead)
    }
  }

  // Nor is it listed below one that it's "not after".
  claim every below in 0..result.size {
    every above in 0..below {
      order(timeline, result[below].lead, result[above].lead) is not :not_after
    }
  }

  lead_of = leads(timeline)
  all_entries = List.filled_by(timeline.entry_count, entry => Size(entry))
  var events = List<Event>()
  for lead in 0..timeline.entry_count {
    invariant events.all_distinct(event => event.lead)
    invariant every event in events { event.lead < lead and is_group(event, lead_of) }
    invariant every done in 0..lead {
      if lead_of[done] == done {
        any event in events { event.lead == done }
      }
    }

    entries = all_entries.filter(entry => lead_of[entry] == lead)
    if not entries.is_empty() {
      prove lead_of[entries[0]] == lead and all_entries[lead] == lead
      prove entries.has(lead)
      events.push(Event { lead, entries, range: timeline.range(lead) })
    }
  }

  events.sort_by(event => (event.range.latest, event.range.earliest))
  in_forced_order(timeline, events)
}

// Two events can have equal ranges though one is "not after" the other. This moves each event up to
// just above the first that it has to be above, and leaves the rest as they came.
fn in_forced_order(timeline: Timeline, events: [Event]) -> List<Event> {
  require events.all(it => it.lead < timeline.entry_count)
  claim is_permutation(result, events)
  claim is_in_forced_order(timeline, result)

  var listed = List<Event>()
  for event in events {
    place = listed.find_where(it => goes_above(timeline, event, it)) else listed.size
    listed.insert(place, event)
  }

  listed
}

fn goes_above(timeline: Timeline, event: Event, other: Event) -> Bool {
  order(timeline, event.lead, other.lead) is (:before | :not_after)
}

spec fn is_in_forced_order(timeline: Timeline, events: [Event]) -> Bool {
  require events.all(it => it.lead < timeline.entry_count)

  every below in 0..events.size {
    every above in 0..below { not goes_above(timeline, events[below], events[above]) }
  }
}

spec fn is_group(event: Event, lead_of: [Size]) -> Bool {
  event.entries.all_distinct(entry => entry)
    and event.entries.has(event.lead)
    and (every entry in event.entries { lead_of.get(entry) == event.lead })
    and every entry, lead in lead_of {
      if lead == event.lead { event.entries.has(entry) }
    }
}

// The range, the order and the time since the start that are given for a row are never wrong for
// one of its entries.
pub proof fn joined_entries_agree(timeline: Timeline, lead: Size, entry: Size, other: Size) {
  require lead < timeline.entry_count
    and entry < timeline.entry_count
    and other < timeline.entry_count
  require are_joined(timeline, lead, entry)
  claim timeline.range(entry) == timeline.range(lead)
  claim order(timeline, entry, other) == order(timeline, lead, other)
  claim timeline.since(other, entry) == timeline.since(other, lead)

  prove every times: List<Int> {
    if timeline.allows(times) { times[lead] == times[entry] }
  }
}

// For each entry, the first one that accepted pairings join it to, which may be itself.
fn leads(timeline: Timeline) -> List<Size> {
  claim result.size == timeline.entry_count
  claim every entry, lead in result { lead <= entry and result[lead] == lead }
  claim every entry in 0..result.size {
    every other in 0..result.size {
      (result[entry] == result[other]) == are_joined(timeline, entry, other)
    }
  }

  var lead_of = List.filled_by(timeline.entry_count, entry => Size(entry))
  for at, statement in timeline.statements {
    invariant lead_of.size == timeline.entry_count
    invariant every entry, lead in lead_of { lead <= entry and lead_of[lead] == lead }
    invariant every entry, lead in lead_of { are_joined(timeline, lead, entry) }
    invariant respects_pairings(lead_of.map(lead => Int(lead)), timeline.statements[..at])

    if statement.standing is :accepted and statement.fact is :same(pairing) {
      (one, another) = (lead_of[pairing.entry], lead_of[pairing.other])
      for edit lead in lead_of {
        if lead == max(one, another) { lead = min(one, another) }
      }
    }
  }

  lead_of
}

// All that the statements force about where one entry falls, seen from another.
pub type Order = before | after | together | not_after | not_before | unknown

// Whether some possible schedule has `entry` earlier than `other`.
spec fn can_be_earlier(timeline: Timeline, entry: Size, other: Size) -> Bool {
  require entry < timeline.entry_count and other < timeline.entry_count

  any times: List<Int> {
    timeline.allows(times) and time_of(times, entry) < time_of(times, other)
  }
}

pub fn order(timeline: Timeline, entry: Size, other: Size) -> Order {
  require entry < timeline.entry_count and other < timeline.entry_count
  spec may_be_first = can_be_earlier(timeline, entry, other)
  spec may_be_last = can_be_earlier(timeline, other, entry)
  claim (result is :before) == timeline.precedes(entry, other)
  claim (result is :after) == timeline.precedes(other, entry)
  claim (result is :together) == (not may_be_first and not may_be_last)
  claim (result is :not_after)
    == (may_be_first and not may_be_last and not timeline.precedes(entry, other))
  claim (result is :not_before)
    == (may_be_last and not may_be_first and not timeline.precedes(other, entry))
  claim (result is :unknown) == (may_be_first and may_be_last)

  (least_before, least_after) = (timeline.least(entry, other), timeline.least(other, entry))
  if least_before > 0 { return :before }
  if least_after > 0 { return :after }
  match (least_before == 0, least_after == 0) {
    (true, true) => :together
    (true, false) => :not_after
    (false, true) => :not_before
    (false, false) => :unknown
  }
}

// The events that precede this one, leaving out any that go without saying because they precede
// another of them.
pub fn just_before(timeline: Timeline, events: [Event], event: Event) -> List<Event> {
  require event.lead < timeline.entry_count and events.all(it => it.lead < timeline.entry_count)

  // Each one that's named precedes the event, with nothing known to come between them.
  claim every named in result {
    events.has(named) and timeline.precedes(named.lead, event.lead)
  }

  claim every named in result {
    every other in events {
      not (timeline.precedes(named.lead, other.lead) and timeline.precedes(other.lead, event.lead))
    }
  }

  // No order is lost: whatever precedes the event is named, or precedes one that is.
  claim every other in events {
    if timeline.precedes(other.lead, event.lead) {
      result.has(other) or any named in result { timeline.precedes(other.lead, named.lead) }
    }
  }

  earlier = events.filter(other => timeline.precedes(other.lead, event.lead))
  prove every one in earlier { leads_to_a_last(timeline, earlier, one) } by {
    has_a_last(timeline, earlier, one)
  }

  earlier.filter(one => not earlier.any(another => timeline.precedes(one.lead, another.lead)))
}

// Whether `one` is, or precedes, an event that precedes none of the others.
spec fn leads_to_a_last(timeline: Timeline, events: [Event], one: Event) -> Bool {
  require one.lead < timeline.entry_count and events.all(it => it.lead < timeline.entry_count)

  any last in events {
    (last == one or timeline.precedes(one.lead, last.lead))
      and every other in events { not timeline.precedes(last.lead, other.lead) }
  }
}

// The order has no circles, since each step along it is later in one schedule.
proof fn has_a_last(timeline: Timeline, events: [Event], one: Event) {
  require events.has(one) and events.all(it => it.lead < timeline.entry_count)
  decreases horizon - time_of(timeline.some_schedule(), one.lead)
  claim leads_to_a_last(timeline, events, one)

  if events.first_where(it => timeline.precedes(one.lead, it.lead)) is some(next) {
    has_a_last(timeline, events, next)
  }
}

// The events that could fall on either side of this one.
pub fn unordered_with(timeline: Timeline, events: [Event], event: Event) -> List<Event> {
  require event.lead < timeline.entry_count and events.all(it => it.lead < timeline.entry_count)
  claim every named in result { events.has(named) }
  claim every other in events {
    result.has(other)
      == (can_be_earlier(timeline, other.lead, event.lead)
        and can_be_earlier(timeline, event.lead, other.lead))
  }

  events.filter(other => order(timeline, event.lead, other.lead) is :unknown)
}

// The other events that may be at the same moment as this one, but can't fall on both sides of it.
pub fn also_certain(timeline: Timeline, events: [Event], event: Event) -> List<Event> {
  require event.lead < timeline.entry_count and events.all(it => it.lead < timeline.entry_count)
  claim every named in result { events.has(named) }

  // It has whatever has no strict order with the event, and isn't said to have none at all.
  claim every other in events {
    result.has(other)
      == (other.lead != event.lead
        and not timeline.precedes(other.lead, event.lead)
        and not timeline.precedes(event.lead, other.lead)
        and not unordered_with(timeline, events, event).has(other))
  }

  events.filter(other => {
    other.lead != event.lead
      and order(timeline, event.lead, other.lead) is (:together | :not_before | :not_after)
  })
}
