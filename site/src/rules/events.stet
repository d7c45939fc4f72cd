// The merged timeline, in which entries that have been joined are one event.
import ./timeline { Range, Timeline }

// `lead` is the first of its entries, and stands for them all.
pub data Event { key lead: Size, entries: List<Size>, range: Range }

// Lists the events by the time at which each must be over.
pub fn merge(timeline: Timeline) -> List<Event> {
  claim every event in result {
    event.lead < timeline.entry_count and event.range == timeline.range(event.lead)
  }

  // No event is listed below one that it's known to precede.
  claim every below in 0..result.size {
    every above in 0..below {
      not timeline.precedes(result[below].lead, result[above].lead)
    }
  }

  lead_of = leads(timeline)
  all_entries = List.filled_by(timeline.entry_count, entry => Size(entry))
  var events = List<Event>()
  for lead in 0..timeline.entry_count {
    entries = all_entries.filter(entry => lead_of[entry] == lead)
    if not entries.is_empty() {
      events.push(Event { lead, entries, range: timeline.range(lead) })
    }
  }

  events.sort_by(event => (event.range.latest, event.range.earliest))
  events
}

// For each entry, the first one that accepted pairings join it to, which may be itself.
fn leads(timeline: Timeline) -> List<Size> {
  var lead_of = List.filled_by(timeline.entry_count, entry => Size(entry))
  for statement in timeline.statements {
    if statement.standing is :accepted and statement.fact is :same(pairing) {
      (one, another) = (lead_of[pairing.entry], lead_of[pairing.other])
      for edit lead in lead_of {
        if lead == max(one, another) { lead = min(one, another) }
      }
    }
  }

  lead_of
}

// All that the statements force about where one entry falls, seen from another.
pub type Order = before | after | together | not_after | not_before | unknown

pub fn order(timeline: Timeline, entry: Size, other: Size) -> Order {
  require entry < timeline.entry_count and other < timeline.entry_count
  claim (result is :before) == timeline.precedes(entry, other)
  claim (result is :after) == timeline.precedes(other, entry)

  (lead, lag) = (timeline.least(entry, other), timeline.least(other, entry))
  if lead > 0 { return :before }
  if lag > 0 { return :after }
  match (lead == 0, lag == 0) {
    (true, true) => :together
    (true, false) => :not_after
    (false, true) => :not_before
    (false, false) => :unknown
  }
}

// The events that precede this one, leaving out any that go without saying because they precede
// another of them.
pub fn just_before(timeline: Timeline, events: [Event], event: Event) -> List<Event> {
  earlier = events.filter(other => timeline.precedes(other.lead, event.lead))
  earlier.filter(one => not earlier.any(another => timeline.precedes(one.lead, another.lead)))
}

// The events that neither precede this one nor follow it.
pub fn unordered_with(timeline: Timeline, events: [Event], event: Event) -> List<Event> {
  events.filter(other => {
    other.lead != event.lead and order(timeline, other.lead, event.lead) is not (:before | :after)
  })
}
