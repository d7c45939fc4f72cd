// The incident that's open, and what follows from it.
import ./example
import ./rules/events { Event, merge }
import ./rules/incident { Incident }
import ./rules/timeline { Range }

pub var incident = example.checkout_outage()
pub live timeline = @incident.timeline()
pub live unjoined = @incident.unjoined_timeline()
pub live events = merge(@timeline)

// Each entry's range from before the latest change.
var former_ranges: List<Range> = []

// Every change to the incident is made here.
pub fn change<R: Owned>(make_change: fn(edit Incident) -> R) -> R {
  @former_ranges = List.filled_by(@timeline.entry_count, entry => @timeline.range(entry))
  make_change(edit @incident)
}

// What an event's range used to be, if the latest change moved it.
pub fn former_range(event: Event) -> Range? {
  event.entries
    .filter_map(entry => copy @former_ranges.get(entry))
    .first_where(former => former.ends() != event.range.ends())
}
