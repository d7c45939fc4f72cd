// What the last change moved, for the chart's "was…" notes and for the change's own message.
import ./rules/events { Event }
import ./rules/timeline { Range, Timeline }

// Each entry's range, and each clock's, from before the change.
var ranges_before: List<Range> = []
var offsets_before: List<Range> = []

// Call this with the timeline that's about to change.
pub fn begin(timeline: Timeline) {
  @ranges_before = List.filled_by(timeline.entry_count, entry => timeline.range(entry))
  @offsets_before = List.filled_by(timeline.clock_count, clock => timeline.offsets(clock))
}

pub fn forget() {
  @ranges_before = []
  @offsets_before = []
}

// What an event's range used to be, if the change moved it.
pub fn moved_from(event: Event) -> Range? {
  event.entries
    .filter_map(entry => copy @ranges_before.get(entry))
    .first_where(before => before.ends() != event.range.ends())
}

// How many clocks' offsets the change moved, given the timeline that it led to.
pub fn moved_offset_count(timeline: Timeline) -> Int {
  var moved = 0
  for clock, before in @offsets_before {
    if clock < timeline.clock_count and before.ends() != timeline.offsets(clock).ends() {
      moved += 1
    }
  }

  moved
}
