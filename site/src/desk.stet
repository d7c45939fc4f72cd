// The incident that's open, and what follows from it. It's saved in the browser at every change.
import storage
import extra/undo { History }
import widgets/toasts
import ./attention
import ./example
import ./rules/events { Event, merge }
import ./rules/incident { Incident }
import ./rules/size_limits { Counts, most_clocks, most_entries, most_statements }
import ./rules/timeline { Range }
import ./words/naming { entry_names }
import ./words/phrases { size_against }

// `:unsent` is the area that outlasts a crash.
live store = storage.slot(
  "incident",
  example.checkout_outage(),
  from_text: Incident.read,
  area: :unsent,
  on.outside_change: follow_other_tab(),
)

// Earlier versions of the page saved here. It's only read, and only until `store` holds something.
live former_store = storage.slot(
  "incident",
  example.checkout_outage(),
  from_text: Incident.read,
  on.outside_change: follow_other_tab(),
)

live is_store_empty = @store.found is none and not @store.is_unreadable

pub live incident = if @is_store_empty { @former_store.value } else { @store.value }

pub live is_unreadable = if @is_store_empty {
  @former_store.is_unreadable
} else {
  @store.is_unreadable
}

pub live names = entry_names(@incident)
pub live timeline = @incident.timeline()
pub live unjoined = @incident.unjoined_timeline()
pub live events = merge(@timeline)

// The claims about changes suppose a consistent incident. This says that the page has no other, so
// a statement that it lists as accepted is one that the timeline uses.
tested claim @timeline.statements == @incident.statements

pub live selected =
  copy @events.first_where(it => it.entries.any(entry => entry == attention.selected_entry))

pub live preview = attention.considered.map(pairing => @timeline.supposing(:same(pairing)))

var history = History<Incident>.new(max_steps: 200)
pub live can_undo = @history.can_undo()
pub live can_redo = @history.can_redo()

// Whether the latest step for Undo is a run of changes that the next may carry on.
var is_run_open = false

// Each entry's range, and each clock's, from before the latest change.
var former_ranges: List<Range> = []
var former_offsets: List<Range> = []

// Every change to the incident is made here, as one step for Undo. It gives none if there's no room
// for what it adds, or another tab got in first. Then the change isn't made, and nor is one that
// fails. Changes that are `in_run` share a step, until `end_run` or any other change.
pub fn change<R: Owned, E>(make_change: fn(edit Incident) -> R fails E, in_run: Bool = false) -> R?
    fails E {
  attention.consider(none)
  was = copy @incident
  var next = copy was
  outcome = make_change(edit next)
  counts = Counts.of(was)
  if Counts.of(next).limit_passed(was: counts) is some(limit) {
    toasts.show("Nothing was added. This incident has {size_against(limit, counts)}", kind: :error)
    return none
  }

  if take_step(was, next, in_run) { outcome } else { none }
}

pub fn end_run() { @is_run_open = false }

fn take_step(was: Incident, next: Incident, in_run: Bool) -> Bool {
  // No change takes the incident past a limit, or further past one.
  proved require next.entries.size <= max(most_entries, was.entries.size)
  proved require next.statements.size <= max(most_statements, was.statements.size)
  proved require next.clocks.size <= max(most_clocks, was.clocks.size)

  @former_ranges = List.filled_by(@timeline.entry_count, entry => @timeline.range(entry))
  @former_offsets = List.filled_by(@timeline.clock_count, clock => @timeline.offsets(clock))
  if next == was { return true }
  if not (in_run and @is_run_open) { @history.record(was) }
  @is_run_open = in_run
  save(next)
}

pub fn undo() {
  var next = copy @incident
  if @history.undo(edit next) { jump_to(next) }
}

pub fn redo() {
  var next = copy @incident
  if @history.redo(edit next) { jump_to(next) }
}

fn jump_to(next: Incident) {
  end_run()
  forget_positions()
  _ = save(next)
}

// A tab that was asleep may not have heard of another's save. Its own change can't be made on top
// of that, since the positions in it may now mean other things.
fn save(next: Incident) -> Bool {
  seen = copy @store.value
  is_saved = @store.change(newest => {
    if newest != seen { return false }
    newest = next
    true
  })

  if not is_saved {
    toasts.show("Another tab had changed the incident, so that wasn't done.", kind: :warning)
  }

  is_saved
}

// Undo mustn't erase what another tab has done.
fn follow_other_tab() {
  if attention.dialog is not none {
    toasts.show("Another tab changed the incident, so the dialog was closed.", kind: :warning)
  }

  forget_positions()
  @history.clear()
  end_run()
}

// Entries, clocks and statements are known by position, so whatever refers to one has to go when
// they may have moved.
pub fn forget_positions() {
  @former_ranges = []
  @former_offsets = []
  attention.reset()
}

// What an event's range used to be, if the latest change moved it.
pub fn former_range(event: Event) -> Range? {
  event.entries
    .filter_map(entry => copy @former_ranges.get(entry))
    .first_where(former => former.ends() != event.range.ends())
}

// How many clocks' offsets the latest change moved.
pub fn moved_offset_count() -> Int {
  var moved = 0
  for clock, former in @former_offsets {
    if clock < @timeline.clock_count and former.ends() != @timeline.offsets(clock).ends() {
      moved += 1
    }
  }

  moved
}
