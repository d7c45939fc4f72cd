// The incident that's open, and what follows from it. It's saved in the browser at every change.
import widgets/toasts
import ./attention
import ./history
import ./last_change
import ./rules/events { merge }
import ./rules/incident { Incident }
import ./rules/size_limits { Counts, most_clocks, most_entries, most_statements }
import ./store { incident_store }
import ./words/entry_names { entry_names }
import ./words/phrases { size_against }

live store = incident_store(on.outside_change: follow_other_tab())

pub live incident = @store.incident
pub live is_unreadable = @store.is_unreadable

pub live names = entry_names(@incident)
pub live timeline = @incident.timeline()
pub live unjoined = @incident.unjoined_timeline()
pub live events = merge(@timeline)

// The claims about changes suppose a consistent incident. This says that the page has no other, so
// a statement that it lists as accepted is one that the timeline uses.
tested claim @timeline.statements == @incident.statements

pub live selected =
  copy @events.first_where(it => it.entries.any(entry => entry == attention.selected_entry))

pub live preview = attention.considered.map(pairing => @timeline.supposing(:same(pairing)))

// Every change to the incident is made here, as one step for Undo. It gives none if there's no room
// for what it adds, or another tab got in first. Then the change isn't made, and nor is one that
// fails. Changes that are `in_run` may share a step, as `history.record` says.
pub fn change<R: Owned, E>(make_change: fn(edit Incident) -> R fails E, in_run: Bool = false) -> R?
    fails E {
  attention.consider(none)
  was = copy @incident
  var next = copy was
  outcome = make_change(edit next)
  counts = Counts.of(was)
  if Counts.of(next).limit_passed(was: counts) is some(limit) {
    toasts.show("Nothing was added. This incident has {size_against(limit, counts)}", kind: :error)
    return none
  }

  if take_step(was, next, in_run) { outcome } else { none }
}

fn take_step(was: Incident, next: Incident, in_run: Bool) -> Bool {
  // No change takes the incident past a limit, or further past one.
  proved require next.entries.size <= max(most_entries, was.entries.size)
  proved require next.statements.size <= max(most_statements, was.statements.size)
  proved require next.clocks.size <= max(most_clocks, was.clocks.size)

  last_change.begin(@timeline)
  if next == was { return true }
  history.record(was, in_run)
  save(next)
}

pub fn undo() {
  if history.step_back(@incident) is some(next) { jump_to(next) }
}

pub fn redo() {
  if history.step_forward(@incident) is some(next) { jump_to(next) }
}

fn jump_to(next: Incident) {
  forget_positions()
  _ = save(next)
}

fn save(next: Incident) -> Bool {
  if @store.save(next) { return true }
  toasts.show("Another tab had changed the incident, so that wasn't done.", kind: :warning)
  false
}

// Undo mustn't erase what another tab has done.
fn follow_other_tab() {
  if attention.dialog is not none {
    toasts.show("Another tab changed the incident, so the dialog was closed.", kind: :warning)
  }

  forget_positions()
  history.clear()
}

// Entries, clocks and statements are known by position, so whatever refers to one has to go when
// they may have moved.
pub fn forget_positions() {
  last_change.forget()
  attention.reset()
}
