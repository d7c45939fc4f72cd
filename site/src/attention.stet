// What the engineer is looking at. None of it is saved.
import ./rules/facts { Fact, Pairing, Subject }
import ./rules/incident { Team }

pub type Dialog =
  | new_incident
  | rename_incident
  | new_entry(Team)
  | new_clock
  | rename_subject(Subject)
  | clock_in_use(clock: Size)
  | new_statement(Subject)
  | edit_statement(at: Size)
  | join
  | explanation(at: Size)
  | loosen(at: Size, suggestion: Fact?)

// Only the last is shown. Closing it goes back to the one that it was opened from.
var dialogs: List<Dialog> = []
pub live dialog = copy @dialogs.last()

pub var selected_entry: Size? = none

// The pairing that the chart is previewing.
pub var considered: Pairing? = none

// A view that has state of its own about a position takes this as its key.
pub var reset_count = 0

pub fn open(next: Dialog) {
  dismiss(next)
  @dialogs.push(next)
}

pub fn close() { @dialogs.pop() }

pub fn dismiss(unwanted: Dialog) { @dialogs.retain(it => it != unwanted) }

pub fn select(entry: Size?) {
  @selected_entry = entry
  consider(none)
}

pub fn consider(pairing: Pairing?) { @considered = pairing }

pub fn reset() {
  @reset_count += 1
  @dialogs = []
  select(none)
}
