// The incidents that Undo and Redo go back and forth between.
import extra/undo { History }
import ./rules/incident { Incident }

var steps = History<Incident>.new(max_steps: 200)
pub live can_undo = @steps.can_undo()
pub live can_redo = @steps.can_redo()

// Whether the latest step is a run of changes that the next may carry on.
var is_run_open = false

// Makes a step of a change from `was`. Changes that are `in_run` share a step, until `end_run`, any
// other change, Undo or Redo.
pub fn record(was: Incident, in_run: Bool) {
  if not (in_run and @is_run_open) { @steps.record(was) }
  @is_run_open = in_run
}

pub fn end_run() { @is_run_open = false }

// Each of these gives the incident to go to from `now`, if there is one.

pub fn step_back(take now: Incident) -> Incident? {
  if not @steps.undo(edit now) { return none }
  end_run()
  now
}

pub fn step_forward(take now: Incident) -> Incident? {
  if not @steps.redo(edit now) { return none }
  end_run()
  now
}

pub fn clear() {
  @steps.clear()
  end_run()
}
