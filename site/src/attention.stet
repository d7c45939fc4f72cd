// What the engineer is looking at. None of it is saved.
import ./rules/incident { Team }

pub type Dialog =
  | new_entry(Team)
  | rename(entry: Size)
  | new_statement(entry: Size)
  | edit_statement(at: Size)
  | join

pub var dialog: Dialog? = none

pub fn open(next: Dialog) { @dialog = next }

pub fn close() { @dialog = none }
