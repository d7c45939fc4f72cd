// What the engineer is looking at. None of it is saved.
import ./rules/incident { Team }

pub type Dialog = new_entry(Team)

pub var dialog: Dialog? = none

pub fn open(next: Dialog) { @dialog = next }

pub fn close() { @dialog = none }
