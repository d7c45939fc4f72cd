// Draws whichever dialog is open.
import ../attention
import ./entry_forms { NewEntryForm }

pub view OpenDialog() {
  match attention.dialog {
    some(:new_entry(team)) => <NewEntryForm team={team}/>
    none => {}
  }
}
