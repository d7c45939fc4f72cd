// Draws whichever dialog is open.
import ../attention
import ./clock_forms { NewClockForm, RenameClockForm }
import ./clocks { ClockInUse }
import ./entry_forms { NewEntryForm, RenameForm }
import ./explanation { Explanation }
import ./files { NewIncidentForm, RenameIncidentForm }
import ./pairings { JoinForm }
import ./statement_forms { EditStatementForm, LoosenForm, NewStatementForm }

pub view OpenDialog() {
  match attention.dialog {
    some(:new_incident) => <NewIncidentForm/>
    some(:names) => <RenameIncidentForm/>
    some(:new_entry(team)) => <NewEntryForm team={team}/>
    some(:rename(entry)) => <RenameForm entry={entry}/>
    some(:new_clock) => <NewClockForm/>
    some(:rename_clock(clock)) => <RenameClockForm clock={clock}/>
    some(:clock_in_use(clock)) => <ClockInUse clock={clock}/>
    some(:new_statement(subject)) => <NewStatementForm subject={subject}/>
    some(:edit_statement(at)) => <EditStatementForm at={at}/>
    some(:join) => <JoinForm/>
    some(:explanation(at)) => <Explanation at={at}/>
    some(:loosen(at, suggestion)) => <LoosenForm at={at} suggestion={suggestion}/>
    none => {}
  }
}
