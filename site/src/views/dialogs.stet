// Draws whichever dialog is open.
import ../attention
import ./clock_forms { NewClockForm }
import ./clocks { ClockInUse }
import ./entry_forms { NewEntryForm }
import ./explanation { Explanation }
import ./files { NewIncidentForm, RenameIncidentForm }
import ./pairings { JoinForm }
import ./rename_form { RenameSubjectForm }
import ./statement_forms { EditStatementForm, LoosenForm, NewStatementForm }

pub view OpenDialog() {
  match attention.dialog {
    some(:new_incident) => <NewIncidentForm/>
    some(:rename_incident) => <RenameIncidentForm/>
    some(:new_entry(team)) => <NewEntryForm team={team}/>
    some(:new_clock) => <NewClockForm/>
    some(:rename_subject(subject)) => <RenameSubjectForm subject={subject}/>
    some(:clock_in_use(clock)) => <ClockInUse clock={clock}/>
    some(:new_statement(subject)) => <NewStatementForm subject={subject}/>
    some(:edit_statement(at)) => <EditStatementForm at={at}/>
    some(:join) => <JoinForm/>
    some(:explanation(at)) => <Explanation at={at}/>
    some(:loosen(at, suggestion)) => <LoosenForm at={at} suggestion={suggestion}/>
    none => {}
  }
}
