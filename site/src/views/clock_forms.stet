// The form for adding a named clock.
import ../commands
import ../desk
import ../rules/facts { Subject }
import ../words/drafts { Kind, StatementDraft, clock_name }
import ./fields { FormDialog, StatementFields }

pub view NewClockForm() {
  var name = ""
  var draft = StatementDraft { kind: :offset }
  var advice = ""
  live subject = Subject.clock(desk.incident.clocks.size)

  fn save() {
    commands.add_clock(
      clock_name(@name, desk.incident),
      @draft.fact(@subject),
      @draft.source,
    ) catch mistake {
      @advice = mistake.advice
    }
  }

  <FormDialog title="New clock" action="Add" advice={@advice} on.save={save()}>
    <label>"Name" <input autofocus autocomplete="off" value={edit @name}/></label>
    <StatementFields draft={edit @draft} subject={@subject} kinds={[Kind.offset, Kind.unknown]}/>
  </FormDialog>
}
