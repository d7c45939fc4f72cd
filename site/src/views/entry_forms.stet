// The form for adding an event to an account.
import ../commands
import ../desk
import ../rules/incident { Team }
import ../words/drafts { Kind, StatementDraft, entry_label }
import ./fields { FormDialog, StatementFields }

pub view NewEntryForm(team: Team) {
  var label = ""
  var draft = StatementDraft {}
  var advice = ""
  live entry = desk.incident.entries.size

  fn save() {
    commands.add_entry(
      team,
      entry_label(@label, desk.incident, team),
      @draft.fact(:entry(@entry)),
      @draft.source,
    ) catch mistake {
      @advice = mistake.advice
    }
  }

  <FormDialog
    title="New event in the {desk.incident.team_name(team)} account"
    action="Add"
    advice={@advice}
    on.save={save()}
  >
    <label>"What happened" <input autofocus autocomplete="off" value={edit @label}/></label>
    <StatementFields
      draft={edit @draft}
      subject={:entry(@entry)}
      kinds={[Kind.time, Kind.gap, Kind.unknown]}
    />
  </FormDialog>
}
