// The form for renaming an entry or a clock.
import ../commands
import ../desk
import ../rules/facts { Subject }
import ../words/drafts { new_name }
import ./fields { FormDialog }

pub view RenameSubjectForm(subject: Subject) {
  var name: Text = match subject {
    :entry(entry) => copy desk.incident.entries[entry].label
    :clock(clock) => copy desk.incident.clocks[clock]
  }

  var advice = ""

  fn save() {
    commands.rename_subject(subject, new_name(@name, desk.incident, subject)) catch mistake {
      @advice = mistake.advice
    }
  }

  (noun, question) = if subject is :entry(_) {
    ("event", "What happened")
  } else {
    ("clock", "Name")
  }

  <FormDialog title="Rename {noun}" action="Save" advice={@advice} on.save={save()}>
    <label>{question} <input autofocus autocomplete="off" value={edit @name}/></label>
  </FormDialog>
}
