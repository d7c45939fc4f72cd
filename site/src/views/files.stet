// Starting, naming, saving and opening whole incidents.
import icons { Icon }
import json
import uploads
import widgets/dialog
import widgets/menus
import widgets/toasts
import ../attention
import ../commands
import ../desk
import ../downloads { download }
import ../example
import ../rules/files { BadFile, read_file }
import ../rules/incident { Incident }
import ../words/drafts { named }
import ../words/file_names { stem_for }
import ../words/phrases { cite, size_against }
import ./fields { FormDialog }

// The browser keeps one incident, so another can take its place only with a warning.
live has_own_work = not (desk.incident.entries.is_empty() and desk.incident.clocks.is_empty())
  and desk.incident != example.checkout_outage()

live warning =
  "This takes the place of “{desk.incident.title}”. To keep that, save it to a file first."

pub view FileButtons() {
  <button class="ghost small" on.click={attention.open(:new_incident)}>"New incident"</button>
  <uploads.FileButton
    class="ghost small"
    accept=".json"
    multiple={false}
    on.files={for file in value { open_file(file) }}
  >
    "Open"
  </uploads.FileButton>
  <menus.Menu class="ghost icon" aria-label="More for this incident">
    view label() { <Icon name={icons.ellipsis}/> }
    <menus.MenuItem on.click={save_file()}>"Save to a file"</menus.MenuItem>
    <menus.MenuItem on.click={attention.open(:rename_incident)}>
      "Rename the incident or its teams…"
    </menus.MenuItem>
    <menus.MenuItem on.click={open_example()}>"Open the example"</menus.MenuItem>
  </menus.Menu>
}

fn save_file() {
  download(json.encode(desk.incident), stem_for(desk.incident.title), :json)
}

action open_file(file: File) {
  skip if running

  text = await Files.read_text(file)
  opened = read_file(text else "") catch bad {
    toasts.show(refusal_text(bad), kind: :error)
    return
  }

  await ask_and_open(opened)
}

fn refusal_text(bad: BadFile) -> Text {
  match bad {
    :unreadable => "That file isn't an incident that this page can read."
    :unknown_field(name, none) => "That file wasn't opened. It has an unknown field, “{name}”."
    :unknown_field(name, some(at)) =>
      "That file wasn't opened. It has an unknown field, “{name}”, in statement {cite(at)}."
    :too_large(limit, counts) => "That file wasn't opened. It has {size_against(limit, counts)}"
    :clock_name(:blank) => "That file wasn't opened. One of its clocks has no name."
    :clock_name(:repeated(name)) => "That file wasn't opened. It has two clocks named “{name}”."
  }
}

action open_example() {
  skip if running

  await ask_and_open(example.checkout_outage())
}

fn ask_and_open(next: Incident) {
  if @has_own_work
      and not await dialog.confirm("Open “{next.title}”?", detail: @warning, accept: "Open it") {
    return
  }

  commands.replace_incident(next)
}

pub view NewIncidentForm() {
  <NamesForm
    title="New incident"
    initial={Incident.blank("")}
    on.save={commands.replace_incident(value)}
  >
    if @has_own_work { <p class="alert warning">{@warning}</p> }
  </NamesForm>
}

pub view RenameIncidentForm() {
  <NamesForm title="Rename" initial={desk.incident} on.save={commands.rename_incident(value)}/>
}

view NamesForm(title: Str, initial: Incident, on.save: Incident, children: view()) {
  var draft = copy initial
  var advice = ""

  fn save() {
    on.save(named(@draft)) catch mistake { @advice = mistake.advice }
  }

  <FormDialog title={title} action="Save" advice={@advice} on.save={save()}>
    <label>"Title" <input autofocus autocomplete="off" value={edit @draft.title}/></label>
    <label>"First team" <input value={edit @draft.first_team}/></label>
    <label>"Second team" <input value={edit @draft.second_team}/></label>
    children()
  </FormDialog>
}
