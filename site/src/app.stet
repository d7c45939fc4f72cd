// A page that merges two teams' accounts of an outage into one timeline.
import widgets/shortcuts
import widgets/toasts
import widgets/tooltips
import ./attention
import ./views/inspector { Inspector }
import ./desk
import ./views/accounts { Accounts }
import ./views/chart { Chart }
import ./views/contradictions { Contradictions }
import ./views/pairings { Pairings }
import ./views/dialogs { OpenDialog }
import ./views/toolbar { Toolbar }

type Shortcut = undo | redo | deselect

const keys = [
  shortcuts.Command { id: Shortcut.undo, label: "Undo", keys: "mod+z" },
  shortcuts.Command { id: Shortcut.redo, label: "Redo", keys: "mod+shift+z" },
  shortcuts.Command { id: Shortcut.deselect, label: "Deselect", keys: "escape" },
]

fn run(shortcut: Shortcut) {
  match shortcut {
    :undo => desk.undo()
    :redo => desk.redo()
    :deselect => attention.select(none)
  }
}

view Page() {
  var listener = shortcuts.Listener()

  <main
    class="page"
    on.keydown={if @listener.press(event, keys) is some(shortcut) { run(shortcut) }}
  >
    <Toolbar/>
    if desk.is_unreadable {
      <p class="alert warning" role="alert">
        "What this browser had saved couldn't be read, so this is the example."
      </p>
    }
    <Workbench/>
    <OpenDialog/>
    <toasts.ToastList/>
    <tooltips.Tooltips/>
  </main>
}

view Workbench() {
  <div class="workbench">
    <Chart/>
    <aside>
      if desk.selected is some(chosen) { <Inspector key={chosen.lead} chosen={chosen}/> }
      <Contradictions/>
      <Pairings/>
    </aside>
    <Accounts/>
  </div>
}
