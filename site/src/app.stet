// A page that merges two teams' accounts of an outage into one timeline.
import widgets/dialog
import widgets/shortcuts
import widgets/tabs
import widgets/toasts
import widgets/tooltips
import ./attention
import ./desk
import ./downloads
import ./views/accounts { Accounts }
import ./views/chart { Chart }
import ./views/clocks { Clocks }
import ./views/contradictions { Contradictions }
import ./views/dialogs { OpenDialog }
import ./views/guide { Guide }
import ./views/inspector { Inspector }
import ./views/pairings { Pairings }
import ./views/review { Review }
import ./views/toolbar { Toolbar }

// So every file has a name that a browser will save.
claim never uses Files.download except [downloads.download]

table Stage | label: Str {
  merge     | "Merge"
  review    | "Review"
}

type Shortcut = undo | redo | deselect

const keys = [
  shortcuts.Command { id: Shortcut.undo, label: "Undo", keys: "mod+z" },
  shortcuts.Command { id: Shortcut.redo, label: "Redo", keys: "mod+shift+z" },
  shortcuts.Command { id: Shortcut.deselect, label: "Deselect", keys: "escape" },
]

fn run(shortcut: Shortcut) {
  match shortcut {
    :undo => desk.undo()
    :redo => desk.redo()
    :deselect => attention.select(none)
  }
}

view Page() {
  var stage = Stage.merge
  var listener = shortcuts.Listener()

  // The review draws only what the accepted statements force.
  tested claim if @stage is :review { desk.preview is none }

  // A candidate that's taken from under the pointer isn't told that the pointer has left.
  fn go_to(next: Stage) {
    attention.consider(none)
    @stage = next
  }

  <main
    class="page"
    on.keydown={if @listener.press(event, keys) is some(shortcut) { run(shortcut) }}
  >
    <Toolbar>
      <tabs.Tabs
        id="stages"
        aria-label="Stages"
        items={Stage.all}
        selected={@stage}
        on.select={go_to(value)}
      >
        view label(tab) { {tab.label} }
      </tabs.Tabs>
    </Toolbar>
    if desk.is_unreadable {
      <p class="alert warning" role="alert">
        "What this browser had saved couldn't be read, so this is the example."
      </p>
    }
    <tabs.Panel id="stages" class="stage">
      match @stage {
        :merge => <Workbench/>
        :review => <Review/>
      }
    </tabs.Panel>
    <OpenDialog/>
    <dialog.ConfirmDialog/>
    <toasts.ToastList/>
    <tooltips.Tooltips/>
  </main>
}

view Workbench() {
  <div class="workbench">
    <Chart>
      "Each event happened at some moment within its bar. Choose one to see why, or to join it to another."
    </Chart>
    <aside>
      if desk.selected is some(chosen) { <Inspector key={chosen.lead} chosen={chosen}/> }
      <Contradictions/>
      <Pairings/>
      <Clocks/>
      <Guide/>
    </aside>
    <Accounts/>
  </div>
}
