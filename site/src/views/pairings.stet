// The engineer's pairings, and the form for making one.
import icons { Icon }
import ../attention
import ../commands
import ../desk
import ../rules/facts { Pairing }
import ./fields { EntrySelect, FormDialog }
import ./forecast { Forecast }
import ./statements { StatementList }

pub view Pairings() {
  // The refused ones are listed with the other contradictions.
  live made =
    desk.incident.statements_where(it => it.fact is :same(_) and it.standing is not :refused)

  <section class="panel pairings" aria-label="Pairings">
    <header>
      <h2>"Pairings"</h2>
      <button
        class="primary small"
        disabled={desk.incident.entries.size < 2}
        on.click={attention.open(:join)}
      >
        <Icon name={icons.link}/>"Join two events"
      </button>
    </header>
    <p class="muted">
      "Where both teams saw the same thing, join the two, and all that's connected to them tightens."
    </p>
    <StatementList positions={@made}/>
  </section>
}

pub view JoinForm() {
  var one: Size? = none
  var another: Size? = none
  var has_tried = false
  live pairing = pairing_of(@one, @another)

  <FormDialog
    title="Join two events"
    action="Join"
    advice={if @has_tried and @pairing is none { "Choose two different events." } else { "" }}
    on.save={if @pairing is some(pairing) { commands.join(pairing) } else { @has_tried = true }}
  >
    <label>"This event" <EntrySelect chosen={edit @one}/></label>
    <label>"Is the same as" <EntrySelect chosen={edit @another}/></label>
    if @pairing is some(pairing) {
      <Forecast timeline={desk.timeline} fact={:same(pairing)}/>
    }
  </FormDialog>
}

fn pairing_of(one: Size?, another: Size?) -> Pairing? {
  (entry, other) = (try one, try another)
  if entry == other { none } else { Pairing { entry, other } }
}
