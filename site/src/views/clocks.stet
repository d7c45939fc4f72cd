// The named clocks, each with how far off it can be, and the statements that say so.
import icons { Icon }
import widgets/dialog
import widgets/menus
import ../attention
import ../commands
import ../desk
import ../words/phrases { cite, listed, offsets_text }
import ./row_menu { RowMenu }
import ./statements { StatementList }
import ./subjects { ClockName }

pub view Clocks() {
  <section class="panel clocks" aria-label="Clocks">
    <header>
      <h2>"Clocks"</h2>
      <button class="small" on.click={attention.open(:new_clock)}>
        <Icon name={icons.plus}/>"Add a clock"
      </button>
    </header>
    <p class="muted">
      "Times are on the reference clock, unless they were read from one that's named here."
    </p>
    for clock in 0..desk.incident.clocks.size { <ClockCard clock={clock}/> }
  </section>
}

view ClockCard(clock: Size) {
  live told = desk.incident.statements_where(it => it.fact.subject() == :clock(clock))

  name = desk.incident.clocks.get(clock) else return

  <article class="clock" tabindex="-1">
    <header>
      <h3><ClockName clock={clock}/></h3>
      <button
        class="ghost small icon"
        aria-label="Add an offset for {name}"
        data-tip="Add an offset"
        on.click={attention.open(:new_statement(:clock(clock)))}
      >
        <Icon name={icons.plus}/>
      </button>
      <RowMenu subject="the clock {name}">
        <menus.MenuItem on.click={attention.open(:rename_subject(:clock(clock)))}>
          "Rename…"
        </menus.MenuItem>
        <menus.MenuItem on.click={commands.remove_clock(clock)}>"Delete clock"</menus.MenuItem>
      </RowMenu>
    </header>
    <p class="offsets">{offsets_text(desk.timeline.offsets(clock))}</p>
    <StatementList positions={@told} has_subject={false}/>
  </article>
}

// It's a dialog and not a toast, since there may be hundreds of statements to cite.
pub view ClockInUse(clock: Size) {
  name = desk.incident.clocks.get(clock) else return
  cited = desk.incident.readings(clock).map(cite)
  (verb, them) = if cited.size == 1 { ("is", "it") } else { ("are", "them") }
  title = "“{name}” can't be deleted"

  <dialog.Dialog class="in-use" aria-label={title} on.close={attention.close()}>
    <h2 tabindex="-1" autofocus>{title}</h2>
    <p>
      "{listed(cited)} {verb} read from this clock. Delete {them} first, or move {them} to another clock."
    </p>
    <footer><button on.click={attention.close()}>"Close"</button></footer>
  </dialog.Dialog>
}
