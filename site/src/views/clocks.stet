// The named clocks, each with how far off it can be, and the statements that say so.
import icons { Icon }
import widgets/menus
import ../attention
import ../desk
import ../words/phrases { offsets_text }
import ./names { ClockName }
import ./row_menu { RowMenu }
import ./statements { StatementList }

pub view Clocks() {
  <section class="panel clocks" aria-label="Clocks">
    <header>
      <h2>"Clocks"</h2>
      <button class="small" on.click={attention.open(:new_clock)}>
        <Icon name={icons.plus}/>"Add a clock"
      </button>
    </header>
    <p class="muted">
      "Times are on the reference clock, unless they were read from one that's named here."
    </p>
    for clock in 0..desk.incident.clocks.size { <ClockCard clock={clock}/> }
  </section>
}

view ClockCard(clock: Size) {
  live told = desk.incident.statements_where(it => it.fact.subject() == :clock(clock))

  name = desk.incident.clocks.get(clock) else return

  <article class="clock" tabindex="-1">
    <header>
      <h3><ClockName clock={clock}/></h3>
      <button
        class="ghost small icon"
        aria-label="Add an offset for {name}"
        data-tip="Add an offset"
        on.click={attention.open(:new_statement(:clock(clock)))}
      >
        <Icon name={icons.plus}/>
      </button>
      <RowMenu subject="the clock {name}">
        <menus.MenuItem on.click={attention.open(:rename_clock(clock))}>"Rename…"</menus.MenuItem>
      </RowMenu>
    </header>
    <p class="offsets">{offsets_text(desk.timeline.offsets(clock))}</p>
    <StatementList positions={@told} has_subject={false}/>
  </article>
}
