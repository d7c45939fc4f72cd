// The two accounts, as they were told.
import icons { Icon }
import widgets/menus
import ../attention
import ../commands
import ../desk
import ../rules/incident { Team }
import ./row_menu { RowMenu }
import ./statements { StatementList }
import ./subjects { EntryName }

pub view Accounts() {
  <div class="accounts">
    for team in Team.all { <Account team={team}/> }
  </div>
}

view Account(team: Team) {
  live name = desk.incident.team_name(team)
  live entries = desk.incident.entries_of(team)

  <section class="panel account" data-team={team} aria-label="{@name} account">
    <header>
      <h2>"{@name} account"</h2>
      <button class="small" on.click={attention.open(:new_entry(team))}>
        <Icon name={icons.plus}/>"Add {@name} event"
      </button>
    </header>
    if @entries.is_empty() {
      <p class="muted">"Nothing yet. What's the first thing that they remember?"</p>
    }
    for entry in @entries { <EntryCard entry={entry}/> }
  </section>
}

view EntryCard(entry: Size) {
  live told =
    desk.incident.statements_where(it => it.fact is not :same(_) and it.fact.entry() == entry)

  <article class="entry" tabindex="-1">
    <EntryHeading entry={entry}/>
    <StatementList positions={@told} has_subject={false}/>
  </article>
}

pub view EntryHeading(entry: Size) {
  name = desk.names[entry]

  <header class="entry-heading">
    <h3><EntryName entry={entry}/></h3>
    <button
      class="ghost small icon"
      aria-label="Add a statement about {name}"
      data-tip="Add a statement"
      on.click={attention.open(:new_statement(:entry(entry)))}
    >
      <Icon name={icons.plus}/>
    </button>
    <RowMenu subject={name}>
      <menus.MenuItem on.click={attention.open(:rename_subject(:entry(entry)))}>
        "Rename…"
      </menus.MenuItem>
      <menus.MenuItem on.click={commands.remove_entry(entry)}>"Delete event"</menus.MenuItem>
    </RowMenu>
  </header>
}
