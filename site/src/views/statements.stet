// A statement in a list, with what can be done to it.
import icons { Icon }
import widgets/menus
import ../attention
import ../commands
import ../desk
import ../rules/timeline { Statement }
import ../words/phrases { cite }
import ./names { Sentence }

pub view StatementList(positions: [Size], has_subject: Bool = true) {
  <ul class="statements" tabindex="-1">
    for at in positions { <StatementRow at={at} has_subject={has_subject}/> }
  </ul>
}

view StatementRow(at: Size, has_subject: Bool) {
  statement = desk.incident.statements.get(at) else return

  <li class="statement" data-standing={statement.standing}>
    <span class="cite">{cite(at)}</span>
    <div>
      <Sentence fact={statement.fact} has_subject={has_subject}/>
      <small>
        if statement.standing is :refused { <span class="badge danger">"Refused"</span> }
        if statement.standing is :withdrawn { <span class="badge">"Withdrawn"</span> }
        {statement.source}
      </small>
    </div>
    <NextStep at={at} statement={statement}/>
    <menus.Menu class="ghost small icon" aria-label="More for {cite(at)}">
      view label() { <Icon name={icons.ellipsis}/> }
      if statement.fact is not :same(_) {
        <menus.MenuItem on.click={attention.open(:edit_statement(at))}>
          "Loosen or edit…"
        </menus.MenuItem>
      }
      <menus.MenuItem on.click={commands.erase(at)}>"Delete statement"</menus.MenuItem>
    </menus.Menu>
  </li>
}

// The main thing that can be done to a statement, given where it stands.
view NextStep(at: Size, statement: Statement) {
  label = match statement.standing {
    :accepted => "Withdraw"
    :withdrawn => "Restore"
    :refused => "Accept"
  }

  <button
    class="small"
    class.ghost={statement.standing is :accepted}
    aria-label="{label} {cite(at)}"
    on.click={
      if statement.standing is :accepted { commands.withdraw(at) } else { commands.accept(at) }
    }
  >
    {label}
  </button>
}
