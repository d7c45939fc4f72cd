// A statement in a list, with what can be done to it.
import widgets/menus
import ../attention
import ../commands
import ../desk
import ../rules/timeline { Statement }
import ../words/phrases { cite }
import ./row_menu { RowMenu }
import ./sentences { Sentence }

pub view StatementList(positions: [Size], has_subject: Bool = true) {
  <ul class="statements" tabindex="-1">
    for at in positions { <StatementRow at={at} has_subject={has_subject}/> }
  </ul>
}

view StatementRow(at: Size, has_subject: Bool) {
  statement = desk.incident.statements.get(at) else return

  <li class="statement" data-standing={statement.standing}>
    <span class="cite">{cite(at)}</span>
    <div>
      <Sentence fact={statement.fact} has_subject={has_subject}/>
      <small>
        if statement.standing is :refused { <span class="badge danger">"Refused"</span> }
        if statement.standing is :withdrawn { <span class="badge">"Withdrawn"</span> }
        {statement.source}
      </small>
    </div>
    <NextStep at={at} statement={statement}/>
    <RowMenu subject={cite(at)}>
      if statement.fact is not :same(_) {
        <menus.MenuItem on.click={attention.open(:edit_statement(at))}>
          "Loosen or edit…"
        </menus.MenuItem>
      }
      <menus.MenuItem on.click={commands.erase(at)}>"Delete statement"</menus.MenuItem>
    </RowMenu>
  </li>
}

// The main thing that can be done to a statement, given where it stands.
view NextStep(at: Size, statement: Statement) {
  match statement.standing {
    :accepted => <StepButton
      class="ghost"
      label="Withdraw"
      at={at}
      on.click={commands.withdraw(at)}
    />
    :withdrawn => <StepButton label="Restore" at={at} on.click={commands.accept(at)}/>
    :refused if desk.timeline.fits(statement.fact) => <StepButton
      label="Accept"
      at={at}
      on.click={commands.accept(at)}
    />
    :refused => <StepButton label="Explain" at={at} on.click={attention.open(:explanation(at))}/>
  }
}

view StepButton(label: Str, at: Size, ...button) {
  <button class="small" aria-label="{label} {cite(at)}" ...>{label}</button>
}
