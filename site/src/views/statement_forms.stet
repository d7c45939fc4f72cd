// The forms for making a statement, and for loosening or correcting one.
import ../attention
import ../commands
import ../desk
import ../rules/facts { Fact }
import ../rules/revisions { withdrawn }
import ../rules/timeline { Statement, Timeline }
import ../words/drafts { Kind, StatementDraft }
import ../words/phrases { cite }
import ./fields { FormDialog, StatementFields }
import ./forecast { Forecast }
import ./names { EntryName, Sentence }

pub view NewStatementForm(entry: Size) {
  <StatementForm
    title="New statement"
    entry={entry}
    start={StatementDraft {}}
    rest={desk.timeline}
    on.save={commands.state(value.fact, value.source)}
  >
    <EntryName entry={entry}/>" happened…"
  </StatementForm>
}

pub view EditStatementForm(at: Size) {
  statement = desk.incident.statements.get(at) else return

  <StatementForm
    title="Edit statement {cite(at)}"
    entry={statement.fact.entry()}
    start={StatementDraft.of(statement)}
    rest={withdrawn(desk.timeline, at)}
    on.save={commands.amend(at, value.fact, value.source)}
  >
    <EntryName entry={statement.fact.entry()}/>" happened…"
    if statement.standing is :withdrawn {
      <p class="muted">"This statement stays withdrawn until you restore it."</p>
    }
  </StatementForm>
}

// `suggestion` is the least that the statement has to give to open a contradiction's chain.
pub view LoosenForm(at: Size, suggestion: Fact?) {
  statement = desk.incident.statements.get(at) else return
  hint = if suggestion is none {
    "It can't give far enough by itself, unless it's turned round."
  } else {
    "Below is the least change that opens the chain. That leaves no slack, so allow more if the source is rough."
  }

  <StatementForm
    title="Loosen statement {cite(at)}"
    entry={statement.fact.entry()}
    start={StatementDraft.of(Statement { ..statement, fact: suggestion else statement.fact })}
    rest={withdrawn(desk.timeline, at)}
    on.save={commands.amend(at, value.fact, value.source)}
  >
    "It now says: "<Sentence fact={statement.fact}/>". {hint}"
  </StatementForm>
}

// `rest` is the timeline that the statement has to fit.
view StatementForm(
  title: Str,
  entry: Size,
  start: StatementDraft,
  rest: Timeline,
  on.save: Statement,
  children: view(),
) {
  var draft = copy start
  var advice = ""
  live fact: Fact? = @draft.fact(entry) catch _ { none }

  fn save() {
    told = @draft.fact(entry) catch mistake {
      @advice = mistake.advice
      return
    }

    stated = told else panic("this form offers no “not known yet”")
    on.save(Statement { fact: stated, source: @draft.source.trim() })
  }

  <FormDialog
    title={title}
    action="Save"
    advice={if @fact is none { @advice } else { "" }}
    on.save={save()}
  >
    <div>children()</div>
    <StatementFields draft={edit @draft} entry={entry} kinds={[Kind.time, Kind.gap]}/>
    if @fact is some(fact) { <Forecast timeline={rest} fact={fact}/> }
  </FormDialog>
}
