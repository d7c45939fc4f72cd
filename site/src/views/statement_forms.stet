// The forms for making a statement, and for loosening or correcting one.
import ../attention
import ../commands
import ../desk
import ../rules/conflicts { Conflict }
import ../rules/facts { Fact, Subject }
import ../rules/revisions { withdrawn }
import ../rules/timeline { Statement, Timeline }
import ../words/drafts { Kind, StatementDraft }
import ../words/phrases { cite, conflict_summary }
import ./fields { FormDialog, StatementFields }
import ./forecast { Forecast }
import ./sentences { Sentence }
import ./subjects { SubjectName }

pub view NewStatementForm(subject: Subject) {
  <StatementForm
    title="New statement"
    subject={subject}
    initial={StatementDraft { kind: if subject is :entry(_) { :time } else { :offset } }}
    rest={desk.timeline}
    on.save={commands.state(value.fact, value.source)}
  >
    <Opening subject={subject}/>
  </StatementForm>
}

pub view EditStatementForm(at: Size) {
  statement = desk.incident.statements.get(at) else return

  <AmendForm title="Edit statement {cite(at)}" at={at} initial={statement}>
    <Opening subject={statement.fact.subject()}/>
    if statement.standing is :withdrawn {
      <p class="muted">"This statement stays withdrawn until you restore it."</p>
    }
  </AmendForm>
}

view Opening(subject: Subject) {
  <SubjectName subject={subject}/>
  if subject is :entry(_) { " happened…" } else { " is off by…" }
}

// `suggestion` is the least that the statement has to give to open a contradiction's chain.
pub view LoosenForm(at: Size, suggestion: Fact?) {
  statement = desk.incident.statements.get(at) else return
  hint = if suggestion is none {
    "It can't give far enough by itself, unless it's turned round."
  } else {
    "Below is the least change that opens the chain. That leaves no slack, so allow more if the source is rough."
  }

  <AmendForm
    title="Loosen statement {cite(at)}"
    at={at}
    initial={Statement { ..statement, fact: suggestion else statement.fact }}
  >
    "It now says: "<Sentence fact={statement.fact}/>". {hint}"
  </AmendForm>
}

// A wording that wasn't saved, and what stood in its way.
data TurnedAway { fact: Fact, conflict: Conflict }

view AmendForm(title: Str, at: Size, initial: Statement, children: view()) {
  var turned_away: TurnedAway? = none

  fn save(told: Statement) {
    commands.amend(at, told.fact, told.source) catch conflict {
      @turned_away = TurnedAway { fact: told.fact, conflict }
    }
  }

  <StatementForm
    title={title}
    subject={initial.fact.subject()}
    initial={StatementDraft.of(initial)}
    rest={withdrawn(desk.timeline, at)}
    turned_away={@turned_away}
    on.save={save(value)}
  >
    children()
  </StatementForm>
}

// `rest` is the timeline that the statement has to fit.
view StatementForm(
  title: Str,
  subject: Subject,
  initial: StatementDraft,
  rest: Timeline,
  turned_away: TurnedAway? = none,
  on.save: Statement,
  children: view(),
) {
  var draft = copy initial
  var advice = ""
  live fact: Fact? = @draft.fact(subject) catch _ { none }
  live kinds: List<Kind> = if subject is :entry(_) { [:time, :gap] } else { [:offset] }

  fn save() {
    told = @draft.fact(subject) catch mistake {
      @advice = mistake.advice
      return
    }

    stated = told else panic("this form offers no “not known yet”")
    on.save(Statement { fact: stated, source: @draft.source.trim() })
  }

  <FormDialog
    title={title}
    action="Save"
    advice={if @fact is none { @advice } else { "" }}
    on.save={save()}
  >
    <div>children()</div>
    <StatementFields draft={edit @draft} subject={subject} kinds={@kinds}/>
    if turned_away is some(unsaved) and @fact == unsaved.fact {
      <p class="alert danger" role="alert">
        "Nothing was saved. {conflict_summary(unsaved.conflict)} If the new wording should go on the record, withdraw the statement first."
      </p>
    } else if @fact is some(fact) {
      <Forecast timeline={rest} fact={fact}/>
    }
  </FormDialog>
}
