// Explains why a statement is refused, one link at a time, and lets any link give way.
import widgets/dialog
import ../attention
import ../commands
import ../desk
import ../rules/conflicts { Conflict, conflict_at, loosened }
import ../rules/facts { Seconds }
import ../rules/reasoning { Deduction, Dilemma }
import ../words/clock { length_text }
import ../words/phrases { cite }
import ./axis { Axis }
import ./names { Conclusion, EntryName, Sentence }

must only panic explicitly

pub view Explanation(at: Size) {
  fact = desk.incident.statements.get(at)?.fact else return
  found = conflict_at(desk.timeline, at)
  noun = if fact is :same(_) { "Pairing" } else { "Statement" }
  title = "{noun} {cite(at)} {if found is none { "fits now" } else { "is refused" }}"

  <dialog.Dialog class="explanation" aria-label={title} on.close={attention.close()}>
    <h2 tabindex="-1" autofocus>{title}</h2>
    <p class="subject"><Sentence fact={fact}/></p>
    if found is some(circle) {
      <Arguments circle={circle}/>
    } else {
      <p class="alert success">
        "Nothing stands in its way any more. It has no effect until you accept it."
      </p>
    }
    <footer>
      <button on.click={attention.close()}>"Leave it for now"</button>
      if found is none {
        <button class="primary" autofocus on.click={commands.accept(at)}>"Accept it"</button>
      }
    </footer>
  </dialog.Dialog>
}

view Arguments(circle: Conflict) {
  dilemma = Dilemma.of(circle, desk.timeline.midnight)
  (late, early) = dilemma.conclusions()

  <p class="crux">
    <EntryName entry={late.entry}/>" would have to be "<Conclusion deduction={late}/>", and also "
    <Conclusion deduction={early}/>
    ". That's {length_text(circle.excess)} apart, so at least one of these statements is wrong."
  </p>
  for (heading, argument) in [("On the one hand", dilemma.late), ("On the other", dilemma.early)]
      key heading {
    <h3 class="caption">{heading}</h3>
    <ol>
      for deduction in argument key deduction.step.source {
        <Link deduction={deduction} dilemma={dilemma} excess={circle.excess}/>
      }
    </ol>
  }
}

view Link(deduction: Deduction, dilemma: Dilemma, excess: Int) {
  live at = deduction.step.source

  fn loosen() {
    fact = desk.incident.statements.get(@at)?.fact else return
    if not desk.timeline.covers(fact) { return }
    enough = if Seconds.of(excess) is some(seconds) {
      loosened(fact, deduction.step, seconds, desk.timeline.midnight)
    } else {
      none
    }

    attention.open(:loosen(@at, enough))
  }

  statement = desk.incident.statements.get(@at) else return

  <li class="step" data-standing={statement.standing}>
    <span class="cite">{cite(@at)}</span>
    <div class="said">
      <Sentence fact={statement.fact}/>
      <small>{statement.source}</small>
    </div>
    <div class="follows">
      <small>
        "So "<EntryName entry={deduction.entry}/>" is "<Conclusion deduction={deduction}/>
      </small>
      <Ray deduction={deduction} dilemma={dilemma}/>
    </div>
    <div class="remedies">
      if statement.fact is not :same(_) {
        <button class="small" aria-label="Loosen {cite(@at)}" on.click={loosen()}>"Loosen…"</button>
      }
      <button class="small" aria-label="Withdraw {cite(@at)}" on.click={commands.withdraw(@at)}>
        "Withdraw"
      </button>
    </div>
  </li>
}

// Draws the times that a deduction leaves open, against the gap that the two arguments can't close.
view Ray(deduction: Deduction, dilemma: Dilemma) {
  team = desk.incident.entries.get(deduction.entry)?.team else return
  scale = Axis.covering((dilemma.late + dilemma.early).map(it => it.seconds), margin_percent: 20)
  (late, early) = dilemma.conclusions()
  edge = scale.percent(deduction.seconds)
  (start, end) = if deduction.is_at_least { (edge, 100.0) } else { (0.0, edge) }

  <div class="rail" aria-hidden="true">
    <span
      class="gulf"
      style.left="{scale.percent(early.seconds)}%"
      style.right="{100.0 - scale.percent(late.seconds)}%"
    ></span>
    <span
      class="ray"
      class.onward={deduction.is_at_least}
      data-team={team}
      style.left="{start}%"
      style.right="{100.0 - end}%"
    ></span>
  </div>
}
