// Explains why a statement is refused, one link at a time, and lets any link give way.
import widgets/dialog
import ../attention
import ../commands
import ../desk
import ../rules/conflicts { Conflict, conflict_at, loosened }
import ../rules/facts { Seconds }
import ../rules/reasoning { Deduction, Dilemma, Upshot }
import ../words/phrases { cite }
import ../words/times { length_text }
import ./axis { Axis }
import ./sentences { Conclusion, Sentence, So, Topic }

must only panic explicitly

pub view Explanation(at: Size) {
  fact = desk.incident.statements.get(at)?.fact else return
  found = conflict_at(desk.timeline, at)
  noun = if fact is :same(_) { "Pairing" } else { "Statement" }
  title = "{noun} {cite(at)} {if found is none { "fits now" } else { "is refused" }}"

  <dialog.Dialog class="explanation" aria-label={title} on.close={attention.close()}>
    <h2 tabindex="-1" autofocus>{title}</h2>
    <p class="subject"><Sentence fact={fact}/></p>
    if found is some(circle) {
      <Arguments circle={circle}/>
    } else {
      <p class="alert success">
        "Nothing stands in its way any more. It has no effect until you accept it."
      </p>
    }
    <footer>
      <button on.click={attention.close()}>"Leave it for now"</button>
      if found is none {
        <button class="primary" autofocus on.click={commands.accept(at)}>"Accept it"</button>
      }
    </footer>
  </dialog.Dialog>
}

view Arguments(circle: Conflict) {
  dilemma = Dilemma.of(circle, desk.timeline.entry_count)
  (late, early) = dilemma.conclusions()

  <p class="crux">
    <Topic deduction={late}/>" would have to be "<Conclusion deduction={late}/>", and also "
    <Conclusion deduction={early}/>
    ". That's {length_text(circle.excess)} apart, so at least one of these statements is wrong."
  </p>
  for (heading, argument) in [("On the one hand", dilemma.late), ("On the other", dilemma.early)]
      key heading {
    <h3 class="caption">{heading}</h3>
    <ol>
      for deduction in argument key deduction.step.source {
        <Link deduction={deduction} dilemma={dilemma} excess={circle.excess}/>
      }
    </ol>
  }
}

view Link(deduction: Deduction, dilemma: Dilemma, excess: Int) {
  live at = deduction.step.source

  fn loosen() {
    fact = desk.incident.statements.get(@at)?.fact else return
    timeline = desk.timeline
    if not timeline.covers(fact) { return }
    enough = if Seconds.of(excess) is some(seconds) {
      loosened(fact, deduction.step, seconds, timeline)
    } else {
      none
    }

    attention.open(:loosen(@at, enough))
  }

  statement = desk.incident.statements.get(@at) else return

  <li class="step" data-standing={statement.standing}>
    <span class="cite">{cite(@at)}</span>
    <div class="said">
      <Sentence fact={statement.fact}/>
      <small>{statement.source}</small>
    </div>
    <div class="follows">
      <small><So deduction={deduction}/></small>
      <Ray deduction={deduction} dilemma={dilemma}/>
    </div>
    <div class="remedies">
      if statement.fact is not :same(_) {
        <button class="small" aria-label="Loosen {cite(@at)}" on.click={loosen()}>"Loosen…"</button>
      }
      <button class="small" aria-label="Withdraw {cite(@at)}" on.click={commands.withdraw(@at)}>
        "Withdraw"
      </button>
    </div>
  </li>
}

// Draws the times that a deduction leaves open, against the gap that the two arguments can't close.
// Times and offsets can't share an axis, so only those of the same kind as that gap are drawn.
view Ray(deduction: Deduction, dilemma: Dilemma) {
  upshot = deduction.upshot(desk.timeline) else return
  late = dilemma.conclusions().0.upshot(desk.timeline) else return
  early = dilemma.conclusions().1.upshot(desk.timeline) else return

  if is_offset(upshot) != is_offset(late) { return }

  drawn = (dilemma.late + dilemma.early)
    .filter_map(it => it.upshot(desk.timeline))
    .filter(it => is_offset(it) == is_offset(late))

  scale = Axis.covering(drawn.map(it => it.seconds), margin_percent: 20)
  team = if upshot.measure.subject() is :entry(entry) {
    desk.incident.entries.get(entry)?.team
  } else {
    none
  }

  edge = scale.percent(upshot.seconds)
  (start, end) = if upshot.is_at_least { (edge, 100.0) } else { (0.0, edge) }

  <div class="rail" aria-hidden="true">
    <span
      class="gulf"
      style.left="{scale.percent(min(early.seconds, late.seconds))}%"
      style.right="{100.0 - scale.percent(max(early.seconds, late.seconds))}%"
    ></span>
    <span
      class="ray"
      class.onward={upshot.is_at_least}
      data-team={team}
      style.left="{start}%"
      style.right="{100.0 - end}%"
    ></span>
  </div>
}

fn is_offset(upshot: Upshot) -> Bool { upshot.measure is :offset(_, _) }
