// The statements that have been refused, and are waiting for the engineer to settle them.
import ../desk
import ../rules/conflicts { conflict_at }
import ../words/phrases { conflict_summary }
import ./statements { StatementList }

must only panic explicitly

pub view Contradictions() {
  live refused = desk.incident.statements_where(it => it.standing is :refused)

  if @refused.is_empty() { return }
  <section class="panel contradictions" aria-label="Contradictions">
    <h2>"Contradictions " <span class="badge danger">"{@refused.size}"</span></h2>
    for at in @refused { <Contradiction at={at}/> }
  </section>
}

view Contradiction(at: Size) {
  if at >= desk.incident.statements.size { return }
  <div>
    <StatementList positions={[at]}/>
    if conflict_at(desk.timeline, at) is some(found) {
      <p class="verdict danger">{conflict_summary(found)}</p>
    } else {
      <p class="verdict success">"It fits now, and can be accepted."</p>
    }
  </div>
}
