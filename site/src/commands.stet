// What the engineer can do. Each command makes one change, and tells her what came of it.
import widgets/toasts
import ./attention
import ./desk
import ./rules/facts { Fact }
import ./rules/incident { Team }
import ./words/phrases { cite }

// A new entry's first statement can't contradict anything, so there's no verdict to give.
pub fn add_entry(team: Team, label: Str, first_fact: Fact?, source: Str) {
  desk.change(incident => {
    _ = incident.add_entry(team, label)
    if first_fact is some(fact) { _ = incident.state(fact, source.trim()) }
  })

  attention.close()
}

pub fn withdraw(at: Size) {
  desk.change(incident => incident.withdraw(at))
  announce("Withdrew {cite(at)}.")
}

pub fn accept(at: Size) {
  desk.change(incident => incident.accept(at))
  announce_verdict(at, "Accepted {cite(at)}.")
}

fn announce_verdict(at: Size, success: Str) {
  if desk.incident.statements[at].standing is :refused {
    toasts.show("{cite(at)} contradicts the accepted statements.", kind: :error)
  } else {
    announce(success)
  }
}

fn announce(done: Str) {
  moved = desk.events.count(event => desk.former_range(event) is not none)
  effect = if moved == 0 { "No range" } else { moved.with_noun("range", "ranges") }
  toasts.show("{done} {effect} changed.")
}
