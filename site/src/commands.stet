// What the engineer can do. Each command makes one change, and tells her what came of it.
import widgets/toasts
import ./attention
import ./desk
import ./last_change
import ./rules/facts { Fact, Pairing, Subject }
import ./rules/incident { Incident, Team }
import ./words/phrases { cite, listed }

pub fn replace_incident(next: Incident) {
  _ = desk.change(incident => incident = next)
  desk.forget_positions()
}

// `renamed` is the open incident, with another title or other names for its teams.
pub fn rename_incident(renamed: Incident) {
  _ = desk.change(incident => incident = renamed)
  attention.close()
}

// The starts that she passes on the way to one, by keyboard, aren't steps for Undo.
pub fn set_start(start: Size?, by_key: Bool) {
  _ = desk.change(incident => incident.set_start(start), in_run: by_key)
}

pub fn add_entry(team: Team, label: Str, first_fact: Fact?, source: Str) {
  add_subject(incident => incident.add_entry(team, label), first_fact, source)
}

pub fn add_clock(name: Str, first_fact: Fact?, source: Str) {
  add_subject(incident => incident.add_clock(name), first_fact, source)
}

// The first statement about an entry or a clock can't contradict anything, so there's no verdict to
// give.
fn add_subject(add: fn(edit Incident) -> Size, first_fact: Fact?, source: Str) {
  desk.change(incident => {
    _ = add(edit incident)
    if first_fact is some(fact) { _ = incident.state(fact, source.trim()) }
  }) else return

  attention.close()
}

pub fn rename_subject(subject: Subject, name: Str) {
  _ = desk.change(incident => match subject {
    :entry(entry) => incident.entries[entry].label = name
    :clock(clock) => incident.clocks[clock] = name
  })

  attention.close()
}

pub fn remove_entry(entry: Size) {
  name = copy desk.names[entry]
  mentions = desk.incident.statements.count(it => it.fact.mentions(entry))
  desk.change(incident => incident.remove_entry(entry)) else return
  desk.forget_positions()
  toasts.show("Deleted “{name}” and {mentions.with_noun("statement", "statements")}.")
}

pub fn remove_clock(clock: Size) {
  name = copy desk.incident.clocks[clock]
  offsets = desk.incident.statements.count(it => it.fact.subject() == :clock(clock))
  removed = desk.change(incident => incident.remove_clock(clock)) catch _ {
    attention.open(:clock_in_use(clock))
    return
  }

  if removed is none { return }
  desk.forget_positions()
  toasts.show("Deleted the clock “{name}” and {offsets.with_noun("statement", "statements")}.")
}

pub fn state(fact: Fact, source: Str) {
  at = desk.change(incident => incident.state(fact, source)) else return
  attention.close()
  announce_verdict(at, "Added {cite(at)}.")
}

pub fn join(pairing: Pairing) {
  at = desk.change(incident => incident.join(pairing)) else return
  attention.close()
  announce_verdict(at, "Joined.")
}

// Fails with the Conflict if the edit is turned away.
pub fn amend(at: Size, fact: Fact, source: Str) {
  desk.change(incident => incident.amend(at, fact, source)) else return
  attention.close()
  announce_verdict(at, "Changed {cite(at)}.")
}

pub fn erase(at: Size) {
  desk.change(incident => incident.erase(at)) else return
  announce("Deleted the statement.")
}

pub fn withdraw(at: Size) {
  desk.change(incident => incident.withdraw(at)) else return
  attention.dismiss(:explanation(at))
  announce("Withdrew {cite(at)}.")
}

pub fn accept(at: Size) {
  desk.change(incident => incident.accept(at)) else return
  announce_verdict(at, "Accepted {cite(at)}.")
}

fn announce_verdict(at: Size, success: Str) {
  if desk.incident.statements[at].standing is :refused {
    attention.open(:explanation(at))
  } else {
    attention.dismiss(:explanation(at))
    announce(success)
  }
}

fn announce(done: Str) {
  moved = desk.events.count(event => last_change.moved_from(event) is not none)
  var effects = List<Text>()
  if moved > 0 { effects.push(moved.with_noun("range", "ranges")) }
  offsets = last_change.moved_offset_count(desk.timeline)
  if offsets > 0 { effects.push(offsets.with_noun("offset", "offsets")) }
  effect = if effects.is_empty() { "No range" } else { listed(effects) }
  toasts.show("{done} {effect} changed.")
}
