import ../desk
import ../rules/facts { Fact }
import ../rules/reasoning { Deduction }
import ../words/phrases { conclusion, predicate }

must only panic explicitly

// An entry's name, after the mark of its team.
pub view EntryName(entry: Size) {
  told = desk.incident.entries.get(entry) else return
  name = desk.names.get(entry) else return

  <span class="entry-name" data-team={told.team}>{name}</span>
}

// A fact in words. Under its own entry's heading, it needs no subject.
pub view Sentence(fact: Fact, has_subject: Bool = true) {
  <span class="sentence">
    if has_subject { <EntryName entry={fact.entry()}/> " " }
    {predicate(fact)}
    if fact.other() is some(other) { " " <EntryName entry={other}/> }
  </span>
}

pub view Conclusion(deduction: Deduction) {
  <span class="conclusion">
    <b>{conclusion(deduction)}</b>
    if deduction.anchor is some(anchor) { " " <EntryName entry={anchor}/> }
  </span>
}
