// Statements and deductions, drawn as sentences around the names of their entries and clocks.
import ../desk
import ../rules/facts { Fact }
import ../rules/reasoning { Deduction }
import ../words/phrases { conclusion, predicate }
import ./subjects { ClockName, EntryName, SubjectName }

must only panic explicitly

// A fact in words. Under its own subject's heading, it needs no subject.
pub view Sentence(fact: Fact, has_subject: Bool = true) {
  <span class="sentence">
    if has_subject { <SubjectName subject={fact.subject()}/> " " }
    {predicate(fact)}
    if fact.other() is some(other) { " " <EntryName entry={other}/> }
    if fact.read_from() is some(clock) { " " <ClockName clock={clock}/> }
  </span>
}

pub view So(deduction: Deduction) {
  "So "<Topic deduction={deduction}/>" is "<Conclusion deduction={deduction}/>
}

// The entry or the offset that a deduction is about.
pub view Topic(deduction: Deduction) {
  subject = deduction.upshot(desk.timeline)?.measure.subject() else return

  <SubjectName subject={subject}/>
  if subject is :clock(_) { "'s offset" }
}

pub view Conclusion(deduction: Deduction) {
  upshot = deduction.upshot(desk.timeline) else return

  <span class="conclusion">
    <b>{conclusion(upshot)}</b>
    match upshot.measure {
      :time(_, some(clock)) => { " " <ClockName clock={clock}/> }
      :gap(_, other) => { " " <EntryName entry={other}/> }
      :offset(_, some(other)) => { " " <ClockName clock={other}/> "'s" }
      :time(_, none) | :offset(_, none) => {}
    }
  </span>
}
