import ../rules/facts { later, off_by }
import ../rules/incident { incident_of }

test "opening a statement and saving it changes nothing" (fact: Fact) {
  // None of these can be written in a form.
  if fact is :offset(OffsetRange { lowest: none, highest: none, .. }) { return }
  if fact is :same(_) or fact is :time(TimeRange { earliest: none, latest: none, .. }) { return }
  expect StatementDraft.of(Statement { fact }).fact(fact.subject()) == fact
}

expect StatementDraft { kind: :gap, other: 1 }.fact(:entry(0)) == later(0, 1, none, 1)
expect StatementDraft { kind: :gap, most: "0", other: 1 }.fact(:entry(0)) == later(0, 0, 0, 1)
expect StatementDraft { kind: :unknown, earliest: "left over" }.fact(:entry(0)) is none

test "a draft that says nothing, or nonsense, is a mistake" {
  draft = each(
    StatementDraft {},
    StatementDraft { earliest: "noon", latest: "13:00" },
    StatementDraft { earliest: "23:50", latest: "00:10" },
    StatementDraft { kind: :gap, least: "5" },
    StatementDraft { kind: :gap, other: 0 },
    StatementDraft { kind: :gap, most: "a while", other: 1 },
    StatementDraft { kind: :gap, least: "2", most: "90s", other: 1 },
  )
  expect draft.fact(:entry(0)) fails Mistake { .. }
}

test "a name that only looks like another in the account is taken too" {
  typed = each("café down", "Café  down", "Cafe\u{301} down", "Café\u{a0}down")
  expect entry_label(typed, incident_of(["Café down"], []), :first) fails Mistake { .. }
}

expect StatementDraft { kind: :offset, lowest: "-2", highest: "3" }.fact(:clock(1))
  == off_by(1, -120, 180)

expect StatementDraft { kind: :offset, highest: "-5h" }.fact(:clock(0)) == off_by(0, none, -18_000)

test "an offset that's blank, backward or nonsense is a mistake" {
  (lowest, highest) = each(("", " "), ("3", "-2"), ("-1", "-2"), ("fast", "2"))
  expect StatementDraft { kind: :offset, lowest, highest }.fact(:clock(0)) fails Mistake { .. }
}
