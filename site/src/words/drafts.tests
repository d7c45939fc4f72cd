import ../rules/facts { later }
import ../rules/incident { incident_of }

test "opening a statement and saving it changes nothing" (fact: Fact) {
  // Neither of these can be written in a form.
  if fact is :same(_) or fact is :time(TimeRange { earliest: none, latest: none, .. }) { return }
  expect StatementDraft.of(Statement { fact }).fact(fact.entry()) == fact
}

expect StatementDraft { kind: :gap, other: 1 }.fact(0) == later(0, 1, none, 1)
expect StatementDraft { kind: :gap, most: "0", other: 1 }.fact(0) == later(0, 0, 0, 1)
expect StatementDraft { kind: :unknown, earliest: "left over" }.fact(0) is none

test "a draft that says nothing, or nonsense, is a mistake" {
  draft = each(
    StatementDraft {},
    StatementDraft { earliest: "noon", latest: "13:00" },
    StatementDraft { earliest: "23:50", latest: "00:10" },
    StatementDraft { kind: :gap, least: "5" },
    StatementDraft { kind: :gap, other: 0 },
    StatementDraft { kind: :gap, most: "a while", other: 1 },
    StatementDraft { kind: :gap, least: "2", most: "90s", other: 1 },
  )
  expect draft.fact(0) fails Mistake { .. }
}

test "a name that only looks like another in the account is taken too" {
  typed = each("café down", "Café  down", "Cafe\u{301} down", "Café\u{a0}down")
  expect entry_label(typed, incident_of(["Café down"], []), :first) fails Mistake { .. }
}
