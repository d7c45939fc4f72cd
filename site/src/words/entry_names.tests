import ../rules/incident { Entry, incident_of }

// These are alike, or like what another of them is turned into.
table Label   | text: Str {
  plain       | "Café down"
  spaced      | "café  down"
  hidden      | "Cafe\u{301}\u{200b} down"
  with_team   | "Café down (Database)"
  with_number | "Café down (2)"
  blank       | ""
}

test "whatever the labels, each entry has a name of its own" (
  told: List<(Team, Label)>,
  is_one_name: Bool,
) {
  incident = Incident {
    ..Incident.blank("Drill"),
    first_team: if is_one_name { "Database" } else { "Network" },
    entries: told.map(((team, label)) => Entry { team, label: label.text }),
  }

  looks = entry_names(incident).map(name => look(name))
  expect Set.of(looks).size == told.size and not looks.has("")
}

expect look(Label.plain.text) == look(each(Label.spaced, Label.hidden).text)
expect look("Cafe down") != look("Café down") and look("re start") != look("restart")

expect entry_names(incident_of(["Restart", "restart", "Alert", "", "Alert"], []))
  == ["Restart (Network)", "restart (Database)", "Alert", "Unnamed event", "Alert (2)"]
