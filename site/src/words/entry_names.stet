// What each entry is called, on the page and in the review.
import ../rules/incident { Incident, Team }
import ../rules/name_clashes { look }

// An entry goes by its label, and then its team if both teams use that label. The forms refuse a
// label that its account already has, but a file may repeat one, so a repeat is numbered.
pub fn entry_names(incident: Incident) -> List<Text> {
  claim result.size == incident.entries.size

  // No entry can be taken for another, and each keeps the words that it was given.
  claim result.all_distinct(name => look(name))
  claim every at, name in result { name.starts_with(incident.entries[at].label) }

  told = Set.of(incident.entries.map(entry => (entry.team, look(entry.label))))
  var names = List<Text>(), taken = Set<Text>()
  for entry in incident.entries {
    // The names so far all look different, and `taken` has each of their looks.
    invariant names.all_distinct(name => look(name))
    invariant every name in names { taken.has(look(name)) }

    var stem = copy entry.label
    if look(stem).is_empty() { stem += "Unnamed event" }
    if Team.all.all(team => told.has((team, look(entry.label)))) {
      stem += " ({incident.team_name(entry.team)})"
    }

    name = unused_name(stem, taken)
    taken.add(look(name))
    names.push(name)
  }

  names
}

fn unused_name(stem: Str, taken: Set<Text>) -> Text {
  claim result.starts_with(stem) and not taken.has(look(result))

  var name = "{stem}", number = 1
  while taken.has(look(name)) {
    number += 1
    name = "{stem} ({number})"
  }

  name
}
