// What each entry is called, on the page and in the review.
import unicode
import ../rules/incident { Incident }

// What a reader takes in of a name. Case, spacing and invisible characters make no difference.
pub fn look(name: Str) -> Text {
  var visible = ""
  for char in name.chars {
    if not unicode.is_default_ignorable(char) { visible.push_char(char) }
  }

  unicode.name_key(unicode.words(visible).join(" "))
}

pub fn entry_names(incident: Incident) -> List<Text> {
  claim result.size == incident.entries.size

  // No entry can be taken for another, and each keeps the words that it was given.
  claim result.all_distinct(name => look(name))
  claim every at, name in result { name.starts_with(incident.entries[at].label) }

  List.filled_by(incident.entries.size, at => incident.entry_name(at))
}
