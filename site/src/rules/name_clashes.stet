// When two names count as the same, and which names a clock may have.
import unicode

// What a reader takes in of a name. Case, spacing and invisible characters make no difference.
pub fn look(name: Str) -> Text {
  var visible = ""
  for char in name.chars {
    if not unicode.is_default_ignorable(char) { visible.push_char(char) }
  }

  unicode.name_key(unicode.words(visible).join(" "))
}

pub type BadName = blank | repeated(name: Text)

// Statements refer to clocks by name, so each needs one of its own.
pub fn check_clock_name(name: Str, others: [Text]) {
  claim succeeds
    == (not look(name).is_empty() and every other in others { look(other) != look(name) })

  if look(name).is_empty() { fail BadName.blank }
  if others.any(other => look(other) == look(name)) { fail BadName.repeated(name) }
}
