// What a file that the page gives may be called. A name is a stem and then an ending.
import unicode

pub table Format | ending: Str {
  json           | ".json"
  markdown       | ".md"
}

// A name may have 255 bytes. While it saves, Chromium adds 11 for ".crdownload", and up to 24 to
// tell the file from others of that name. If that doesn't fit, it drops the file without a word.
const most_stem_bytes = 255 - 11 - 24 - ".json".size

// A browser also drops the dots at the front of a name, and the ending's would go with them.
pub fn is_safe_stem(stem: Str) -> Bool {
  stem.size <= most_stem_bytes and stem.char_list().any(is_telling)
}

fn is_telling(char: Char) -> Bool {
  char != '.' and not char.is_space() and not unicode.is_default_ignorable(char)
}

// As much of the title's beginning as fits, in whole characters as a reader would count them.
pub fn stem_for(title: Str) -> Str {
  claim is_safe_stem(result)
  claim if is_safe_stem(title) { result == title }
  claim title.starts_with(result) or result == "incident"

  beginning = title[..unicode.grapheme_start(title, most_stem_bytes)]
  if is_safe_stem(beginning) { beginning } else { "incident" }
}
