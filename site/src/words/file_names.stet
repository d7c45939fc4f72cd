// What a file that the page gives may be called. A name is a stem and then an ending.
import ../rules/names { look }

pub table Format | ending: Str {
  json           | ".json"
  markdown       | ".md"
}

// A name may have 255 bytes. While it saves, Chromium adds 11 for ".crdownload", and up to 24 to
// tell the file from others of that name. If that doesn't fit, it drops the file without a word.
pub const most_stem_bytes = 255 - 11 - 24 - ".json".size

// A browser also drops the dots at the front of a name, and the ending's would go with them.
pub fn is_safe_stem(stem: Str) -> Bool {
  stem.size <= most_stem_bytes and not look(stem.replace(".", "")).is_empty()
}
