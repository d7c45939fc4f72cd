// Writes the review as Markdown, in which no name or source can be taken for markup.
import unicode
import ./report { Report, clocks_note, reading_note }

pub fn markdown_of(report: Report) -> Text {
  var text = "# {escaped(report.title)}\n\n{reading_note}\n\n"
  if report.start_note is some(note) { text += "{escaped(note)}\n\n" }
  text += table_row(report.columns.map(column => "{column.heading}"))
  text += "|{"---|".repeat(report.columns.size)}\n"
  for row in report.rows { text += table_row(row.cells) }

  if not report.clocks.is_empty() { text += "\n## Clocks\n\n{clocks_note}\n\n" }
  for line in report.clocks { text += "- {escaped(line)}\n" }
  for section in report.sections {
    text += "\n## {section.heading}\n\n"
    for line in section.lines {
      text += "- `{line.citation}` {escaped(line.opening)}"
      text += "{with_links(line.source)}{escaped(line.closing)}\n"
    }
  }

  text
}

fn table_row(cells: [Text]) -> Text { "| {cells.map(it => escaped(it)).join(" | ")} |\n" }

// Keeps a name such as "a|b" or "<primary>" from being read as Markdown.
fn escaped(text: Str) -> Text {
  var safe = ""
  for char in text.chars {
    if char is '\\' | '|' | '*' | '_' | '`' | '<' | '[' | '~' | '&' { safe += "\\" }
    safe.push_char(if char is '\n' | '\r' { ' ' } else { char })
  }

  safe
}

// Writes each address whole, between < and >, and escapes the rest.
fn with_links(source: Str) -> Text {
  var text = "", rest = source
  while not rest.is_empty() {
    (word, after) = unicode.split_prefix_where(rest, can_be_in_address)
    (gap, next) = unicode.split_prefix_where(after, char => not can_be_in_address(char))
    text += word_with_link(word) + escaped(gap)
    rest = next
  }

  text
}

fn word_with_link(word: Str) -> Text {
  starts = ["http://", "https://"].filter_map(scheme => word.find_bytes(scheme))
  start = starts.min() else return escaped(word)
  end = if word.ends_with(",") or word.ends_with(".") { word.size - 1 } else { word.size }
  "{escaped(word[..start])}<{word[start..end]}>{word[end..]}"
}

// With a control character in it, an address wouldn't be a link, and would be read as Markdown.
fn can_be_in_address(char: Char) -> Bool {
  not char.is_space() and char is not ('<' | '>' | '\0'..='\u{1f}' | '\u{7f}')
}
