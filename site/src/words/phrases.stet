// How ranges and statements are put into words, on the page and in the report.
import ../rules/timeline { Range, bounded }
import ./clock { length_text, time_text }

pub fn range_text(range: Range) -> Text {
  match (bounded(range.earliest), bounded(range.latest)) {
    (some(earliest), some(latest)) if earliest == latest => time_text(latest)
    (some(earliest), some(latest)) => "{time_text(earliest)}–{time_text(latest)}"
    (some(earliest), none) => "{time_text(earliest)} or later"
    (none, some(latest)) => "by {time_text(latest)}"
    (none, none) => "time unknown"
  }
}
