// What the page tests share.
import json
import test_tabs { BrowserTab, css, open_tab }
import ./rules/incident { Incident }

// This isn't taken from the page, since a new key there would lose everyone's saves.
pub const storage_key = "incident"

pub fn open_incident(incident: Incident) -> BrowserTab {
  tab = open_tab("/")
  _ = save_from_another_tab(tab, incident)
  tab.reload()
  tab
}

// Gives the text that was saved. A tab that's asleep doesn't hear of it.
pub fn save_from_another_tab(tab: BrowserTab, incident: Incident, is_heard: Bool = true) -> Text {
  text = json.encode(incident)
  tab.store(:unsent, storage_key, text, is_heard: is_heard)
  text
}

pub fn stored_text(tab: BrowserTab) -> Text? { tab.stored(:unsent, storage_key) }

pub fn stored_incident(tab: BrowserTab) -> Incident? {
  json.try_decode<Incident>(try stored_text(tab))
}

pub fn save_to_file(tab: BrowserTab) -> Text {
  tab.click("More for this incident")
  tab.click("Save to a file")
  tab.downloads().last()?.text() else panic("it has just been saved")
}

pub fn choose_file(tab: BrowserTab, text: Str) {
  tab.add_file("outage.json", "application/json", text.bytes)
  tab.type("Open", "outage.json")
}

// When an event happened, as it's typed in a form. An end may be blank.
pub type When =
  | at(Str)
  | between(earliest: Str, latest: Str)
  | after(least: Str, most: Str, other: Str)
  | not_known

pub fn add_event(
  tab: BrowserTab,
  label: Str,
  when: When,
  team: Str = "Network",
  clock: Str? = none,
  source: Str? = none,
) {
  tab.click("Add {team} event")
  tab.type("What happened", label)
  type_when(tab, when)
  if clock is some(name) { tab.type("Read from", name) }
  if source is some(typed) { tab.type("Source", typed) }
  tab.click("Add")
}

pub fn add_statement(tab: BrowserTab, name: Str, when: When) {
  tab.click("Add a statement about {name}")
  type_when(tab, when)
  tab.click("Save")
}

fn type_when(tab: BrowserTab, when: When) {
  match when {
    :at(time) => type_times(tab, time, time)
    :between(earliest, latest) => type_times(tab, earliest, latest)
    :after(least, most, other) => {
      tab.click("Before or after")
      tab.type("At least", least)
      tab.type("At most", most)
      tab.type("Other event", other)
    }
    :not_known => tab.click("Not known yet")
  }
}

pub fn type_times(tab: BrowserTab, earliest: Str, latest: Str) {
  tab.type("Earliest", earliest)
  tab.type("Latest", latest)
}

pub fn delete_event(tab: BrowserTab, name: Str) {
  tab.click("More for {name}")
  tab.click("Delete event")
}

// `statement` is its number, as in "#8".
pub fn start_editing(tab: BrowserTab, statement: Str) {
  click_for_statement(tab, "More for {statement}")
  tab.click("Loosen or edit…")
}

pub fn delete_statement(tab: BrowserTab, statement: Str) {
  click_for_statement(tab, "More for {statement}")
  tab.click("Delete statement")
}

// A refused statement is listed twice, under its subject and with the contradictions.
pub fn click_for_statement(tab: BrowserTab, label: Str) {
  under_subject = css(".account [aria-label='{label}'], .clock [aria-label='{label}']")
  if tab.count(under_subject) > 0 { tab.click(under_subject) } else { tab.click(label) }
}

pub fn join(tab: BrowserTab, one: Str, another: Str) {
  tab.click("Join two events")
  tab.type("This event", one)
  tab.type("Is the same as", another)
  tab.click("Join")
}

pub fn select(tab: BrowserTab, label: Str) { tab.click(css(".event .entry-name", text: label)) }

// With no offsets, the clock gets no statement.
pub fn add_clock(tab: BrowserTab, name: Str, offsets: (Str, Str)?, source: Str? = none) {
  tab.click("Add a clock")
  tab.type("Name", name)
  if offsets is some((lowest, highest)) {
    type_offsets(tab, lowest, highest)
  } else {
    tab.click("Not known yet")
  }

  if source is some(typed) { tab.type("Source", typed) }
  tab.click("Add")
}

pub fn type_offsets(tab: BrowserTab, lowest: Str, highest: Str) {
  tab.type("Lowest offset", lowest)
  tab.type("Highest offset", highest)
}

pub fn delete_clock(tab: BrowserTab, name: Str) {
  tab.click("More for the clock {name}")
  tab.click("Delete clock")
}

// The range that the chart gives for the event that has this entry.
pub fn range_of(tab: BrowserTab, label: Str) -> Text {
  row = tab.texts(css(".event .names")).find_where(names => names.contains(label))
    else panic("the chart has no such event")
  tab.texts(css(".event .when"))[row]
}

pub fn all_ranges(tab: BrowserTab) -> List<Text> { tab.texts(css(".event .when")) }

pub fn all_offsets(tab: BrowserTab) -> List<Text> { tab.texts(css(".clock .offsets")) }

// A row of the review's table, with each cell named after the heading that it's under.
pub data ReviewRow {
  when: Text,
  since_start: Text? = none,
  what_happened: Text,
  told_by: Text,
  certainly_after: Text,
  also_certain: Text,
  no_certain_order_with: Text,
}

// Reads the table, which must have just these columns, in this order.
pub fn review_rows(tab: BrowserTab) -> List<ReviewRow> {
  headings = tab.texts(css("th"))
  var expected: List<Text> = [
    "When",
    "What happened",
    "Told by",
    "Certainly after",
    "Also certain",
    "No certain order with",
  ]
  if headings.has("Since start") { expected.insert(1, "Since start") }
  expect headings == expected
  review_cells(tab).map(cells => ReviewRow {
    when: cell_under("When", headings, cells),
    since_start: headings.find("Since start").map(at => copy cells[at]),
    what_happened: cell_under("What happened", headings, cells),
    told_by: cell_under("Told by", headings, cells),
    certainly_after: cell_under("Certainly after", headings, cells),
    also_certain: cell_under("Also certain", headings, cells),
    no_certain_order_with: cell_under("No certain order with", headings, cells),
  })
}

fn cell_under(heading: Str, headings: [Text], cells: [Text]) -> Text {
  cells[headings.find(heading) else panic("the table has no such column")]
}

// The table's headings and then its rows, each written as a line of a Markdown table.
pub fn review_lines(tab: BrowserTab) -> List<Text> {
  var rows = review_cells(tab)
  rows.insert(0, tab.texts(css("th")))
  rows.map(cells => "| {cells.join(" | ")} |")
}

fn review_cells(tab: BrowserTab) -> List<List<Text>> {
  (cells, width) = (tab.texts(css("tbody td")), tab.count(css("th")))
  expect cells.size == width * tab.count(css("tbody tr"))
  cells.chunks(width).list().map<List<Text>>(row => row)
}

// The lines of a Markdown table that have its headings and its rows.
pub fn table_lines(markdown: Str) -> List<Text> {
  markdown.lines().filter(line => line.starts_with("| ")).map(line => "{line}")
}

pub fn copy_markdown(tab: BrowserTab) -> Text {
  tab.click("Copy as Markdown")
  tab.copied() else panic("it has just been copied")
}
