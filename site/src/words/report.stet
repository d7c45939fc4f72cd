// The shared timeline for the review, as plain text. The page and the Markdown both show this.
import fields
import ../rules/conflicts { conflict_at }
import ../rules/events { Event, also_certain, just_before, merge, order, unordered_with }
import ../rules/incident { Incident, Team }
import ../rules/timeline { Standing, Timeline }
import ./entry_names { entry_names }
import ./phrases {
  cite, conflict_summary, listed, offsets_text, order_text, predicate, range_text, since_text,
}

pub const reading_note = "Each event happened at some moment within its range. A row's place in the list isn't evidence of order: one event follows another only where the accepted statements force it. “Certainly after” names only the nearest such events. “Also certain” names each event that this one was at the same time as, not before or not after, where “not before” and “not after” allow the same moment. “No certain order with” names those that could fall on either side."

pub const clocks_note = "The timeline is on the reference clock. These are the offsets from it that the accepted statements allow. Each statement gives its time as it was read."

// The table's columns, in order. The page and the Markdown take theirs from here.
pub table Column | heading: Str {
  when           | "When"
  since_start    | "Since start"
  what           | "What happened"
  told_by        | "Told by"
  follows        | "Certainly after"
  also_certain   | "Also certain"
  unordered      | "No certain order with"
}

// `cells` has one for each of the report's columns.
pub data Row { lead: Int, cells: List<Text> }

// The page's data table asks this of its rows.
pub Row is fields.Fields

// A statement's source is kept apart from the words around it, since only it may have links.
pub data Line { key citation: Text, opening: Text, source: Text, closing: Text }

pub fn Line.text(self) -> Text { "{@opening}{@source}{@closing}" }

pub data Section { key heading: Text, lines: List<Line> }

// `start_note` names the start, if there is one. `clocks` has a line for each named clock.
pub data Report {
  title: Text,
  start_note: Text?,
  columns: List<Column>,
  rows: List<Row>,
  clocks: List<Text>,
  sections: List<Section>,
}

pub fn Report.of(incident: Incident, timeline: Timeline) -> Report {
  events = merge(timeline)
  names = entry_names(incident)
  columns = Column.all.filter(column => column is not :since_start or incident.start is not none)
  rows = events.map(event => Row {
    lead: event.lead,
    cells: columns.map(column => match column {
      :when => range_text(event.range)
      :since_start =>
        since_cell(timeline, incident.start else panic("only a start has this column"), event)
      :what => event_name(names, event)
      :told_by => tellers(incident, event)
      :follows => event_names(names, just_before(timeline, events, event))
      :also_certain => cell_of(also_certain(timeline, events, event).map(other => {
        "{relation(timeline, event, other)} {event_name(names, other)}"
      }))
      :unordered => event_names(names, unordered_with(timeline, events, event))
    }),
  })

  clocks = List.filled_by(incident.clocks.size, clock => {
    "“{incident.clocks[clock]}”: {offsets_text(timeline.offsets(clock))}."
  })

  sections = [
    Section { heading: "Still in dispute", lines: lines(incident, names, timeline, :refused) },
    Section { heading: "Withdrawn", lines: lines(incident, names, timeline, :withdrawn) },
    Section { heading: "Accepted statements", lines: lines(incident, names, timeline, :accepted) },
  ]

  Report {
    title: incident.title,
    start_note: incident.start.map(start => {
      "The start is “{names[start]}”. “Since start” gives how long after it each event happened."
    }),
    columns,
    rows,
    clocks,
    sections: sections.filter(it => not it.lines.is_empty()),
  }
}

// Gives none if the report doesn't have that column.
pub fn Report.cell(self, row: Row, column: Column) -> Text? {
  copy row.cells.get(try @columns.find(column))
}

fn since_cell(timeline: Timeline, start: Size, event: Event) -> Text {
  if event.entries.has(start) { "start" } else { since_text(timeline.since(start, event.lead)) }
}

fn event_names(names: [Text], events: [Event]) -> Text {
  cell_of(events.map(event => event_name(names, event)))
}

fn event_name(names: [Text], event: Event) -> Text {
  event.entries.map(entry => names[entry]).join(" / ")
}

fn cell_of(items: [Text]) -> Text {
  if items.is_empty() { "—" } else { items.join("; ") }
}

// The chart's verdict on an event, worded to go before the other's name.
fn relation(timeline: Timeline, event: Event, other: Event) -> Text {
  verdict = order(timeline, event.lead, other.lead)
  if verdict is :together { "{order_text(verdict)} as" } else { order_text(verdict) }
}

fn tellers(incident: Incident, event: Event) -> Text {
  teams = Team.all.filter(team => event.entries.any(entry => incident.entries[entry].team == team))
  listed(teams.map(team => "{incident.team_name(team)}"))
}

fn lines(incident: Incident, names: [Text], timeline: Timeline, standing: Standing) -> List<Line> {
  incident
    .statements_where(statement => statement.standing == standing)
    .map(at => statement_line(names, incident.clocks, timeline, at))
}

fn statement_line(names: [Text], clocks: [Text], timeline: Timeline, at: Size) -> Line {
  statement = timeline.statements[at]
  var opening = match statement.fact.subject() {
    :entry(entry) => "“{names[entry]}”"
    :clock(clock) => "The clock “{clocks[clock]}” is"
  }

  opening += " {predicate(statement.fact)}"
  if statement.fact.read_from() is some(clock) { opening += " {clocks[clock]}" }
  if statement.fact.other() is some(other) { opening += " “{names[other]}”" }
  var closing = "."
  if not statement.source.is_empty() {
    opening += " ("
    closing = ")."
  }

  if statement.standing is :refused {
    verdict = conflict_at(timeline, at).map(conflict_summary)
    closing += " {verdict else "It fits now, but hasn't been accepted."}"
  }

  Line { citation: cite(at), opening, source: statement.source, closing }
}
