import ../rules/facts { between, later }
import ../rules/incident { incident_of }

test "each event that's also certain has its own phrase, in row order" {
  incident = incident_of(
    ["Last", "Middle", "Twin", "First", "Loose"],
    [between(0, 120, 180), between(1, 60, 120), later(2, 0, 0, 1), between(3, 0, 60)],
  )
  report = Report.of(incident, incident.timeline())
  columns = [Column.what, :also_certain, :unordered]
  expect report.rows.map(row => columns.filter_map(column => report.cell(row, column))) == [
    ["First", "not after Middle; not after Twin", "Loose"],
    ["Middle", "not before First; same time as Twin; not after Last", "Loose"],
    ["Twin", "not before First; same time as Middle; not after Last", "Loose"],
    ["Last", "not before Middle; not before Twin", "Loose"],
    ["Loose", "—", "First; Middle; Twin; Last"],
  ]
}
