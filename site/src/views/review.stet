// The shared timeline, ready to be read out, printed, or pasted into the write-up.
import icons { Icon }
import extra/data_table
import widgets/toasts
import ../commands
import ../desk
import ../downloads { download }
import ../history
import ../words/file_names { stem_for }
import ../words/markdown { markdown_of }
import ../words/report { Column, Report, Section, clocks_note, reading_note }
import ./chart { Chart }
import ./fields { EntryOptions }

live review = Report.of(desk.incident, desk.timeline)

action copy_markdown() {
  skip if running

  if await Clipboard.write(markdown_of(@review)) {
    toasts.show("Copied.", kind: :success)
  } else {
    toasts.show("This browser wouldn't copy it. Download it instead.", kind: :error)
  }
}

// A row has no field for each column, so the review draws the cells itself.
fn table_column(column: Column) -> data_table.Column {
  data_table.column(
    column.name,
    column.heading,
    sortable: false,
    cell_class: match column {
      :when => "clock-cell"
      :what => "wrap what-cell"
      else => "wrap"
    },
    has_data: false,
  )
}

pub view Review() {
  live columns = @review.columns.map(table_column)
  live one_page = data_table.Query { page_size: max(1, @review.rows.size) }
  live table = data_table.table(@review.rows, row => "{row.lead}", @columns, @one_page)

  <div class="review" class.has-since-start={@review.columns.has(:since_start)}>
    <Chart>"Choose an event to see what's certain to have come before and after it."</Chart>
    <section class="panel">
      <header>
        <h2>"Shared timeline"</h2>
        <Exports/>
      </header>
      <p class="muted">{reading_note}</p>
      if not @review.rows.is_empty() { <StartChoice/> }
      if @review.start_note is some(note) { <p class="start-note">{note}</p> }
      <data_table.Table table={@table} label="Shared timeline" empty="There are no events yet.">
        view cell(row, name) {
          if Column.from_name(name) is some(column) { {@review.cell(row, column) else ""} }
        }
      </data_table.Table>
    </section>
    if not @review.clocks.is_empty() { <ClockRecord lines={@review.clocks}/> }
    for section in @review.sections { <Record section={section}/> }
  </div>
}

view StartChoice() {
  // A closed field changes just as a key goes down. This has to end by itself, since the page never
  // hears the release of a key that opens the list, where the choice may be made by mouse.
  action keystroke() {
    restart if running

    await sleep(100ms)
  }

  <label class="start-choice screen-only">
    "Start"
    <select
      value={desk.incident.start}
      on.focus={history.end_run()}
      on.keydown={keystroke()}
      on.keyup={keystroke.stop()}
      on.change={commands.set_start(value, by_key: keystroke.running)}
    >
      <option value="">"No start"</option>
      <EntryOptions/>
    </select>
  </label>
}

view Exports() {
  <div class="row screen-only">
    <button class="primary small" on.click={copy_markdown()}>
      <Icon name={icons.clipboard}/>"Copy as Markdown"
    </button>
    <button
      class="small"
      on.click={download(markdown_of(@review), stem_for(@review.title), :markdown)}
    >
      <Icon name={icons.download}/>"Download"
    </button>
    <button class="small" on.click={Window.print()}><Icon name={icons.printer}/>"Print"</button>
  </div>
}

view ClockRecord(lines: [Text]) {
  <section class="panel record" aria-label="Clocks">
    <h2>"Clocks"</h2>
    <p class="muted">{clocks_note}</p>
    <ul>
      for clock, line in lines key clock { <li>{line}</li> }
    </ul>
  </section>
}

view Record(section: Section) {
  <section class="panel record" aria-label={section.heading}>
    <h2>{section.heading}</h2>
    <ul>
      for line in section.lines {
        <li><span class="cite">{line.citation}</span><span>{line.text()}</span></li>
      }
    </ul>
  </section>
}
