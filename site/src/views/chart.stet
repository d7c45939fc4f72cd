// The merged timeline, drawn with a row for each event.
import ../attention
import ../desk
import ../last_change
import ../rules/events { Event, order }
import ../rules/incident { Team }
import ../rules/timeline { Range, bounded }
import ../words/phrases { order_text, range_text }
import ../words/times { time_text }
import ./axis { Axis }
import ./subjects { EntryName }

// The unjoined ranges are on the axis too, so that it holds still while pairings narrow the bars.
live ends = desk.events
  .flat_map(event => event.entries.map(entry => desk.unjoined.range(entry)) + [event.range])
  .flat_map(range => [range.earliest, range.latest])

live scale = Axis.covering(@ends)
live ticks = if @ends.any(end => bounded(end) is not none) { @scale.ticks() } else { [] }

// Its children are a hint to show beneath it.
pub view Chart(children: view()) {
  <section class="panel chart" aria-label="Merged timeline">
    <header>
      <h2>
        "Merged timeline"
        if desk.timeline.clock_count > 0 { ", on the reference clock" }
      </h2>
      <Legend/>
    </header>
    if desk.events.is_empty() {
      <p class="empty">"Add events to each team's account, and they'll be drawn here."</p>
    }
    <div class="plot">
      <div class="ticks" aria-hidden="true">
        for tick in @ticks {
          <span class="tick" style.left="{@scale.percent(tick)}%">
            <span>{time_text(tick)}</span>
          </span>
        }
      </div>
      for merged in desk.events { <EventRow merged={merged}/> }
    </div>
    if not desk.events.is_empty() {
      <small class="muted screen-only">children()</small>
    }
  </section>
}

view Legend() {
  <ul class="legend">
    for team in Team.all {
      <li><span class="swatch bar" data-team={team}></span>{desk.incident.team_name(team)}</li>
    }
    <li><span class="swatch bar joined"></span>"Joined"</li>
    <li><span class="swatch outline"></span>"Without pairings"</li>
  </ul>
}

view EventRow(merged: Event) {
  live is_selected = desk.selected?.lead == merged.lead
  live previewed = desk.preview?.range(merged.lead) else merged.range

  <button
    class="plain event"
    aria-pressed={@is_selected}
    on.click={attention.select(if @is_selected { none } else { merged.lead })}
  >
    <span class="names">
      for entry in merged.entries { <EntryName entry={entry}/> }
    </span>
    <Times merged={merged} previewed={@previewed}/>
    <Track merged={merged} previewed={@previewed}/>
    if desk.selected is some(chosen) and not @is_selected {
      placed = order(desk.timeline, merged.lead, chosen.lead)
      <span class="order" data-order={placed}>{order_text(placed)}</span>
    }
  </button>
}

// A preview mustn't change a row's size, or the candidate that's being pointed at would move. So it
// takes up no room, and a note that it stands in for keeps its own.
view Times(merged: Event, previewed: Range) {
  would_move = previewed.ends() != merged.range.ends()

  <span class="times">
    <span class="when">{range_text(merged.range)}</span>
    if would_move { <small class="would-be">"→ {range_text(previewed)}"</small> }
    if last_change.moved_from(merged) is some(before) {
      <small class="was screen-only" class.unseen={would_move}>"was {range_text(before)}"</small>
    }
  </span>
}

view Track(merged: Event, previewed: Range) {
  <span class="track">
    for entry in merged.entries {
      <Span
        class="outline"
        range={desk.unjoined.range(entry)}
        data-team={desk.incident.entries[entry].team}
      />
    }
    <Span
      class="bar"
      class.joined={merged.entries.size > 1}
      range={previewed}
      data-team={desk.incident.entries[merged.lead].team}
    />
  </span>
}

view Span(range: Range, ...span) {
  <span
    class="span"
    class.open-start={bounded(range.earliest) is none}
    class.open-end={bounded(range.latest) is none}
    style.left="{@scale.percent(range.earliest)}%"
    style.right="{100.0 - @scale.percent(range.latest)}%"
    ...
  ></span>
}
