// The event that's selected in the chart, with the reasons for its range and its place in the
// order.
import icons { Icon }
import ../attention
import ../desk
import ../rules/events { Event, order }
import ../rules/reasoning { Deduction, why_no_earlier, why_no_later }
import ../rules/timeline { bounded }
import ../words/phrases { range_text }
import ../words/times { time_text }
import ./accounts { EntryHeading }
import ./candidates { Candidates }
import ./sentences { Conclusion, So }
import ./statements { StatementList }

pub view Inspector(chosen: Event) {
  <section class="panel inspector" aria-label="Selected event">
    <header>
      <h2 class="range">{range_text(chosen.range)}</h2>
      <button
        class="ghost small icon"
        aria-label="Close the selected event"
        on.click={attention.select(none)}
      >
        <Icon name={icons.x}/>
      </button>
    </header>
    <div>
      for entry in chosen.entries { <EntryHeading entry={entry}/> }
    </div>
    if chosen.entries.size == 1 { <Candidates chosen={chosen}/> }
    <WhyThen chosen={chosen}/>
    <WhatOrder chosen={chosen}/>
  </section>
}

view WhyThen(chosen: Event) {
  <div class="why-then">
    <h3 class="caption">"Why then"</h3>
    if bounded(chosen.range.earliest) is some(earliest) {
      <Reasons argument={why_no_earlier(desk.timeline, chosen.lead)}>
        "No earlier than {time_text(earliest)}"
      </Reasons>
    } else {
      <p class="muted">"Nothing limits how early it was."</p>
    }
    if bounded(chosen.range.latest) is some(latest) {
      <Reasons argument={why_no_later(desk.timeline, chosen.lead)}>
        "No later than {time_text(latest)}"
      </Reasons>
    } else {
      <p class="muted">"Nothing limits how late it was."</p>
    }
  </div>
}

view WhatOrder(chosen: Event) {
  earlier = desk.events.filter(other => order(desk.timeline, other.lead, chosen.lead) is :before)
  later = desk.events.filter(other => order(desk.timeline, other.lead, chosen.lead) is :after)

  <div class="what-order">
    <h3 class="caption">"Certain order"</h3>
    for other in earlier {
      <Distance argument={why_no_earlier(desk.timeline, chosen.lead, anchor: other.lead)}/>
    }
    for other in later {
      <Distance argument={why_no_later(desk.timeline, chosen.lead, anchor: other.lead)}/>
    }
    if earlier.is_empty() and later.is_empty() {
      <p class="muted">"Nothing forces it before or after any other event."</p>
    }
  </div>
}

view Distance(argument: [Deduction]) {
  last = argument.last() else return

  <Reasons argument={argument}><Conclusion deduction={last}/></Reasons>
}

// A conclusion, which opens to show the statements that force it.
view Reasons(argument: [Deduction], children: view()) {
  var was_opened = false

  <details on.toggle={@was_opened = true}>
    <summary>children()</summary>
    // A large incident has many long chains, so each is drawn only once it's asked for.
    if @was_opened {
      for deduction in argument key deduction.step.source {
        <StatementList positions={[deduction.step.source]}/>
        <small class="so"><So deduction={deduction}/></small>
      }
    }
  </details>
}
