// The parts that the forms share.
import widgets/dialog
import ../attention
import ../desk
import ../rules/facts { Side, Subject }
import ../rules/incident { Team }
import ../words/drafts { Kind, StatementDraft }

// A stray click outside doesn't close it, so that nothing typed is lost.
pub view FormDialog(title: Str, action: Str, advice: Str, on.save, children: view()) {
  <dialog.AlertDialog class="form-dialog" aria-label={title} on.close={attention.close()}>
    <form on.submit={on.save()}>
      <h2>{title}</h2>
      children()
      if not advice.is_empty() { <p class="alert danger" role="alert">{advice}</p> }
      <footer>
        <button type="button" on.click={attention.close()}>"Cancel"</button>
        <button class="primary">{action}</button>
      </footer>
    </form>
  </dialog.AlertDialog>
}

pub view StatementFields(edit draft: StatementDraft, subject: Subject, kinds: [Kind]) {
  if kinds.size > 1 {
    question = if subject is :entry(_) { "When it happened" } else { "How far off it is" }
    <div class="segmented" role="group" aria-label={question}>
      for kind in kinds {
        <button type="button" aria-pressed={@draft.kind == kind} on.click={@draft.kind = kind}>
          {kind.label}
        </button>
      }
    </div>
  }
  match @draft.kind {
    :time => <TimeFields draft={edit @draft}/>
    :gap => if subject is :entry(entry) { <GapFields draft={edit @draft} entry={entry}/> }
    :offset => <OffsetFields draft={edit @draft}/>
    :unknown => <small class="muted">
      if subject is :entry(_) {
        "A statement or a pairing can place it later."
      } else {
        "Its readings still fix the time between their events, and a pairing can reveal its offset."
      }
    </small>
  }
  if @draft.kind is not :unknown {
    <label>
      "Source" <input placeholder="Optional, such as pager log" value={edit @draft.source}/>
    </label>
  }
}

view TimeFields(edit draft: StatementDraft) {
  <div class="pair">
    <label>
      "Earliest" <input placeholder="hh:mm" autocomplete="off" value={edit @draft.earliest}/>
    </label>
    <label>
      "Latest" <input placeholder="hh:mm" autocomplete="off" value={edit @draft.latest}/>
    </label>
    <small class="muted">
      "Write 14:05 or 14:05:30, or 00:10 +1d for the next day. Either may be left blank."
    </small>
  </div>
  if not desk.incident.clocks.is_empty() {
    <label>
      "Read from"
      <select value={edit @draft.clock}>
        <option value="">"The reference clock"</option>
        <optgroup label="Named clocks">
          for clock, name in desk.incident.clocks key clock {
            <option value="{clock}">{name}</option>
          }
        </optgroup>
      </select>
    </label>
  }
}

view GapFields(edit draft: StatementDraft, entry: Size) {
  <div class="pair">
    <label>
      "At least" <input placeholder="minutes" autocomplete="off" value={edit @draft.least}/>
    </label>
    <label>
      "At most" <input placeholder="minutes" autocomplete="off" value={edit @draft.most}/>
    </label>
    <small class="muted">
      "Write 5, 90 s or 1 h 30 min. Leave both blank if only the order is known."
    </small>
  </div>
  <div class="pair uneven">
    <select aria-label="Direction" value={edit @draft.side}>
      for side in Side.all { <option value={side.name}>{side.name}</option> }
    </select>
    <EntrySelect aria-label="Other event" chosen={edit @draft.other} left_out={entry}/>
  </div>
}

view OffsetFields(edit draft: StatementDraft) {
  <div class="pair">
    <label>
      "Lowest offset" <input placeholder="minutes" autocomplete="off" value={edit @draft.lowest}/>
    </label>
    <label>
      "Highest offset" <input placeholder="minutes" autocomplete="off" value={edit @draft.highest}/>
    </label>
    <small class="muted">
      "How far ahead of the reference clock it reads, with a minus sign for behind. Write -2, 90 s or -5 h. One may be left blank."
    </small>
  </div>
}

pub view EntrySelect(edit chosen: Size?, left_out: Size? = none, ...select) {
  <select value={edit @chosen} ...>
    <option value="">"Choose an event…"</option>
    <EntryOptions left_out={left_out}/>
  </select>
}

pub view EntryOptions(left_out: Size? = none) {
  for team in Team.all {
    <optgroup label={desk.incident.team_name(team)}>
      for entry in desk.incident.entries_of(team) if entry != left_out {
        <option value="{entry}">{desk.names[entry]}</option>
      }
    </optgroup>
  }
}
