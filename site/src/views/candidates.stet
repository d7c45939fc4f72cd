// The other team's events, any of which might be the selected one under another name.
import ../attention
import ../commands
import ../desk
import ../rules/events { Event }
import ../rules/facts { Pairing }
import ./subjects { EntryName }

pub view Candidates(chosen: Event) {
  team = desk.incident.entries[chosen.lead].team
  pairings = desk.events
    .filter(it => it.entries.size == 1 and desk.incident.entries[it.lead].team != team)
    .map(it => Pairing { entry: chosen.lead, other: it.lead })
    .sorted_by(it => not desk.timeline.fits(:same(it)))

  if pairings.is_empty() { return }
  <div>
    <h3 class="caption">"Is it the same event as…"</h3>
    for pairing in pairings key pairing.other { <Candidate pairing={pairing}/> }
  </div>
}

view Candidate(pairing: Pairing) {
  live fits = desk.timeline.fits(:same(pairing))

  <button
    class="plain candidate"
    class.ruled-out={not @fits}
    on.pointerenter={attention.consider(pairing)}
    on.pointerleave={attention.consider(none)}
    on.focus={attention.consider(pairing)}
    on.blur={attention.consider(none)}
    on.click={commands.join(pairing)}
  >
    <EntryName entry={pairing.other}/>
    if @fits { <span class="badge primary">"Join"</span> } else { <small>"Can't be"</small> }
  </button>
}
