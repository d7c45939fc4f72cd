// Draws the name of an entry or a clock, with the mark that says which it is.
import icons { Icon }
import ../desk
import ../rules/facts { Subject }

must only panic explicitly

// An entry's name, after the mark of its team.
pub view EntryName(entry: Size) {
  told = desk.incident.entries.get(entry) else return
  name = desk.names.get(entry) else return

  <span class="entry-name" data-team={told.team}>{name}</span>
}

pub view ClockName(clock: Size) {
  name = desk.incident.clocks.get(clock) else return

  <span class="clock-name"><Icon name={icons.clock}/>{name}</span>
}

pub view SubjectName(subject: Subject) {
  match subject {
    :entry(entry) => <EntryName entry={entry}/>
    :clock(clock) => <ClockName clock={clock}/>
  }
}
