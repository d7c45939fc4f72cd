import ../desk

// An entry's name, after the mark of its team.
pub view EntryName(entry: Size) {
  told = desk.incident.entries.get(entry) else return

  <span class="entry-name" data-team={told.team}>{told.label}</span>
}
