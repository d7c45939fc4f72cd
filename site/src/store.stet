// Keeps one incident in the browser, and the same in every tab.
import storage
import ./example
import ./rules/incident { Incident }

// `on.outside_change` hears when the incident becomes one that this tab didn't save.
pub helper incident_store(on.outside_change) {
  // `:unsent` is the area that outlasts a crash.
  live slot = storage.slot(
    "incident",
    example.checkout_outage(),
    from_text: Incident.read,
    area: :unsent,
    on.outside_change: on.outside_change(),
  )

  // Earlier versions of the page saved here. It's only read, and only until `slot` holds something.
  live legacy_slot = storage.slot(
    "incident",
    example.checkout_outage(),
    from_text: Incident.read,
    on.outside_change: on.outside_change(),
  )

  live is_empty = @slot.found is none and not @slot.is_unreadable

  pub live incident = if @is_empty { @legacy_slot.value } else { @slot.value }
  pub live is_unreadable = if @is_empty { @legacy_slot.is_unreadable } else { @slot.is_unreadable }

  // Gives false, and saves nothing, if another tab got in first. A tab that was asleep may not have
  // heard of that save. Its own change can't be made on top, since the positions in it may now mean
  // other things.
  pub fn save(next: Incident) -> Bool {
    seen = copy @slot.value
    @slot.change(newest => {
      if newest != seen { return false }
      newest = next
      true
    })
  }
}
