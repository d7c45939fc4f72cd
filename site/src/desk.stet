// The incident that's open, and what follows from it.
import ./example
import ./rules/events { merge }

pub var incident = example.checkout_outage()
pub live timeline = @incident.timeline()
pub live unjoined = @incident.unjoined_timeline()
pub live events = merge(@timeline)
