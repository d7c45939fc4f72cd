import ../rules/conflicts { conflict }
import ../rules/facts { Fact }
import ../rules/timeline { Timeline }
import ../words/phrases { conflict_summary, offsets_text, range_text }

must only panic explicitly

// Says what a fact would do, before it's saved.
pub view Forecast(timeline: Timeline, fact: Fact) {
  if not timeline.covers(fact) { return }
  if conflict(timeline, fact, timeline.statements.size) is some(found) {
    <p class="forecast alert warning" role="status">
      "This can't be accepted. {conflict_summary(found)}"
    </p>
  } else {
    <p class="forecast alert success" role="status">
      "This fits. {outlook(timeline.supposing(fact), fact)}."
    </p>
  }
}

fn outlook(timeline: Timeline, fact: Fact) -> Text {
  require timeline.covers(fact)

  match fact.subject() {
    :entry(entry) if timeline.clock_count == 0 =>
      "Possible times: {range_text(timeline.range(entry))}"
    :entry(entry) => "Possible times on the reference clock: {range_text(timeline.range(entry))}"
    :clock(clock) => "Possible offsets: {offsets_text(timeline.offsets(clock))}"
  }
}
