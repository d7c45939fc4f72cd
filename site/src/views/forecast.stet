import ../rules/conflicts { conflict }
import ../rules/facts { Fact }
import ../rules/timeline { Timeline }
import ../words/phrases { conflict_summary, range_text }

must only panic explicitly

// Says what a fact would do, before it's saved.
pub view Forecast(timeline: Timeline, fact: Fact) {
  if not timeline.covers(fact) { return }
  if conflict(timeline, fact, timeline.statements.size) is some(found) {
    <p class="forecast alert warning" role="status">
      "This can't be accepted. {conflict_summary(found)}"
    </p>
  } else {
    <p class="forecast alert success" role="status">
      "This fits. Possible times: {range_text(timeline.supposing(fact).range(fact.entry()))}."
    </p>
  }
}
