// What a newcomer needs to know to get going.
pub view Guide() {
  <section class="guide" aria-label="How it works">
    <h2 class="caption">"How it works"</h2>
    <ol>
      <li><b>"Enter each account"</b>" as it was told, with rough times and gaps."</li>
      <li><b>"Join"</b>" the events that both teams saw."</li>
      <li><b>"Settle contradictions"</b>" by loosening or withdrawing a statement."</li>
      <li><b>"Review"</b>" the shared timeline, and copy it into the write-up."</li>
    </ol>
  </section>
}
