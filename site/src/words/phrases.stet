// How ranges and statements are put into words, on the page and in the report.
import ../rules/conflicts { Conflict }
import ../rules/events { Order }
import ../rules/facts { Fact, Gap, TimeRange }
import ../rules/reasoning { Distance, Upshot }
import ../rules/size_limits { Counts, SizeLimit, most_counts }
import ../rules/timeline { Range }
import ./times { length_text, lengths_text, time_text }

must only panic explicitly

pub fn range_text(range: Range) -> Text {
  match range.ends() {
    (some(earliest), some(latest)) if earliest == latest => time_text(latest)
    (some(earliest), some(latest)) => "{time_text(earliest)}–{time_text(latest)}"
    (some(earliest), none) => "{time_text(earliest)} or later"
    (none, some(latest)) => "by {time_text(latest)}"
    (none, none) => "time unknown"
  }
}

// The words for an amount that's above zero, below it, or exactly zero.
table Scale | above: Str | below: Str | zero: Str {
  offset    | "ahead"    | "behind"   | "neither ahead nor behind"
  gap       | "after"    | "before"   | "same time"
}

// The offsets that the accepted statements leave a clock.
pub fn offsets_text(offsets: Range) -> Text { amounts_text(offsets, :offset) else "offset unknown" }

// How long after the start an event happened.
pub fn since_text(since: Range) -> Text { amounts_text(since, :gap) else "unknown" }

fn amounts_text(amounts: Range, scale: Scale) -> Text? {
  (lowest, highest) = amounts.ends()
  ends_text(lowest.map(it => Distance(it)), highest.map(it => Distance(it)), scale)
}

// Words the two ends of a range of offsets or gaps. Gives none if both are open.
fn ends_text(lowest: Distance?, highest: Distance?, scale: Scale) -> Text? {
  match (lowest, highest) {
    (none, none) => none
    (some(0), some(0)) => "{scale.zero}"
    (some(low), some(high)) if low == high => "exactly {amount_text(low, scale)}"
    (some(low), some(high)) if low >= 0 => "{lengths_text(low, high)} {scale.above}"
    (some(low), some(high)) if high <= 0 => "{lengths_text(-high, -low)} {scale.below}"
    (some(low), some(high)) => "from {amount_text(low, scale)} to {amount_text(high, scale)}"
    (some(low), none) if low < 0 => "{bound_text(true, low, scale)}, or any amount {scale.above}"
    (some(low), none) => bound_text(true, low, scale)
    (none, some(high)) if high > 0 =>
      "{bound_text(false, high, scale)}, or any amount {scale.below}"
    (none, some(high)) => bound_text(false, high, scale)
  }
}

fn bound_text(is_at_least: Bool, amount: Distance, scale: Scale) -> Text {
  if amount == 0 {
    return "not {if is_at_least { scale.below } else { scale.above }}"
  }

  "{if is_at_least == (amount > 0) { "at least" } else { "at most" }} {amount_text(amount, scale)}"
}

fn amount_text(amount: Distance, scale: Scale) -> Text {
  "{length_text(amount.abs())} {if amount > 0 { scale.above } else { scale.below }}"
}

// What an incident has, and the most that it may have. It's worded to follow "It has".
pub fn size_against(limit: SizeLimit, counts: Counts) -> Text {
  "{size_text(limit, counts)}. An incident may have at most {size_text(limit, most_counts)}."
}

fn size_text(limit: SizeLimit, counts: Counts) -> Text {
  match limit {
    :entries_and_statements => listed([
      counts.entries.with_noun("event", "events"),
      counts.statements.with_noun("statement", "statements"),
    ])
    :clocks => counts.clocks.with_noun("clock", "clocks")
  }
}

// Statements are cited by number, counting from 1.
pub fn cite(at: Size) -> Text { "#{at + 1}" }

// What a fact says of its subject. The name of the other entry follows, if there is one, or of the
// named clock that a time was read from.
pub fn predicate(fact: Fact) -> Text {
  match fact {
    :time(range) if range.clock is none => time_predicate(range)
    :time(range) => "{time_predicate(range)} on"
    :gap(gap) => gap_predicate(gap)
    :same(_) => "is the same event as"
    :offset(range) => ends_text(range.lowest, range.highest, :offset) else "off by any amount"
  }
}

fn time_predicate(range: TimeRange) -> Text {
  match (range.earliest, range.latest) {
    (some(earliest), some(latest)) if earliest == latest => "at {time_text(latest)}"
    (some(earliest), some(latest)) => "between {time_text(earliest)} and {time_text(latest)}"
    (some(earliest), none) => "no earlier than {time_text(earliest)}"
    (none, some(latest)) => "no later than {time_text(latest)}"
    (none, none) => "at any time"
  }
}

fn gap_predicate(gap: Gap) -> Text {
  amount = match (gap.least, gap.most) {
    (0, none) => "at or"
    (1, none) => "some time"
    (least, none) => "at least {length_text(least)}"
    (1, some(most)) => "up to {length_text(most)}"
    (least, some(most)) => lengths_text(least, most)
  }

  "{amount} {gap.side.name}"
}

pub fn conflict_summary(found: Conflict) -> Text {
  cited = found.chain.map(step => step.source).sorted().map(cite)
  "It conflicts with {listed(cited)} by {length_text(found.excess)}."
}

// Gives "a", "a and b" or "a, b and c".
pub fn listed(items: [Text]) -> Text {
  if items.size < 2 { return items.join("") }
  "{items[..items.size - 1].join(", ")} and {items[items.size - 1]}"
}

// What a "So…" says of its subject. The name of the other entry or clock follows, if there is one.
pub fn conclusion(upshot: Upshot) -> Text {
  (is_at_least, seconds) = (upshot.is_at_least, upshot.seconds)
  match upshot.measure {
    :time(_, none) => time_bound(is_at_least, seconds)
    :time(_, some(_)) => "{time_bound(is_at_least, seconds)} on"
    :gap(_, _) if seconds == 0 => if is_at_least { "no earlier than" } else { "no later than" }
    :gap(_, _) => bound_text(is_at_least, seconds, :gap)
    :offset(_, other) => {
      bound = bound_text(is_at_least, seconds, :offset)
      if other is not none and bound.ends_with("ahead") { "{bound} of" } else { bound }
    }
  }
}

fn time_bound(is_at_least: Bool, time: Int) -> Text {
  "at {time_text(time)} or {if is_at_least { "later" } else { "earlier" }}"
}

pub table order_text(order: Order) -> Str {
  :before     => "before"
  :after      => "after"
  :together   => "same time"
  :not_after  => "not after"
  :not_before => "not before"
  :unknown    => "either way"
}
