// No claim says which rule a button calls, or what's drawn. So this takes the model's steps by
// clicking and typing, and compares what the page saves and shows with what the model finds.
import random
import test_tabs { BrowserTab, css, wait }
import ./helpers {
  add_event, all_offsets, click_for_statement, delete_clock, delete_event, delete_statement,
  open_incident, range_of, review_rows, select, start_editing, stored_incident, type_offsets,
  type_times,
}
import ./rules/model {
  Dial, Length, Lengths, Model, Name, Pair, Said, Step, Tick, Ticks, Told, team_of,
}
import ./rules/network { horizon }
import ./rules/timeline { Range, Standing }
import ./words/phrases { offsets_text, order_text, range_text, since_text }
import ./words/times { time_text }

with test_tabs

fn fill_in(tab: BrowserTab, said: Said, model: Model) {
  match said {
    :at(_, ticks) | :reads(_, ticks, _) => {
      tab.click("By the clock")
      type_times(
        tab,
        ticks.earliest.map(it => time_text(it)) else "",
        ticks.latest.map(it => time_text(it)) else "",
      )
      if not model.clocks.is_empty() {
        tab.type("Read from", said.dial()?.name else "The reference clock")
      }
    }
    :ahead(_, ticks) => type_offsets(
      tab,
      ticks.earliest.map(it => "{it} s") else "",
      ticks.latest.map(it => "{it} s") else "",
    )
    :after(pair, gap) | :before(pair, gap) => {
      tab.click("Before or after")
      tab.type("At least", "{gap.least} s")
      tab.type("At most", gap.most.map(it => "{it} s") else "")
      tab.type("Direction", if said is :after(_, _) { "after" } else { "before" })
      tab.type("Other event", pair.other.name)
    }
    :same(_) => panic("a pairing has a form of its own")
  }

  tab.click("Save")
}

// The statement form can't make a pairing, and refuses a range with neither end.
fn can_be_typed(said: Said) -> Bool {
  match said {
    :at(_, ticks) | :reads(_, ticks, _) | :ahead(_, ticks) => ticks
      != Ticks { earliest: none, latest: none }
    else => said is not :same(_)
  }
}

// The name of the entry or the clock that a statement is about.
fn subject_of(said: Said) -> Text {
  if said is :ahead(dial, _) { dial.name } else { said.names()[0].name }
}

// An edit can't move a statement to another subject either. The rules' own test takes all the
// steps.
fn is_offered(step: Step, model: Model) -> Bool {
  at = model.position(step) else return step is (:enter_anew(_) | :add_anew(_) | :start_from(_))
  match step {
    :say(said) => said is :same(_) or can_be_typed(said)
    :restate(_, said) => {
      was = model.record[at].said
      was is not :same(_) and can_be_typed(said) and subject_of(said) == subject_of(was)
    }
    :withdraw(_) => model.record[at].standing is :accepted
    :accept(_) => model.record[at].standing is not :accepted
    else => true
  }
}

fn take_step(tab: BrowserTab, step: Step, model: Model) {
  number = (model.position(step) else 0) + 1
  match step {
    :say(:same(pair)) => helpers.join(tab, pair.one.name, pair.other.name)
    :say(said) => {
      button = if said is :ahead(_, _) { "Add an offset for" } else { "Add a statement about" }
      tab.click("{button} {subject_of(said)}")
      fill_in(tab, said, model)
    }
    :withdraw(_) => click_for_statement(tab, "Withdraw #{number}")
    :accept(_) => {
      verb = ["Restore", "Accept"].first_where(it => tab.count("{it} #{number}") > 0) else "Explain"
      click_for_statement(tab, "{verb} #{number}")
    }
    :restate(_, said) => {
      start_editing(tab, "#{number}")
      fill_in(tab, said, model)
    }
    :erase(_) => delete_statement(tab, "#{number}")
    :enter_anew(name) => {
      delete_event(tab, "{name.name}")
      add_event(tab, name.name, :not_known, team: model.incident().team_name(team_of(name)))
    }
    :add_anew(dial) => {
      delete_clock(tab, dial.name)
      if model.readings(dial).is_empty() { return helpers.add_clock(tab, dial.name, none) }
      cited = tab.texts(css("dialog p"))[0]
        .words()
        .list()
        .filter_map(it => it.replace(",", "").strip_prefix("#")?.to_int())
      expect cited == model.readings(dial).map(at => at + 1)
      tab.click("Close")
    }
    :start_from(name) => {
      tab.click("Review")
      tab.type("Start", name?.name else "No start")
      tab.click("Merge")
    }
  }
}

// The names in a cell such as "a / c; b", in the entries' order.
fn names_in(cell: Str, model: Model) -> List<Name> {
  model.names.filter(it => cell.contains(it.name))
}

fn range_between(ends: (Int?, Int?)) -> Range {
  Range { earliest: ends.0 else -horizon, latest: ends.1 else horizon }
}

fn draw_name(edit rng: random.Rng) -> Name { Name.all[rng.below(3)] }

fn draw_said(edit rng: random.Rng, clocks: [Dial]) -> Said {
  said = draw_plain(edit rng)
  if clocks.is_empty() { return said }
  :at(name, ticks) = said else return said
  dial = clocks[rng.below(2)]
  match rng.below(5) {
    0 => said
    1..=2 => :ahead(dial, ticks)
    else => :reads(name, ticks, dial)
  }
}

fn draw_plain(edit rng: random.Rng) -> Said {
  one = draw_name(edit rng)
  pair = Pair { one, other: Name.all[(Int(one) + 1 + rng.below(2)) % 3] }
  (least, earliest) = (rng.below(3), rng.below(5) - 2)
  gap = Lengths { least, most: Length.of(least + rng.below(3)) }
  match rng.below(6) {
    0 => :same(pair)
    1 => :after(pair, gap)
    2 => :before(pair, gap)
    3 => :at(one, Ticks { earliest: none, latest: Tick(earliest) })
    else => :at(one, Ticks { earliest: Tick(earliest), latest: Tick.of(earliest + rng.below(4)) })
  }
}

fn draw_step(edit rng: random.Rng, clocks: [Dial]) -> Step {
  if not clocks.is_empty() and rng.below(10) == 0 { return :add_anew(clocks[rng.below(2)]) }
  pick = u8(rng.below(256))
  match rng.below(14) {
    0 => :enter_anew(draw_name(edit rng))
    1 => :erase(pick)
    2..=3 => :withdraw(pick)
    4..=5 => :accept(pick)
    6..=9 => :restate(pick, draw_said(edit rng, clocks))
    else => :say(draw_said(edit rng, clocks))
  }
}

// The sessions come from seeds, since the 200 that a test with parameters gets would take minutes.
// The later ones have named clocks.
test "the buttons, the chart and the review agree with a search of every schedule" {
  set_time_limit(120s)
  seed = each(0..28)
  var rng = random.new(seed)
  clocks: List<Dial> = if seed < 16 { [] } else { [:x, :y] }
  file = List.filled_by(3, _ => Told {
    said: draw_said(edit rng, clocks),
    standing: Standing.all[rng.below(5) % 3],
  })

  tab = open_incident(Model { clocks, record: file }.incident())
  var model = Model.of(file, clocks: clocks)
  var steps = List.filled_by(16, _ => draw_step(edit rng, clocks))

  // One time in four, the start is cleared.
  for _ in 0..2 {
    steps.insert(rng.below(steps.size), :start_from(copy Name.all.get(rng.below(4))))
  }

  for step in steps {
    if not is_offered(step, model) { continue }
    take_step(tab, step, model)
    if model.turns_away(step) {
      expect tab.has_text(css("dialog [role=alert]"), "Nothing was saved.")
      tab.click("Cancel")
    }

    (former, at) = (copy model, model.position(step))
    model.apply(step)
    if step is (:say(_) | :accept(_) | :restate(_, _))
        and at is some(told)
        and model.record[told].standing is :refused {
      expect tab.texts(css(".step .cite")).has("#{told + 1}")
      tab.click("Leave it for now")
    }

    expect tab.count(css("dialog")) == 0
    if model != former { expect stored_incident(tab) == model.incident() }

    // Without a pause, the next press could be taken for half of a double click.
    wait(1s)
  }

  findings = model.findings()
  offsets = model.offsets().map(ends => offsets_text(range_between(ends)))
  expect all_offsets(tab) == offsets
  tab.click("Review")
  expect tab.texts(css("[aria-label=Clocks] li"))
    == List.filled_by(offsets.size, at => "“{model.clocks[at].name}”: {offsets[at]}.")
  rows = review_rows(tab)
  for entry, name in model.names {
    found = findings[entry]
    when = range_text(range_between(found.ends))
    own_rows = rows.filter(row => row.what_happened.contains(name.name))
    [row] = own_rows else panic("an entry should have one row")
    expect (row.since_start is none) == (model.start is none)
    if model.start is some(start) and found.since_start is some(ends) {
      expect row.since_start
        == if found.row.has(start) { "start" } else { since_text(range_between(ends)) }
    }

    expect row.when == when and range_of(tab, name.name) == when
    expect names_in(row.what_happened, model) == found.row
    expect names_in(row.certainly_after, model) == found.follows
    expect names_in(row.no_certain_order_with, model) == found.unordered
    said = row.also_certain.split_text("; ").list()
    for other_entry, other in model.names {
      phrase = said.first_where(it => it.words().any(word => word == other.name))
      expect (phrase is not none) == found.also_certain.has(other)
      if phrase is some(it) { expect it.starts_with(order_text(found.orders[other_entry])) }
    }

    select(tab, name.name)
    labels = tab.texts(css(".event .order"))
    for at, names in tab.texts(css(".event[aria-pressed=false] .names")) {
      other = model.names.find_where(it => names.contains(it.name)) else panic("a row has no name")
      expect labels[at] == order_text(findings[other].orders[entry])
    }

    tab.press("escape")
    wait(1s)
  }
}
