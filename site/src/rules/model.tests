// A plain model of a three-entry incident, which answers every question by trying each schedule.
// Its entries start with no time, and either end of a range may be open. It may have two named
// clocks, which start with no offset. It calls none of the rules.
import json
import ./events { Event, Order, also_certain, just_before, merge, order, unordered_with }
import ./facts { Fact, between, earlier, later, off_by, reading, same }
import ./incident { Entry, Incident, Team }
import ./timeline { Standing, Statement }

// The model knows an entry or a clock by its name, which stays the same when the incident renumbers
// it.
pub type Name = a | b | c
pub type Dial = x | y

pub type Tick = Int where -2 <= it <= 2
pub type Length = Int where 0 <= it <= 2
pub data Ticks { earliest: Tick?, latest: Tick? } where (earliest else -2) <= (latest else 2)
pub data Lengths { least: Length, most: Length? } where least <= (most else 2)
pub data Pair { one: Name, other: Name } where one != other

pub type Said =
  | at(Name, Ticks)
  | after(Pair, Lengths)
  | before(Pair, Lengths)
  | same(Pair)
  | reads(Name, Ticks, Dial)
  | ahead(Dial, Ticks)

pub data Told { said: Said, standing: Standing }

// A statement for each entry, and for each clock that's in use, can't hold one further out than
// this. So one that gets past it is open on that side.
fn Model.reach(self) -> Int {
  accepted = @record.filter(it => it.standing is :accepted)
  2 * (3 + @clocks.count(dial => accepted.any(it => it.said.dial() == dial)))
}

// The entries' times, on the reference clock.
type Schedule = [Int; 3]

fn time(schedule: Schedule, name: Name) -> Int { schedule[Int(name)] }

fn lag(schedule: Schedule, pair: Pair) -> Int {
  time(schedule, pair.one) - time(schedule, pair.other)
}

fn is_true(said: Said, schedule: Schedule) -> Bool {
  match said {
    :at(name, ticks) => (ticks.earliest else -99) <= time(schedule, name) <= (ticks.latest else 99)
    :after(pair, gap) => gap.least <= lag(schedule, pair) <= (gap.most else 99)
    :before(pair, gap) => gap.least <= -lag(schedule, pair) <= (gap.most else 99)
    :same(pair) => lag(schedule, pair) == 0
    // These are true or not together, as `offsets_in` finds.
    :reads(_, _, _) | :ahead(_, _) => true
  }
}

// The lowest and the highest single amount by which a clock can be ahead, in one schedule.
fn offsets_in(schedule: Schedule, record: [Told], dial: Dial) -> (Int, Int) {
  var lowest = -99, highest = 99
  for told in record {
    if told.standing is not :accepted { continue }
    (ticks, true_time) = match told.said {
      :reads(name, ticks, its) if its == dial => (ticks, time(schedule, name))
      :ahead(its, ticks) if its == dial => (ticks, 0)
      else => continue
    }

    if ticks.earliest is some(earliest) { lowest = max(lowest, earliest - true_time) }
    if ticks.latest is some(latest) { highest = min(highest, latest - true_time) }
  }

  (lowest, highest)
}

pub fn Said.dial(self) -> Dial? {
  match self {
    :reads(_, _, dial) | :ahead(dial, _) => dial
    else => none
  }
}

pub fn Said.names(self) -> List<Name> {
  match self {
    :at(name, _) | :reads(name, _, _) => [name]
    :ahead(_, _) => []
    :after(pair, _) | :before(pair, _) | :same(pair) => [pair.one, pair.other]
  }
}

// A number picks one of the statements, counting round.
pub type Step =
  | say(Said)
  | withdraw(u8)
  | accept(u8)
  | restate(u8, Said)
  | erase(u8)
  | enter_anew(Name)
  | add_anew(Dial)
  | start_from(Name?)

pub data Model {
  names: List<Name> = [:a, :b, :c],
  clocks: List<Dial> = [],
  record: List<Told> = [],
  start: Name? = none,
}

fn Model.schedules(self) -> List<Schedule> {
  accepted = @record.filter(it => it.standing is :accepted)

  // The search goes far enough for one entry or clock to be past the reach, with the rest beyond
  // it.
  window = 2 * @reach() - 1
  var possible = List<Schedule>()
  for a in -window..=window {
    for b in -window..=window {
      for c in -window..=window {
        if accepted.all(it => is_true(it.said, [a, b, c])) and @clocks.all(dial => {
          (lowest, highest) = offsets_in([a, b, c], accepted, dial)
          lowest <= highest
        }) {
          possible.push([a, b, c])
        }
      }
    }
  }

  possible
}

// Puts a statement in another's place or at the end, and refuses it if no schedule is left.
fn Model.hear(edit self, at: Int, told: Told) {
  if at == @record.size { @record.push(told) } else { @record[at] = told }
  if @schedules().is_empty() { @record[at].standing = :refused }
}

pub fn Model.of(file: [Told], clocks: List<Dial> = [], start: Name? = none) -> Model {
  var model = Model { clocks, start }
  for at, told in file { model.hear(at, told) }
  model
}

// The position of the statement that a step is about, if there is one.
pub fn Model.position(self, step: Step) -> Size? {
  match step {
    :say(:same(pair)) => {
      turned = Pair { one: pair.other, other: pair.one }
      @record.find_where(it => it.said == :same(pair) or it.said == :same(turned)) else @record.size
    }
    :say(_) => @record.size
    :withdraw(n) | :accept(n) | :restate(n, _) | :erase(n) if @record.size > 0 =>
      Size(Int(n) % @record.size)
    else => none
  }
}

// Whether a step is an edit of an accepted statement that doesn't fit the other accepted ones.
pub fn Model.turns_away(self, step: Step) -> Bool {
  :restate(_, said) = step else return false
  at = @position(step) else return false
  var edited = copy self
  edited.record[at].said = said
  edited.schedules().is_empty()
}

// The statements whose times were read from a clock, and which keep it from being deleted.
pub fn Model.readings(self, dial: Dial) -> List<Int> {
  List
    .filled_by(@record.size, at => Int(at))
    .filter(at => @record[at].said is :reads(_, _, its) and its == dial)
}

pub fn Model.apply(edit self, step: Step) {
  if step is :add_anew(dial) and @readings(dial).is_empty() {
    @record.retain(it => it.said.dial() != dial)
    @clocks = @clocks.filter(it => it != dial) + [dial]
  }

  if step is :enter_anew(name) {
    @record.retain(it => not it.said.names().has(name))
    @names = @names.filter(it => it != name) + [name]
    if @start == name { @start = none }
  }

  if step is :start_from(name) { @start = name }

  at = @position(step) else return
  match step {
    :say(said) => @hear(at, Told { said: @record.get(at)?.said else said, standing: :accepted })
    :withdraw(_) => @record[at].standing = :withdrawn
    :accept(_) => @hear(at, Told { ..@record[at], standing: :accepted })
    :restate(_, said) if said == @record[at].said or @turns_away(step) => {}
    :restate(_, said) => {
      standing: Standing = if @record[at].standing is :withdrawn { :withdrawn } else { :accepted }
      @hear(at, Told { said, standing })
    }
    :erase(_) => @record.remove(at)
    :enter_anew(_) | :add_anew(_) | :start_from(_) => {}
  }
}

fn Model.entry(self, name: Name) -> Size { @names.find(name) else panic("no name is ever lost") }

fn Model.clock(self, dial: Dial) -> Size {
  @clocks.find(dial) else panic("the model has no clocks")
}

fn Model.fact(self, said: Said) -> Fact {
  match said {
    :at(name, ticks) => between(@entry(name), ticks.earliest, ticks.latest)
    :after(pair, gap) => later(@entry(pair.one), gap.least, gap.most, @entry(pair.other))
    :before(pair, gap) => earlier(@entry(pair.one), gap.least, gap.most, @entry(pair.other))
    :same(pair) => same(@entry(pair.one), @entry(pair.other))
    :reads(name, ticks, dial) => reading(@entry(name), ticks.earliest, ticks.latest, @clock(dial))
    :ahead(dial, ticks) => off_by(@clock(dial), ticks.earliest, ticks.latest)
  }
}

pub fn team_of(name: Name) -> Team {
  if name is :b { :second } else { :first }
}

// The incident that says just what the model does.
pub fn Model.incident(self) -> Incident {
  Incident {
    ..Incident.blank("Drill"),
    entries: @names.map(name => Entry { team: team_of(name), label: name.name }),
    clocks: @clocks.map(dial => "{dial.name}"),
    statements: @record.map(it => Statement { fact: @fact(it.said), standing: it.standing }),
    start: @start.map(name => @entry(name)),
  }
}

// All that the review and the chart should say of one entry. Its lists are in the entries' order.
pub data Finding {
  ends: (Int?, Int?),
  since_start: (Int?, Int?)?,
  row: List<Name>,
  orders: List<Order>,
  follows: List<Name>,
  also_certain: List<Name>,
  unordered: List<Name>,
}

pub fn Model.findings(self) -> List<Finding> {
  possible = @schedules()
  orders = @names.map(one => @names.map(other => order_in(possible, one, other)))
  @names.map(name => {
    times = possible.map(schedule => time(schedule, name))
    row = @row(name)
    own = orders[@entry(name)]
    sooner = @names.filter(it => own[@entry(it)] is :after)
    Finding {
      ends: (@closed(times.min()), @closed(times.max())),
      since_start: @start.map(start => {
        lags = possible.map(schedule => time(schedule, name) - time(schedule, start))
        (@closed(lags.min()), @closed(lags.max()))
      }),
      row,
      orders: own,
      follows: sooner.filter(
        it => not sooner.any(next => orders[@entry(it)][@entry(next)] is :before)
      ),
      also_certain: @names.filter(
        it => not row.has(it) and own[@entry(it)] is (:together | :not_before | :not_after)
      ),
      unordered: @names.filter(it => own[@entry(it)] is :unknown),
    }
  })
}

// The ends of each clock's range of offsets.
pub fn Model.offsets(self) -> List<(Int?, Int?)> {
  if @clocks.is_empty() { return [] }
  possible = @schedules()
  @clocks.map(dial => {
    ends = possible.map(schedule => offsets_in(schedule, @record, dial))
    (@closed(ends.map(it => it.0).min()), @closed(ends.map(it => it.1).max()))
  })
}

fn Model.closed(self, end: Int?) -> Int? {
  furthest = end else panic("some schedule is always possible")
  if furthest.abs() <= @reach() { furthest } else { none }
}

fn order_in(possible: [Schedule], one: Name, other: Name) -> Order {
  order_from(
    possible.any(it => time(it, one) < time(it, other)),
    possible.any(it => time(it, one) == time(it, other)),
    possible.any(it => time(it, one) > time(it, other)),
  )
}

table order_from(can_be_first: Bool, can_tie: Bool, can_be_last: Bool) -> Order {
  true  | _     | true  => :unknown
  true  | true  | false => :not_after
  true  | false | false => :before
  false | true  | true  => :not_before
  false | false | true  => :after
  false | _     | false => :together
}

// With three entries, one that's joined to this is at most two pairings away.
fn Model.row(self, name: Name) -> List<Name> {
  @names.filter(far => @names.any(near => @is_paired(name, near) and @is_paired(near, far)))
}

fn Model.is_paired(self, one: Name, other: Name) -> Bool {
  one == other or @record.any(it => {
    it.standing is :accepted
      and it.said is :same(_)
      and it.said.names().has(one)
      and it.said.names().has(other)
  })
}

// The rest of this file compares the rules with the model.

fn findings_of(incident: Incident, names: [Name]) -> List<Finding> {
  timeline = incident.timeline()
  events = merge(timeline)
  List.filled_by(names.size, entry => {
    event = events.first_where(it => it.entries.has(entry)) else panic("an entry has no row")
    Finding {
      ends: event.range.ends(),
      since_start: incident.start.map(start => timeline.since(start, event.lead).ends()),
      row: names_in([event], names),
      orders: List.filled_by(names.size, other => order(timeline, entry, other)),
      follows: names_in(just_before(timeline, events, event), names),
      also_certain: names_in(also_certain(timeline, events, event), names),
      unordered: names_in(unordered_with(timeline, events, event), names),
    }
  })
}

fn offsets_of(incident: Incident) -> List<(Int?, Int?)> {
  timeline = incident.timeline()
  List.filled_by(timeline.clock_count, clock => timeline.offsets(clock).ends())
}

fn names_in(events: [Event], names: [Name]) -> List<Name> {
  events.flat_map(event => event.entries).sorted().map(entry => names[entry])
}

fn take_step(edit incident: Incident, step: Step, model: Model) {
  if step is :start_from(name) { incident.set_start(name.map(it => model.entry(it))) }
  if step is :enter_anew(name) {
    incident.remove_entry(model.entry(name))
    _ = incident.add_entry(team_of(name), name.name)
  }

  if step is :add_anew(dial) {
    if not model.readings(dial).is_empty() {
      expect incident.remove_clock(model.clock(dial)) fails _
      return
    }

    incident.remove_clock(model.clock(dial))
    _ = incident.add_clock(dial.name)
  }

  at = model.position(step) else return
  match step {
    :say(said) => match model.fact(said) {
      :same(pairing) => expect incident.join(pairing) == at
      else => expect incident.state(model.fact(said), "") == at
    }
    :withdraw(_) => incident.withdraw(at)
    :accept(_) => incident.accept(at)
    :restate(_, said) if model.turns_away(step) =>
      expect incident.amend(at, model.fact(said), "") fails _
    :restate(_, said) => incident.amend(at, model.fact(said), "")
    :erase(_) => incident.erase(at)
    :enter_anew(_) | :add_anew(_) | :start_from(_) => {}
  }
}

fn compare(file: [Told], start: Name?, steps: [Step], clocks: List<Dial>) {
  saved = json.encode(Model { clocks, record: file, start }.incident())
  var incident = Incident.read(saved) else panic("the file is well formed")
  var model = Model.of(file, clocks: clocks, start: start)
  expect incident == model.incident()
  for step in steps {
    take_step(edit incident, step, model)
    model.apply(step)
    expect incident == model.incident()
    expect findings_of(incident, model.names) == model.findings()
    expect offsets_of(incident) == model.offsets()
  }
}

fn needs_a_clock(step: Step) -> Bool {
  match step {
    :say(said) | :restate(_, said) => said.dial() is not none
    else => step is :add_anew(_)
  }
}

type PlainTold = Told where it.said.dial() is none
type PlainStep = Step where not needs_a_clock(it)

test "any file, and any changes to it, give what a search of every schedule does" (
  file: [PlainTold; 3],
  start: Name?,
  steps: [PlainStep; 9],
) {
  set_time_limit(120s)
  compare(file.map<Told>(it => it), start, steps.map<Step>(it => it), [])
}

test "so they do with named clocks" (file: [Told; 5], start: Name?, steps: [Step; 9]) {
  set_time_limit(120s)
  compare(file, start, steps, [:x, :y])
}

test "the search tells an open end from the furthest closed one" {
  longest = Lengths { least: 2, most: 2 }
  chain = [
    Said.after(Pair { one: :b, other: :a }, longest),
    :after(Pair { one: :c, other: :b }, longest),
  ]
  (ticks, ends) = each<(Ticks, (Int?, Int?))>(
    (Ticks { earliest: 2, latest: 2 }, (some(6), some(6))),
    (Ticks { earliest: 2, latest: none }, (some(6), none)),
    (Ticks { earliest: none, latest: 2 }, (none, some(6))),
    (Ticks { earliest: none, latest: none }, (none, none)),
  )
  model =
    Model.of((chain[..] + [Said.at(:a, ticks)]).map(said => Told { said, standing: :accepted }))
  expect model.findings()[2].ends == ends
  expect findings_of(model.incident(), model.names) == model.findings()
}

test "the search does so by way of both clocks" {
  two = Ticks { earliest: 2, latest: 2 }
  back = Ticks { earliest: -2, latest: -2 }
  is_anchored = each(true, false)
  var chain = [Said.reads(:a, two, :x), :reads(:a, back, :y), :reads(:b, two, :y)][..]
    + [Said.after(Pair { one: :c, other: :b }, Lengths { least: 2, most: 2 })]
  if is_anchored { chain.push(:ahead(:x, back)) }
  model = Model.of(chain.map(said => Told { said, standing: :accepted }), clocks: [:x, :y])
  expect model.findings()[2].ends == if is_anchored { (some(10), some(10)) } else { (none, none) }
  expect model.offsets()[1] == if is_anchored { (some(-6), some(-6)) } else { (none, none) }
  expect findings_of(model.incident(), model.names) == model.findings()
  expect offsets_of(model.incident()) == model.offsets()
}
