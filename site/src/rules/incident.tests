import ./facts { between, earlier, later, off_by, reading, same }

// The entries go to the two teams by turns.
pub fn incident_of(labels: [Str], told: [Fact], clocks: List<Text> = []) -> Incident {
  Incident {
    title: "Drill",
    first_team: "Network",
    second_team: "Database",
    entries: List.filled_by(labels.size, i => Entry { team: Team.all[i % 2], label: labels[i] }),
    clocks,
    statements: told.map(fact => Statement { fact }),
  }
}

test "removing an entry leaves the other statements about the same events" {
  var incident = incident_of(
    ["a", "b", "c", "d"],
    [
      between(1, 0, 9), later(3, 1, 2, 0), same(2, 3), earlier(0, 1, 2, 1), between(2, 5, 6),
      earlier(0, 1, 2, 2),
    ],
  )
  incident.remove_entry(1)
  expect incident.entries.map(it => it.label) == ["a", "c", "d"]
  expect incident.statements.map(it => it.fact)
    == [later(2, 1, 2, 0), same(1, 2), between(1, 5, 6), earlier(0, 1, 2, 1)]
}

test "removing an entry leaves the start with its own, or clears it" {
  var incident = incident_of(["a", "b", "c"], [same(0, 1)])
  incident.set_start(1)
  (removed, start) = each<(Size, Size?)>((0, 0), (1, none), (2, 1))
  incident.remove_entry(removed)
  expect incident.start == start
}

test "removing a clock takes its offsets, and leaves the rest about the same clocks" {
  told = [
    off_by(1, 1, 2), reading(0, 0, 9, 2), off_by(2, 3, 4), reading(0, 0, 9, 0), between(0, 0, 9),
  ]
  var incident = incident_of(["a"], told, clocks: ["x", "y", "z"])
  expect incident.remove_clock(2) fails ClockInUse {}
  incident.remove_clock(1)
  expect incident
    == incident_of(
      ["a"],
      [reading(0, 0, 9, 1), off_by(1, 3, 4), reading(0, 0, 9, 0), between(0, 0, 9)],
      clocks: ["x", "z"],
    )
}

test "joining two entries again, from either side, reuses their pairing" {
  var incident = incident_of(["a", "b"], [same(0, 1)])
  incident.withdraw(0)
  expect incident.join(Pairing { entry: 1, other: 0 }) == 0
  expect incident.statements == [Statement { fact: same(0, 1) }]
}

test "an entry that's been paired with one can be tried with another" {
  var incident = incident_of(["a", "b", "c"], [same(0, 1)])
  expect incident.join(Pairing { entry: 0, other: 2 }) == 1
  expect incident.statements.map(it => it.fact) == [same(0, 1), same(0, 2)]
}

test "a saved incident reads back, unless it has been damaged" {
  incident = incident_of(["a", "b"], [between(0, 5, 9), later(1, 1, none, 0)])
  saved = json.encode(incident)
  expect json.try_decode<Incident>(saved) == incident
  (good, bad) =
    each((`"entry":1`, `"entry":2`), (`"entry":1`, `"entry":0`), (`"latest":9`, `"latest":4`))
  expect json.try_decode<Incident>(saved.replace(good, bad)) is none
}

test "a file's contradiction is refused, and nothing else in the file changes" {
  written = Incident {
    ..incident_of(["a"], []),
    statements: [
      Statement { fact: between(0, 50, 60), source: "fits, but withdrawn", standing: :withdrawn },
      Statement { fact: between(0, 0, 10), source: "first" },
      Statement { fact: between(0, 11, 20), source: "contradicts the first" },
      Statement { fact: between(0, 5, 6), source: "fits, but refused", standing: :refused },
      Statement { fact: between(0, 2, 8), source: "contradicts only what's left out" },
    ],
  }

  var expected = copy written
  expected.statements[2].standing = :refused
  expect Incident.read(json.encode(written)) == expected
}

// This is written out, so that it holds the format still. `stet test --thorough` also damages it.
test "a file with every kind of statement opens" {
  saved = """
    \{"title": "Drill", "first_team": "Network", "second_team": "Database",
      "entries": [\{"team": "first", "label": "a"}, \{"team": "second", "label": "b"}],
      "statements": [
        \{"fact": \{"kind": "time", "entry": 0, "earliest": -60, "latest": null}, "source": "Tom"},
        \{"fact": \{"kind": "gap", "entry": 1, "least": 5, "most": 9, "side": "before", "other": 0}},
        \{"fact": \{"kind": "same", "entry": 0, "other": 1}, "standing": "withdrawn"}]}
    """

  var expected = incident_of(["a", "b"], [between(0, -60, none), earlier(1, 5, 9, 0), same(0, 1)])
  expected.statements[0].source = "Tom"
  expected.statements[2].standing = :withdrawn
  expect Incident.read(saved) == expected
}

test "any labels and sources are read back as they were saved" (label: Text, source: Text) {
  var incident = incident_of([label], [])
  _ = incident.state(between(0, 0, 60), source)
  expect Incident.read(json.encode(incident)) == incident
}

// An incident of any size. Its statements are all withdrawn, so that it's quick to work out.
pub fn incident_with(events: Size, statements: Size) -> Incident {
  labels = List.filled_by(events, i => "Event {i}")
  Incident {
    ..incident_of(labels.map(it => it[..]), []),
    statements: List.filled(statements, Statement {
      fact: between(0, 0, 60),
      standing: :withdrawn,
    }),
  }
}

test "a file with clocks opens" {
  saved = """
    \{"title": "Drill", "first_team": "Network", "second_team": "Database",
      "entries": [\{"team": "first", "label": "a"}], "clocks": ["db-1", "db-2"],
      "statements": [
        \{"fact": \{"kind": "time", "entry": 0, "earliest": 5, "latest": 9, "clock": 1}},
        \{"fact": \{"kind": "offset", "clock": 0, "lowest": -120, "highest": 180}}]}
    """

  told = [reading(0, 5, 9, 1), off_by(0, -120, 180)]
  expect Incident.read(saved) == incident_of(["a"], told, clocks: ["db-1", "db-2"])
  (good, bad) = each((`"clock": 1`, `"clock": 2`), (`"clock": 0`, `"clock": 2`), ("180", "-121"))
  expect Incident.read(saved.replace(good, bad)) is none
}

pub fn clock_names(count: Size) -> List<Text> { List.filled_by(count, i => "Clock {i}") }
