// These tests break each rule in `State.rules` on purpose. The mutations never do, so nothing else
// would notice if a rule were weakened or removed.
import ./testing/teams { aiko, bruno }

fn fighter(name: Str, version: Version = 1) -> Fighter {
  Fighter { profile: Profile { name, style: "" }, version }
}

fn note_by(author_id: Str, note: ChangeNote = "Faster jab") -> Change {
  Change { note, author_id, posted_at: Moment.epoch() }
}

// Aiko's mirror match.
fn mirror(version: Version) -> Matchup {
  Matchup { low: Side { fighter: aiko, version }, high: Side { fighter: aiko, version } }
}

fn report_by(tester_id: Str, version: Version = 1) -> Report {
  Report {
    played: mirror(version),
    verdict: :broken,
    note: "",
    tester_id,
    saved_at: Moment.epoch(),
  }
}

fn bout_at(version: Version) -> Bout { Bout { matchup: mirror(version), taken_at: Moment.epoch() } }

fn playtest_at(version: Version, cutoff: Text? = none) -> Playtest {
  Playtest {
    lineup: Lineup { bouts: [mirror(version)], sheet_count: 1 },
    started_at: Moment.epoch(),
    ending: cutoff.map(id => Ending { ended_at: Moment.epoch(), cutoff: id }),
  }
}

fn sample() -> State {
  var saved = State {}
  saved.fighters.insert(aiko, fighter("Aiko"))
  saved.changes.insert((aiko, 1), note_by("dee"))
  saved.reports.insert("r1", report_by("tom"))
  saved.reports.insert("gone", Report { ..report_by("tom"), withdrawn_by: "tom" })
  saved.bouts.insert(("tom", aiko, aiko), bout_at(1))
  saved.playtests.insert(1, playtest_at(1, cutoff: "a"))
  saved.playtests.insert(2, playtest_at(1))
  for id in [1, 2] { saved.seats.insert((id, "tom"), 1) }
  saved
}

// Whether the rules let someone make this edit to the sample.
fn is_allowed(user_id: Str, role: Role, make_edit: fn(edit State)) -> Bool {
  before = sample()
  var after = copy before, tx = saved_state.fake_tx(user_id, Moment.epoch(), role.rank())
  make_edit(edit after)
  saved_state.run_rules(before, after, edit tx)
  tx.broken_rule is none
}

test "only a lead can set someone else's name" {
  expect is_allowed("tom", :waiting, db => db.names.put("tom", "Tom"))
  expect not is_allowed("dee", :designer, db => db.names.put("tom", "Tom"))
  expect is_allowed("lee", :lead, db => db.names.put("tom", "Tom"))
}

test "only a designer edits a fighter, and nobody erases one" {
  expect is_allowed("dee", :designer, db => db.fighters.put(aiko, fighter("Aika")))
  expect not is_allowed("tom", :tester, db => db.fighters.put(aiko, fighter("Aika")))
  expect not is_allowed("lee", :lead, db => db.fighters.remove(aiko))
}

fn post(edit db: State, version: Version, change: Change) {
  db.fighters.put(aiko, fighter("Aiko", version))
  db.changes.put((aiko, version), change)
}

test "each change note, and nothing else, adds a version" {
  expect is_allowed("dee", :designer, db => post(edit db, 2, note_by("dee")))
  expect not is_allowed("dee", :designer, db => post(edit db, 3, note_by("dee")))
  expect not is_allowed("dee", :designer, db => db.fighters.put(aiko, fighter("Aiko", 2)))
  expect not is_allowed("dee", :designer, db => db.changes.put((aiko, 2), note_by("dee")))
}

test "a designer posts in their own name, and can only reword it" {
  backdated = Change { ..note_by("dee"), posted_at: Moment.epoch() - 1h }
  expect not is_allowed("dee", :designer, db => post(edit db, each(1, 2), backdated))
  expect not is_allowed("dan", :designer, db => post(edit db, 2, note_by("dee")))
  expect is_allowed("dee", :designer, db => db.changes.put((aiko, 1), note_by("dee", "Slower")))
  expect not is_allowed("dee", :tester, db => db.changes.put((aiko, 1), note_by("dee", "Slower")))
  expect not is_allowed("dan", :designer, db => db.changes.put((aiko, 1), note_by("dan")))
  expect not is_allowed("dee", :lead, db => db.changes.remove((aiko, 1)))
}

test "nobody reports on a version that doesn't exist" {
  expect is_allowed("tom", :tester, db => db.reports.put("r2", report_by("tom", 1)))
  expect not is_allowed("tom", :tester, db => db.reports.put("r2", report_by("tom", 2)))
}

test "a tester reports in their own name, and it can only be withdrawn" {
  expect not is_allowed("tom", :waiting, db => db.reports.put("r2", report_by("tom")))
  expect not is_allowed("lee", :lead, db => db.reports.put("r2", report_by("tom")))
  expect not is_allowed("tom", :lead, db => db.reports.remove("r1"))

  backdated = Report { ..report_by("tom"), saved_at: Moment.epoch() - 1h }
  expect not is_allowed("tom", :tester, db => db.reports.put("r2", backdated))

  softened = Report { ..report_by("tom"), verdict: :sound }
  expect not is_allowed("tom", :tester, db => db.reports.put("r1", softened))

  by_tom = Report { ..report_by("tom"), withdrawn_by: "tom" }
  by_lee = Report { ..report_by("tom"), withdrawn_by: "lee" }
  expect is_allowed("tom", :tester, db => db.reports.put("r1", by_tom))
  expect is_allowed("lee", :lead, db => db.reports.put("r1", by_lee))
  expect not is_allowed("lee", :designer, db => db.reports.put("r1", by_lee))
  expect not is_allowed("lee", :lead, db => db.reports.put("r1", by_tom))
}

test "someone who is no longer on the team can't withdraw their own report" {
  by_tom = Report { ..report_by("tom"), withdrawn_by: "tom" }
  expect not is_allowed("tom", :waiting, db => db.reports.put("r1", by_tom))
}

test "a withdrawal is neither undone nor put in another name" {
  by_lee = Report { ..report_by("tom"), withdrawn_by: "lee" }
  expect not is_allowed("tom", :lead, db => db.reports.put("gone", report_by("tom")))
  expect not is_allowed("lee", :lead, db => db.reports.put("gone", by_lee))
  expect not is_allowed("tom", :tester, db => db.reports.put("r2", by_lee))
}

test "a tester takes and puts back only their own bouts" {
  expect is_allowed("noor", :tester, db => db.bouts.put(("noor", aiko, aiko), bout_at(1)))
  expect not is_allowed("noor", :waiting, db => db.bouts.put(("noor", aiko, aiko), bout_at(1)))
  expect not is_allowed("lee", :lead, db => db.bouts.put(("noor", aiko, aiko), bout_at(1)))
  expect is_allowed("tom", :tester, db => db.bouts.remove(("tom", aiko, aiko)))
  expect not is_allowed("lee", :lead, db => db.bouts.remove(("tom", aiko, aiko)))
}

// Posts Aiko v2, and saves a bout at that version.
fn post_and_take(edit db: State, user_id: Str) {
  post(edit db, 2, note_by(user_id))
  db.bouts.put((user_id, aiko, aiko), bout_at(2))
}

test "a bout is taken at versions that exist, and keeps them" {
  expect is_allowed("dee", :designer, db => post_and_take(edit db, "dee"))
  expect not is_allowed("tom", :designer, db => post_and_take(edit db, "tom"))
  expect not is_allowed("noor", :tester, db => db.bouts.put(("noor", aiko, aiko), bout_at(2)))
  expect not is_allowed("noor", :tester, db => db.bouts.put(("noor", aiko, bruno), bout_at(1)))

  postdated = Bout { ..bout_at(1), taken_at: Moment.epoch() + 1h }
  expect not is_allowed("noor", :tester, db => db.bouts.put(("noor", aiko, aiko), postdated))
}

fn end_and_start(edit db: State, next: Playtest) {
  db.playtests.put(2, playtest_at(1, cutoff: "b"))
  db.playtests.put(3, next)
}

test "a designer starts a playtest, and can only end it" {
  backdated = Playtest { ..playtest_at(1), started_at: Moment.epoch() - 1h }
  expect is_allowed("dee", :designer, db => end_and_start(edit db, playtest_at(1)))
  expect not is_allowed("dee", :designer, db => end_and_start(edit db, backdated))
  expect not is_allowed("tom", :tester, db => db.playtests.put(2, playtest_at(1, cutoff: "b")))
  expect not is_allowed("lee", :lead, db => db.playtests.put(2, playtest_at(2)))
  expect not is_allowed("lee", :lead, db => db.playtests.put(2, playtest_at(2, cutoff: "b")))
  expect not is_allowed("lee", :lead, db => db.playtests.remove(each(1, 2)))
}

test "who is left out is fixed at the start" {
  was = playtest_at(1, cutoff: each(none, some("b")))
  altered = Playtest { ..was, lineup: Lineup { ..was.lineup, left_out: [bruno] } }
  expect not is_allowed("lee", :lead, db => db.playtests.put(2, altered))
}

test "an ending is neither moved nor undone" {
  expect not is_allowed("lee", :lead, db => db.playtests.put(1, playtest_at(1, cutoff: "z")))
  expect not is_allowed("lee", :lead, db => {
    db.playtests.put(2, playtest_at(1, cutoff: "b"))
    db.playtests.put(1, playtest_at(1))
  })
}

test "a tester joins and leaves for themselves, and only the sheets of an open playtest" {
  expect is_allowed("noor", :tester, db => db.seats.put((2, "noor"), 1))
  expect not is_allowed("noor", :waiting, db => db.seats.put((2, "noor"), 1))
  expect not is_allowed("lee", :lead, db => db.seats.put((2, "noor"), 1))
  expect not is_allowed("noor", :tester, db => db.seats.put((2, "noor"), each(0, 2)))
  expect not is_allowed("noor", :tester, db => db.seats.put((each(1, 3), "noor"), 1))
  expect is_allowed("tom", :tester, db => db.seats.remove((2, "tom")))
  expect not is_allowed("lee", :lead, db => db.seats.remove((2, "tom")))
  expect not is_allowed("tom", :tester, db => db.seats.remove((1, "tom")))
}
