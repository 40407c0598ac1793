// Every change to the game's tables. Each asks access.stet first, and refuses in words that the
// person can act on, where a broken rule would only give them an error.
part of state

// ## Fighters

// Returns the new fighter's id.
pub fn State.add_fighter(edit self, tx: Tx, profile: Profile) -> Int {
  caller = check_designer(tx)
  id = @fighters.size() + 1
  @check_name(caller, id, profile.name)
  @fighters.insert(id, Fighter { profile })
  @changes.insert((id, 1), signed(tx, "Joined the roster."))
  id
}

pub fn State.set_profile(edit self, tx: Tx, id: Int, profile: Profile) {
  caller = check_designer(tx)
  fighter = @fighter(caller, id)
  if profile.name != fighter.profile.name { @check_name(caller, id, profile.name) }
  @fighters.put(id, Fighter { ..fighter, profile })
}

pub fn State.set_retired(edit self, tx: Tx, id: Int, is_retired: Bool) {
  caller = check_designer(tx)
  fighter = @fighter(caller, id)
  @fighters.put(id, Fighter { ..fighter, is_retired })
}

// This asks more than FighterName and the name index do, since saved names have to pass those.
fn State.check_name(self, _caller: Teammate, id: Int, name: Str) {
  reading = as_read(name)
  if reading.is_empty() {
    fail calls.invalid("Enter a name that can be seen.", field: "name")
  }

  for row in @fighters.all() {
    holder = row.value().profile.name
    if row.key() != id and as_read(holder) == reading {
      fail calls.invalid("There's already a fighter called {holder}.", field: "name")
    }
  }
}

// A page draws any run of spaces as one, and some characters not at all.
fn as_read(name: Str) -> Text {
  visible = unicode.split_where(name, is_unseen).join("")
  unicode.name_key(unicode.words(visible).join(" "))
}

fn is_unseen(c: Char) -> Bool {
  unicode.is_default_ignorable(c) or (unicode.category(c) is :control and not c.is_space())
}

// ## Changes

// Returns the fighter's new version.
pub fn State.post_change(edit self, tx: Tx, id: Int, note: ChangeNote) -> Version {
  claim if succeeds { @version_of(id) == old @version_of(id) + 1 }
  claim every other: Int { other == id or @version_of(other) == old @version_of(other) }

  caller = check_designer(tx)
  var fighter = @fighter(caller, id)
  fighter.version += 1
  @fighters.put(id, fighter)
  @changes.insert((id, fighter.version), signed(tx, note))
  fighter.version
}

fn signed(tx: Tx, note: ChangeNote) -> Change {
  Change { note, author_id: tx.user_id, posted_at: tx.now }
}

pub fn State.correct_change(edit self, tx: Tx, side: Side, note: ChangeNote) {
  caller = check_designer(tx)
  change = @change(caller, side)
  if not may_correct(tx.user_id, tx.role, change) {
    fail calls.forbidden("Only the designer who posted a note can reword it.")
  }

  if note == change.note { return }
  @changes.put((side.fighter, side.version), Change { ..change, note, is_corrected: true })
}

// ## Reports

// Returns the report's id.
pub fn State.add_report(
  edit self,
  edit tx: Tx,
  played: Matchup,
  verdict: Verdict,
  note: Remark,
) -> Text {
  // It's saved for the versions that were given, and a newer one is no reason to refuse it.
  claim succeeds == (old tx.role >= Role.tester.rank() and old @has_had(played))
  claim if succeeds {
    @reports.row(result) is some(saved) and saved.played == played and saved.verdict == verdict
  }

  @check_has_had(check_tester(tx), played)
  id = tx.new_id()
  @reports.insert(id, Report { played, verdict, note, tester_id: tx.user_id, saved_at: tx.now })
  id
}

pub fn State.withdraw_report(edit self, tx: Tx, id: Str) {
  check_on_team(tx.role)
  report = @reports.get(id) else fail calls.not_found("There's no such report.")
  if not may_withdraw(tx.user_id, tx.role, report) {
    fail calls.forbidden("Only its tester or a lead can withdraw a report.")
  }

  if report.withdrawn_by is none {
    @reports.put(id, Report { ..report, withdrawn_by: tx.user_id })
  }
}

fn State.check_has_had(self, caller: Teammate, matchup: Matchup) {
  @check_version(caller, matchup.low)
  @check_version(caller, matchup.high)
}

fn State.check_version(self, caller: Teammate, side: Side) {
  if side.version > @fighter(caller, side.fighter).version {
    fail calls.not_found("That fighter has no such version.")
  }
}

// ## Bouts

// If the tester has this pairing already, it stays at the versions that they first took.
pub fn State.take_bout(edit self, tx: Tx, matchup: Matchup) {
  @check_has_had(check_tester(tx), matchup)
  key = (tx.user_id, matchup.low.fighter, matchup.high.fighter)
  if not @bouts.has(key) { @bouts.insert(key, Bout { matchup, taken_at: tx.now }) }
}

pub fn State.drop_bout(edit self, tx: Tx, pairing: Pairing) {
  check_on_team(tx.role)
  @bouts.remove((tx.user_id, pairing.low, pairing.high))
}

// ## Playtests

// Returns the new playtest's id.
pub fn State.start_playtest(edit self, tx: Tx, lineup: Lineup) -> Int {
  proved require @is_fit_to_start(lineup.bouts) and has_nobody_left_out(lineup)

  _ = check_designer(tx)
  id = @playtests.size() + 1
  @playtests.insert(id, Playtest { lineup, started_at: tx.now })
  id
}

pub fn State.end_playtest(edit self, edit tx: Tx, id: Int) {
  playtest = @still_open(check_designer(tx), id)
  ending = Ending { ended_at: tx.now, cutoff: tx.new_id() }
  @playtests.put(id, Playtest { ..playtest, ending })
}

pub fn State.join_sheet(edit self, tx: Tx, playtest_id: Int, sheet: Int) {
  playtest = @still_open(check_tester(tx), playtest_id)
  if not (1 <= sheet <= playtest.lineup.sheet_count) {
    fail calls.not_found("There's no such sheet.")
  }

  @seats.put((playtest_id, tx.user_id), sheet)
}

pub fn State.leave_sheet(edit self, tx: Tx, playtest_id: Int) {
  _ = @still_open(check_tester(tx), playtest_id)
  @seats.remove((playtest_id, tx.user_id))
}

// A call names its playtest, so that one from a screen that's behind can't reach the next.
fn State.still_open(self, caller: Teammate, id: Int) -> Playtest {
  playtest = @playtest(caller, id)
  if playtest.ending is not none { fail calls.invalid("That playtest has ended.") }
  playtest
}
