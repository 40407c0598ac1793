// What each rule in `State.rules` and `State.invariants` tests. None of this calls access.stet, so
// that one slip can't loosen both a mutation and the rule that stands behind it.
part of state

fn names_are_own(before: State, after: State, tx: Tx) -> Bool {
  tx.role >= Role.lead.rank()
    or after.names.all_changes(before.names, (user_id, _, _) => user_id == tx.user_id)
}

fn roster_is_designed(before: State, after: State, tx: Tx) -> Bool {
  after.fighters.all_changes(before.fighters, (_, _, fighter) => {
    tx.role >= Role.designer.rank() and fighter is not none
  })
}

fn versions_follow_notes(before: State, after: State) -> Bool {
  each_version_has_a_note = after.fighters.all_changes(before.fighters, (id, _, _) => {
    (was, is_now) = (before.version_of(id), after.version_of(id))
    is_now == was or (is_now == was + 1 and after.changes.has((id, is_now)))
  })

  each_note_is_a_version = after.changes.all_changes(before.changes, ((id, version), was, _) => {
    was is not none or before.version_of(id) < version == after.version_of(id)
  })

  each_version_has_a_note and each_note_is_a_version
}

fn notes_are_signed(before: State, after: State, tx: Tx) -> Bool {
  after.changes.all_changes(before.changes, (_, was, is_now) => {
    change = is_now else return false
    tx.role >= Role.designer.rank()
      and change.author_id == tx.user_id
      and change.author_id == (was?.author_id else tx.user_id)
      and change.posted_at == (was?.posted_at else tx.now)
  })
}

fn played_versions_exist(before: State, after: State) -> Bool {
  after.reports.all_new_values(before.reports, it => it.played, played => after.has_had(played))
}

fn reports_are_signed(before: State, after: State, tx: Tx) -> Bool {
  after.reports.all_changes(before.reports, (_, old_report, new_report) => {
    report = new_report else return false
    if old_report is some(was) { is_withdrawal(was, report, tx) } else { is_signed(report, tx) }
  })
}

fn is_signed(report: Report, tx: Tx) -> Bool {
  tx.role >= Role.tester.rank()
    and report.tester_id == tx.user_id
    and report.saved_at == tx.now
    and report.withdrawn_by is none
}

fn is_withdrawal(was: Report, report: Report, tx: Tx) -> Bool {
  tx.role >= Role.tester.rank()
    and (was.tester_id == tx.user_id or tx.role >= Role.lead.rank())
    and was.withdrawn_by is none
    and report == Report { ..was, withdrawn_by: tx.user_id }
}

fn bouts_are_own(before: State, after: State, tx: Tx) -> Bool {
  after.bouts.all_changes(before.bouts, ((tester_id, _, _), _, _) => {
    tester_id == tx.user_id and tx.role >= Role.tester.rank()
  })
}

fn bouts_keep_their_versions(before: State, after: State, tx: Tx) -> Bool {
  after.bouts.all_changes(before.bouts, ((_, low, high), was, is_now) => {
    bout = is_now else return true
    was is none
      and (bout.matchup.low.fighter, bout.matchup.high.fighter) == (low, high)
      and after.has_had(bout.matchup)
      and bout.taken_at == tx.now
  })
}

fn playtests_keep_their_bouts(before: State, after: State, tx: Tx) -> Bool {
  after.playtests.all_changes(before.playtests, (_, old_playtest, new_playtest) => {
    playtest = new_playtest else return false
    if tx.role < Role.designer.rank() { return false }
    was = old_playtest else return playtest.started_at == tx.now and playtest.ending is none
    was.ending is none and playtest == Playtest { ..was, ending: playtest.ending }
  })
}

fn seats_are_own(before: State, after: State, tx: Tx) -> Bool {
  after.seats.all_changes(before.seats, ((playtest_id, user_id), _, seat) => {
    playtest = after.playtests.get(playtest_id) else return false
    if seat is some(sheet) and not (1 <= sheet <= playtest.lineup.sheet_count) { return false }
    user_id == tx.user_id and tx.role >= Role.tester.rank() and playtest.ending is none
  })
}

fn no_version_is_lost(before: State, after: State) -> Bool {
  after.fighters.all_changes(before.fighters, (id, _, _) => {
    after.version_of(id) >= before.version_of(id)
  })
}

fn latest_versions_have_notes(before: State, after: State) -> Bool {
  each_new_version_has_one = after.fighters.all_changes(before.fighters, (id, _, _) => {
    version = after.version_of(id)
    version == before.version_of(id) or after.changes.has((id, version))
  })

  each_new_version_has_one
    and after.changes.all_changes(before.changes, (_, _, change) => change is not none)
}

fn State.has_valid_rows(self) -> Bool {
  claim result == @is_valid()

  @reports.all().values().all(report => @has_had(report.played))
    and @fighters.all().keys().all(id => @changes.has((id, @version_of(id))))
}

// It's 0 for a fighter that doesn't exist.
fn State.version_of(self, fighter: Int) -> Int { @fighters.get(fighter)?.version else 0 }

// Whether both fighters have been at these versions.
fn State.has_had(self, matchup: Matchup) -> Bool {
  matchup.low.version <= @version_of(matchup.low.fighter)
    and matchup.high.version <= @version_of(matchup.high.fighter)
}
