// What the saved rows say, for claims to use. None of this is ever run. It looks at every row, and
// shares no index or helper with the queries that it judges.
part of state

// ## Fighters

// It's 0 for a fighter that doesn't exist.
pub spec fn State.version_now(self, fighter: Int) -> Int { @fighters.row(fighter)?.version else 0 }

// Whether the fighter is at this version, or once was.
pub spec fn State.has_reached(self, side: Side) -> Bool {
  side.version <= @version_now(side.fighter)
}

pub spec fn State.is_active(self, fighter: Int) -> Bool {
  @fighters.row(fighter) is some(found) and not found.is_retired
}

pub spec fn State.is_called(self, fighter: Int, name: Text) -> Bool {
  @fighters.row(fighter) is some(found) and found.profile.name == name
}

// Whether both fighters are at these versions now.
pub spec fn State.is_current(self, matchup: Matchup) -> Bool {
  matchup.low.version == @version_now(matchup.low.fighter)
    and matchup.high.version == @version_now(matchup.high.fighter)
}

// ## Reports and bouts

pub spec fn State.report(self, id: Text) -> Report? { @reports.row(id) }

pub spec fn State.bout(self, tester_id: Text, low: Int, high: Int) -> Bout? {
  @bouts.row((tester_id, low, high))
}

// Whether any report that hasn't been withdrawn passes the test.
pub spec fn State.any_report(self, passes: fn(Report) -> Bool) -> Bool {
  any id: Text {
    @reports.row(id) is some(report) and report.withdrawn_by is none and passes(report)
  }
}

// Whether somebody has played the fighter at this version, against anyone.
pub spec fn State.has_played(self, fighter: Int, version: Int) -> Bool {
  @any_report(it => {
    (it.played.low.fighter == fighter and it.played.low.version == version)
      or (it.played.high.fighter == fighter and it.played.high.version == version)
  })
}

pub spec fn State.is_recently_changed(self, fighter: Int) -> Bool {
  @is_active(fighter) and not @has_played(fighter, @version_now(fighter))
}

// ## Pairings

spec fn is_on_pairing(report: Report, matchup: Matchup) -> Bool {
  report.played.low.fighter == matchup.low.fighter
    and report.played.high.fighter == matchup.high.fighter
}

pub spec fn State.status_at(self, matchup: Matchup) -> Status {
  if @any_report(it => it.played == matchup and it.verdict is :broken) { return :broken }
  if @any_report(it => it.played == matchup) { return :fresh }
  if @any_report(it => is_on_pairing(it, matchup)) { :outdated } else { :never_tried }
}

pub spec fn State.was_last_played(self, matchup: Matchup, time: Moment?) -> Bool {
  last = time else return not @any_report(it => is_on_pairing(it, matchup))
  @any_report(it => is_on_pairing(it, matchup) and it.saved_at == last)
    and not @any_report(it => is_on_pairing(it, matchup) and it.saved_at > last)
}

// Whether the standing has its fighters' latest versions, and says what their reports do.
pub spec fn State.bears_out(self, standing: Standing) -> Bool {
  @is_current(standing.matchup)
    and standing.status == @status_at(standing.matchup)
    and @was_last_played(standing.matchup, standing.last_played)
}

// ## Playtests

pub spec fn State.saved_playtest(self, id: Int) -> Playtest? { @playtests.row(id) }

// Whether the bouts have every recently changed fighter, and no pairing twice. Each is between
// active fighters, as they are now, and is outdated or never tried.
pub spec fn State.is_fit_to_start(self, bouts: [Matchup]) -> Bool {
  plays_them_all = every fighter: Int {
    if @is_recently_changed(fighter) {
      bouts.any(it => it.low.fighter == fighter or it.high.fighter == fighter)
    }
  }

  plays_them_all
    and bouts.all_distinct(it => (it.low.fighter, it.high.fighter))
    and every it in bouts {
      @is_active(it.low.fighter)
        and @is_active(it.high.fighter)
        and @is_current(it)
        and not @any_report(report => report.played == it)
    }
}

pub spec fn has_nobody_left_out(lineup: Lineup) -> Bool {
  every fighter in lineup.left_out {
    every it in lineup.bouts { it.low.fighter != fighter and it.high.fighter != fighter }
  }
}

// Whether each who was ticked exists, and just the active ones are left out.
pub spec fn State.follows_the_ticks(self, lineup: Lineup, ticked: [Int]) -> Bool {
  ticked.all(fighter => @version_now(fighter) > 0) and every fighter: Int {
    lineup.left_out.has(fighter) == (ticked.has(fighter) and @is_active(fighter))
  }
}

// This leaves out those that were saved after any `ending`.
spec fn State.any_report_until(self, ending: Ending?, passes: fn(Report) -> Bool) -> Bool {
  any id: Text {
    @reports.row(id) is some(report)
      and report.withdrawn_by is none
      and passes(report)
      and if ending is some(end) { id < end.cutoff }
  }
}

pub spec fn State.outcome_at(self, bout: Matchup, ending: Ending?) -> Outcome {
  if @any_report_until(ending, it => it.played == bout and it.verdict is :broken) { return :broken }
  if @any_report_until(ending, it => it.played == bout) { return :sound }
  if ending is not none { return :not_played }
  if not @is_active(bout.low.fighter) or not @is_active(bout.high.fighter) { return :not_needed }
  has_later_report = @any_report(it => {
    is_on_pairing(it, bout)
      and it.played != bout
      and not (it.played.low.version < bout.low.version
        or it.played.high.version < bout.high.version)
  })

  if has_later_report { :not_needed } else { :left }
}

// ## From one state to the next

// Whether `changed` has gone up by a version, with the rest of the roster and every report as it
// was.
pub spec fn State.is_one_change_after(self, before: State, changed: Int) -> Bool {
  identical(@reports, before.reports) and every id: Int {
    @is_active(id) == before.is_active(id)
      and @version_now(id) == before.version_now(id) + (if id == changed { 1 } else { 0 })
  }
}

// Whether every fighter's version and every report is as it was, and so every status too.
pub spec fn State.outdates_nothing_in(self, before: State) -> Bool {
  identical(@reports, before.reports)
    and every id: Int { @version_now(id) == before.version_now(id) }
}

pub spec fn State.has_roster_of(self, before: State) -> Bool {
  identical(@fighters, before.fighters) and identical(@changes, before.changes)
}

// Whether the playtest `added` is new, and every other row of every table is as it was.
pub spec fn State.is_one_playtest_after(self, before: State, added: Int) -> Bool {
  identical(self, State { ..before, playtests: @playtests })
    and before.playtests.row(added) is none
    and every id: Int {
      id == added or identical(@playtests.row(id), before.playtests.row(id))
    }
}

// ## What `State.invariants` keeps true

pub spec fn State.is_valid(self) -> Bool {
  reports_are_on_real_versions = every id: Text {
    if @reports.row(id) is some(report) {
      @has_reached(report.played.low) and @has_reached(report.played.high)
    }
  }

  fighters_have_notes = every id: Int {
    if @fighters.row(id) is some(fighter) { @changes.row((id, fighter.version)) is not none }
  }

  reports_are_on_real_versions and fighters_have_notes
}

pub proof fn a_new_state_is_valid() { claim State {}.is_valid() }
