// Who may see and do what. Everyone on the team sees the whole game, and nobody else sees any of
// it, so each way of reading a private table takes a Teammate.
part of state

// A caller who has been let in. Only this module can make one, so a query can't skip the check.
pub check Teammate { pub readonly id: Text, rank: Int }

pub fn teammate(user: User) -> Teammate {
  claim succeeds == (user.role >= Role.tester.rank())

  check_on_team(user.role)
  Teammate { id: user.id, rank: user.role }
}

pub fn as_designer(user: User) -> Teammate {
  caller = teammate(user)
  caller.check_may_design()
  caller
}

pub fn is_on_team(rank: Int) -> Bool { rank >= Role.tester.rank() }
pub fn may_design(rank: Int) -> Bool { rank >= Role.designer.rank() }
pub fn may_lead(rank: Int) -> Bool { rank >= Role.lead.rank() }

fn check_on_team(rank: Int) {
  if not is_on_team(rank) { fail calls.forbidden("A team lead has to let you in first.") }
}

// An edit needs one of these to look up a row too, since a refusal can tell what's saved.
fn check_tester(tx: Tx) -> Teammate {
  claim succeeds == (tx.role >= Role.tester.rank())

  check_on_team(tx.role)
  Teammate { id: tx.user_id, rank: tx.role }
}

fn check_designer(tx: Tx) -> Teammate {
  claim succeeds == (tx.role >= Role.designer.rank())

  caller = check_tester(tx)
  caller.check_may_design()
  caller
}

fn Teammate.check_may_design(self) {
  if not may_design(@rank) { fail calls.forbidden("Only a designer can do that.") }
}

// ## Fighters

// The fighters' ids, in the order of their names.
pub fn State.roster(self, _viewer: Teammate) -> List<Int> {
  claim every id: Int { result.has(id) == (@version_now(id) > 0) }
  claim result.all_distinct(id => id)

  // A proof can't tell that a walk of the name index finds each fighter only once.
  ids = @fighters.all().keys()
  named = ids.map(id => (unicode.name_key(@fighters.get(id)?.profile.name else ""), id))
  named.sorted().map(it => it.1)
}

pub fn State.has_fighter(self, _viewer: Teammate, id: Int) -> Bool { @fighters.has(id) }

pub fn State.fighter(self, _viewer: Teammate, id: Int) -> Fighter {
  @fighters.get(id) else fail calls.not_found("There's no such fighter.")
}

// ## Changes

// Gives the newest first.
pub fn State.changes_to(self, _viewer: Teammate, fighter: Int) -> List<(Side, Change)> {
  @changes.all().under(fighter).reversed().map(row => (side_at(row.key()), row.value()))
}

pub fn State.recent_changes(
  self,
  _viewer: Teammate,
  cursor: Str,
  limit: Int,
) -> store.Page<(Side, Change)> {
  newest_first = @changes.all_by(it => it.time).reversed()
  newest_first.page(cursor, limit, (key, change) => some((side_at(key), copy change)))
}

fn side_at(key: (Int, Int)) -> Side { Side { fighter: key.0, version: key.1 } }

pub fn State.change(self, _viewer: Teammate, side: Side) -> Change {
  @changes.get((side.fighter, side.version))
    else fail calls.not_found("That fighter has no such version.")
}

pub fn Teammate.may_correct(self, change: Change) -> Bool { may_correct(@id, @rank, change) }

fn may_correct(user_id: Str, rank: Int, change: Change) -> Bool {
  may_design(rank) and change.author_id == user_id
}

// ## Reports

pub fn State.standing(self, viewer: Teammate, pairing: Pairing) -> Standing {
  claim succeeds == (@version_now(pairing.low) > 0 and @version_now(pairing.high) > 0)
  claim if succeeds {
    result.matchup.low.fighter == pairing.low
      and result.matchup.high.fighter == pairing.high
      and @bears_out(result)
  }

  Standing.of(@current(viewer, pairing), @reports_without_ids(pairing))
}

// The board reads these for every square, so they leave out the ids that `reports_on` has to copy.
fn State.reports_without_ids(self, pairing: Pairing) -> List<Report> {
  claim every report in result {
    any id: Text { @report(id) == report }
  }

  claim every id: Text {
    if @report(id) is some(report)
        and report.played.low.fighter == pairing.low
        and report.played.high.fighter == pairing.high {
      result.has(report)
    }
  }

  @reports.all_with_key(it => it.pairing, (pairing.low, pairing.high)).values()
}

// The pairing with both fighters as they are now.
pub fn State.current(self, viewer: Teammate, pairing: Pairing) -> Matchup {
  Matchup { low: @latest(viewer, pairing.low), high: @latest(viewer, pairing.high) }
}

fn State.latest(self, viewer: Teammate, fighter: Int) -> Side {
  Side { fighter, version: @fighter(viewer, fighter).version }
}

// Whether nobody has played the fighter at this version, against anyone.
pub fn State.is_unplayed(self, _viewer: Teammate, side: Side) -> Bool {
  claim result == not @has_played(side.fighter, side.version)

  @reports.count_by(it => it.version, (side.fighter, side.version)) == 0
}

// Gives each with its id, and the newest first.
pub fn State.reports_on(self, _viewer: Teammate, pairing: Pairing) -> List<(Text, Report)> {
  claim every it in result { @report(it.0) == it.1 and it.1.played.pairing() == pairing }
  claim every id: Text {
    if @report(id) is some(report) and report.played.pairing() == pairing {
      result.has((id, report))
    }
  }

  @reports.all_with_key(it => it.pairing, (pairing.low, pairing.high)).reversed().to_list()
}

pub fn State.recent_reports(
  self,
  _viewer: Teammate,
  cursor: Str,
  limit: Int,
) -> store.Page<(Text, Report)> {
  @reports.all().reversed().page(cursor, limit, (id, report) => some((copy id, copy report)))
}

pub fn Teammate.may_withdraw(self, report: Report) -> Bool { may_withdraw(@id, @rank, report) }

fn may_withdraw(user_id: Str, rank: Int, report: Report) -> Bool {
  may_lead(rank) or (is_on_team(rank) and report.tester_id == user_id)
}

// ## Bouts

pub fn State.own_bouts(self, viewer: Teammate) -> List<Bout> {
  @bouts.all().under(viewer.id).values()
}

// Gives each with the id of its tester.
pub fn State.bouts_on(self, _viewer: Teammate, pairing: Pairing) -> List<(Text, Bout)> {
  @bouts
    .all_with_key(it => it.pairing, (pairing.low, pairing.high))
    .map(row => (row.key().0, row.value()))
}

// ## Playtests

pub fn State.playtest(self, _viewer: Teammate, id: Int) -> Playtest {
  @playtests.get(id) else fail calls.not_found("There's no such playtest.")
}

// Gives it with its id.
pub fn State.open_playtest(self, _viewer: Teammate) -> (Int, Playtest)? {
  claim if result is some((id, playtest)) {
    @saved_playtest(id) == playtest and playtest.ending is none
  }

  @playtests.find(it => it.open, rows.open_key)
}

// Gives each with its id, and the newest first.
pub fn State.all_playtests(self, _viewer: Teammate) -> List<(Int, Playtest)> {
  @playtests.all().reversed().to_list()
}

pub fn State.own_sheet(self, viewer: Teammate, playtest_id: Int) -> Int? {
  @seats.get((playtest_id, viewer.id))
}

// Gives each person's id, with the number of their sheet.
pub fn State.seats_in(self, _viewer: Teammate, playtest_id: Int) -> List<(Text, Int)> {
  @seats.all().under(playtest_id).map(row => (row.key().1, row.value()))
}
