// What testers say after sparring.
import calls
import server/backend { Tx, User }
import ../share/pairing { Matchup, Side }
import ../share/status { Status, Verdict }
import ./account
import ./rows { Remark, Report }
import ./state { State, Teammate, teammate }

pub data ShownReport {
  key id: Text,
  played: Matchup,
  title: Text,
  is_current: Bool,  // Neither fighter has been changed since the versions that were played.
  verdict: Verdict,
  note: Text,
  tester: Text,
  saved_at: Moment,
  withdrawn_by: Text?,
  may_withdraw: Bool,
}

pub fn shown(db: State, viewer: Teammate, id: Str, report: Report) -> ShownReport {
  ShownReport {
    id,
    played: report.played,
    title: title_of(db, viewer, report.played),
    is_current: report.played == db.current(viewer, report.played.pairing()),
    verdict: report.verdict,
    note: report.note,
    tester: account.name_of(db, report.tester_id),
    saved_at: report.saved_at,
    withdrawn_by: report.withdrawn_by.map(user_id => account.name_of(db, user_id)),
    may_withdraw: report.withdrawn_by is none and viewer.may_withdraw(report),
  }
}

// As in "Mara v2 vs Bruno v1".
pub fn title_of(db: State, viewer: Teammate, matchup: Matchup) -> Text {
  [matchup.low, matchup.high]
    .map(side => "{db.fighter(viewer, side.fighter).profile.name} v{side.version}")
    .join(" vs ")
}

// `a` and `b` have the versions that the tester was shown, and the report is saved for those,
// whatever has been posted since. Returns the pairing's status afterward.
export mutation check_in(
  user: User,
  edit db: State,
  edit tx: Tx,
  a: Side,
  b: Side,
  verdict: Verdict,
  note: Remark,
) -> Status {
  viewer = teammate(user)
  played = matchup_of(a, b)
  _ = db.add_report(edit tx, played, verdict, note)
  db.drop_bout(tx, played.pairing())
  db.standing(viewer, played.pairing()).status
}

export mutation withdraw(edit db: State, edit tx: Tx, id: Text) { db.withdraw_report(tx, id) }

pub fn matchup_of(a: Side, b: Side) -> Matchup {
  Matchup.between(a, b)
    else fail calls.invalid("A mirror match has the same version on both sides.")
}
