// What testers say after sparring.
import calls
import server/backend { Tx, User }
import ../share/pairing { Matchup, Side }
import ../share/status { Status, Verdict }
import ./account
import ./roles { Role }
import ./rows { Remark, Report }
import ./state { State, Teammate, teammate }

pub data ShownReport {
  key id: Text,
  played: Matchup,
  title: Text,
  is_current: Bool,  // Neither fighter has been changed since the versions that were played.
  verdict: Verdict,
  note: Text,
  tester: Text,
  saved_at: Moment,
  withdrawn_by: Text?,
  may_withdraw: Bool,
}

pub fn shown(db: State, viewer: Teammate, id: Str, report: Report) -> ShownReport {
  ShownReport {
    id,
    played: report.played,
    title: title_of(db, viewer, report.played),
    is_current: report.played == db.current(viewer, report.played.pairing()),
    verdict: report.verdict,
    note: report.note,
    tester: account.name_of(db, report.tester_id),
    saved_at: report.saved_at,
    withdrawn_by: report.withdrawn_by.map(user_id => account.name_of(db, user_id)),
    may_withdraw: report.withdrawn_by is none and viewer.may_withdraw(report),
  }
}

// As in "Mara v2 vs Bruno v1".
pub fn title_of(db: State, viewer: Teammate, matchup: Matchup) -> Text {
  [matchup.low, matchup.high]
    .map(side => "{db.fighter(viewer, side.fighter).profile.name} v{side.version}")
    .join(" vs ")
}

// `a` and `b` have the versions that the tester was shown, and the report is saved for those,
// whatever has been posted since. Returns the pairing's status afterward.
export mutation check_in(
  user: User,
  edit db: State,
  edit tx: Tx,
  a: Side,
  b: Side,
  verdict: Verdict,
  note: Remark,
) -> Status {
  // Nothing but a version that never existed is a reason to refuse a tester, so a newer one isn't.
  claim succeeds
    == (min(user.role, old tx.role) >= Role.tester.rank()
      and old db.has_reached(a)
      and old db.has_reached(b)
      and (a.fighter != b.fighter or a.version == b.version))

  // It adds one report, which says what the tester sent, and alters no other.
  claim if succeeds {
    any id: Text {
      old db.report(id) is none
        and db.report(id) is some(saved)
        and is_on(saved, a, b)
        and (saved.verdict, saved.note, saved.tester_id) == (verdict, note, old tx.user_id)
        and saved.withdrawn_by is none
        and every other: Text { other == id or db.report(other) == old db.report(other) }
    }
  }

  // The tester is told how the pairing stands at its latest versions.
  claim if succeeds {
    every latest: Matchup {
      if db.is_current(latest)
          and latest.low.fighter == min(a.fighter, b.fighter)
          and latest.high.fighter == max(a.fighter, b.fighter) {
        result == db.status_at(latest)
      }
    }
  }

  claim db.has_roster_of(old db) and if old db.is_valid() { db.is_valid() }

  // It ends the tester's bout on that pairing, and no other.
  claim if succeeds {
    every tester_id: Text, low: Int, high: Int {
      if tester_id == old tx.user_id
          and low == min(a.fighter, b.fighter)
          and high == max(a.fighter, b.fighter) {
        db.bout(tester_id, low, high) is none
      } else {
        db.bout(tester_id, low, high) == old db.bout(tester_id, low, high)
      }
    }
  }

  viewer = teammate(user)
  played = matchup_of(a, b)
  _ = db.add_report(edit tx, played, verdict, note)
  db.drop_bout(tx, played.pairing())
  db.standing(viewer, played.pairing()).status
}

spec fn is_on(report: Report, a: Side, b: Side) -> Bool {
  (report.played.low == a and report.played.high == b)
    or (report.played.low == b and report.played.high == a)
}

export mutation withdraw(edit db: State, edit tx: Tx, id: Text) { db.withdraw_report(tx, id) }

pub fn matchup_of(a: Side, b: Side) -> Matchup {
  Matchup.between(a, b)
    else fail calls.invalid("A mirror match has the same version on both sides.")
}
