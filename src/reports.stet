// What testers say after sparring.
import calls
import server/backend { Tx, User }
import ../share/pairing { Matchup, Side }
import ../share/status { Status, Verdict }
import ./rows { Remark }
import ./state { State, teammate }

// `a` and `b` have the versions that the tester was shown, and the report is saved for those,
// whatever has been posted since. Returns the pairing's status afterward.
export mutation check_in(
  user: User,
  edit db: State,
  edit tx: Tx,
  a: Side,
  b: Side,
  verdict: Verdict,
  note: Remark,
) -> Status {
  viewer = teammate(user)
  played = matchup_of(a, b)
  _ = db.add_report(edit tx, played, verdict, note)
  db.standing(viewer, played.pairing()).status
}

pub fn matchup_of(a: Side, b: Side) -> Matchup {
  Matchup.between(a, b)
    else fail calls.invalid("A mirror match has the same version on both sides.")
}
