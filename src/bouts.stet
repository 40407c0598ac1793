// A tester takes a bout before going off to play it. That tells the others, and remembers the
// versions that the tester was shown, however the list changes while they're away.
import server/backend { Tx, User }
import ../share/pairing { Matchup, Pairing }
import ./account
import ./reports
import ./state { State, Teammate, teammate }

pub data OwnBout { key matchup: Matchup, title: Text, taken_at: Moment, is_current: Bool }

// After this long, the others aren't told that someone is on a bout, in case it was forgotten.
const shown_for = 12h

export query mine(user: User, db: State) -> List<OwnBout> {
  viewer = teammate(user)
  db.own_bouts(viewer).sorted_by(bout => bout.taken_at).map(bout => OwnBout {
    title: reports.title_of(db, viewer, bout.matchup),
    matchup: bout.matchup,
    taken_at: bout.taken_at,
    is_current: bout.matchup == db.current(viewer, bout.matchup.pairing()),
  })
}

// The names of the others who are playing just these versions.
pub fn others_on(db: State, viewer: Teammate, matchup: Matchup, now: Moment) -> List<Text> {
  db.bouts_on(viewer, matchup.pairing())
    .filter(((tester_id, bout)) => {
      tester_id != viewer.id and bout.matchup == matchup and now - bout.taken_at < shown_for
    })
    .map(((tester_id, _)) => account.name_of(db, tester_id))
}

// Several people may take the same bout, since it takes two to spar.
export mutation take_on(edit db: State, edit tx: Tx, matchup: Matchup) { db.take_bout(tx, matchup) }

export mutation put_back(edit db: State, edit tx: Tx, pairing: Pairing) {
  db.drop_bout(tx, pairing)
}
