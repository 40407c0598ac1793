// All that's known about one pairing.
import server/backend { User }
import ../share/pairing { Pairing }
import ./changes { ShownChange }
import ./fighters { ListedFighter }
import ./reports { ShownReport }
import ./standing { Standing }
import ./state { State, Teammate, teammate }

// The lists have the newest first.
pub data PairingRecord {
  first: ListedFighter,
  second: ListedFighter,
  standing: Standing,
  unplayed_changes: List<ShownChange>,
  reports: List<ShownReport>,
}

export query record(user: User, db: State, a: Int, b: Int) -> PairingRecord {
  (viewer, pairing) = (teammate(user), Pairing.between(a, b))
  PairingRecord {
    first: fighters.listed(db, viewer, a),
    second: fighters.listed(db, viewer, b),
    standing: db.standing(viewer, pairing),
    unplayed_changes: unplayed_changes(db, viewer, pairing),
    reports: db.reports_on(viewer, pairing).map(((id, it)) => reports.shown(db, viewer, id, it)),
  }
}

// What has been changed in either fighter since they last met. If they never have, that's nothing.
pub fn unplayed_changes(db: State, viewer: Teammate, pairing: Pairing) -> List<ShownChange> {
  var unplayed = List<ShownChange>()
  for fighter in pairing.fighters() {
    since = newest_played(db, viewer, pairing, fighter) else continue
    for (side, change) in db.changes_to(viewer, fighter) {
      if side.version > since { unplayed.push(changes.shown(db, viewer, side, change)) }
    }
  }

  unplayed.sort_by(change => -change.posted_at.ms())
  unplayed
}

// The fighter's latest version that has been played in this pairing.
pub fn newest_played(db: State, viewer: Teammate, pairing: Pairing, fighter: Int) -> Int? {
  db.reports_on(viewer, pairing)
    .filter(((_, report)) => report.withdrawn_by is none)
    .map(((_, report)) => report.played.version_of(fighter))
    .max()
}
