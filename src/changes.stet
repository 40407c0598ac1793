// The notes that designers post when they adjust a fighter.
import calls { Edit }
import server/backend { Tx, User }
import ../share/pairing { Side, Version }
import ./account
import ./roles { Role }
import ./rows { Change, ChangeNote }
import ./state { State, Teammate, teammate }

pub data ShownChange {
  key side: Side,  // the fighter, at the version that this change made
  fighter_name: Text,
  note: ChangeNote,
  author: Text,
  posted_at: Moment,
  is_corrected: Bool,
  may_correct: Bool,
}

pub fn shown(db: State, viewer: Teammate, side: Side, change: Change) -> ShownChange {
  ShownChange {
    side,
    fighter_name: db.fighter(viewer, side.fighter).profile.name,
    note: change.note,
    author: account.name_of(db, change.author_id),
    posted_at: change.posted_at,
    is_corrected: change.is_corrected,
    may_correct: viewer.may_correct(change),
  }
}

// Gives the newest first.
export query of_fighter(user: User, db: State, fighter: Int) -> List<ShownChange> {
  viewer = teammate(user)
  db.changes_to(viewer, fighter).map(((side, change)) => shown(db, viewer, side, change))
}

// Returns the fighter's new version. Two designers who post at once have made two changes, so
// neither is refused.
export mutation post(edit db: State, edit tx: Tx, fighter: Int, note: ChangeNote) -> Version {
  claim succeeds == (old tx.role >= Role.designer.rank() and old db.version_now(fighter) > 0)
  claim if succeeds { db.is_one_change_after(old db, fighter) }
  claim if old db.is_valid() { db.is_valid() }

  db.post_change(tx, fighter, note)
}

// Rewords a note, which outdates nothing.
export mutation correct(
  user: User,
  edit db: State,
  edit tx: Tx,
  side: Side,
  note: Edit<ChangeNote>,
) -> ChangeNote {
  claim db.outdates_nothing_in(old db)

  reworded = note.over(db.change(teammate(user), side).note)
  db.correct_change(tx, side, reworded)
  reworded
}
