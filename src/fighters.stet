// The roster, which designers keep.
import calls { Edit }
import server/backend { Tx, User }
import ../share/pairing { Side, Version }
import ./rows { FighterName, Profile, Style }
import ./state { State, Teammate, teammate }

pub data ListedFighter {
  key id: Int,
  name: FighterName,
  style: Style,
  version: Version,
  changed_at: Moment,
  is_unplayed: Bool,  // since that change
  is_retired: Bool,
}

pub fn listed(db: State, viewer: Teammate, id: Int) -> ListedFighter {
  claim if db.is_valid() { succeeds == (db.version_now(id) > 0) }
  claim if succeeds { result.id == id and is_true_of(db, result) }

  fighter = db.fighter(viewer, id)
  latest = Side { fighter: id, version: fighter.version }
  ListedFighter {
    id,
    name: fighter.profile.name,
    style: fighter.profile.style,
    version: fighter.version,
    changed_at: db.change(viewer, latest).posted_at,
    is_unplayed: db.is_unplayed(viewer, latest),
    is_retired: fighter.is_retired,
  }
}

pub spec fn is_true_of(db: State, fighter: ListedFighter) -> Bool {
  fighter.version == db.version_now(fighter.id)
    and fighter.is_retired == not db.is_active(fighter.id)
    and fighter.is_unplayed == not db.has_played(fighter.id, fighter.version)
}

export query list(user: User, db: State) -> List<ListedFighter> {
  listed_roster(db, teammate(user))
}

pub fn listed_roster(db: State, viewer: Teammate) -> List<ListedFighter> {
  claim if db.is_valid() { succeeds }
  claim if succeeds {
    result.all_distinct(it => it.id)
      and (every id: Int { result.any(it => it.id == id) == (db.version_now(id) > 0) })
      and every it in result { is_true_of(db, it) }
  }

  db.roster(viewer).map(id => listed(db, viewer, id))
}

export query one(user: User, db: State, id: Int) -> ListedFighter { listed(db, teammate(user), id) }

// Returns the new fighter's id.
export mutation add(edit db: State, edit tx: Tx, profile: Profile) -> Int {
  db.add_fighter(tx, profile)
}

export mutation update(
  user: User,
  edit db: State,
  edit tx: Tx,
  id: Int,
  change: Edit<Profile>,
) -> Profile {
  claim db.outdates_nothing_in(old db)

  profile = change.over(db.fighter(teammate(user), id).profile)
  db.set_profile(tx, id, profile)
  profile
}

// A retired fighter is off the board, but a tester who was already playing them can still check in.
export mutation set_retired(edit db: State, edit tx: Tx, id: Int, is_retired: Bool) {
  claim db.outdates_nothing_in(old db)

  db.set_retired(tx, id, is_retired)
}
