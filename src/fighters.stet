// The roster, which designers keep.
import fields
import server/backend { Tx, User }
import ./rows { Profile }
import ./state { State, teammate }

pub data ListedFighter { key id: Int, name: Text, style: Text }

pub ListedFighter is fields.Fields

export query list(user: User, db: State) -> List<ListedFighter> {
  db.roster(teammate(user)).map(((id, fighter)) => ListedFighter {
    id,
    name: fighter.profile.name,
    style: fighter.profile.style,
  })
}

// Returns the new fighter's id.
export mutation add(edit db: State, edit tx: Tx, profile: Profile) -> Int {
  db.add_fighter(tx, profile)
}
