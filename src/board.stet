// The grid of all pairings, which leaves out retired fighters.
import server/backend { User }
import ../share/pairing { Pairing }
import ./fighters { ListedFighter }
import ./standing { Standing }
import ./state { State, Teammate, teammate }

// `fighters` is in the order of their names, and `standings` has each pairing of them once.
pub data Board { fighters: List<ListedFighter>, standings: List<Standing> }

export query grid(user: User, db: State) -> Board { current(db, teammate(user)) }

pub fn current(db: State, viewer: Teammate) -> Board {
  roster = active_roster(db, viewer)
  var standings = List<Standing>()
  for position, fighter in roster {
    for opponent in roster[position..] {
      standings.push(db.standing(viewer, Pairing.between(fighter.id, opponent.id)))
    }
  }

  Board { fighters: roster, standings }
}

pub data Opponent { key id: Int, name: Text, standing: Standing }

// One fighter's row of the grid.
export query opponents(user: User, db: State, fighter: Int) -> List<Opponent> {
  viewer = teammate(user)
  active_roster(db, viewer).map(opponent => Opponent {
    id: opponent.id,
    name: opponent.name,
    standing: db.standing(viewer, Pairing.between(fighter, opponent.id)),
  })
}

fn active_roster(db: State, viewer: Teammate) -> List<ListedFighter> {
  fighters.listed_roster(db, viewer).filter(fighter => not fighter.is_retired)
}
