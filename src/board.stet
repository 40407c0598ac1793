// The grid of all pairings.
import server/backend { User }
import ../share/pairing { Pairing }
import ./fighters { ListedFighter }
import ./standing { Standing }
import ./state { State, Teammate, teammate }

// `fighters` is in the order of their names, and `standings` has each pairing of them once.
pub data Board { fighters: List<ListedFighter>, standings: List<Standing> }

export query grid(user: User, db: State) -> Board { current(db, teammate(user)) }

pub fn current(db: State, viewer: Teammate) -> Board {
  roster = fighters.listed_roster(db, viewer)
  var standings = List<Standing>()
  for position, fighter in roster {
    for opponent in roster[position..] {
      standings.push(db.standing(viewer, Pairing.between(fighter.id, opponent.id)))
    }
  }

  Board { fighters: roster, standings }
}
