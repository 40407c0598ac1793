// The grid of all pairings, which leaves out retired fighters.
import server/backend { User }
import ../share/pairing { Pairing }
import ./fighters { ListedFighter }
import ./roles { Role }
import ./standing { Standing }
import ./state { State, Teammate, teammate }

// `fighters` is in the order of their names, and `standings` has each pairing of them once.
pub data Board { fighters: List<ListedFighter>, standings: List<Standing> }

// The ids of those whose latest version nobody has played.
pub fn recently_changed(roster: [ListedFighter]) -> Set<Int> {
  claim every id: Int {
    result.has(id) == roster.any(it => it.id == id and it.is_unplayed)
  }

  Set.of(roster.filter(it => it.is_unplayed).map(it => it.id))
}

export query grid(user: User, db: State) -> Board {
  claim if db.is_valid() { succeeds == (user.role >= Role.tester.rank()) }
  claim if succeeds {
    lists_the_active(db, result.fighters) and is_whole_grid(db, result.standings)
  }

  current(db, teammate(user))
}

pub fn current(db: State, viewer: Teammate) -> Board {
  claim if db.is_valid() { succeeds }
  claim if succeeds {
    lists_the_active(db, result.fighters) and is_whole_grid(db, result.standings)
  }

  roster = active_roster(db, viewer)
  ids = roster.map(fighter => fighter.id)
  prove every id: Int { ids.has(id) == db.is_active(id) }
  pairings = pairings_among(ids)
  standings = standings_of(db, viewer, pairings)
  prove every low: Int, high: Int {
    if low <= high and db.is_active(low) and db.is_active(high) {
      pairings.any(it => it.low == low and it.high == high)
    }
  }

  Board { fighters: roster, standings }
}

fn standings_of(db: State, viewer: Teammate, pairings: [Pairing]) -> List<Standing> {
  claim if pairings.all(it => db.is_active(it.low) and db.is_active(it.high)) { succeeds }
  claim if succeeds {
    result.size == pairings.size and every i, it in pairings {
      fighters_of(result[i]) == (it.low, it.high) and db.bears_out(result[i])
    }
  }

  pairings.map(pairing => db.standing(viewer, pairing))
}

fn pairings_among(ids: [Int]) -> List<Pairing> {
  proved require ids.all_distinct(id => id)
  claim result.all_distinct(it => it)
  claim every it in result { ids.has(it.low) and ids.has(it.high) }
  claim every a in ids {
    every b in ids { result.has(Pairing.between(a, b)) }
  }

  var pairings = List<Pairing>()
  for row in 0..ids.size {
    for column in row..ids.size {
      invariant pairings.all_distinct(it => it)
      invariant every it in pairings { ids.has(it.low) and ids.has(it.high) }
      invariant every i in 0..ids.size {
        every j in i..ids.size {
          pairings.has(Pairing.between(ids[i], ids[j])) == (i < row or (i == row and j < column))
        }
      }

      pairings.push(Pairing.between(ids[row], ids[column]))
    }
  }

  pairings
}

pub data Opponent { key id: Int, name: Text, standing: Standing }

// One fighter's row of the grid. A retired fighter has none, and gets their pairings with everyone.
export query opponents(user: User, db: State, fighter: Int) -> List<Opponent> {
  claim if succeeds {
    every it in result {
      db.bears_out(it.standing)
        and fighters_of(it.standing) == (min(fighter, it.id), max(fighter, it.id))
    }
  }

  // Whoever is retired, each pairing is listed for at least one of its fighters.
  claim if db.is_valid() and db.version_now(fighter) > 0 {
    succeeds == (user.role >= Role.tester.rank())
  }

  claim if succeeds {
    every other: Int {
      result.any(it => it.id == other)
        == (if db.is_active(fighter) { db.is_active(other) } else { db.version_now(other) > 0 })
    }
  }

  viewer = teammate(user)
  is_retired = db.fighter(viewer, fighter).is_retired
  roster = if is_retired { fighters.listed_roster(db, viewer) } else { active_roster(db, viewer) }
  roster.map(opponent => Opponent {
    id: opponent.id,
    name: opponent.name,
    standing: db.standing(viewer, Pairing.between(fighter, opponent.id)),
  })
}

fn active_roster(db: State, viewer: Teammate) -> List<ListedFighter> {
  claim if db.is_valid() { succeeds }
  claim if succeeds { lists_the_active(db, result) }

  fighters.listed_roster(db, viewer).filter(fighter => not fighter.is_retired)
}

// Each fighter that isn't retired is listed once, and no other.
pub spec fn lists_the_active(db: State, roster: [ListedFighter]) -> Bool {
  roster.all_distinct(it => it.id)
    and (every id: Int {
      if db.is_active(id) { roster.any(it => it.id == id) }
    })
    and every it in roster { db.is_active(it.id) and fighters.is_true_of(db, it) }
}

// Each pairing of those fighters is there once, and no other, and stands as its reports say.
pub spec fn is_whole_grid(db: State, standings: [Standing]) -> Bool {
  has_them_all = every low: Int, high: Int {
    if low <= high and db.is_active(low) and db.is_active(high) {
      standings.any(it => fighters_of(it) == (low, high))
    }
  }

  has_them_all
    and standings.all_distinct(it => fighters_of(it))
    and every it in standings { belongs(db, it) }
}

pub spec fn belongs(db: State, standing: Standing) -> Bool {
  db.is_active(standing.matchup.low.fighter)
    and db.is_active(standing.matchup.high.fighter)
    and db.bears_out(standing)
}

pub spec fn fighters_of(standing: Standing) -> (Int, Int) {
  (standing.matchup.low.fighter, standing.matchup.high.fighter)
}
