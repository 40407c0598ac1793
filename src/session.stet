// What to play next.
import server/backend { Now, User }
import ../share/pairing { Matchup, Side }
import ./board
import ./bouts
import ./changes { ShownChange }
import ./planner
import ./reports
import ./standing { Standing }
import ./state { State, Teammate, teammate }

pub data Proposal {
  key matchup: Matchup,
  title: Text,
  standing: Standing,
  changes: List<ShownChange>,  // the latest for each of its fighters that nobody has played since
  is_mine: Bool,               // The viewer has taken this pairing, maybe at earlier versions.
  taken_by: List<Text>,
}

// No pairing is in two of the lists.
pub data Plan {
  changed_count: Int,
  bouts: List<Proposal>,
  fewest_count: Int,  // how short `bouts` could be
  fixes: List<Proposal>,
  extras: List<Proposal>,
}

const max_extras = 5

export query plan(user: User, db: State, now: Now, wants_fewest: Bool) -> Plan {
  viewer = teammate(user)
  grid = board.current(db, viewer)
  changed = Set.of(grid.fighters.filter(it => it.is_unplayed).map(it => it.id))
  fewest = planner.propose_fewest(grid.standings, changed)
  chosen = if wants_fewest { copy fewest } else { planner.propose(grid.standings, changed) }

  still_due = grid.standings.filter(it => it.status.is_due() and not chosen.has(it))
  backlog = planner.by_neglect(still_due, changed)
  var extras = backlog.filter(it => not it.has_fix_to_confirm)
  extras.truncate(max_extras)

  Plan {
    changed_count: changed.size,
    bouts: chosen.map(it => proposal(db, viewer, it, now)),
    fewest_count: fewest.size,
    fixes: backlog.filter(it => it.has_fix_to_confirm).map(it => proposal(db, viewer, it, now)),
    extras: extras.map(it => proposal(db, viewer, it, now)),
  }
}

fn proposal(db: State, viewer: Teammate, standing: Standing, now: Moment) -> Proposal {
  matchup = standing.matchup
  var unplayed = List<ShownChange>()
  for side in Set<Side>.of([matchup.low, matchup.high]) {
    if db.is_unplayed(viewer, side) {
      unplayed.push(changes.shown(db, viewer, side, db.change(viewer, side)))
    }
  }

  Proposal {
    matchup,
    title: reports.title_of(db, viewer, matchup),
    standing,
    changes: unplayed,
    is_mine: db.own_bouts(viewer).any(bout => bout.matchup.pairing() == matchup.pairing()),
    taken_by: bouts.others_on(db, viewer, matchup, now),
  }
}
