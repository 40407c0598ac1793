// What to play next.
part session_claims

import server/backend { Now, User }
import ../share/pairing { Matchup, Side }
import ./board { fighters_of }
import ./bouts
import ./changes { ShownChange }
import ./planner { features, has_waited_as_long }
import ./reports
import ./roles { Role }
import ./rows { Lineup }
import ./standing { Standing }
import ./state { State, Teammate, teammate }

pub data Proposal {
  key matchup: Matchup,
  title: Text,
  standing: Standing,
  changes: List<ShownChange>,  // the latest for each of its fighters that nobody has played since
  is_mine: Bool,               // The viewer has taken this pairing, maybe at earlier versions.
  taken_by: List<Text>,
  sheet: Int?,  // of the open playtest
}

// No pairing is in two of the lists.
pub data Plan {
  changed_count: Int,
  bouts: List<Proposal>,
  fewest_count: Int,  // how short `bouts` could be
  fixes: List<Proposal>,
  extras: List<Proposal>,
}

const max_extras = 5

export query plan(user: User, db: State, now: Now, wants_fewest: Bool) -> Plan {
  claim if db.is_valid() { succeeds == (user.role >= Role.tester.rank()) }
  claim if succeeds { is_session_list(db, result.bouts.map(it => it.standing)) }
  claim if succeeds {
    every it in result.bouts { it.matchup == it.standing.matchup }
  }

  claim if succeeds and not wants_fewest {
    goes_by_neglect(db, result.bouts.map(it => it.standing))
  }

  claim if succeeds and wants_fewest { result.bouts.size == result.fewest_count }
  claim if succeeds {
    is_changed_count(db, result.changed_count)
      and 2 * result.fewest_count <= result.changed_count + 1
  }

  viewer = teammate(user)
  grid = board.current(db, viewer)
  changed = board.recently_changed(grid.fighters)
  prove are_recently_changed(db, changed)
  proof the_grid_pairs_them_up(db, grid.standings, changed)
  fewest = planner.propose_fewest(grid.standings, changed)
  chosen = if wants_fewest { copy fewest } else { planner.propose(grid.standings, changed) }
  proof covering_the_changed(db, grid.standings, changed, chosen)
  proof if not wants_fewest { passing_over_nothing(db, grid.standings, changed, chosen) }

  backlog = planner.backlog(grid.standings, chosen, changed)
  var extras = backlog.filter(it => not it.has_fix_to_confirm)
  extras.truncate(max_extras)

  Plan {
    changed_count: changed.size,
    bouts: proposals(db, viewer, chosen, now),
    fewest_count: fewest.size,
    fixes: proposals(db, viewer, backlog.filter(it => it.has_fix_to_confirm), now),
    extras: proposals(db, viewer, extras, now),
  }
}

fn proposals(db: State, viewer: Teammate, standings: [Standing], now: Moment) -> List<Proposal> {
  claim if db.is_valid() and standings.all(it => board.belongs(db, it)) { succeeds }
  claim if succeeds {
    identical(result.map(it => it.standing), standings)
      and every it in result { it.matchup == it.standing.matchup }
  }

  lineup = db.open_playtest(viewer).map(((_, playtest)) => copy playtest.lineup)
  standings.map(it => proposal(db, viewer, it, lineup, now))
}

fn proposal(
  db: State,
  viewer: Teammate,
  standing: Standing,
  lineup: Lineup?,
  now: Moment,
) -> Proposal {
  claim if db.is_valid() and board.belongs(db, standing) { succeeds }
  claim if succeeds {
    identical(result.standing, standing) and result.matchup == standing.matchup
  }

  matchup = standing.matchup
  var unplayed = List<ShownChange>()
  for side in Set<Side>.of([matchup.low, matchup.high]) {
    if db.is_unplayed(viewer, side) {
      unplayed.push(changes.shown(db, viewer, side, db.change(viewer, side)))
    }
  }

  Proposal {
    matchup,
    title: reports.title_of(db, viewer, matchup),
    standing,
    changes: unplayed,
    is_mine: db.own_bouts(viewer).any(bout => bout.matchup.pairing() == matchup.pairing()),
    taken_by: bouts.others_on(db, viewer, matchup, now),

    // A proposal is unplayed, at the latest versions of active fighters. So on a sheet, it's left.
    sheet: lineup?.sheet_with(matchup),
  }
}
