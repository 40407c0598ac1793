// Choosing a playtest's bouts, and starting it.
import calls
import server/backend { Tx, User }
import ./board
import ./planner { features, is_mirror_of, plays_any }
import ./reports
import ./rows { Lineup, SheetCount, SheetSize }
import ./session { are_recently_changed }
import ./standing { Standing }
import ./state { State, Teammate, has_nobody_left_out, teammate }

// Either the titles of each sheet's bouts, or why Start would be refused.
pub type Preview = sheets(List<List<Text>>) | refused(Text)

type Choice = lineup(Lineup) | refused(Text)

export query preview(
  user: User,
  db: State,
  sheets: SheetCount,
  size: SheetSize,
  leave_out: List<Int> = [],
) -> Preview {
  viewer = teammate(user)
  match choose(db, viewer, sheets, size, leave_out) {
    :refused(reason) => :refused(reason)
    :lineup(lineup) => :sheets(List.filled_by(lineup.sheet_count, i => {
      lineup.sheet(i + 1).map(bout => reports.title_of(db, viewer, bout))
    }))
  }
}

// This goes by how things stand now, which may not be as they were previewed. Returns the new id.
export mutation start(
  user: User,
  edit db: State,
  edit tx: Tx,
  sheets: SheetCount,
  size: SheetSize,
  leave_out: List<Int> = [],
) -> Int {
  claim if succeeds {
    db.saved_playtest(result) is some(saved)
      and (old db).is_fit_to_start(saved.lineup.bouts)
      and saved.lineup.bouts.size <= sheets * size
      and (old db).follows_the_ticks(saved.lineup, leave_out)
      and has_nobody_left_out(saved.lineup)
  }

  // The harm would be to take a fighter off everyone's board, as retiring them does.
  claim if succeeds { db.is_one_playtest_after(old db, result) }
  claim db.outdates_nothing_in(old db)

  match choose(db, teammate(user), sheets, size, leave_out) {
    :refused(reason) => fail calls.invalid(reason)
    :lineup(lineup) => db.start_playtest(tx, lineup)
  }
}

fn choose(
  db: State,
  viewer: Teammate,
  sheets: SheetCount,
  size: SheetSize,
  leave_out: [Int],
) -> Choice {
  claim if succeeds and result is :lineup(lineup) {
    db.is_fit_to_start(lineup.bouts)
      and lineup.bouts.size <= sheets * size
      and db.follows_the_ticks(lineup, leave_out)
      and has_nobody_left_out(lineup)
  }

  viewer.check_may_design()
  if db.open_playtest(viewer) is not none { return :refused("A playtest is already open.") }
  if not leave_out.all(id => db.has_fighter(viewer, id)) {
    return :refused("There's no such fighter to leave out.")
  }

  grid = board.current(db, viewer)
  changed = board.recently_changed(grid.fighters)

  // The grid has no retired fighters, so one of those is ignored.
  ticked = grid.fighters.filter(it => leave_out.has(it.id))
  needed = ticked.filter(it => it.is_unplayed).map(it => copy it.name)
  if not needed.is_empty() {
    return :refused("Every recently changed fighter has to play, so untick {needed.join(", ")}.")
  }

  left_out = ticked.map(it => it.id)
  offered = without(grid.standings, Set.of(left_out))
  chosen = planner.propose_playtest(offered, changed, sheets * size)
  proof the_proposal_is_fit(db, grid.standings, changed, chosen)
  if chosen.is_empty() and grid.standings.any(it => it.status.is_due()) {
    return :refused("There's nothing to play without the fighters who are left out.")
  }

  if chosen.is_empty() {
    return :refused("There's nothing to play, since no pairing is outdated or never tried.")
  }

  if chosen.size > sheets * size {
    return :refused("{chosen.size} bouts are needed to play every changed fighter.")
  }

  bouts = chosen.map(it => it.matchup)
  :lineup(Lineup { bouts, sheet_count: min(sheets, chosen.size), left_out })
}

fn without(grid: [Standing], fighters: Set<Int>) -> List<Standing> {
  grid.filter(
    it => not fighters.has(it.matchup.low.fighter) and not fighters.has(it.matchup.high.fighter)
  )
}

// This gets from the planner's claims, which are about the grid, to one about the saved rows.
proof fn the_proposal_is_fit(db: State, grid: [Standing], changed: Set<Int>, chosen: [Standing]) {
  require board.is_whole_grid(db, grid) and are_recently_changed(db, changed)
  require every fighter in changed {
    if grid.any(it => is_mirror_of(it, fighter)) { chosen.any(bout => features(bout, fighter)) }
  }

  require every it in chosen {
    grid.has(it) and (plays_any(it, changed) or it.status.is_due())
  }

  require chosen.all_distinct(it => it)
  claim db.is_fit_to_start(chosen.map(it => it.matchup))
}
