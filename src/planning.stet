// Choosing a playtest's bouts, and starting it.
import calls
import server/backend { Tx, User }
import ./board
import ./planner { features, is_mirror_of, plays_any }
import ./reports
import ./rows { Lineup, SheetCount, SheetSize }
import ./session { are_recently_changed }
import ./standing { Standing }
import ./state { State, Teammate, teammate }

// Either the titles of each sheet's bouts, or why Start would be refused.
pub type Preview = sheets(List<List<Text>>) | refused(Text)

type Choice = lineup(Lineup) | refused(Text)

export query preview(user: User, db: State, sheets: SheetCount, size: SheetSize) -> Preview {
  viewer = teammate(user)
  match choose(db, viewer, sheets, size) {
    :refused(reason) => :refused(reason)
    :lineup(lineup) => :sheets(List.filled_by(lineup.sheet_count, i => {
      lineup.sheet(i + 1).map(bout => reports.title_of(db, viewer, bout))
    }))
  }
}

// This goes by how things stand now, which may not be as they were previewed. Returns the new id.
export mutation start(
  user: User,
  edit db: State,
  edit tx: Tx,
  sheets: SheetCount,
  size: SheetSize,
) -> Int {
  claim if succeeds {
    db.saved_playtest(result) is some(saved)
      and (old db).is_fit_to_start(saved.lineup.bouts)
      and saved.lineup.bouts.size <= sheets * size
  }

  claim db.outdates_nothing_in(old db)

  match choose(db, teammate(user), sheets, size) {
    :refused(reason) => fail calls.invalid(reason)
    :lineup(lineup) => db.start_playtest(tx, lineup)
  }
}

fn choose(db: State, viewer: Teammate, sheets: SheetCount, size: SheetSize) -> Choice {
  claim if succeeds and result is :lineup(lineup) {
    db.is_fit_to_start(lineup.bouts) and lineup.bouts.size <= sheets * size
  }

  viewer.check_may_design()
  if db.open_playtest(viewer) is not none { return :refused("A playtest is already open.") }

  grid = board.current(db, viewer)
  changed = board.recently_changed(grid.fighters)
  chosen = planner.propose_playtest(grid.standings, changed, sheets * size)
  proof the_proposal_is_fit(db, grid.standings, changed, chosen)
  if chosen.is_empty() {
    return :refused("There's nothing to play, since no pairing is outdated or never tried.")
  }

  if chosen.size > sheets * size {
    return :refused("{chosen.size} bouts are needed to play every changed fighter.")
  }

  :lineup(Lineup { bouts: chosen.map(it => it.matchup), sheet_count: min(sheets, chosen.size) })
}

// This gets from the planner's claims, which are about the grid, to one about the saved rows.
proof fn the_proposal_is_fit(db: State, grid: [Standing], changed: Set<Int>, chosen: [Standing]) {
  require board.is_whole_grid(db, grid) and are_recently_changed(db, changed)
  require every fighter in changed {
    if grid.any(it => is_mirror_of(it, fighter)) { chosen.any(bout => features(bout, fighter)) }
  }

  require every it in chosen {
    grid.has(it) and (plays_any(it, changed) or it.status.is_due())
  }

  require chosen.all_distinct(it => it)
  claim db.is_fit_to_start(chosen.map(it => it.matchup))
}
