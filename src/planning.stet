// Choosing a playtest's bouts, and starting it.
import calls
import server/backend { Tx, User }
import ./board
import ./fighters { ListedFighter }
import ./planner { features, is_mirror_of, plays_any }
import ./reports
import ./rows { Lineup, SheetCount, SheetSize }
import ./session { are_recently_changed }
import ./standing { Standing }
import ./state { State, Teammate, as_designer, has_nobody_left_out }

// Either the titles of each sheet's bouts, or why Start would be refused.
pub type Preview = sheets(List<List<Text>>) | refused(Text)

type Refusal =
  | already_open
  | no_such_fighter
  | has_to_play(names: List<Text>)
  | nothing_without_the_left_out
  | nothing_due
  | too_few_bouts(needed: Int)

fn Refusal.reason(self) -> Text {
  match self {
    :already_open => "A playtest is already open."
    :no_such_fighter => "There's no such fighter to leave out."
    :has_to_play(names) =>
      "Every recently changed fighter has to play, so untick {names.join(", ")}."
    :nothing_without_the_left_out =>
      "There's nothing to play without the fighters who are left out."
    :nothing_due => "There's nothing to play, since no pairing is outdated or never tried."
    :too_few_bouts(needed) => "{needed} bouts are needed to play every changed fighter."
  }
}

export query preview(
  user: User,
  db: State,
  sheets: SheetCount,
  size: SheetSize,
  leave_out: List<Int> = [],
) -> Preview {
  viewer = as_designer(user)
  lineup = choose(db, viewer, sheets, size, leave_out) catch Refusal(refusal) {
    return :refused(refusal.reason())
  }

  :sheets(List.filled_by(lineup.sheet_count, i => {
    lineup.sheet(i + 1).map(bout => reports.title_of(db, viewer, bout))
  }))
}

// This goes by how things stand now, which may not be as they were previewed. Returns the new id.
export mutation start(
  user: User,
  edit db: State,
  edit tx: Tx,
  sheets: SheetCount,
  size: SheetSize,
  leave_out: List<Int> = [],
) -> Int {
  claim if succeeds {
    db.saved_playtest(result) is some(saved)
      and (old db).is_fit_to_start(saved.lineup.bouts)
      and saved.lineup.bouts.size <= sheets * size
      and (old db).follows_the_ticks(saved.lineup, leave_out)
      and has_nobody_left_out(saved.lineup)
  }

  // The harm would be to take a fighter off everyone's board, as retiring them does.
  claim if succeeds { db.is_one_playtest_after(old db, result) }
  claim db.outdates_nothing_in(old db)

  lineup = choose(db, as_designer(user), sheets, size, leave_out) catch Refusal(refusal) {
    fail calls.invalid(refusal.reason())
  }

  db.start_playtest(tx, lineup)
}

// Fails with a Refusal if no playtest can start.
fn choose(
  db: State,
  viewer: Teammate,
  sheets: SheetCount,
  size: SheetSize,
  ticked: [Int],
) -> Lineup {
  claim if succeeds {
    db.is_fit_to_start(result.bouts)
      and result.bouts.size <= sheets * size
      and db.follows_the_ticks(result, ticked)
      and has_nobody_left_out(result)
  }

  if db.open_playtest(viewer) is not none { fail Refusal.already_open }
  if not ticked.all(id => db.has_fighter(viewer, id)) { fail Refusal.no_such_fighter }
  grid = board.current(db, viewer)
  left_out = left_out_by(ticked, grid.fighters)
  changed = board.recently_changed(grid.fighters)
  chosen = bouts_to_play(grid.standings, changed, left_out, sheets * size)
  proof the_proposal_is_fit(db, grid.standings, changed, chosen)
  Lineup { bouts: chosen.map(it => it.matchup), sheet_count: min(sheets, chosen.size), left_out }
}

// A fighter who was ticked and then retired isn't among the `active`, and so is ignored.
fn left_out_by(ticked: [Int], active: [ListedFighter]) -> List<Int> {
  claim if succeeds {
    every id: Int {
      result.has(id) == (ticked.has(id) and active.any(it => it.id == id))
    }
  }

  claim if succeeds {
    every it in active { not (it.is_unplayed and ticked.has(it.id)) }
  }

  fighters = active.filter(it => ticked.has(it.id))
  needed = fighters.filter(it => it.is_unplayed).map(it => Text(it.name))
  if not needed.is_empty() { fail Refusal.has_to_play(needed) }
  fighters.map(it => it.id)
}

fn bouts_to_play(
  grid: [Standing],
  changed: Set<Int>,
  left_out: [Int],
  room: Int,
) -> List<Standing> {
  claim if succeeds { 0 < result.size <= room }
  claim if succeeds and grid.all_distinct(it => it) { result.all_distinct(it => it) }
  claim if succeeds {
    every fighter in changed {
      if not left_out.has(fighter) and grid.any(it => is_mirror_of(it, fighter)) {
        result.any(bout => features(bout, fighter))
      }
    }
  }

  claim if succeeds {
    every bout in result {
      grid.has(bout)
        and (plays_any(bout, changed) or bout.status.is_due())
        and not left_out.any(fighter => features(bout, fighter))
    }
  }

  chosen = planner.propose_playtest(without(grid, Set.of(left_out)), changed, room)
  if chosen.size > room { fail Refusal.too_few_bouts(chosen.size) }
  if not chosen.is_empty() { return chosen }
  if grid.any(it => it.status.is_due()) { fail Refusal.nothing_without_the_left_out }
  fail Refusal.nothing_due
}

fn without(grid: [Standing], fighters: Set<Int>) -> List<Standing> {
  grid.filter(
    it => not fighters.has(it.matchup.low.fighter) and not fighters.has(it.matchup.high.fighter)
  )
}

// This gets from the planner's claims, which are about the grid, to one about the saved rows.
proof fn the_proposal_is_fit(db: State, grid: [Standing], changed: Set<Int>, chosen: [Standing]) {
  require board.is_whole_grid(db, grid) and are_recently_changed(db, changed)
  require every fighter in changed {
    if grid.any(it => is_mirror_of(it, fighter)) { chosen.any(bout => features(bout, fighter)) }
  }

  require every it in chosen {
    grid.has(it) and (plays_any(it, changed) or it.status.is_due())
  }

  require chosen.all_distinct(it => it)
  claim db.is_fit_to_start(chosen.map(it => it.matchup))
}
