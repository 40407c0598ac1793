// A playtest once it has started.
import server/backend { Now, Tx, User }
import ../share/outcome { Outcome }
import ../share/pairing { Matchup, Side, Version }
import ./account
import ./bouts
import ./changes { ShownChange }
import ./outcomes { outcome_of }
import ./pairings
import ./reports
import ./rows { Ending, Playtest }
import ./state { State, Teammate, teammate }

// A fighter has one version in a playtest, so their notes are sent once for all of their bouts.
// They go back from that version, but not to v1, whose note tells a tester nothing.
pub data Entrant { name: Text, version: Version, latest: Version, notes: List<ShownChange> }

const max_notes = 3

pub data SheetBout {
  key matchup: Matchup,
  title: Text,
  outcome: Outcome,
  unplayed_notes: Map<Int, Int>,  // how many each of its fighters has that are new to the pairing
  taken_by: List<Text>,
}

pub data Sheet { key number: Int, bouts: List<SheetBout>, people: List<Text>, is_mine: Bool }

pub data ShownPlaytest {
  id: Int,
  started_at: Moment,
  ended_at: Moment?,
  progress: Text,
  left_out: List<Text>,         // their present names, in the board's order
  sheets: List<Sheet>,          // with the viewer's own first
  entrants: Map<Int, Entrant>,  // by the fighter's id
}

// The one that's open.
export query current(user: User, db: State, now: Now) -> ShownPlaytest? {
  claim if succeeds and result is some(it) { is_true_of(db, it) and it.ended_at is none }

  viewer = teammate(user)
  (id, playtest) = try db.open_playtest(viewer)
  shown(db, viewer, id, playtest, now)
}

export query one(user: User, db: State, now: Now, id: Int) -> ShownPlaytest {
  claim if succeeds { result.id == id and is_true_of(db, result) }

  viewer = teammate(user)
  shown(db, viewer, id, db.playtest(viewer, id), now)
}

pub data PastPlaytest { key id: Int, started_at: Moment, ended_at: Moment }

// Gives the newest first.
export query past(user: User, db: State) -> List<PastPlaytest> {
  db.all_playtests(teammate(user)).filter_map(((id, it)) => {
    some(PastPlaytest { id, started_at: it.started_at, ended_at: try it.ending?.ended_at })
  })
}

// The bouts that are left on the viewer's own sheet, for the check-in form.
export query mine(user: User, db: State) -> List<Matchup> {
  viewer = teammate(user)
  (id, playtest) = db.open_playtest(viewer) else return []
  number = db.own_sheet(viewer, id) else return []
  playtest.lineup.sheet(number).filter(it => outcome_of(db, viewer, it, none) is :left)
}

// That of the one that's open.
export query progress(user: User, db: State) -> Text? {
  viewer = teammate(user)
  (_, playtest) = try db.open_playtest(viewer)
  progress_of(db, viewer, playtest)
}

fn progress_of(db: State, viewer: Teammate, playtest: Playtest) -> Text {
  outcome.progress(playtest.lineup.bouts.map(it => outcome_of(db, viewer, it, playtest.ending)))
}

fn shown(db: State, viewer: Teammate, id: Int, playtest: Playtest, now: Moment) -> ShownPlaytest {
  proved require db.saved_playtest(id) == playtest
  claim if succeeds {
    result.id == id and result.ended_at == playtest.ending?.ended_at and is_true_of(db, result)
  }

  (seats, own_sheet) = (db.seats_in(viewer, id), db.own_sheet(viewer, id))
  var sheets = List<Sheet>()
  for number in 1..=playtest.lineup.sheet_count {
    sheets.push(Sheet {
      number,
      bouts: playtest.lineup.sheet(number)
        .map(it => sheet_bout(db, viewer, it, playtest.ending, now)),
      people: seats.filter(it => it.1 == number).map(it => account.name_of(db, it.0)).sorted(),
      is_mine: number == own_sheet,
    })
  }

  sheets.sort_by(sheet => not sheet.is_mine)
  sides = Set<Side>.of(playtest.lineup.bouts.flat_map(it => [it.low, it.high])).keys()
  ShownPlaytest {
    id,
    started_at: playtest.started_at,
    ended_at: playtest.ending?.ended_at,
    progress: progress_of(db, viewer, playtest),
    left_out: names_of(db, viewer, playtest.lineup.left_out),
    sheets,
    entrants: Map.of(sides, side => (side.fighter, entrant(db, viewer, side))),
  }
}

fn names_of(db: State, viewer: Teammate, fighters: [Int]) -> List<Text> {
  claim if succeeds { are_names_of(db, result, fighters) }

  db.roster(viewer).filter(id => fighters.has(id)).map(id => db.fighter(viewer, id).profile.name)
}

fn sheet_bout(
  db: State,
  viewer: Teammate,
  matchup: Matchup,
  ending: Ending?,
  now: Moment,
) -> SheetBout {
  claim if succeeds {
    result.matchup == matchup and result.outcome == db.outcome_at(matchup, ending)
  }

  SheetBout {
    matchup,
    title: reports.title_of(db, viewer, matchup),
    outcome: outcome_of(db, viewer, matchup, ending),
    unplayed_notes: Map.of([matchup.low, matchup.high], side => {
      // If the pairing was never tried, the notes that count are those after v1.
      played = pairings.newest_played(db, viewer, matchup.pairing(), side.fighter) else 1
      (side.fighter, max(side.version - played, 0))
    }),
    taken_by: bouts.others_on(db, viewer, matchup, now),
  }
}

fn entrant(db: State, viewer: Teammate, side: Side) -> Entrant {
  fighter = db.fighter(viewer, side.fighter)
  notes = List.filled_by(min(side.version - 1, max_notes), back => {
    noted = Side { ..side, version: side.version - back }
    changes.shown(db, viewer, noted, db.change(viewer, noted))
  })

  Entrant { name: fighter.profile.name, version: side.version, latest: fighter.version, notes }
}

// This moves someone who is on another sheet.
export mutation join(edit db: State, edit tx: Tx, id: Int, sheet: Int) {
  db.join_sheet(tx, id, sheet)
}

export mutation leave(edit db: State, edit tx: Tx, id: Int) { db.leave_sheet(tx, id) }
export mutation end(edit db: State, edit tx: Tx, id: Int) { db.end_playtest(edit tx, id) }

// Each bout that's shown is one of those that were saved, and stands as the reports say. Each name
// that's shown as left out is that of a fighter who was.
spec fn is_true_of(db: State, playtest: ShownPlaytest) -> Bool {
  saved = db.saved_playtest(playtest.id) else return false
  are_names_of(db, playtest.left_out, saved.lineup.left_out) and every sheet in playtest.sheets {
    every bout in sheet.bouts {
      saved.lineup.bouts.has(bout.matchup)
        and bout.outcome == db.outcome_at(bout.matchup, saved.ending)
    }
  }
}

spec fn are_names_of(db: State, names: [Text], fighters: [Int]) -> Bool {
  every name in names { fighters.any(fighter => db.is_called(fighter, name)) }
}
