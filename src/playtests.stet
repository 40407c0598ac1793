// A playtest once it has started.
import server/backend { Tx, User }
import ../share/pairing { Matchup }
import ./reports
import ./rows { Playtest }
import ./state { State, Teammate, teammate }

pub data SheetBout { key matchup: Matchup, title: Text }
pub data Sheet { key number: Int, bouts: List<SheetBout> }
pub data ShownPlaytest { id: Int, started_at: Moment, sheets: List<Sheet> }

// The one that's open.
export query current(user: User, db: State) -> ShownPlaytest? {
  viewer = teammate(user)
  (id, playtest) = try db.open_playtest(viewer)
  shown(db, viewer, id, playtest)
}

fn shown(db: State, viewer: Teammate, id: Int, playtest: Playtest) -> ShownPlaytest {
  var sheets = List<Sheet>()
  for number in 1..=playtest.lineup.sheet_count {
    sheets.push(Sheet {
      number,
      bouts: playtest.lineup.sheet(number).map(it => sheet_bout(db, viewer, it)),
    })
  }

  ShownPlaytest { id, started_at: playtest.started_at, sheets }
}

fn sheet_bout(db: State, viewer: Teammate, matchup: Matchup) -> SheetBout {
  SheetBout { matchup, title: reports.title_of(db, viewer, matchup) }
}

export mutation end(edit db: State, edit tx: Tx, id: Int) { db.end_playtest(edit tx, id) }
