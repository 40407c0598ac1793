// A playtest once it has started.
import server/backend { Now, Tx, User }
import ../share/outcome { Outcome }
import ../share/pairing { Matchup, Side, Version }
import ./account
import ./bouts
import ./changes { ShownChange }
import ./outcomes { outcome_of }
import ./pairings
import ./reports
import ./rows { Ending, Playtest }
import ./state { State, Teammate, teammate }

// One of a bout's fighters. There are only notes while the bout is left, and the newest is first.
pub data Entrant {
  key side: Side,
  name: Text,
  latest: Version,
  notes: List<ShownChange>,
  earlier_count: Int,  // of the notes that didn't fit
}

const max_notes = 3

pub data SheetBout {
  key matchup: Matchup,
  title: Text,
  outcome: Outcome,
  entrants: List<Entrant>,  // A mirror match has one.
  taken_by: List<Text>,
}

pub data Sheet { key number: Int, bouts: List<SheetBout>, people: List<Text>, is_mine: Bool }

// The viewer's own sheet is first.

pub data ShownPlaytest {
  id: Int,
  started_at: Moment,
  ended_at: Moment?,
  progress: Text,
  sheets: List<Sheet>,
}

// The one that's open.
export query current(user: User, db: State, now: Now) -> ShownPlaytest? {
  viewer = teammate(user)
  (id, playtest) = try db.open_playtest(viewer)
  shown(db, viewer, id, playtest, now)
}

export query one(user: User, db: State, now: Now, id: Int) -> ShownPlaytest {
  viewer = teammate(user)
  shown(db, viewer, id, db.playtest(viewer, id), now)
}

pub data PastPlaytest { key id: Int, started_at: Moment, ended_at: Moment }

// Gives the newest first.
export query past(user: User, db: State) -> List<PastPlaytest> {
  db.all_playtests(teammate(user)).filter_map(((id, it)) => {
    some(PastPlaytest { id, started_at: it.started_at, ended_at: try it.ending?.ended_at })
  })
}

// The bouts that are left on the viewer's own sheet, for the check-in form.
export query mine(user: User, db: State) -> List<Matchup> {
  viewer = teammate(user)
  (id, playtest) = db.open_playtest(viewer) else return []
  number = db.own_sheet(viewer, id) else return []
  playtest.lineup.sheet(number).filter(it => outcome_of(db, viewer, it, none) is :left)
}

// That of the one that's open.
export query progress(user: User, db: State) -> Text? {
  viewer = teammate(user)
  (_, playtest) = try db.open_playtest(viewer)
  progress_of(db, viewer, playtest)
}

fn progress_of(db: State, viewer: Teammate, playtest: Playtest) -> Text {
  outcome.progress(playtest.lineup.bouts.map(it => outcome_of(db, viewer, it, playtest.ending)))
}

fn shown(db: State, viewer: Teammate, id: Int, playtest: Playtest, now: Moment) -> ShownPlaytest {
  (seats, own_sheet) = (db.seats_in(viewer, id), db.own_sheet(viewer, id))
  var sheets = List<Sheet>()
  for number in 1..=playtest.lineup.sheet_count {
    sheets.push(Sheet {
      number,
      bouts: playtest.lineup.sheet(number)
        .map(it => sheet_bout(db, viewer, it, playtest.ending, now)),
      people: seats.filter(it => it.1 == number).map(it => account.name_of(db, it.0)).sorted(),
      is_mine: number == own_sheet,
    })
  }

  sheets.sort_by(sheet => not sheet.is_mine)
  ShownPlaytest {
    id,
    started_at: playtest.started_at,
    ended_at: playtest.ending?.ended_at,
    progress: progress_of(db, viewer, playtest),
    sheets,
  }
}

fn sheet_bout(
  db: State,
  viewer: Teammate,
  matchup: Matchup,
  ending: Ending?,
  now: Moment,
) -> SheetBout {
  stands = outcome_of(db, viewer, matchup, ending)
  var entrants = List<Entrant>()
  for side in Set<Side>.of([matchup.low, matchup.high]) {
    since = if stands is :left {
      pairings.newest_played(db, viewer, matchup.pairing(), side.fighter) else 0
    } else {
      side.version
    }

    entrants.push(entrant(db, viewer, side, since))
  }

  SheetBout {
    matchup,
    title: reports.title_of(db, viewer, matchup),
    outcome: stands,
    entrants,
    taken_by: bouts.others_on(db, viewer, matchup, now),
  }
}

// The notes are for the versions after `since`, up to the bout's own.
fn entrant(db: State, viewer: Teammate, side: Side, since: Int) -> Entrant {
  oldest_shown = max(since, side.version - max_notes) + 1
  var notes = List<ShownChange>()
  for version in reverse oldest_shown..=side.version {
    noted = Side { ..side, version }
    notes.push(changes.shown(db, viewer, noted, db.change(viewer, noted)))
  }

  fighter = db.fighter(viewer, side.fighter)
  Entrant {
    side,
    name: fighter.profile.name,
    latest: fighter.version,
    notes,
    earlier_count: oldest_shown - 1 - since,
  }
}

// This moves someone who is on another sheet.
export mutation join(edit db: State, edit tx: Tx, id: Int, sheet: Int) {
  db.join_sheet(tx, id, sheet)
}

export mutation leave(edit db: State, edit tx: Tx, id: Int) { db.leave_sheet(tx, id) }
export mutation end(edit db: State, edit tx: Tx, id: Int) { db.end_playtest(edit tx, id) }
