// What `plan` claims of the session list, in terms of the saved rows, and the lemmas that get there
// from the planner's claims.
part of session

// Either kind of list plays every recently changed fighter, in order of neglect. Each bout has such
// a fighter, and is a square of the grid as it is now.
spec fn is_session_list(db: State, bouts: [Standing]) -> Bool {
  plays_them_all = every fighter: Int {
    if db.is_recently_changed(fighter) { bouts.any(bout => features(bout, fighter)) }
  }

  plays_them_all and planner.is_in_order(bouts) and bouts.all(bout => is_candidate(db, bout))
}

// The usual list has each of them just once. It only passes over a pairing if one of its changed
// fighters has a bout that has waited as long.
spec fn goes_by_neglect(db: State, bouts: [Standing]) -> Bool {
  plays_them_once = every fighter: Int {
    if db.is_recently_changed(fighter) { bouts.count(bout => features(bout, fighter)) <= 1 }
  }

  plays_them_once and every other: Standing {
    if is_candidate(db, other) { bouts.any(bout => takes_the_place_of(db, bout, other)) }
  }
}

spec fn is_candidate(db: State, standing: Standing) -> Bool {
  (low, high) = fighters_of(standing)
  board.belongs(db, standing) and (db.is_recently_changed(low) or db.is_recently_changed(high))
}

spec fn takes_the_place_of(db: State, bout: Standing, other: Standing) -> Bool {
  (low, high) = fighters_of(other)
  has_waited_as_long(bout, other)
    and ((db.is_recently_changed(low) and features(bout, low))
      or (db.is_recently_changed(high) and features(bout, high)))
}

spec fn is_changed_count(db: State, count: Int) -> Bool {
  any changed: Set<Int> { are_recently_changed(db, changed) and changed.size == count }
}

pub spec fn are_recently_changed(db: State, changed: Set<Int>) -> Bool {
  every fighter: Int { changed.has(fighter) == db.is_recently_changed(fighter) }
}

// ## Lemmas

proof fn the_grid_pairs_them_up(db: State, grid: [Standing], changed: Set<Int>) {
  require board.is_whole_grid(db, grid) and are_recently_changed(db, changed)
  claim planner.pairs_up(grid, changed)
  claim every fighter in changed { grid.any(it => planner.is_mirror_of(it, fighter)) }
}

proof fn covering_the_changed(db: State, grid: [Standing], changed: Set<Int>, bouts: [Standing]) {
  require board.is_whole_grid(db, grid) and are_recently_changed(db, changed)
  require every fighter in changed { bouts.any(bout => features(bout, fighter)) }
  require every bout in bouts { planner.plays_any(bout, changed) and grid.has(bout) }
  require planner.is_in_order(bouts)
  claim is_session_list(db, bouts)
}

proof fn passing_over_nothing(db: State, grid: [Standing], changed: Set<Int>, bouts: [Standing]) {
  require board.is_whole_grid(db, grid) and are_recently_changed(db, changed)
  require every fighter in changed { bouts.count(bout => features(bout, fighter)) <= 1 }
  require every other in grid {
    if planner.plays_any(other, changed) {
      bouts.any(bout => planner.stands_in_for(bout, other, changed))
    }
  }

  claim goes_by_neglect(db, bouts)

  prove every other: Standing {
    if board.belongs(db, other) {
      grid.any(it => fighters_of(it) == fighters_of(other) and it.last_played == other.last_played)
    }
  }
}
