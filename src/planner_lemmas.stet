// The counting that shows how long a session list can be.
part of planner

proof fn one_fighter_each(bouts: [Standing], changed: Set<Int>) {
  require repeats_nobody(bouts, changed) and every bout in bouts { plays_any(bout, changed) }
  claim bouts.size <= changed.size

  pigeonhole(bouts, bout => a_changed_fighter(bout, changed), changed.keys())
}

spec fn a_changed_fighter(bout: Standing, changed: Set<Int>) -> Int {
  (low, high) = (bout.matchup.low.fighter, bout.matchup.high.fighter)
  if changed.has(low) { low } else { high }
}

proof fn two_fighters_each(bouts: [Standing], unbooked: Set<Int>, changed: Set<Int>) {
  require repeats_nobody(bouts, changed) and every bout in bouts { plays_two(bout, changed) }
  require are_unbooked(unbooked, bouts, changed)
  claim 2 * bouts.size + unbooked.size <= changed.size

  lows = bouts.map(bout => bout.matchup.low.fighter)
  highs = bouts.map(bout => bout.matchup.high.fighter)
  pigeonhole(lows + highs + unbooked.keys(), fighter => fighter, changed.keys())
}

// If two were unbooked, their pairing would have been passed over for nothing.
proof fn one_is_unbooked_at_most(
  grid: [Standing],
  bouts: [Standing],
  unbooked: Set<Int>,
  changed: Set<Int>,
) {
  require pairs_up(grid, changed) and are_unbooked(unbooked, bouts, changed)
  require every other in grid {
    if plays_two(other, changed) { bouts.any(bout => stands_in_for(bout, other, changed)) }
  }

  claim unbooked.size <= 1

  if unbooked.size >= 2 {
    (a, b) = (unbooked.keys()[0], unbooked.keys()[1])
    prove a != b and unbooked.has(a) and unbooked.has(b)
  }
}
