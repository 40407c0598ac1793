// The counting that shows how long a session list can be.
part of planner

proof fn one_fighter_each(bouts: [Standing], changed: Set<Int>) {
  require repeats_nobody(bouts, changed) and every bout in bouts { plays_any(bout, changed) }
  claim bouts.size <= changed.size

  pigeonhole(bouts, bout => a_changed_fighter(bout, changed), changed.keys())
}

spec fn a_changed_fighter(bout: Standing, changed: Set<Int>) -> Int {
  (low, high) = (bout.matchup.low.fighter, bout.matchup.high.fighter)
  if changed.has(low) { low } else { high }
}

proof fn two_fighters_each(bouts: [Standing], left_out: Set<Int>, changed: Set<Int>) {
  require repeats_nobody(bouts, changed) and every bout in bouts { plays_two(bout, changed) }
  require are_left_out(left_out, bouts, changed)
  claim 2 * bouts.size + left_out.size <= changed.size

  lows = bouts.map(bout => bout.matchup.low.fighter)
  highs = bouts.map(bout => bout.matchup.high.fighter)
  pigeonhole(lows + highs + left_out.keys(), fighter => fighter, changed.keys())
}

// If two were left, their pairing would have been passed over for nothing.
proof fn one_is_left_at_most(
  grid: [Standing],
  bouts: [Standing],
  left_out: Set<Int>,
  changed: Set<Int>,
) {
  require pairs_up(grid, changed) and are_left_out(left_out, bouts, changed)
  require every other in grid {
    if plays_two(other, changed) { bouts.any(bout => stands_in_for(bout, other, changed)) }
  }

  claim left_out.size <= 1

  if left_out.size >= 2 {
    (a, b) = (left_out.keys()[0], left_out.keys()[1])
    prove a != b and left_out.has(a) and left_out.has(b)
  }
}
