// Chooses a session's bouts. `changed` has the fighters whose latest version nobody has played.
import ./standing { Standing }

// Goes down the pairings from the one neglected longest, and takes each that brings in a changed
// fighter without repeating one. A fighter's mirror match always fits, so nobody is left out.
pub fn propose(grid: [Standing], changed: Set<Int>) -> List<Standing> {
  // Every changed fighter is played, and just once.
  claim every fighter in changed {
    if grid.any(it => is_mirror_of(it, fighter)) { result.any(bout => features(bout, fighter)) }
  }

  claim every fighter in changed { result.count(bout => features(bout, fighter)) <= 1 }

  // No bout is wasted, or made up.
  claim every bout in result { has_changed_fighter(bout, changed) and grid.has(bout) }

  // The list is in order of neglect, and nothing that it could have begun with has waited longer.
  claim every i in 1..result.size { has_waited_as_long(result[i - 1], result[i]) }
  claim every other in grid {
    if has_changed_fighter(other, changed) {
      result.size > 0 and has_waited_as_long(result[0], other)
    }
  }

  var bouts = List<Standing>()
  queue = by_neglect(grid, changed)
  for done, candidate in queue {
    invariant every i in 0..done {
      if queue[i].matchup.low.fighter == queue[i].matchup.high.fighter
          and has_changed_fighter(queue[i], changed) {
        bouts.any(bout => features(bout, queue[i].matchup.low.fighter))
      }
    }

    invariant every i in 0..done {
      if has_changed_fighter(queue[i], changed) { bouts.size > 0 }
    }

    invariant if bouts.size > 0 {
      every i in 0..queue.size {
        if has_changed_fighter(queue[i], changed) { has_waited_as_long(bouts[0], queue[i]) }
      }
    }

    pairing = candidate.matchup.pairing()
    repeats = is_booked(pairing.low, bouts, changed) or is_booked(pairing.high, bouts, changed)
    if has_changed_fighter(candidate, changed) and not repeats { bouts.push(candidate) }
  }

  bouts
}

// The shortest list that plays every changed fighter, which matches them with each other.
pub fn propose_fewest(grid: [Standing], changed: Set<Int>) -> List<Standing> {
  doubles = propose(grid.filter(it => changed_count(it, changed) == 2), changed)
  var odd_one_out = copy changed
  odd_one_out.retain(fighter => not is_booked(fighter, doubles, changed))
  by_neglect(doubles + propose(grid, odd_one_out), changed)
}

// Those that were never tried come first, and then those that were last played longest ago. A tie
// goes to the pairing with more changed fighters, which makes the list shorter, and then to one
// that isn't a mirror match.
pub fn by_neglect(grid: [Standing], changed: Set<Int>) -> List<Standing> {
  claim is_permutation(result, grid)
  claim every i in 0..result.size {
    every j in i..result.size { has_waited_as_long(result[i], result[j]) }
  }

  grid.sorted_by(
    it => (
      if it.last_played is none { 0 } else { 1 },
      it.last_played?.ms() else 0,
      -changed_count(it, changed),
      if it.matchup.pairing().is_mirror() { 1 } else { 0 },
    )
  )
}

fn changed_count(standing: Standing, changed: Set<Int>) -> Int {
  pairing = standing.matchup.pairing()
  low = if changed.has(pairing.low) { 1 } else { 0 }
  high = if changed.has(pairing.high) and not pairing.is_mirror() { 1 } else { 0 }
  low + high
}

fn has_changed_fighter(standing: Standing, changed: Set<Int>) -> Bool {
  changed.has(standing.matchup.low.fighter) or changed.has(standing.matchup.high.fighter)
}

// An unchanged fighter is never booked up, and may be the opponent in any number of bouts.
fn is_booked(fighter: Int, bouts: [Standing], changed: Set<Int>) -> Bool {
  changed.has(fighter) and bouts.any(bout => bout.matchup.pairing().includes(fighter))
}

spec fn features(bout: Standing, fighter: Int) -> Bool {
  bout.matchup.low.fighter == fighter or bout.matchup.high.fighter == fighter
}

spec fn is_mirror_of(bout: Standing, fighter: Int) -> Bool {
  bout.matchup.low.fighter == fighter and bout.matchup.high.fighter == fighter
}

spec fn has_waited_as_long(a: Standing, b: Standing) -> Bool {
  if a.last_played is some(a_played) {
    b.last_played is some(b_played) and a_played.ms() <= b_played.ms()
  }
}
