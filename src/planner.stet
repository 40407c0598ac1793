// Chooses a session's bouts. `changed` has the fighters whose latest version nobody has played.
part planner_lemmas

import ./standing { Standing }

// Goes down the pairings from the one neglected longest, and takes each that brings in a changed
// fighter without repeating one. A fighter's mirror match always fits, so nobody is missed.
pub fn propose(grid: [Standing], changed: Set<Int>) -> List<Standing> {
  // Every changed fighter is played, and just once.
  claim every fighter in changed {
    if grid.any(it => is_mirror_of(it, fighter)) { result.any(bout => features(bout, fighter)) }
  }

  claim every fighter in changed { result.count(bout => features(bout, fighter)) <= 1 }
  claim repeats_nobody(result, changed) and result.size <= changed.size

  // No bout is wasted, made up or repeated.
  claim every bout in result { plays_any(bout, changed) and grid.has(bout) }
  claim result.all_distinct(it => it)

  // The list is in order of neglect, and nothing that it could have begun with has waited longer.
  claim is_in_order(result)
  claim every other in grid {
    if plays_any(other, changed) { result.size > 0 and has_waited_as_long(result[0], other) }
  }

  // Nor does a later bout jump the queue. A pairing is only passed over if one of its changed
  // fighters has a bout that has waited as long.
  claim every other in grid {
    if plays_any(other, changed) { result.any(bout => stands_in_for(bout, other, changed)) }
  }

  var bouts = List<Standing>()
  queue = by_neglect(grid, changed)
  for done, candidate in queue {
    invariant every i in 0..done {
      if plays_any(queue[i], changed) { bouts.any(bout => stands_in_for(bout, queue[i], changed)) }
    }

    invariant every bout in bouts {
      every i in done..queue.size { has_waited_as_long(bout, queue[i]) }
    }

    invariant is_in_order(bouts) and repeats_nobody(bouts, changed)

    pairing = candidate.matchup.pairing()
    repeats = is_booked(pairing.low, bouts, changed) or is_booked(pairing.high, bouts, changed)
    if has_changed_fighter(candidate, changed) and not repeats { bouts.push(candidate) }
  }

  proof one_fighter_each(bouts, changed)
  bouts
}

// The shortest list that plays every changed fighter, which matches them with each other. An odd
// one out gets their most neglected pairing, so their opponent may play twice.
pub fn propose_fewest(grid: [Standing], changed: Set<Int>) -> List<Standing> {
  claim every fighter in changed {
    if grid.any(it => is_mirror_of(it, fighter)) { result.any(bout => features(bout, fighter)) }
  }

  // A bout has two fighters at most, so no list could be shorter.
  claim if pairs_up(grid, changed) { 2 * result.size <= changed.size + 1 }

  claim every bout in result { plays_any(bout, changed) and grid.has(bout) }
  claim result.all_distinct(it => it)
  claim is_in_order(result)

  // Among the pairings of two changed fighters, it still goes by neglect.
  claim every other in grid {
    if plays_two(other, changed) { result.any(bout => stands_in_for(bout, other, changed)) }
  }

  doubles = pair_off(grid, changed)
  odd_one_out = unbooked_by(doubles, changed)
  proof if pairs_up(grid, changed) { one_is_unbooked_at_most(grid, doubles, odd_one_out, changed) }
  proof two_fighters_each(doubles, odd_one_out, changed)
  by_neglect(doubles + propose(grid, odd_one_out), changed)
}

fn pair_off(grid: [Standing], changed: Set<Int>) -> List<Standing> {
  claim every bout in result { plays_two(bout, changed) and grid.has(bout) }
  claim repeats_nobody(result, changed)
  claim every other in grid {
    if plays_two(other, changed) { result.any(bout => stands_in_for(bout, other, changed)) }
  }

  propose(grid.filter(it => changed_count(it, changed) == 2), changed)
}

// The changed fighters who aren't in any of the bouts.
fn unbooked_by(bouts: [Standing], changed: Set<Int>) -> Set<Int> {
  claim are_unbooked(result, bouts, changed)

  changed.filter(fighter => not is_booked(fighter, bouts, changed))
}

// The pairings that are due, apart from those that are `listed`.
pub fn backlog(grid: [Standing], listed: [Standing], changed: Set<Int>) -> List<Standing> {
  claim every it in result { grid.has(it) and it.status.is_due() and not listed.has(it) }
  claim if grid.all_distinct(it => it) { result.all_distinct(it => it) }

  by_neglect(grid.filter(it => it.status.is_due() and not listed.has(it)), changed)
}

// A session list, then the other fixes to confirm, and then whatever else is due, as far as there's
// `room`. The list is never cut, so if even the shortest is too long, the result is just that one.
pub fn propose_playtest(grid: [Standing], changed: Set<Int>, room: Int) -> List<Standing> {
  claim every fighter in changed {
    if grid.any(it => is_mirror_of(it, fighter)) { result.any(bout => features(bout, fighter)) }
  }

  claim every bout in result {
    grid.has(bout) and (plays_any(bout, changed) or bout.status.is_due())
  }

  claim if grid.all_distinct(it => it) { result.all_distinct(it => it) }

  usual = propose(grid, changed)
  listed = if usual.size <= room { usual } else { propose_fewest(grid, changed) }
  due = backlog(grid, listed, changed)
  var others = due.filter(it => it.has_fix_to_confirm) + due.filter(it => not it.has_fix_to_confirm)
  others.truncate(max(room - listed.size, 0))
  listed + others
}

// Those that were never tried come first, and then those that were last played longest ago. A tie
// goes to the pairing with more changed fighters, which makes the list shorter, and then to one
// that isn't a mirror match.
pub fn by_neglect(grid: [Standing], changed: Set<Int>) -> List<Standing> {
  claim is_permutation(result, grid)
  claim is_in_order(result)

  grid.sorted_by(
    it => (
      if it.last_played is none { 0 } else { 1 },
      it.last_played?.ms() else 0,
      -changed_count(it, changed),
      if it.matchup.pairing().is_mirror() { 1 } else { 0 },
    )
  )
}

fn changed_count(standing: Standing, changed: Set<Int>) -> Int {
  pairing = standing.matchup.pairing()
  low = if changed.has(pairing.low) { 1 } else { 0 }
  high = if changed.has(pairing.high) and not pairing.is_mirror() { 1 } else { 0 }
  low + high
}

fn has_changed_fighter(standing: Standing, changed: Set<Int>) -> Bool {
  changed.has(standing.matchup.low.fighter) or changed.has(standing.matchup.high.fighter)
}

// An unchanged fighter is never booked up, and may be the opponent in any number of bouts.
fn is_booked(fighter: Int, bouts: [Standing], changed: Set<Int>) -> Bool {
  changed.has(fighter) and bouts.any(bout => bout.matchup.pairing().includes(fighter))
}

pub spec fn features(bout: Standing, fighter: Int) -> Bool {
  bout.matchup.low.fighter == fighter or bout.matchup.high.fighter == fighter
}

pub spec fn plays_any(bout: Standing, fighters: Set<Int>) -> Bool {
  fighters.has(bout.matchup.low.fighter) or fighters.has(bout.matchup.high.fighter)
}

// Whether `bout` plays one of `other`'s changed fighters, and has waited as long.
pub spec fn stands_in_for(bout: Standing, other: Standing, changed: Set<Int>) -> Bool {
  (low, high) = (other.matchup.low.fighter, other.matchup.high.fighter)
  has_waited_as_long(bout, other)
    and ((changed.has(low) and features(bout, low)) or (changed.has(high) and features(bout, high)))
}

pub spec fn is_in_order(bouts: [Standing]) -> Bool {
  every i in 0..bouts.size {
    every j in i..bouts.size { has_waited_as_long(bouts[i], bouts[j]) }
  }
}

pub spec fn is_mirror_of(bout: Standing, fighter: Int) -> Bool {
  bout.matchup.low.fighter == fighter and bout.matchup.high.fighter == fighter
}

pub spec fn has_waited_as_long(a: Standing, b: Standing) -> Bool {
  if a.last_played is some(a_played) {
    b.last_played is some(b_played) and a_played.ms() <= b_played.ms()
  }
}

spec fn plays_two(bout: Standing, fighters: Set<Int>) -> Bool {
  (low, high) = (bout.matchup.low.fighter, bout.matchup.high.fighter)
  low != high and fighters.has(low) and fighters.has(high)
}

pub spec fn repeats_nobody(bouts: [Standing], fighters: Set<Int>) -> Bool {
  every i in 0..bouts.size {
    every j in 0..i {
      every fighter: Int {
        not (fighters.has(fighter) and features(bouts[i], fighter) and features(bouts[j], fighter))
      }
    }
  }
}

// Whether the grid has a pairing for each two of the fighters.
pub spec fn pairs_up(grid: [Standing], fighters: Set<Int>) -> Bool {
  every a in fighters {
    every b in fighters { grid.any(it => features(it, a) and features(it, b)) }
  }
}

spec fn are_unbooked(unbooked: Set<Int>, bouts: [Standing], changed: Set<Int>) -> Bool {
  every fighter: Int {
    unbooked.has(fighter)
      == (changed.has(fighter) and not bouts.any(bout => features(bout, fighter)))
  }
}
