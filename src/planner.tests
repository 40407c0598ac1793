// The planner knows no names, so the fighters here are just numbers, and "2v4" is a pairing.
import ../share/pairing { Matchup, Side }

// Every pairing of the fighters from 1 to `size`. `day` says when each was last played.
fn grid_of(size: Int, day: fn(Int, Int) -> Int?) -> List<Standing> {
  var grid = List<Standing>()
  for low in 1..=size {
    for high in low..=size {
      last_played = day(low, high).map(number => Moment.epoch() + 24h * number)
      grid.push(Standing {
        matchup: Matchup {
          low: Side { fighter: low, version: 2 },
          high: Side { fighter: high, version: 2 },
        },
        status: if last_played is none { :never_tried } else { :outdated },
        last_played,
        has_fix_to_confirm: false,
      })
    }
  }

  grid
}

fn named(bouts: [Standing]) -> Text {
  bouts.map(bout => "{bout.matchup.low.fighter}v{bout.matchup.high.fighter}").join(" ")
}

fn sample_day(low: Int, high: Int) -> Int? {
  match (low, high) {
    (3, 4) | (2, 4) => none
    (1, 3) => 1
    (1, 2) => 2
    else => 9
  }
}

test "the list starts with what has waited longest, and the fewest bouts may not" {
  grid = grid_of(4, sample_day)
  expect named(propose(grid, Set.of([1, 2]))) == "2v4 1v3"
  expect named(propose_fewest(grid, Set.of([1, 2]))) == "1v2"
  expect named(propose_fewest(grid, Set.of([1, 2, 3]))) == "2v4 1v3"
  expect propose(grid, Set<Int>()).is_empty()
}

test "a new roster is paired off, and an odd fighter gets a mirror match" {
  expect named(propose(grid_of(5, (_, _) => none), Set.of([1, 2, 3, 4, 5]))) == "1v2 3v4 5v5"
  expect named(propose(grid_of(3, (_, _) => none), Set.of([1]))) == "1v2"
}

test "a later bout is also the most neglected that's left" {
  // Once 1v4 is taken, 2v3 has waited longest of those without fighter 1, though 1v2 is older.
  days = Map.of([((1, 4), 1), ((1, 2), 2), ((2, 3), 3), ((2, 4), 4)], it => it)
  grid = grid_of(4, (low, high) => days.get((low, high)) else 9)
  expect named(propose(grid, Set.of([1, 2]))) == "1v4 2v3"
}

// The days are few, so that there are many ties.
fn drawn_grid(days: [u8; 49]) -> List<Standing> {
  grid_of(7, (low, high) => {
    day = Int(days[(low - 1) * 7 + high - 1] % 5)
    if day == 0 { none } else { some(day) }
  })
}

fn drawn_fighters(is_changed: [Bool; 7]) -> Set<Int> {
  Set.of([1, 2, 3, 4, 5, 6, 7].filter(fighter => is_changed[fighter - 1]))
}

fn changed_in(bout: Standing, changed: Set<Int>) -> Set<Int> {
  changed.intersection(Set.of([bout.matchup.low.fighter, bout.matchup.high.fighter]))
}

// The order in NOTES.md, with its ties. The least comes first.
fn place_of(bout: Standing, changed: Set<Int>) -> (Int, Int, Bool) {
  is_mirror = bout.matchup.low == bout.matchup.high
  (bout.last_played?.ms() else -1, -changed_in(bout, changed).size, is_mirror)
}

test "each bout is the first in order that repeats no changed fighter" (
  is_changed: [Bool; 7],
  days: [u8; 49],
) {
  (grid, changed) = (drawn_grid(days), drawn_fighters(is_changed))
  var waiting = copy changed
  for bout in propose(grid, changed) {
    open = grid.filter(it => {
      changed_in(it, changed).size > 0 and waiting.has_all(changed_in(it, changed))
    })

    expect open.min_by(it => place_of(it, changed)) == bout
    waiting.remove_all(changed_in(bout, changed))
  }

  expect waiting.is_empty()
}

test "with three changed fighters, the fewest bouts can have one of them twice" {
  grid = grid_of(3, (low, high) => if low == 1 and high > 1 { 4 - high } else { 9 })
  expect named(propose_fewest(grid, Set.of([1, 2, 3]))) == "1v3 1v2"
}

test "the fewest bouts pair off the changed fighters by neglect, and are listed in that order" (
  is_changed: [Bool; 7],
  days: [u8; 49],
) {
  (grid, changed) = (drawn_grid(days), drawn_fighters(is_changed))
  var waiting = copy changed, expected = List<Standing>()
  while not waiting.is_empty() {
    open = grid.filter(it => changed_in(it, waiting).size == min(waiting.size, 2))
    bout = open.min_by(it => place_of(it, waiting)) else panic("the grid has every pairing")
    waiting.remove_all(changed_in(bout, waiting))
    expected.push(bout)
  }

  expected.sort_by(it => place_of(it, changed))
  expect named(propose_fewest(grid, changed)) == named(expected)
}

test "a playtest has the session list, then the fixes, and then what else is due" {
  var grid = grid_of(4, sample_day)
  for edit it in grid {
    match named([it]) {
      "3v3" => it.has_fix_to_confirm = true
      "4v4" => it.status = each(:fresh, :broken)
      else => {}
    }
  }

  expect named(propose_playtest(grid, Set.of([1, 2]), 360)) == "2v4 1v3 3v3 3v4 1v2 1v4 2v3 1v1 2v2"
  expect named(propose_playtest(grid, Set.of([1, 2]), 3)) == "2v4 1v3 3v3"
  expect named(propose_playtest(grid, Set<Int>(), 2)) == "3v3 2v4"
  expect propose_playtest([], Set<Int>(), 2) == []
}

test "a playtest has the fewest bouts only if the usual list doesn't fit, and never cuts those" {
  grid = grid_of(4, sample_day)
  expect named(propose_playtest(grid, Set.of([1, 2]), 2)) == "2v4 1v3"
  expect named(propose_playtest(grid, Set.of([1, 2]), 1)) == "1v2"
  expect named(propose_playtest(grid, Set.of([1, 2, 3]), 1)) == "2v4 1v3"

  // The usual list is the four mirror matches, and the shorter one leaves room for one of them.
  untried_mirrors = grid_of(4, (low, high) => if low == high { none } else { 1 })
  expect named(propose_playtest(untried_mirrors, Set.of([1, 2, 3, 4]), 3)) == "1v2 3v4 1v1"
}
