import ../share/pairing { Matchup, Side }

// Every pairing of the fighters from 1 to `size`. `day` says when each was last played.
fn grid_of(size: Int, day: fn(Int, Int) -> Int?) -> List<Standing> {
  var grid = List<Standing>()
  for low in 1..=size {
    for high in low..=size {
      last_played = day(low, high).map(number => Moment.epoch() + 24h * number)
      grid.push(Standing {
        matchup: Matchup {
          low: Side { fighter: low, version: 2 },
          high: Side { fighter: high, version: 2 },
        },
        status: if last_played is none { :never_tried } else { :outdated },
        last_played,
        has_fix_to_confirm: false,
      })
    }
  }

  grid
}

fn named(bouts: [Standing]) -> Text {
  bouts.map(bout => "{bout.matchup.low.fighter}v{bout.matchup.high.fighter}").join(" ")
}

fn sample_day(low: Int, high: Int) -> Int? {
  match (low, high) {
    (3, 4) | (2, 4) => none
    (1, 3) => 1
    (1, 2) => 2
    else => 9
  }
}

test "the list starts with what has waited longest, and the fewest bouts may not" {
  grid = grid_of(4, sample_day)
  expect named(propose(grid, Set.of([1, 2]))) == "2v4 1v3"
  expect named(propose_fewest(grid, Set.of([1, 2]))) == "1v2"
  expect named(propose_fewest(grid, Set.of([1, 2, 3]))) == "2v4 1v3"
  expect propose(grid, Set<Int>()).is_empty()
}

test "a new roster is paired off, and an odd fighter gets a mirror match" {
  expect named(propose(grid_of(5, (_, _) => none), Set.of([1, 2, 3, 4, 5]))) == "1v2 3v4 5v5"
  expect named(propose(grid_of(3, (_, _) => none), Set.of([1]))) == "1v2"
}

// The days are few, so that there are many ties.
test "both lists play each changed fighter, and the fewest is half as many, rounded up" (
  is_changed: [Bool; 7],
  days: [u8; 49],
) {
  grid = grid_of(7, (low, high) => {
    day = Int(days[(low - 1) * 7 + high - 1] % 5)
    if day == 0 { none } else { some(day) }
  })

  var changed = Set<Int>()
  for fighter in 1..=7 {
    if is_changed[fighter - 1] { changed.add(fighter) }
  }

  (usual, fewest) = (propose(grid, changed), propose_fewest(grid, changed))
  expect usual.size <= changed.size and fewest.size == changed.size.ceil_div(2)
  for fighter in changed {
    expect usual.any(bout => bout.matchup.pairing().includes(fighter))
    expect fewest.any(bout => bout.matchup.pairing().includes(fighter))
  }
}
