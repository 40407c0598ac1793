// Which versions the check-in form has once the tester names a fighter. This never sees the roster
// after the form has opened, so nothing that's posted later can move a report.
import ../../share/pairing { Pairing, Side, Version }
import ../../src/bouts { OwnBout }

pub type ShownVersions { at_opening: Map<Int, Version> }  // by the fighter's id

// The versions in the form's address take the place of the latest.
pub fn ShownVersions.new(latest: [Side], in_address: [Side]) -> ShownVersions {
  var at_opening = Map<Int, Version>()
  for side in latest + in_address { at_opening[side.fighter] = side.version }
  ShownVersions { at_opening }
}

// Returns both corners, with `fighter` in place of `replaced`.
pub fn ShownVersions.name(
  self,
  fighter: Int,
  replaced: Side?,
  other_corner: Side?,
  taken: [OwnBout],
) -> (Side, Side?) {
  named = @usual(fighter, other_corner?.fighter, taken)
  other = other_corner else return (named, none)

  // A version that isn't the usual one is the tester's own choice, and stays.
  is_chosen = other != @usual(other.fighter, replaced?.fighter, taken)
  opponent = if is_chosen { other } else { @usual(other.fighter, fighter, taken) }

  // A mirror match has one version.
  (if fighter == opponent.fighter { opponent } else { named }, opponent)
}

// The fighter as they were when the tester took this bout, or else when the form opened. One who
// has been added since starts at v1.
fn ShownVersions.usual(self, fighter: Int, opponent: Int?, taken: [OwnBout]) -> Side {
  as_taken(fighter, opponent, taken) else Side { fighter, version: @at_opening.get(fighter) else 1 }
}

fn as_taken(fighter: Int, opponent: Int?, taken: [OwnBout]) -> Side? {
  pairing = Pairing.between(fighter, try opponent)
  bout = try taken.first_where(it => it.matchup.pairing() == pairing)
  if fighter == pairing.low { bout.matchup.low } else { bout.matchup.high }
}
