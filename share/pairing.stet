// Who fought whom. Both types keep their fighters in the order of their ids, so there's no way to
// write the same pairing twice.

// A fighter joins the roster at version 1, and each change adds one.
pub type Version = Int where it >= 1

// Two fighters, by id. They're the same one in a mirror match.
pub data Pairing { low: Int, high: Int } where low <= high

pub fn Pairing.between(a: Int, b: Int) -> Pairing {
  claim every fighter: Int { result.includes(fighter) == (fighter == a or fighter == b) }

  Pairing { low: min(a, b), high: max(a, b) }
}

pub fn Pairing.includes(self, fighter: Int) -> Bool { @low == fighter or @high == fighter }
pub fn Pairing.is_mirror(self) -> Bool { @low == @high }

// A mirror match has just one.
pub fn Pairing.fighters(self) -> List<Int> {
  if @is_mirror() { [@low] } else { [@low, @high] }
}

// A fighter at one version.
pub data Side { fighter: Int, version: Version }

// A pairing at particular versions, which is what a tester plays.
pub data Matchup { low: Side, high: Side } where low.fighter < high.fighter or low == high

// Returns none for two versions of one fighter, since no build of the game has both.
pub fn Matchup.between(a: Side, b: Side) -> Matchup? {
  claim (result is none) == (a.fighter == b.fighter and a.version != b.version)
  claim if result is some(matchup) {
    (matchup.low == a and matchup.high == b) or (matchup.low == b and matchup.high == a)
  }

  if a.fighter < b.fighter or a == b { return Matchup { low: a, high: b } }
  if b.fighter < a.fighter { return Matchup { low: b, high: a } }
  none
}

pub fn Matchup.pairing(self) -> Pairing { Pairing { low: @low.fighter, high: @high.fighter } }

// The fighter has to be one of its own.
pub fn Matchup.version_of(self, fighter: Int) -> Version {
  if fighter == @low.fighter { @low.version } else { @high.version }
}

pub proof fn order_makes_no_difference(a: Side, b: Side) {
  claim Pairing.between(a.fighter, b.fighter) == Pairing.between(b.fighter, a.fighter)
  claim Matchup.between(a, b) == Matchup.between(b, a)
}
