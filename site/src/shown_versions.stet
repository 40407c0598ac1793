// Which versions the check-in form has once a fighter is named. It never gives anyone a later one
// than the tab remembers, unless the tester took the bout at it.
import ../../share/pairing { Matchup, Pairing, Side, Version }
import ../../src/bouts { OwnBout }
import ../../src/fighters { ListedFighter }

// ## What a tab remembers

pub data Remembered { by_fighter: Map<Int, Version> }

pub fn Remembered.of(roster: [ListedFighter]) -> Remembered {
  Remembered { by_fighter: Map.of(roster, it => (it.id, it.version)) }
}

// A fighter who has been added since is remembered at v1.
pub fn Remembered.version(self, fighter: Int) -> Version { @by_fighter.get(fighter) else 1 }

pub fn Remembered.after_report(self, played: [Side]) -> Remembered {
  var after = copy self
  for side in played {
    after.by_fighter[side.fighter] = max(after.version(side.fighter), side.version)
  }

  after
}

// The fighters who have gone past their remembered version.
pub fn Remembered.changed_in(self, roster: [ListedFighter]) -> List<Int> {
  roster.filter(it => it.version > @version(it.id)).map(it => it.id)
}

// ## The form

// A fighter on the form, who has no version while the tester is being asked for it.
pub data Pick { fighter: Int, version: Version? }

pub fn Pick.side(self) -> Side? { Side { fighter: @fighter, version: try @version } }

// This doesn't have the roster, so nothing that's posted after the form opened can move a report.
pub data ShownVersions {
  remembered: Remembered,
  asked: List<Int>,
  in_address: List<Side>,
  on_sheet: List<Matchup>,  // the bouts that are left on the tester's own
}

// Returns both corners, with `fighter` in place of `replaced`.
pub fn ShownVersions.name(
  self,
  fighter: Int,
  replaced: Pick?,
  other_corner: Pick?,
  taken: [OwnBout],
) -> (Pick, Pick?) {
  // Naming a fighter never chooses a new version, though one that's in the other corner may stay.
  spec opposite = other_corner?.fighter
  claim result.0.fighter == fighter and result.1?.fighter == opposite
  claim result.0 == other_corner or @needs_no_choice(result.0, opposite, taken)
  claim fighter == opposite or result.0 == @usual(fighter, opposite, taken)
  claim if result.1 is some(pick) {
    pick == other_corner or @needs_no_choice(pick, fighter, taken)
  }

  named = @usual(fighter, other_corner?.fighter, taken)
  other = other_corner else return (named, none)

  // A version that isn't the usual one is the tester's own choice, and stays.
  is_chosen = other.version is not none and other != @usual(other.fighter, replaced?.fighter, taken)
  opponent = if is_chosen { other } else { @usual(other.fighter, fighter, taken) }

  // A mirror match has one version.
  (if fighter == opponent.fighter { opponent } else { named }, opponent)
}

// The fighter before the tester has chosen a version for them.
pub fn ShownVersions.usual(self, fighter: Int, opponent: Int?, taken: [OwnBout]) -> Pick {
  claim result.fighter == fighter and @needs_no_choice(result, opponent, taken)
  claim (result.version is none)
    == (@asked.has(fighter) and not taken.any(bout => is_between(bout.matchup, fighter, opponent)))

  // Otherwise it's the sheet's version, as long as the tab knows of that.
  spec planned = @on_sheet.filter(bout => is_between(bout, fighter, opponent))
  claim if result.version is some(version)
      and not taken.any(bout => is_between(bout.matchup, fighter, opponent))
      and planned is [bout]
      and version_in(bout, fighter) <= @remembered.version(fighter) {
    version == version_in(bout, fighter)
  }

  as_taken = version_among(taken.map(it => it.matchup), fighter, opponent)
  if as_taken is some(version) { return Pick { fighter, version } }
  if @asked.has(fighter) { return Pick { fighter, version: none } }

  // A playtest that started while the form was open may have a version that the tab never knew.
  known = @remembered.version(fighter)
  if version_among(@on_sheet, fighter, opponent) is some(version) and version <= known {
    return Pick { fighter, version }
  }

  // A link that was made earlier, or in another tab, may be for an older version.
  older = @in_address.first_where(it => it.fighter == fighter and it.version < known)
  Pick { fighter, version: older?.version else known }
}

fn version_among(bouts: [Matchup], fighter: Int, opponent: Int?) -> Version? {
  pairing = Pairing.between(fighter, try opponent)
  bout = try bouts.first_where(it => it.pairing() == pairing)
  if fighter == pairing.low { bout.low.version } else { bout.high.version }
}

// ## For the claims

// A version has to be a taken bout's, or else one that the tab knew of and isn't asking about.
spec fn ShownVersions.needs_no_choice(self, pick: Pick, opponent: Int?, taken: [OwnBout]) -> Bool {
  version = pick.version else return true
  side = Side { fighter: pick.fighter, version }
  is_taken = any bout in taken {
    is_between(bout.matchup, pick.fighter, opponent)
      and (bout.matchup.low == side or bout.matchup.high == side)
  }

  is_taken or (version <= @remembered.version(pick.fighter) and not @asked.has(pick.fighter))
}

spec fn is_between(bout: Matchup, fighter: Int, opponent: Int?) -> Bool {
  (low, high) = (bout.low.fighter, bout.high.fighter)
  (low == fighter and high == opponent) or (high == fighter and low == opponent)
}

spec fn version_in(bout: Matchup, fighter: Int) -> Int {
  if bout.high.fighter == fighter { bout.high.version } else { bout.low.version }
}
