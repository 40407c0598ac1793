// Which versions the check-in form has once a fighter is named. It never gives anyone a later one
// than the tab remembers, unless the tester chose it or took the bout at it.
import ../../share/pairing { Matchup, Pairing, Side, Version }
import ../../src/bouts { OwnBout }
import ./tab_memory { Remembered }

// A fighter on the form, who has no version while the tester is being asked for it.
pub data Pick { fighter: Int, version: Version?, is_chosen: Bool = false }

pub fn Pick.side(self) -> Side? { Side { fighter: @fighter, version: try @version } }

// A mirror match has one version, so a choice is for whichever corners have its fighter.
pub fn Pick.after_choice(self, side: Side) -> Pick {
  claim if @fighter == side.fighter {
    result.side() == side and result.is_chosen
  } else {
    result == self
  }

  if @fighter != side.fighter { return self }
  Pick { fighter: @fighter, version: side.version, is_chosen: true }
}

// The version that a form has for a fighter when there's no choice, bout or question to go by.
// It's written in the form's address, as "4v2".
pub data Offer { fighter: Int, version: Version }

pub Offer is Shown {
  fn text(self) -> Text { "{@fighter}v{@version}" }
}

pub Offer is FromText {
  fn read(text: Str) -> Offer? {
    (fighter, some(version)) = text.cut('v') else return none
    Offer { fighter: try fighter.to_int(), version: try Version.of(try version.to_int()) }
  }
}

// This doesn't have the roster, so nothing that's posted after the form opened can move a report.
pub data ShownVersions {
  remembered: Remembered,
  asked: List<Int>,
  offers: List<Offer>,
  on_sheet: List<Matchup>,  // the bouts that are left on the tester's own
}

// Returns both corners, with `fighter` in place of `replaced`.
pub fn ShownVersions.name(
  self,
  fighter: Int,
  replaced: Pick?,
  other_corner: Pick?,
  taken: [OwnBout],
) -> (Pick, Pick?) {
  spec opposite = other_corner?.fighter
  claim result.0.fighter == fighter and result.1?.fighter == opposite

  // A chosen version stays for as long as its fighter is on the form, whatever the bouts are.
  claim if other_corner?.is_chosen == true { result.1 == other_corner }
  claim if fighter == opposite {
    result.0 == result.1
  } else if replaced?.fighter == fighter and replaced?.is_chosen == true {
    result.0 == replaced
  } else {
    result.0 == @usual(fighter, opposite, taken)
  }

  // Naming a fighter never chooses a version, so any other is the usual one.
  claim if other_corner is some(other) and not other.is_chosen {
    result.1 == @usual(other.fighter, fighter, taken)
  }

  opponent = other_corner.map(other => {
    if other.is_chosen { other } else { @usual(other.fighter, fighter, taken) }
  })

  // A mirror match has one version.
  if opponent is some(other) and other.fighter == fighter { return (other, other) }

  // The page names a fighter again when it puts back what was entered.
  if replaced is some(same) and same.fighter == fighter and same.is_chosen {
    return (same, opponent)
  }

  (@usual(fighter, other_corner?.fighter, taken), opponent)
}

// The fighter before the tester has chosen a version for them.
pub fn ShownVersions.usual(self, fighter: Int, opponent: Int?, taken: [OwnBout]) -> Pick {
  claim result.fighter == fighter and not result.is_chosen
  claim @needs_no_choice(result, opponent, taken)
  claim (result.version is none)
    == (@asked.has(fighter) and not taken.any(bout => is_between(bout.matchup, fighter, opponent)))

  // Otherwise it's the sheet's version, as long as the tab knows of that.
  spec planned = @on_sheet.filter(bout => is_between(bout, fighter, opponent))
  claim if result.version is some(version)
      and not taken.any(bout => is_between(bout.matchup, fighter, opponent))
      and planned is [bout]
      and version_in(bout, fighter) <= @remembered.version(fighter) {
    version == version_in(bout, fighter)
  }

  as_taken = version_among(taken.map(it => it.matchup), fighter, opponent)
  if as_taken is some(version) { return Pick { fighter, version } }
  if @asked.has(fighter) { return Pick { fighter, version: none } }

  // A playtest that started while the form was open may have a version that the tab never knew.
  known = @remembered.version(fighter)
  if version_among(@on_sheet, fighter, opponent) is some(version) and version <= known {
    return Pick { fighter, version }
  }

  offer = @offers.first_where(it => it.fighter == fighter)
  Pick { fighter, version: min(offer?.version else known, known) }
}

// A fighter's offer is settled when they first come on the form, since the tab may remember a later
// version by the time that the form is returned to. A link that was made earlier, or in another
// tab, may be for an older one.
pub fn ShownVersions.offers_with(self, fighter: Int, linked: Version? = none) -> List<Offer> {
  if @offers.any(it => it.fighter == fighter) { return @offers }
  known = @remembered.version(fighter)
  @offers + [Offer { fighter, version: min(linked else known, known) }]
}

fn version_among(bouts: [Matchup], fighter: Int, opponent: Int?) -> Version? {
  pairing = Pairing.between(fighter, try opponent)
  bouts.first_where(it => it.pairing() == pairing)?.version_of(fighter)
}

// ## For the claims

// A version has to be a taken bout's, or else one that the tab knew of and isn't asking about.
spec fn ShownVersions.needs_no_choice(self, pick: Pick, opponent: Int?, taken: [OwnBout]) -> Bool {
  version = pick.version else return true
  side = Side { fighter: pick.fighter, version }
  is_taken = any bout in taken {
    is_between(bout.matchup, pick.fighter, opponent)
      and (bout.matchup.low == side or bout.matchup.high == side)
  }

  is_taken or (version <= @remembered.version(pick.fighter) and not @asked.has(pick.fighter))
}

spec fn is_between(bout: Matchup, fighter: Int, opponent: Int?) -> Bool {
  (low, high) = (bout.low.fighter, bout.high.fighter)
  (low == fighter and high == opponent) or (high == fighter and low == opponent)
}

spec fn version_in(bout: Matchup, fighter: Int) -> Int {
  if bout.high.fighter == fighter { bout.high.version } else { bout.low.version }
}
