// What one check-in form holds, and when each part is settled. Only the tester alters a form once
// it's open, so a designer's post can't move a report, answer a question or drop a choice.
import ../../share/pairing { Matchup, Side }
import ../../src/bouts { OwnBout }
import ../../src/fighters { ListedFighter }
import ./shown_versions { Offer, Pick, ShownVersions }
import ./tab_memory { Remembered }

// The verdict and the notes aren't here. The page keeps those by the form's `id`.
pub data FormState {
  // These two are settled as the form opens. Until then, the id is "".
  id: Text,
  asked: List<Int>,  // the fighters who had gone past their remembered version

  // The corners start from the link. They're settled as the form opens, and again each time that
  // the tester names a fighter or chooses a version.
  first: Pick?,
  second: Pick?,

  // A fighter's offer is settled when they first come on the form.
  offers: List<Offer>,
}

// What a form goes by and doesn't hold, which may change while it's open.
pub data Known { remembered: Remembered, taken: List<OwnBout>, on_sheet: List<Matchup> }

pub fn FormState.is_new(self) -> Bool { @id == "" }

// ## Opening

// The offers, with one for any fighter in a corner who has none, at the version in that corner.
pub fn FormState.offers_from_link(self, known: Known) -> List<Offer> {
  var settled = copy self
  for pick in @picks() {
    settled.offers = settled.versions(known).offers_with(pick.fighter, linked: pick.version)
  }

  settled.offers
}

// Settles a new form. Nothing else here sees the roster.
pub fn FormState.open(self, id: Text, roster: [ListedFighter], known: Known) -> FormState {
  asked = known.remembered.changed_in(roster)
  settled = FormState { ..self, id, asked, offers: @offers_from_link(known) }
  versions = settled.versions(known)
  settled.with_corners(
    @first.map(it => versions.usual(it.fighter, @second?.fighter, known.taken)),
    @second.map(it => versions.usual(it.fighter, @first?.fighter, known.taken)),
    known,
  )
}

// ## What the tester does

pub fn FormState.name_first(self, fighter: Int, known: Known) -> FormState {
  (first, second) = @versions(known).name(fighter, @first, @second, known.taken)
  @with_corners(first, second, known)
}

pub fn FormState.name_second(self, fighter: Int, known: Known) -> FormState {
  (second, first) = @versions(known).name(fighter, @second, @first, known.taken)
  @with_corners(first, second, known)
}

pub fn FormState.choose(self, side: Side, known: Known) -> FormState {
  @with_corners(@first?.after_choice(side), @second?.after_choice(side), known)
}

fn FormState.with_corners(self, first: Pick?, second: Pick?, known: Known) -> FormState {
  var next = FormState { ..self, first, second }
  for pick in next.picks() { next.offers = next.versions(known).offers_with(pick.fighter) }
  next
}

// ## Reading it

// Those in the corners that have a fighter.
pub fn FormState.picks(self) -> List<Pick> { [@first, @second].filter_map(it => it) }

// It's none until both corners have a fighter and a version.
pub fn FormState.sides(self) -> (Side, Side)? { (try @first?.side(), try @second?.side()) }

fn FormState.versions(self, known: Known) -> ShownVersions {
  ShownVersions {
    remembered: known.remembered,
    asked: @asked,
    offers: @offers,
    on_sheet: known.on_sheet,
  }
}
