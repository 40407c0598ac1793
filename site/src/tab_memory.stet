// The version of each fighter that this tab knows of. The screens follow changes as they're posted,
// so only this can tell that a tester may have played an earlier one than they now show.
import json
import router
import ../../share/pairing { Side, Version }
import ../../src/fighters { ListedFighter }

pub data Remembered { by_fighter: Map<Int, Version> }

pub fn Remembered.of(roster: [ListedFighter]) -> Remembered {
  Remembered { by_fighter: Map.of(roster, it => (it.id, it.version)) }
}

// A fighter who has been added since is remembered at v1.
pub fn Remembered.version(self, fighter: Int) -> Version { @by_fighter.get(fighter) else 1 }

pub fn Remembered.after_report(self, played: [Side]) -> Remembered {
  var after = copy self
  for side in played {
    after.by_fighter[side.fighter] = max(after.version(side.fighter), side.version)
  }

  after
}

// The fighters who have gone past their remembered version.
pub fn Remembered.changed_in(self, roster: [ListedFighter]) -> List<Int> {
  roster.filter(it => it.version > @version(it.id)).map(it => it.id)
}

// ## This tab

const storage_key = "remembered-versions"

// It's none until the tab has the roster. A reload starts afresh, unless it's of the check-in form.
pub var remembered: Remembered? = if router.segments() == ["check-in"] { stored() } else { none }

// Only the first roster counts.
pub fn begin(roster: [ListedFighter]) {
  if @remembered is none { keep(Remembered.of(roster)) }
}

pub fn note_report(played: [Side]) {
  if @remembered is some(earlier) { keep(earlier.after_report(played)) }
}

fn keep(versions: Remembered) {
  // If the browser refuses, a reloaded form still has its questions, which are in its address.
  _ = Storage.set(:session, storage_key, json.encode(versions.by_fighter))
  @remembered = versions
}

fn stored() -> Remembered? {
  text = try Storage.get(:session, storage_key)
  Remembered { by_fighter: try json.try_decode<Map<Int, Version>>(text) }
}
