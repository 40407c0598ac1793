// The parts of a bout that several screens draw. Each screen gives the buttons its own look.
import locale
import ../../share/pairing { Matchup }
import ../../src/bouts
import ../../src/changes { ShownChange }
import ./links { Next }

// Take, or Put back if it `is_taken`. It's one button, so that it keeps the focus once it's
// pressed. Among other bouts' buttons, it needs a `title` to tell it from them.
pub view TakeButton(matchup: Matchup, title: Str? = none, is_taken: Bool = false, ...button) {
  live verb = if is_taken { "Put back" } else { "Take" }

  <button
    aria-label={title.map(it => Text("{@verb} {it}"))}
    on.click={
      if is_taken { return await Server.bouts.put_back(matchup.pairing()) }
      await Server.bouts.take_on(matchup)
    }
    ...
  >
    if title is none { "{@verb} this bout" } else { {@verb} }
  </button>
}

// Any `children` go before its words.
pub view CheckInLink(matchup: Matchup, title: Str? = none, then: Next, children: view(), ...a) {
  <a href={links.check_in(matchup, then)} aria-label={title.map(it => Text("Check in {it}"))} ...>
    children()
    "Check in"
  </a>
}

pub view Takers(names: List<Text>) {
  if not names.is_empty() {
    <span class="badge primary takers">"Taken by {locale.list(names)}"</span>
  }
}

pub view Notes(changes: List<ShownChange>) {
  <dl>
    for change in changes {
      <div>
        <dt>"{change.fighter_name} v{change.side.version}"</dt>
        <dd class="note">{change.note}</dd>
      </div>
    }
  </dl>
}
