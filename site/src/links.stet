// The addresses that several screens link to.
import ../../share/pairing { Matchup }

// Where a tester goes once they've checked in.
pub type Next = board | session | short_session | playtest

pub fn Next.address(self) -> Href {
  match self {
    :board => "/"
    :session => "/session"
    :short_session => "/session?fewest=true"
    :playtest => "/playtest"
  }
}

// The link has the versions in it, so the report is for the ones that were on the screen.
pub fn check_in(matchup: Matchup, then: Next) -> Href {
  (a, b) = (matchup.low, matchup.high)
  "/check-in?a={a.fighter}&av={a.version}&b={b.fighter}&bv={b.version}&then={then.name}"
}

pub fn pairing(matchup: Matchup) -> Href {
  "/pairings/{matchup.low.fighter}/{matchup.high.fighter}"
}
