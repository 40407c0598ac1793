// A pairing that's worth playing, as a card with its reasons or as one line.
import locale
import ../../src/bouts
import ../../src/changes { ShownChange }
import ../../src/session { Proposal }
import ./links { Next }
import ./status_views { LastPlayed, StandingSquare }

pub view ProposalCard(proposal: Proposal, number: Int, then: Next) {
  <li class="card bout">
    <span class="bout-number" aria-hidden="true">"{number}"</span>
    <div>
      <Heading proposal={proposal}/>
      if proposal.standing.has_fix_to_confirm {
        <p class="row"><StandingSquare standing={proposal.standing}/>"A fix to confirm"</p>
      }
      <Notes changes={proposal.changes}/>
    </div>
    <Buttons proposal={proposal} then={then}/>
  </li>
}

pub view Notes(changes: List<ShownChange>) {
  <dl>
    for change in changes {
      <div>
        <dt>"{change.fighter_name} v{change.side.version}"</dt>
        <dd class="note">{change.note}</dd>
      </div>
    }
  </dl>
}

pub view ProposalLine(proposal: Proposal, children: view()) {
  <li class="entry">
    <StandingSquare standing={proposal.standing}/>
    <div><Heading proposal={proposal}/></div>
    children()
  </li>
}

view Heading(proposal: Proposal) {
  <h3><a href={links.pairing(proposal.matchup)}>{proposal.title}</a></h3>
  <small class="muted"><LastPlayed standing={proposal.standing}/></small>
  if proposal.sheet is some(number) { <span class="badge on-sheet">"Sheet {number}"</span> }
  <Takers names={proposal.taken_by}/>
}

pub view Takers(names: List<Text>) {
  if not names.is_empty() {
    <span class="badge primary takers">"Taken by {locale.list(names)}"</span>
  }
}

// A bout that's been taken is checked in from the tester's own list, which has its versions.
pub view Buttons(proposal: Proposal, then: Next) {
  <span class="row" tabindex="-1">
    if proposal.is_mine {
      <span class="badge primary">"Yours"</span>
    } else {
      <button
        class="small"
        aria-label="Take {proposal.title}"
        on.click={await Server.bouts.take_on(proposal.matchup)}
      >
        "Take"
      </button>
      <a
        class="button ghost small"
        href={links.check_in(proposal.matchup, then: then)}
        aria-label="Check in {proposal.title}"
      >
        "Check in"
      </a>
    }
  </span>
}
