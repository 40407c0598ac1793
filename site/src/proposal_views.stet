// A pairing that's worth playing, as a card with its reasons or as one line.
import ../../src/session { Proposal }
import ./links
import ./status_views { LastPlayed, StandingSquare }

pub view ProposalCard(proposal: Proposal, number: Int) {
  <li class="card bout">
    <span class="bout-number" aria-hidden="true">"{number}"</span>
    <div>
      <Heading proposal={proposal}/>
      <dl>
        for change in proposal.changes {
          <div>
            <dt>"{change.fighter_name} v{change.side.version}"</dt>
            <dd class="note">{change.note}</dd>
          </div>
        }
      </dl>
    </div>
    <Buttons proposal={proposal}/>
  </li>
}

pub view ProposalLine(proposal: Proposal, has_buttons: Bool = true) {
  <li class="entry">
    <StandingSquare standing={proposal.standing}/>
    <div><Heading proposal={proposal}/></div>
    if has_buttons { <Buttons proposal={proposal}/> }
  </li>
}

view Heading(proposal: Proposal) {
  <h3><a href={links.pairing(proposal.standing.matchup)}>{proposal.title}</a></h3>
  <small class="muted"><LastPlayed standing={proposal.standing}/></small>
}

view Buttons(proposal: Proposal) {
  <span class="row">
    <a
      class="button small"
      href={links.check_in(proposal.standing.matchup, then: :session)}
      aria-label="Check in {proposal.title}"
    >
      "Check in"
    </a>
  </span>
}
