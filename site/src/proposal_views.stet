// The session list's parts, which the board draws too. A proposal is a pairing that's worth
// playing.
import ../../src/session { Plan, Proposal }
import ./bout_views { CheckInLink, Notes, TakeButton, Takers }
import ./links { Next }
import ./status_views { LastPlayed, StandingSquare }

pub fn summary(plan: Plan) -> Text {
  if plan.changed_count == 0 { return "No fighter is waiting to be played." }
  fighters = plan.changed_count.with_noun("changed fighter", "changed fighters")
  "{plan.bouts.size.with_noun("bout", "bouts")} to play {fighters}."
}

pub view ProposalCard(proposal: Proposal, number: Int, then: Next) {
  <li class="card bout">
    <span class="bout-number" aria-hidden="true">"{number}"</span>
    <div>
      <Heading proposal={proposal}/>
      if proposal.standing.has_fix_to_confirm {
        <p class="row"><StandingSquare standing={proposal.standing}/>"A fix to confirm"</p>
      }
      <Notes changes={proposal.changes}/>
    </div>
    <Buttons proposal={proposal} then={then}/>
  </li>
}

pub view ProposalLine(proposal: Proposal, children: view()) {
  <li class="entry">
    <StandingSquare standing={proposal.standing}/>
    <div><Heading proposal={proposal}/></div>
    children()
  </li>
}

view Heading(proposal: Proposal) {
  <h3><a href={links.pairing(proposal.matchup)}>{proposal.title}</a></h3>
  <small class="muted"><LastPlayed standing={proposal.standing}/></small>
  if proposal.sheet is some(number) { <span class="badge on-sheet">"Sheet {number}"</span> }
  <Takers names={proposal.taken_by}/>
}

// A bout that's been taken is checked in from the tester's own list, which has its versions.
pub view Buttons(proposal: Proposal, then: Next) {
  <span class="row" tabindex="-1">
    if proposal.is_mine {
      <span class="badge primary">"Yours"</span>
    } else {
      <TakeButton class="small" matchup={proposal.matchup} title={proposal.title}/>
      <CheckInLink
        class="button ghost small"
        matchup={proposal.matchup}
        title={proposal.title}
        then={then}
      />
    }
  </span>
}
