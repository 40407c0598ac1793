// The list that a tester works down.
import icons { Icon }
import ../../src/bouts
import ../../src/session { Proposal }
import ./layout { Game }
import ./links { Next }
import ./own_bouts { OwnBouts }
import ./proposal_views { Buttons, ProposalCard, ProposalLine, summary }

view SessionScreen(edit fewest: Bool = false) at "/session" in Game {
  live plan = await Server.session.plan(@fewest)
  live taken = await Server.bouts.mine()
  live here: Next = if @fewest { :short_session } else { :session }

  <title>"Next session"</title>
  <header>
    <hgroup><h1>"Next session"</h1><p>{summary(@plan)}</p></hgroup>
    if @fewest or @plan.fewest_count < @plan.bouts.size {
      <div class="segmented" role="group" aria-label="Kind of list">
        <button aria-pressed={not @fewest} on.click={@fewest = false}>"Most neglected"</button>
        <button aria-pressed={@fewest} on.click={@fewest = true}>
          "Fewest bouts ({@plan.fewest_count})"
        </button>
      </div>
    }
  </header>
  <div class="beside session">
    <div class="stack">
      <OwnBouts taken={@taken} then={@here}/>
      if @plan.bouts.is_empty() {
        <div class="empty card">
          <Icon name={icons.circle_check}/>
          <p>"When a designer next changes a fighter, a bout for them appears here."</p>
        </div>
      } else {
        <ol class="bouts">
          for position, bout in @plan.bouts {
            <ProposalCard proposal={bout} number={position + 1} then={@here}/>
          }
        </ol>
        <p class="muted footnote">
          "Take a bout before you play it. The others see that you're on it, and your report keeps these versions even if a designer posts a change meanwhile."
        </p>
      }
    </div>
    <aside>
      <Backlog class="fixes" heading="Fixes to confirm" proposals={@plan.fixes} then={@here}/>
      <Backlog class="extras" heading="If there's time" proposals={@plan.extras} then={@here}/>
    </aside>
  </div>
}

view Backlog(heading: Str, proposals: List<Proposal>, then: Next, ...section) {
  if not proposals.is_empty() {
    <section ...>
      <h2>{heading}</h2>
      <ol class="timeline">
        for proposal in proposals {
          <ProposalLine proposal={proposal}>
            <Buttons proposal={proposal} then={then}/>
          </ProposalLine>
        }
      </ol>
    </section>
  }
}
