// Beside the grid is what each kind of person should do next.
import ../../src/board { Board }
import ../../src/session { Plan }
import ./links
import ./proposal_views { ProposalLine, summary }
import ./status_views { LastPlayed, StandingSquare }

pub view OpenPlaytest(progress: Str) {
  <section>
    <h2>"Playtest"</h2>
    <p class="muted played-so-far">{progress}</p>
    <a href="/playtest">"Open the playtest"</a>
  </section>
}

pub view NextSession(plan: Plan) {
  <section class="next-session">
    <h2>"Next session"</h2>
    <p class="muted">{summary(plan)}</p>
    <ol class="timeline">
      for bout in plan.bouts { <ProposalLine proposal={bout}/> }
    </ol>
    <a href="/session">"Open the session list"</a>
  </section>
}

pub view BrokenNow(board: Board) {
  live broken = board.standings.filter(it => it.status is :broken)
  live names = Map.of(board.fighters, it => (it.id, copy it.name))

  if not @broken.is_empty() {
    <section class="broken-now">
      <h2>"Broken now"</h2>
      <ul class="timeline">
        for standing in @broken key standing.matchup {
          low = @names.get(standing.matchup.low.fighter) else continue
          high = @names.get(standing.matchup.high.fighter) else continue
          <li class="entry">
            <StandingSquare standing={standing}/>
            <div>
              <h3><a href={links.pairing(standing.matchup)}>"{low} vs {high}"</a></h3>
              <small><LastPlayed standing={standing}/></small>
            </div>
          </li>
        }
      </ul>
    </section>
  }
}
