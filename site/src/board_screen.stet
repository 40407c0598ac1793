// The first screen: how every pairing stands.
import icons { Icon }
import ../../share/status { Status }
import ../../src/account
import ../../src/board
import ../../src/bouts
import ../../src/playtests
import ../../src/session
import ../../src/standing { Standing }
import ./board_aside { BrokenNow, NextSession, OpenPlaytest }
import ./change_views { PostChangeButton }
import ./grid { Grid }
import ./layout { Game }
import ./own_bouts { OwnBouts }
import ./status_views { StatusIcon }

view BoardScreen(edit show: Status? = none) at "/" in Game {
  live me = await Server.account.me()
  live current = await Server.board.grid()
  live plan = await Server.session.plan(false)
  live taken = await Server.bouts.mine()
  live progress = await Server.playtests.progress()
  live fresh = @current.standings.count(it => it.status is :fresh)

  <title>"Board"</title>
  if @current.fighters.is_empty() {
    <NoFighters may_design={@me.may_design}/>
  } else {
    <header>
      <hgroup>
        <h1>"Sparring since the change"</h1>
        <p>"Fresh: {@fresh} of {@current.standings.size.with_noun("pairing", "pairings")}"</p>
      </hgroup>
      if @me.may_design { <PostChangeButton choices={@current.fighters}/> }
      <a class="button primary" href="/check-in"><Icon name={icons.clipboard_check}/>"Check in"</a>
    </header>
    <div class="beside">
      <div class="stack">
        <Tally standings={@current.standings} highlight={edit @show}/>
        <Grid board={@current} highlight={@show}/>
        <p class="muted footnote">
          <Icon name={icons.wrench}/>
          "marks an outdated pairing that was broken before the change. Mirror matches are round."
        </p>
      </div>
      <aside>
        <OwnBouts taken={@taken} then={:board}/>
        if @progress is some(progress) { <OpenPlaytest progress={progress}/> }
        <NextSession plan={@plan}/>
        <BrokenNow board={@current}/>
      </aside>
    </div>
  }
}

// The grid's legend, which also counts each status, and picks it out when it's pressed.
view Tally(standings: List<Standing>, edit highlight: Status?) {
  live counts = Status.all.map(status => (status, standings.count(it => it.status == status)))

  <div class="tally" role="group" aria-label="Highlight a status">
    for (status, count) in @counts key status {
      <button
        class="plain"
        data-status={status.name}
        aria-pressed={@highlight == status}
        on.click={@highlight = if @highlight == status { none } else { status }}
      >
        <span class="square"><StatusIcon status={status}/></span>
        <strong>"{count} "</strong>
        <span>{status.label}</span>
      </button>
    }
  </div>
}

view NoFighters(may_design: Bool) {
  <div class="empty">
    <Icon name={icons.swords}/>
    <h1>"The mat is empty"</h1>
    <p>"Once a designer has added the fighters, every pairing of them is tracked here."</p>
    if may_design {
      <a class="button primary" href="/fighters">"Set up the roster"</a>
    }
  </div>
}
