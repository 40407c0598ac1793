// The playtest that's open, and those that have ended.
import icons { Icon }
import locale
import router
import widgets/dialog
import ../../src/account
import ../../src/bouts { OwnBout }
import ../../src/playtests { ShownPlaytest }
import ./layout { Game }
import ./sheet_views { LeftOut, Sheets }

view OpenPlaytestScreen() at "/playtest" in Game {
  live me = await Server.account.me()
  live open = await Server.playtests.current()
  live taken = await Server.bouts.mine()

  <title>"Playtest"</title>
  if @open is some(playtest) {
    <PlaytestView playtest={playtest} taken={@taken} may_design={@me.may_design}/>
  } else {
    <header><h1>"Playtest"</h1><PastLink/></header>
    <div class="empty card">
      <Icon name={icons.clipboard_list}/>
      <p>"No playtest is open."</p>
      if @me.may_design {
        <a class="button primary" href="/playtest/new">"Plan a playtest"</a>
      }
    </div>
  }
}

view OnePlaytestScreen(id: Int) at "/playtest/{id}" in Game {
  live me = await Server.account.me()
  live playtest = await Server.playtests.one(id)
  live taken = await Server.bouts.mine()

  <title>"Playtest {id}"</title>
  <PlaytestView playtest={@playtest} taken={@taken} may_design={@me.may_design}/>
}

view PastPlaytestsScreen() at "/playtest/past" in Game {
  live past = await Server.playtests.past()

  <title>"Past playtests"</title>
  <h1>"Past playtests"</h1>
  if @past.is_empty() { <p class="empty">"No playtest has ended yet."</p> }
  <ol class="timeline past-playtests">
    for playtest in @past {
      <li class="entry">
        <span class="marker"><Icon name={icons.clipboard_list}/></span>
        <div>
          <a href="/playtest/{playtest.id}">"Playtest {playtest.id}"</a>
          <small><Dates started_at={playtest.started_at} ended_at={playtest.ended_at}/></small>
        </div>
      </li>
    }
  </ol>
}

view PlaytestView(playtest: ShownPlaytest, taken: List<OwnBout>, may_design: Bool) {
  <header>
    <hgroup>
      <h1>"Playtest {playtest.id}"</h1>
      <p><strong class="played-so-far">{playtest.progress}</strong></p>
      <p><Dates started_at={playtest.started_at} ended_at={playtest.ended_at}/></p>
      <LeftOut names={playtest.left_out}/>
    </hgroup>
    <PastLink/>
    if may_design and playtest.ended_at is none {
      <button on.click={confirm_and_end(playtest.id)}>"End playtest"</button>
    }
  </header>
  <Sheets playtest={playtest} taken={taken}/>
}

action confirm_and_end(id: Int) {
  skip if running

  detail = "It can't be reopened. Later reports will count on the board, but not for this playtest."
  if await dialog.confirm("End playtest {id}?", detail, accept: "End it", is_destructive: true) {
    await Server.playtests.end(id)
    router.push("/playtest/{id}")
  }
}

view PastLink() {
  <a class="button ghost past-link" href="/playtest/past">"Past playtests"</a>
}

view Dates(started_at: Moment, ended_at: Moment?) {
  "Started {locale.date_time(started_at)}"
  if ended_at is some(moment) { " · ended {locale.date_time(moment)}" }
}
