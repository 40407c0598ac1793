// One pairing: how it stands, why, and what testers have said of it.
import icons { Icon }
import ../../share/status { Status }
import ../../src/bouts
import ../../src/fighters { ListedFighter }
import ../../src/pairings
import ./bout_views { CheckInLink, TakeButton }
import ./change_views { ChangeEntry }
import ./layout { Game }
import ./own_bouts { OwnBouts, own_bout_on }
import ./report_views { ReportEntry }
import ./status_views { LastPlayed, StandingSquare, describe }

view PairingScreen(a: Int, b: Int) at "/pairings/{a}/{b}" in Game {
  live record = await Server.pairings.record(a, b)
  live taken = await Server.bouts.mine()
  live standing = @record.standing
  live own = own_bout_on(@taken, @standing.matchup)

  <title>"{@record.first.name} vs {@record.second.name}"</title>
  <header>
    <h1>
      <FighterLink fighter={@record.first}/>
      <span class="vs">" vs "</span>
      <FighterLink fighter={@record.second}/>
    </h1>
    if @own is none {
      <TakeButton matchup={@standing.matchup}/>
      <CheckInLink class="button primary" matchup={@standing.matchup} then={:board}>
        <Icon name={icons.clipboard_check}/>
      </CheckInLink>
    }
  </header>
  if @own is some(bout) { <OwnBouts taken={[bout]} then={:board}/> }
  <div class="banner" data-status={@standing.status.name}>
    <StandingSquare standing={@standing}/>
    <div><strong>{describe(@standing)}</strong><p>{explain(@standing.status)}</p></div>
    if @standing.last_played is not none { <small><LastPlayed standing={@standing}/></small> }
  </div>
  <div class="columns">
    if not @record.unplayed_changes.is_empty() {
      <section>
        <h2>"Changed since they last met"</h2>
        <ol class="timeline">
          for change in @record.unplayed_changes { <ChangeEntry change={change}/> }
        </ol>
      </section>
    }
    <section>
      <h2>"Reports"</h2>
      if @record.reports.is_empty() { <p class="empty">"Nobody has checked in yet."</p> }
      <ol class="timeline">
        for report in @record.reports { <ReportEntry report={report}/> }
      </ol>
    </section>
  </div>
}

view FighterLink(fighter: ListedFighter) {
  <a href="/fighters/{fighter.id}">{fighter.name}</a>
  <span class="version">" v{fighter.version}"</span>
}

table explain(status: Status) -> Str {
  :fresh       => "It has been played as both fighters are now, and nobody found it broken."
  :outdated    => "Nobody has played it since a fighter in it was changed."
  :broken      => "It stays broken until a fighter in it is changed, or the report is withdrawn."
  :never_tried => "No report counts for it yet, at any version."
}
