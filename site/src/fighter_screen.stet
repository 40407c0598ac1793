// One fighter: everything that has been changed in them, and how each of their pairings stands.
import ../../src/account
import ../../src/board { Opponent }
import ../../src/changes
import ../../src/fighters
import ./change_views { ChangeEntry, PostChangeButton }
import ./fighter_tools { FighterTools }
import ./layout { Game }
import ./status_views { LastPlayed, StandingSquare }

view FighterScreen(id: Int) at "/fighters/{id}" in Game {
  live me = await Server.account.me()
  live fighter = await Server.fighters.one(id)
  live history = await Server.changes.of_fighter(id)
  live opponents = await Server.board.opponents(id)

  <title>{@fighter.name}</title>
  <header>
    <hgroup>
      <h1>"{@fighter.name} " <span class="version">"v{@fighter.version}"</span></h1>
      <p>{@fighter.style}</p>
    </hgroup>
    if @me.may_design {
      <PostChangeButton class="primary" choices={[@fighter]}/>
      <FighterTools fighter={@fighter}/>
    }
  </header>
  if @fighter.is_retired {
    <p class="alert">"{@fighter.name} is retired, and isn't on the board or the session list."</p>
  } else if @fighter.is_unplayed {
    <p class="alert warning">"Nobody has played {@fighter.name} v{@fighter.version} yet."</p>
  }
  <div class="columns">
    <section>
      <h2>"Changes"</h2>
      <ol class="timeline">
        for change in @history { <ChangeEntry change={change}/> }
      </ol>
    </section>
    <section>
      <h2>"Pairings"</h2>
      <ul class="opponents">
        for opponent in @opponents { <OpponentTile fighter={id} opponent={opponent}/> }
      </ul>
    </section>
  </div>
}

view OpponentTile(fighter: Int, opponent: Opponent) {
  <li>
    <a href="/pairings/{fighter}/{opponent.id}">
      <StandingSquare standing={opponent.standing}/>
      <span>
        <strong>
          if opponent.id == fighter { "Mirror match" } else { {opponent.name} }
        </strong>
        <small class="muted"><LastPlayed standing={opponent.standing}/></small>
      </span>
    </a>
  </li>
}
