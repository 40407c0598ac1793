// One fighter, and everything that has been changed in them.
import ../../src/account
import ../../src/changes
import ../../src/fighters
import ./change_views { ChangeEntry, PostChangeButton }
import ./layout { Shell }

view FighterScreen(id: Int) at "/fighters/{id}" in Shell {
  live me = await Server.account.me()
  live fighter = await Server.fighters.one(id)
  live history = await Server.changes.of_fighter(id)

  <title>{@fighter.name}</title>
  <header>
    <hgroup>
      <h1>"{@fighter.name} " <span class="version">"v{@fighter.version}"</span></h1>
      <p>{@fighter.style}</p>
    </hgroup>
    if @me.may_design { <PostChangeButton class="primary" choices={[@fighter]}/> }
  </header>
  <section>
    <h2>"Changes"</h2>
    <ol class="timeline">
      for change in @history { <ChangeEntry change={change}/> }
    </ol>
  </section>
}
