// What a designer can do to a fighter, apart from changing how they play.
import editing { Draft }
import icons { Icon }
import widgets/dialog
import widgets/menus
import ../../src/fighters { ListedFighter }
import ../../src/rows { Profile }
import ./layout { Field, FormDialog }

pub view FighterTools(fighter: ListedFighter) {
  var is_editing = false

  <menus.Menu class="ghost icon" aria-label="More for {fighter.name}">
    view label() { <Icon name={icons.ellipsis}/> }
    <menus.MenuItem on.click={@is_editing = true}>"Edit name and style"</menus.MenuItem>
    if fighter.is_retired {
      <menus.MenuItem on.click={await Server.fighters.set_retired(fighter.id, false)}>
        "Bring back"
      </menus.MenuItem>
    } else {
      <menus.MenuItem on.click={retire(fighter.id, fighter.name)}>"Retire"</menus.MenuItem>
    }
  </menus.Menu>
  if @is_editing {
    <ProfileDialog fighter={fighter} on.close={@is_editing = false}/>
  }
}

action retire(id: Int, name: Text) {
  skip if running

  detail =
    "They leave the board and the session list. Their history stays, and you can bring them back."
  if await dialog.confirm("Retire {name}?", detail, accept: "Retire {name}") {
    await Server.fighters.set_retired(id, true)
  }
}

view ProfileDialog(fighter: ListedFighter, on.close) {
  var draft = Draft.of(Profile { name: fighter.name, style: fighter.style })

  <FormDialog title="Name and style" on.close={on.close()}>
    <form
      edits={edit @draft}
      key={fighter.id}
      on.submit={
        await Server.fighters.update(fighter.id, form)
        on.close()
      }
    >
      <Field label="Name" value={edit @draft.name} required autofocus/>
      <Field label="Style (optional)" value={edit @draft.style}/>
      <p class="muted">"This doesn't make a new version, or outdate any pairing."</p>
      <footer>
        <button type="button" on.click={on.close()}>"Cancel"</button>
        <button class="primary">"Save"</button>
      </footer>
    </form>
  </FormDialog>
}
