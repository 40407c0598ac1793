// Posting a change, and showing one.
import editing { Draft }
import icons { Icon }
import widgets/relative_time { RelativeTime }
import widgets/toasts
import ../../src/changes { ShownChange }
import ../../src/fighters { ListedFighter }
import ./layout { FormDialog }

// A button that opens the form. If there's only one fighter in `choices`, it's chosen already.
pub view PostChangeButton(choices: List<ListedFighter>, ...button) {
  var is_open = false

  <button on.click={@is_open = true} ...><Icon name={icons.pencil_line}/>"Post a change"</button>
  if @is_open {
    <FormDialog title="New change" on.close={@is_open = false}>
      <PostChangeForm choices={choices} on.close={@is_open = false}/>
    </FormDialog>
  }
}

view PostChangeForm(choices: List<ListedFighter>, on.close) {
  <form
    key={1}
    on.submit={
      version = await Server.changes.post(form)
      toasts.show("Posted as v{version}.", kind: :success)
      on.close()
    }
  >
    <label>
      "Fighter"
      <select name="fighter" required>
        if choices.size > 1 { <option value="">"Choose…"</option> }
        for fighter in choices { <option value="{fighter.id}">{fighter.name}</option> }
      </select>
    </label>
    <label>
      "What changed?"
      <textarea name="note" rows="4" required autofocus={choices.size == 1}></textarea>
    </label>
    <p class="muted">
      "This outdates every pairing that the fighter is in. You can reword the note later, but can't take the change back."
    </p>
    <footer>
      <button type="button" on.click={on.close()}>"Cancel"</button>
      <button class="primary">"Post"</button>
    </footer>
  </form>
}

pub view ChangeEntry(change: ShownChange) {
  live title = "{change.fighter_name} v{change.side.version}"
  var is_editing = false

  <li class="entry change" tabindex="-1">
    <span class="marker"><Icon name={icons.pencil_line}/></span>
    <div>
      <h3><a href="/fighters/{change.side.fighter}">{@title}</a></h3>
      if @is_editing {
        <NoteEditor change={change} on.close={@is_editing = false}/>
      } else {
        <p class="note">{change.note}</p>
      }
      <small>
        "{change.author} · "
        <RelativeTime at={change.posted_at} is_past={true}/>
        if change.is_corrected { " · reworded" }
      </small>
    </div>
    if change.may_correct and not @is_editing {
      <button class="ghost small" aria-label="Reword {@title}" on.click={@is_editing = true}>
        "Reword"
      </button>
    }
  </li>
}

view NoteEditor(change: ShownChange, on.close) {
  var draft = Draft.of(change.note)

  <form
    edits={edit @draft}
    key={change.side}
    on.submit={
      await Server.changes.correct(change.side, form)
      on.close()
    }
  >
    <textarea aria-label="Note" value={edit @draft} required autofocus></textarea>
    <footer>
      <button type="button" on.click={on.close()}>"Cancel"</button>
      <button class="primary">"Save"</button>
    </footer>
  </form>
}
