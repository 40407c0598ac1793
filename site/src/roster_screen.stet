// The list of fighters, where a designer adds one.
import icons { Icon }
import extra/data_table { DataTable }
import widgets/relative_time { RelativeTime }
import widgets/toasts
import ../../src/account
import ../../src/board
import ../../src/fighters { ListedFighter }
import ../../src/standing { Standing }
import ./layout { Field, FormDialog, Game }

view RosterScreen() at "/fighters" in Game {
  live me = await Server.account.me()
  live roster = await Server.fighters.list()
  live grid = await Server.board.grid()
  live columns = [
    data_table.column("name", "Fighter"),
    data_table.column("style", "Style"),
    data_table.column("version", "Version"),
    data_table.column("changed_at", "Last changed"),
    data_table.column("is_unplayed", "Since then"),
    data_table.column("pairings", "Pairings", has_data: false),
  ]
  live table = data_table.table(@roster, fighter => "{fighter.id}", @columns, default_sort: "name")
  var is_adding = false

  <title>"Fighters"</title>
  <header>
    <h1>"Fighters"</h1>
    if @me.may_design {
      <button class="primary" on.click={@is_adding = true}>
        <Icon name={icons.plus}/>"Add a fighter"
      </button>
    }
  </header>
  <DataTable table={@table} label="Fighters" empty="There are no fighters yet.">
    view cell(fighter, field) {
      match field {
        "name" => <a class="row-link" href="/fighters/{fighter.id}">{fighter.name}</a>
        "version" => "v{fighter.version}"
        "changed_at" => <RelativeTime at={fighter.changed_at} is_past={true}/>
        "is_unplayed" => <PlayedBadge fighter={fighter}/>
        "pairings" => if not fighter.is_retired {
          <Strip fighter={fighter.id} standings={@grid.standings}/>
        }
        else => "{@table.cell_text(fighter, field)}"
      }
    }
  </DataTable>
  if @is_adding { <AddFighterDialog on.close={@is_adding = false}/> }
}

view PlayedBadge(fighter: ListedFighter) {
  if fighter.is_retired {
    <span class="badge">"Retired"</span>
  } else if fighter.is_unplayed {
    <span class="badge warning">"Not played"</span>
  } else {
    <span class="badge success">"Played"</span>
  }
}

// The fighter's row of the grid, in small.
view Strip(fighter: Int, standings: List<Standing>) {
  live row = standings.filter(it => it.matchup.pairing().includes(fighter)).map(it => it.status)

  <span class="coverage">
    <span class="strip" aria-hidden="true">
      for position, status in @row key position { <span data-status={status.name}></span> }
    </span>
    "{@row.count(status => status is :fresh)} of {@row.size} fresh"
  </span>
}

// It stays open after each one, since a new team has a whole roster to enter.
view AddFighterDialog(on.close) {
  <FormDialog title="New fighter" on.close={on.close()}>
    <form
      key={1}
      on.submit={
        _ = await Server.fighters.add(form)
        form.reset()
        toasts.show("Added to the roster.", kind: :success)
        Window.focus("new-fighter-name")
      }
    >
      <Field label="Name" id="new-fighter-name" name="name" required autocomplete="off" autofocus/>
      <Field label="Style (optional)" name="style" placeholder="Muay Thai" autocomplete="off"/>
      <footer>
        <button type="button" on.click={on.close()}>"Done"</button>
        <button class="primary">"Add"</button>
      </footer>
    </form>
  </FormDialog>
}
