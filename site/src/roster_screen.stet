// The list of fighters, where a designer adds one.
import fields
import icons { Icon }
import extra/data_table { DataTable }
import widgets/relative_time { RelativeTime }
import widgets/toasts
import ../../src/account
import ../../src/board
import ../../src/fighters { ListedFighter }
import ../../src/standing { Standing }
import ./layout { Field, FormDialog, Game }

// The table searches a row's fields, and not what's drawn. So a cell's words are a field, beside
// the one that it's sorted by.
data RosterRow { fighter: ListedFighter, version: Text, since_then: Text }

RosterRow is fields.Fields

fn RosterRow.of(fighter: ListedFighter) -> RosterRow {
  RosterRow { fighter, version: "v{fighter.version}", since_then: since_then(fighter).label }
}

table SinceThen | label: Str   | class: Literal {
  retired       | "Retired"    | "badge"
  unplayed      | "Not played" | "badge warning"
  played        | "Played"     | "badge success"
}

fn since_then(fighter: ListedFighter) -> SinceThen {
  if fighter.is_retired { :retired } else if fighter.is_unplayed { :unplayed } else { :played }
}

view RosterScreen() at "/fighters" in Game {
  live me = await Server.account.me()
  live roster = await Server.fighters.list()
  live grid = await Server.board.grid()
  live columns = [
    data_table.column("fighter.name", "Fighter"),
    data_table.column("fighter.style", "Style"),
    data_table.column("fighter.version", "Version", also_shows: ["version"]),
    data_table.column("fighter.changed_at", "Last changed", searchable: false),
    data_table.column("fighter.is_unplayed", "Since then", also_shows: ["since_then"]),
    data_table.column("pairings", "Pairings", has_data: false),
  ]
  live rows = @roster.map(fighter => RosterRow.of(fighter))
  live table =
    data_table.table(@rows, row => "{row.fighter.id}", @columns, default_sort: "fighter.name")
  var is_adding = false

  <title>"Fighters"</title>
  <header>
    <h1>"Fighters"</h1>
    if @me.may_design {
      <button class="primary" on.click={@is_adding = true}>
        <Icon name={icons.plus}/>"Add a fighter"
      </button>
    }
  </header>
  <DataTable table={@table} label="Fighters" empty="There are no fighters yet.">
    view cell(row, field) {
      fighter = row.fighter
      match field {
        "fighter.name" => <a class="row-link" href="/fighters/{fighter.id}">{fighter.name}</a>
        "fighter.version" => "{row.version}"
        "fighter.changed_at" => <RelativeTime at={fighter.changed_at} is_past={true}/>
        "fighter.is_unplayed" => <span class={since_then(fighter).class}>{row.since_then}</span>
        "pairings" => if not fighter.is_retired {
          <Strip fighter={fighter.id} standings={@grid.standings}/>
        }
        else => "{@table.cell_text(row, field)}"
      }
    }
  </DataTable>
  if @is_adding { <AddFighterDialog on.close={@is_adding = false}/> }
}

// The fighter's row of the grid, in small.
view Strip(fighter: Int, standings: List<Standing>) {
  live row = standings.filter(it => it.matchup.pairing().includes(fighter)).map(it => it.status)

  <span class="coverage">
    <span class="strip" aria-hidden="true">
      for position, status in @row key position { <span data-status={status.name}></span> }
    </span>
    "{@row.count(status => status is :fresh)} of {@row.size} fresh"
  </span>
}

// It stays open after each one, since a new team has a whole roster to enter.
view AddFighterDialog(on.close) {
  <FormDialog title="New fighter" on.close={on.close()}>
    <form
      key={1}
      on.submit={
        _ = await Server.fighters.add(form)
        form.reset()
        toasts.show("Added to the roster.", kind: :success)
        Window.focus("new-fighter-name")
      }
    >
      <Field label="Name" id="new-fighter-name" name="name" required autocomplete="off" autofocus/>
      <Field label="Style (optional)" name="style" placeholder="Muay Thai" autocomplete="off"/>
      <footer>
        <button type="button" on.click={on.close()}>"Done"</button>
        <button class="primary">"Add"</button>
      </footer>
    </form>
  </FormDialog>
}
