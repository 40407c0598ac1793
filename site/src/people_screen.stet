// The leads' list of accounts. For anyone else the query is refused, and they get the error page.
import avatar { Avatar }
import fields
import icons { Icon }
import extra/data_table
import widgets/menus
import widgets/toasts
import ../../src/people { Person }
import ../../src/roles { Role }
import ./layout { Field, FormDialog, Shell }

const team_roles: [Role] = [:tester, :designer, :lead]

view PeopleScreen() at "/people" in Shell {
  live everyone = await Server.people.list()
  live newcomers = @everyone.filter(person => person.is_waiting)
  var is_inviting = false

  <title>"People"</title>
  <header>
    <hgroup>
      <h1>"People"</h1>
      <p>
        "Testers check in. Designers also keep the roster and post changes. Leads also run this list."
      </p>
    </hgroup>
    <button class="primary" on.click={@is_inviting = true}>
      <Icon name={icons.mail}/>"Invite someone"
    </button>
  </header>
  if not @newcomers.is_empty() {
    <section>
      <h2>"Waiting to be let in"</h2>
      <ul class="list">
        for person in @newcomers { <Newcomer person={person}/> }
      </ul>
    </section>
  }
  <section>
    <h2>"The team"</h2>
    <TeamTable team={@everyone.filter(person => not person.is_waiting)}/>
  </section>
  if @is_inviting { <InviteDialog on.close={@is_inviting = false}/> }
}

view Newcomer(person: Person) {
  <li class="newcomer" tabindex="-1">
    <div>{person.name} <small>{person.email}</small></div>
    for role in [Role.tester, Role.designer] key role {
      <button
        aria-label="Let {person.email} in as a {role.name}"
        on.click={await Server.people.set_role(person.id, role)}
      >
        "Let in as {role.name}"
      </button>
    }
    <button
      class="ghost"
      aria-label="Turn {person.email} away"
      on.click={await Server.people.set_disabled(person.id, true)}
    >
      "Turn away"
    </button>
  </li>
}

// The table searches a row's fields, and not what's drawn, so each badge's word is a field.
data TeamRow { person: Person, invited: Text?, disabled: Text? }

TeamRow is fields.Fields

fn TeamRow.of(person: Person) -> TeamRow {
  TeamRow {
    person,
    invited: if person.is_invited { "Invited" } else { none },
    disabled: if person.is_disabled { "Disabled" } else { none },
  }
}

view TeamTable(team: List<Person>) {
  live columns = [
    data_table.column("person.name", "Name"),
    data_table.column("person.email", "Email"),
    data_table.column("person.role", "Role", also_shows: ["invited", "disabled"]),
    data_table.actions_column("Actions"),
  ]
  live rows = team.map(person => TeamRow.of(person))
  live table = data_table.table(@rows, row => row.person.id, @columns, default_sort: "person.name")

  <data_table.DataTable table={@table} label="The team">
    view cell(row, field) {
      person = row.person
      match field {
        "person.name" => <span class="row"><Avatar name={person.name}/>{person.name}</span>
        "person.role" => <RoleCell row={row}/>
        "actions" => if person.may_change { <PersonMenu person={person}/> }
        else => "{@table.cell_text(row, field)}"
      }
    }
  </data_table.DataTable>
}

view RoleCell(row: TeamRow) {
  <span class="row">
    {row.person.role.name}
    if row.invited is some(word) { <span class="badge">{word}</span> }
    if row.disabled is some(word) { <span class="badge danger">{word}</span> }
  </span>
}

view PersonMenu(person: Person) {
  <menus.Menu class="ghost icon small" aria-label="Manage {person.email}">
    view label() { <Icon name={icons.ellipsis}/> }
    for role in team_roles.filter(it => it != person.role) key role {
      <menus.MenuItem on.click={await Server.people.set_role(person.id, role)}>
        "Make a {role.name}"
      </menus.MenuItem>
    }
    <menus.MenuItem on.click={await Server.people.set_disabled(person.id, not person.is_disabled)}>
      if person.is_disabled { "Enable" } else { "Disable" }
    </menus.MenuItem>
    if person.is_invited {
      <menus.MenuItem on.click={await Server.people.withdraw(person.id)}>
        "Withdraw the invitation"
      </menus.MenuItem>
    }
  </menus.Menu>
}

view InviteDialog(on.close) {
  <FormDialog title="Invitation" on.close={on.close()}>
    <form
      key={1}
      on.submit={
        await Server.people.invite(form)
        toasts.show("They'll get an email with a link.", kind: :success)
        on.close()
      }
    >
      <Field label="Their name" name="name" required autocomplete="off"/>
      <Field label="Their email" name="email" type="email" required autocomplete="off"/>
      <label>
        "Their role"
        <select name="role">
          for role in team_roles key role { <option value={role}>{role.name}</option> }
        </select>
      </label>
      <p class="muted">"A lead can demote or disable any other lead, including you."</p>
      <footer>
        <button type="button" on.click={on.close()}>"Cancel"</button>
        <button class="primary">"Invite"</button>
      </footer>
    </form>
  </FormDialog>
}
