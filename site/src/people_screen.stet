// The admins' list of accounts. For anyone else the query is refused, and they get the error page.
import icons { Icon }
import extra/data_table { DataTable }
import widgets/menus { Menu, MenuItem }
import ../../src/people { Person }
import ../../src/roles { Role }
import ./layout { Field, Shell }

view PeopleScreen() at "/people" in Shell {
  live everyone = await Server.people.list()

  <title>"People"</title>
  <main class="flow">
    <h1>"People"</h1>
    <div class="columns">
      <div class="wide"><PeopleTable everyone={@everyone}/></div>
      <div><InvitationForm/></div>
    </div>
  </main>
}

view InvitationForm() {
  <form
    class="card"
    on.submit={
      await Server.people.invite(form)
      form.reset()
    }
  >
    <h2>"Invite someone"</h2>
    <Field label="Their name" name="name" required autocomplete="off"/>
    <Field label="Their email" name="email" type="email" required autocomplete="off"/>
    <label>
      "Their role"
      <select name="role" value="controller">
        for role in Role.all { <option value={role}>{role.name}</option> }
      </select>
    </label>
    <p class="muted">
      "Controllers report and clear problems, and planners edit the lines. An admin does both, and can demote or disable any other admin, including you."
    </p>
    <button class="primary">"Invite"</button>
  </form>
}

view PeopleTable(everyone: List<Person>) {
  live columns = [
    data_table.column("name", "Name"),
    data_table.column("email", "Email"),
    data_table.column("role", "Role", filter: true),
    data_table.actions_column("Change"),
  ]
  live table = data_table.table(everyone, person => person.id, @columns, default_sort: "-role,name")

  <DataTable table={@table} label="People">
    view cell(person, field) {
      match field {
        "actions" => <PersonMenu person={person}/>
        "role" => {
          "{person.role.name} "
          if person.is_invited { <span class="badge warning">"invited"</span> }
          if person.is_disabled { <span class="badge danger">"disabled"</span> }
        }
        else => "{@table.cell_text(person, field)}"
      }
    }
  </DataTable>
}

view PersonMenu(person: Person) {
  <Menu class="ghost icon" aria-label="Change {person.email}" disabled={not person.may_change}>
    view label() { <Icon name={icons.ellipsis}/> }
    for role in Role.all if role != person.role {
      <MenuItem on.click={Server.people.set_role(person.id, role)}>"Make {role.name}"</MenuItem>
    }
    <MenuItem on.click={Server.people.set_disabled(person.id, not person.is_disabled)}>
      if person.is_disabled { "Enable" } else { "Disable" }
    </MenuItem>
    if person.is_invited {
      <MenuItem on.click={Server.people.withdraw(person.id)}>"Withdraw the invitation"</MenuItem>
    }
  </Menu>
}
