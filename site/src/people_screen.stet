// The admins' list of accounts. For anyone else the query is refused, and they get the error page.
import icons { Icon }
import extra/data_table { DataTable }
import widgets/dialog
import widgets/menus
import ../../src/people { Person }
import ../../src/roles { Role }
import ./layout { Field, Shell }

view PeopleScreen() at "/people" in Shell {
  live everyone = await Server.people.list()
  live columns = [
    data_table.column("name", "Name"),
    data_table.column("email", "Email"),
    data_table.column("role", "Role", filter: true),
    data_table.actions_column("Actions"),
  ]
  live table = data_table.table(@everyone, person => person.id, @columns, default_sort: "name")
  var is_inviting = false

  <title>"People"</title>
  <header>
    <hgroup>
      <h1>"People"</h1><p>"Curators look after the topics, and admins the accounts."</p>
    </hgroup>
    <button class="primary" on.click={@is_inviting = true}>"Invite someone"</button>
  </header>
  <DataTable table={@table} label="Accounts">
    view cell(person, field) {
      match field {
        "name" => <PersonName person={person}/>
        "email" | "role" => "{@table.cell_text(person, field)}"
        else => if person.may_change { <PersonMenu person={person}/> }
      }
    }
  </DataTable>
  if @is_inviting { <InviteDialog on.close={@is_inviting = false}/> }
}

view PersonName(person: Person) {
  <span class="row">
    {person.name}
    if person.is_invited { <span class="badge">"Invited"</span> }
    if person.is_disabled { <span class="badge warning">"Disabled"</span> }
  </span>
}

view PersonMenu(person: Person) {
  <menus.Menu class="ghost icon small" aria-label="Change {person.email}">
    view label() { <Icon name={icons.ellipsis}/> }
    for role in Role.all if role != person.role {
      <menus.MenuItem on.click={await Server.people.set_role(person.id, role)}>
        "Make {role.name}"
      </menus.MenuItem>
    }
    <menus.MenuItem on.click={await Server.people.set_disabled(person.id, not person.is_disabled)}>
      if person.is_disabled { "Enable" } else { "Disable" }
    </menus.MenuItem>
    if person.is_invited {
      <menus.MenuItem on.click={await Server.people.withdraw(person.id)}>
        "Withdraw the invitation"
      </menus.MenuItem>
    }
  </menus.Menu>
}

view InviteDialog(on.close) {
  <dialog.Dialog aria-label="Invitation" on.close={on.close()}>
    <form
      on.submit={
        await Server.people.invite(form)
        await on.close()
      }
    >
      <h2>"Invite a colleague"</h2>
      <Field label="Their name" name="name" required autocomplete="off"/>
      <Field label="Their email" name="email" type="email" required autocomplete="off"/>
      <label>
        "Their role"
        <select name="role">
          for role in Role.all { <option value={role}>{role.name}</option> }
        </select>
      </label>
      <p class="muted">"An admin can demote or disable any other admin, including you."</p>
      <footer>
        <button type="button" on.click={on.close()}>"Cancel"</button>
        <button class="primary">"Invite"</button>
      </footer>
    </form>
  </dialog.Dialog>
}
