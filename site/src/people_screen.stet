// The supervisor's list of accounts. For anyone else the query is refused.
import icons { Icon }
import extra/data_table { DataTable, column }
import widgets/dialog
import widgets/menus
import widgets/toasts
import ../../src/people { Person }
import ../../src/roles { Role }
import ./layout { Field, Shell }

view PeopleScreen() at "/people" in Shell {
  live everyone = await Server.people.list()
  live columns = [
    column("name", "Name", cell_class: "person"),
    column("email", "Email"),
    column("role", "Role", filter: true),
    column("account", "Account", has_data: false),
    data_table.actions_column("Actions"),
  ]
  live table = data_table.table(@everyone, person => person.id, @columns, default_sort: "-role")
  var is_inviting = false

  <title>"People"</title>
  <header>
    <hgroup>
      <h1>"People"</h1>
      <p>"Riders join by themselves. Invite clerks and supervisors, or promote them here."</p>
    </hgroup>
    <button class="primary" on.click={@is_inviting = true}>
      <Icon name={icons.plus}/> "Invite someone"
    </button>
  </header>
  <DataTable table={@table} label="Accounts">
    view cell(person, field) {
      match field {
        "account" => <AccountStatus person={person}/>
        "actions" => if person.may_change { <PersonMenu person={person}/> }
        else => "{@table.cell_text(person, field)}"
      }
    }
  </DataTable>
  if @is_inviting { <InviteDialog on.close={@is_inviting = false}/> }
}

view AccountStatus(person: Person) {
  if person.is_disabled {
    <span class="status danger">"Disabled"</span>
  } else if person.is_invited {
    <span class="status warning">"Invited"</span>
  } else {
    <span class="status success">"Active"</span>
  }
}

view PersonMenu(person: Person) {
  <menus.Menu class="ghost icon" aria-label="Change {person.email}">
    view label() { <Icon name={icons.ellipsis}/> }
    for role in Role.all.filter(it => it != person.role) key role {
      <menus.MenuItem on.click={await Server.people.set_role(person.id, role)}>
        "Make {role.name}"
      </menus.MenuItem>
    }
    <menus.MenuItem on.click={await Server.people.set_disabled(person.id, not person.is_disabled)}>
      if person.is_disabled { "Enable" } else { "Disable" }
    </menus.MenuItem>
    if person.is_invited {
      <menus.MenuItem on.click={await Server.people.withdraw(person.id)}>
        "Withdraw invitation"
      </menus.MenuItem>
    }
  </menus.Menu>
}

view InviteDialog(on.close) {
  <dialog.Dialog aria-label="Invite someone" on.close={on.close()}>
    <form
      on.submit={
        await Server.people.invite(form)
        toasts.show("The invitation is on its way.", kind: :success)
        await on.close()
      }
    >
      <h2>"Invite someone"</h2>
      <Field label="Their name" name="name" required autocomplete="off"/>
      <Field label="Their email" name="email" type="email" required autocomplete="off"/>
      <label>
        "Their role"
        <select name="role" value="clerk">
          for role in Role.all { <option value={role}>{role.name}</option> }
        </select>
      </label>
      <p class="muted">"A supervisor can demote or disable any other, including you."</p>
      <footer>
        <button class="primary">"Invite"</button>
        <button type="button" on.click={on.close()}>"Cancel"</button>
      </footer>
    </form>
  </dialog.Dialog>
}
