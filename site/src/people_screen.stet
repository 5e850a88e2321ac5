// The admins' list of accounts. For anyone else the query is refused, and they get the error page.
import calls { Seen }
import icons { Icon }
import extra/data_table { DataTable }
import widgets/dialog
import widgets/menus { Menu, MenuItem }
import widgets/toasts
import ../../src/people { Person, ShownName }
import ../../src/roles { Role }
import ./form_dialog { FormDialog }
import ./layout { Field, Shell }

const columns = [
  data_table.column("name", "Name"),
  data_table.column("is_name_confirmed", "Name confirmed", filter: true),
  data_table.column("email", "Signs in as"),
  data_table.column("role", "Role", filter: true),
  data_table.actions_column("Actions"),
]

view PeopleScreen() at "/people" in Shell {
  live everyone = await Server.people.list()
  live table = data_table.table(@everyone, person => person.id, columns, default_sort: "name")
  var is_inviting = false

  <title>"People"</title>
  <header>
    <hgroup>
      <h1>"People"</h1>
      <p>"Coordinators keep the job types. Admins do that too, and manage accounts."</p>
    </hgroup>
    <button class="primary" on.click={@is_inviting = true}>
      <Icon name={icons.plus}/>"Invite someone"
    </button>
  </header>
  <DataTable table={@table} label="Accounts">
    view cell(person, field) {
      match field {
        "name" => <PersonName person={person}/>
        "actions" => <PersonMenu person={person}/>
        else => "{@table.cell_text(person, field)}"
      }
    }
  </DataTable>
  if @is_inviting { <InviteDialog on.close={@is_inviting = false}/> }
}

view PersonName(person: Person) {
  "{person.name} "
  if person.is_invited { <span class="badge">"Invited"</span> }
  if person.is_disabled { <span class="badge danger">"Disabled"</span> }
}

// This keeps the name that it asked about, even if the list changes or moves that row meanwhile.
action confirm_name(shown: ShownName, email: Text) {
  skip if running

  if await dialog.confirm(
    "Confirm the name “{shown.name}”?",
    detail: "Members will take your word that it's the name of whoever signs in as {email}.",
    accept: "Confirm this name",
  ) {
    // allow(unchecked-edit): no refresh can change this copy, which is the one that they read.
    await Server.people.confirm_name(Seen.of(shown))
  }
}

view PersonMenu(person: Person) {
  action disable() {
    skip if running

    detail = "They'll be signed out and hidden from searches, and their open requests will be closed for good."
    if await dialog.confirm(
      "Disable {person.name}?",
      detail: detail,
      accept: "Disable account",
      is_destructive: true,
    ) {
      await Server.people.set_disabled(person.id, true)
    }
  }

  <Menu class="ghost icon small" aria-label="Change {person.email}">
    view label() { <Icon name={icons.ellipsis}/> }
    if person.is_name_confirmed {
      <MenuItem on.click={await Server.people.unconfirm_name(person.id)}>
        "Take back confirmation"
      </MenuItem>
    } else {
      <MenuItem
        on.click={confirm_name(ShownName { id: person.id, name: person.name }, person.email)}
      >
        "Confirm name"
      </MenuItem>
    }
    if person.may_change {
      for role in Role.all.filter(it => it != person.role) key role {
        <MenuItem on.click={await Server.people.set_role(person.id, role)}>
          "Make {role.name}"
        </MenuItem>
      }
      if person.is_disabled {
        <MenuItem on.click={await Server.people.set_disabled(person.id, false)}>"Enable"</MenuItem>
      } else {
        <MenuItem on.click={disable()}>"Disable"</MenuItem>
      }
      if person.is_invited {
        <MenuItem on.click={await Server.people.withdraw(person.id)}>
          "Withdraw invitation"
        </MenuItem>
      }
    }
  </Menu>
}

view InviteDialog(on.close) {
  <FormDialog label="New invitation" on.close={on.close()}>
    <form
      on.submit={
        await Server.people.invite(form)
        toasts.show("The invitation is on its way.", kind: :success)
        on.close()
      }
    >
      <h2>"Invite someone"</h2>
      <Field label="Their name" name="name" required autofocus autocomplete="off"/>
      <Field label="Their email" name="email" type="email" required autocomplete="off"/>
      <label>
        "Their role"
        <select name="role">
          for role in Role.all key role { <option value={role}>{role.name}</option> }
        </select>
      </label>
      <p class="muted">"The name that you give will be shown as confirmed."</p>
      <p class="muted">"An admin can demote or disable any other admin, including you."</p>
      <footer>
        <button type="button" on.click={on.close()}>"Cancel"</button>
        <button class="primary">"Invite"</button>
      </footer>
    </form>
  </FormDialog>
}
