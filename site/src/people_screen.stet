// The officer's list of accounts.
import icons { Icon }
import extra/data_table { FilterOption }
import widgets/dialog
import widgets/menus { Menu, MenuItem }
import ../../src/account
import ../../src/people { Person }
import ../../src/roles { Role }
import ./invite_dialog { InviteDialog }
import ./layout { Shell }
import ./parts { SearchableTable }
import ./wording

const role_options: List<FilterOption> =
  Role.all.map(it => FilterOption { value: it.name, label: wording.role(it) })

view PeopleScreen() at "/people" in Shell {
  live everyone = await Server.people.list()
  live me = await Server.account.me()
  live is_admin = @me.role is :admin
  live columns = [
    data_table.column("name", "Name", cell_class: "wrap"),
    data_table.column("email", "Email"),
    data_table.column("role", "Role", options: role_options),
    data_table.column("workload", "Matters"),
    data_table.actions_column("Actions"),
  ]
  live table = data_table.table(@everyone, person => person.id, @columns, default_sort: "name")
  var is_inviting = false

  <title>"People"</title>
  <header>
    <hgroup>
      <h1>"People"</h1><p>"Walls follow the account, so give each person only one."</p>
    </hgroup>
    <button class="primary" on.click={@is_inviting = true}>
      <Icon name={icons.plus}/>"Invite someone"
    </button>
  </header>
  <SearchableTable table={@table} label="People">
    view cell(person, field) {
      match field {
        "name" => {
          <a class="row-link" href="/people/{person.id}">{person.name}</a>
          " "
          if person.is_disabled {
            <span class="badge">"Disabled"</span>
          } else if person.is_invited {
            <span class="badge">"Invited"</span>
          }
        }
        "role" => "{wording.role(person.role)}"
        "actions" => {
          if person.may_change { <AccountMenu person={person} is_admin={@is_admin}/> }
        }
        else => "{@table.cell_text(person, field)}"
      }
    }
  </SearchableTable>
  if @is_inviting {
    <InviteDialog is_admin={@is_admin} on.close={@is_inviting = false}/>
  }
}

view AccountMenu(person: Person, is_admin: Bool) {
  action give(role: Role) {
    skip if running

    if await dialog.confirm(
      "Change {person.name}'s role?",
      wording.powers(role),
      accept: "Change role",
    ) {
      await Server.people.set_role(person.id, role)
    }
  }

  <Menu aria-label="Change {person.name}'s account" class="ghost icon small">
    view label() { <Icon name={icons.ellipsis}/> }
    for role in Role.all.filter(it => is_admin and it != person.role) key role {
      <MenuItem on.click={give(role)}>"Make {wording.role(role).lower_ascii()}"</MenuItem>
    }
    <MenuItem on.click={await Server.people.set_disabled(person.id, not person.is_disabled)}>
      if person.is_disabled { "Enable" } else { "Disable" }
    </MenuItem>
    if person.is_invited {
      <MenuItem on.click={await Server.people.withdraw(person.id)}>"Cancel invitation"</MenuItem>
    }
  </Menu>
}
