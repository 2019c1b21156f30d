// The managers' list of accounts. For anyone else the query is refused, and they get the error
// page.
import avatar { Avatar }
import icons { Icon }
import extra/data_table { DataTable }
import widgets/dialog
import widgets/menus
import ../../src/account
import ../../src/people { Person }
import ../../src/roles { Role }
import ./invite_dialog { InviteDialog, role_title }
import ./layout { Shell }

view PeopleScreen() at "/people" in Shell {
  live everyone = await Server.people.list()
  live me = await Server.account.me()
  live columns = [
    data_table.column("name", "Name", also_shows: ["email"]),
    data_table.column("desk", "Desk"),
    data_table.column("role", "Role"),
    data_table.actions_column("Actions"),
  ]
  live table = data_table.table(@everyone, person => person.id, @columns, default_sort: "name")
  live unseated = @everyone.count(needs_desk)
  var is_inviting = false

  <title>"People"</title>
  <header>
    <hgroup>
      <h1>"People"</h1>
      <p>"{@everyone.size.with_noun("account", "accounts")}, {@unseated} waiting for a desk"</p>
    </hgroup>
    <button class="primary" on.click={@is_inviting = true}>
      <Icon name={icons.user_plus}/>"Invite someone"
    </button>
  </header>
  <DataTable table={@table} label="People">
    view cell(person, field) {
      match field {
        "name" => <NameCell person={person}/>
        "desk" => <DeskCell person={person}/>
        "role" => "{role_title(person.role)}"
        else => if person.may_change { <PersonMenu person={person} is_admin={@me.is_admin}/> }
      }
    }
  </DataTable>
  if @is_inviting {
    <InviteDialog is_admin={@me.is_admin} on.close={@is_inviting = false}/>
  }
}

fn needs_desk(person: Person) -> Bool {
  person.desk_id is none and person.role is :employee and not person.is_disabled
}

view NameCell(person: Person) {
  <div class="person">
    <Avatar name={person.name} aria-hidden="true"/>
    <div><strong>{person.name}</strong><small class="muted">{person.email}</small></div>
    if person.is_invited { <span class="badge">"Invited"</span> }
    if person.is_disabled { <span class="badge danger">"Disabled"</span> }
  </div>
}

view DeskCell(person: Person) {
  if needs_desk(person) {
    <a class="badge warning" href="/office">"Needs a desk"</a>
  } else {
    <span class="person-desk">{person.desk}</span>
  }
}

view PersonMenu(person: Person, is_admin: Bool) {
  fn disable() {
    detail = if person.is_locked {
      "They'll be signed out. People are moving, so their desk can't be freed until you wrap up."
    } else {
      "They'll be signed out, and any desk that they have will be freed."
    }

    if await dialog.confirm(
      "Disable {person.name}?",
      detail: detail,
      accept: "Disable",
      is_destructive: true,
    ) {
      await Server.people.set_disabled(person.id, true)
    }
  }

  <menus.Menu class="ghost icon" aria-label="Change {person.email}">
    view label() { <Icon name={icons.ellipsis}/> }
    for role in Role.all.filter(it => is_admin and it != person.role) key role {
      <menus.MenuItem on.click={await Server.people.set_role(person.id, role)}>
        "Make {role_title(role).lower_ascii()}"
      </menus.MenuItem>
    }
    if person.is_disabled {
      <menus.MenuItem on.click={await Server.people.set_disabled(person.id, false)}>
        "Enable"
      </menus.MenuItem>
    } else {
      <menus.MenuItem on.click={await disable()}>"Disable…"</menus.MenuItem>
    }
    if person.is_invited {
      <menus.MenuItem on.click={await Server.people.withdraw(person.id)}>
        "Withdraw the invitation"
      </menus.MenuItem>
    }
  </menus.Menu>
}
