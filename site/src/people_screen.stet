// The supervisor's list of accounts.
import avatar { Avatar }
import icons { Icon }
import locale
import extra/data_table
import widgets/dialog
import widgets/menus { MenuItem }
import widgets/toasts
import ../../src/jobs
import ../../src/people { Person }
import ../../src/roles { Role }
import ./layout { Shell }
import ./people_dialogs { InviteDialog, RenameDialog }

view PeopleScreen() at "/people" in Shell {
  live everyone = await Server.people.list()
  live all_jobs = await Server.jobs.list()
  live columns = [
    data_table.column("name", "Name"),
    data_table.column("email", "Email"),
    data_table.column("role", "Role", filter: true),
    data_table.column("status", "Status", filter: true),
    data_table.actions_column("Actions"),
  ]
  live table = data_table.table(@everyone, person => person.id, @columns, default_sort: "name")
  var is_inviting = false
  var renamed_id: Text? = none

  <title>"People"</title>
  <header>
    <hgroup>
      <h1>"People"</h1>
      <p>"Who has an account. Open someone's record to set their allowance."</p>
    </hgroup>
    <button class="primary" on.click={@is_inviting = true}>
      <Icon name={icons.user_plus}/>"Invite someone"
    </button>
  </header>
  <data_table.DataTable table={@table} label="People">
    view cell(person, field) {
      match field {
        "name" => <a class="person" href="/counter/{person.id}">
          <Avatar name={person.name}/>{person.name}
        </a>
        "status" => <span
          class="status"
          class.success={person.status is :active}
          class.warning={person.status is :invited}
        >
          {@table.cell_text(person, field)}
        </span>
        "actions" => <PersonMenu person={person} on.rename={@renamed_id = person.id}/>
        else => "{@table.cell_text(person, field)}"
      }
    }
  </data_table.DataTable>

  if @is_inviting {
    <InviteDialog all_jobs={@all_jobs} on.close={@is_inviting = false}/>
  }
  if @everyone.first_where(person => person.id == @renamed_id) is some(person) {
    <RenameDialog person={person} on.close={@renamed_id = none}/>
  }
}

view PersonMenu(person: Person, on.rename) {
  action mark_as_left() {
    skip if running

    detail = "They're signed out, and nothing more can be issued to them. Their record is kept."
    if await dialog.confirm(
      "Has {person.name} left?",
      detail: detail,
      accept: "They have left",
      is_destructive: true,
    ) {
      tell_of_new_workers(await Server.people.set_disabled(person.id, true))
    }
  }

  <menus.Menu class="ghost icon" aria-label="Change {person.name}">
    view label() { <Icon name={icons.ellipsis}/> }
    <MenuItem on.click={on.rename()}>"Rename"</MenuItem>
    if person.may_change {
      for role in Role.all if role != person.role {
        <MenuItem on.click={tell_of_new_workers(await Server.people.set_role(person.id, role))}>
          "Make a {role.name}"
        </MenuItem>
      }
      if person.status is :invited {
        <MenuItem on.click={await Server.people.withdraw(person.id)}>
          "Withdraw the invitation"
        </MenuItem>
      }
      if person.status is :left {
        <MenuItem on.click={_ = await Server.people.set_disabled(person.id, false)}>
          "Bring back"
        </MenuItem>
      } else {
        <MenuItem on.click={mark_as_left()}>"Mark as left"</MenuItem>
      }
    }
  </menus.Menu>
}

// This stays until it's dismissed, since nothing else says whose roles to give back.
fn tell_of_new_workers(names: [Text]) {
  if names.is_empty() { return }
  outcome = if names.size == 1 { "is now a worker" } else { "are now workers" }
  toasts.show(
    "{locale.list(names)} {outcome}, since they had yet to accept. You can give a role back in People.",
    kind: :warning,
    duration: 0s,
  )
}
