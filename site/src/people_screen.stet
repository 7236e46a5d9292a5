// The teachers' list of accounts.
import calls
import icons { Icon }
import locale
import extra/data_table { DataTable }
import widgets/dialog
import widgets/menus
import ../../src/account
import ../../src/people { Person }
import ../../src/roles { Role }
import ./layout { Shell }
import ./people_dialogs { AddPersonDialog, RenameDialog, Slip, SlipDialog }

// A code is shown only once, so its slip waits here if another is open or the teacher has moved on.
var slips: List<Slip> = []

view PeopleScreen() at "/people" in Shell {
  live everyone = await Server.people.list()
  live me = await Server.account.me()
  live columns = [
    data_table.column("name", "Name"),
    data_table.column("username", "Username"),
    data_table.column("role", "Role", filter: true),
    data_table.column("standing", "Account", filter: true),
    data_table.actions_column("Manage"),
  ]
  live table = data_table.table(@everyone, person => person.id, @columns, default_sort: "name")
  var is_adding = false
  var renaming_id: Text? = none

  <title>"People"</title>
  <header>
    <hgroup>
      <h1>"People"</h1>
      <p>"A senior is a student whom you've appointed to hear the others."</p>
    </hgroup>
    <button class="primary" on.click={@is_adding = true}>
      <Icon name={icons.plus}/>"Add a person"
    </button>
  </header>
  <DataTable table={@table} label="People">
    view cell(person, field) {
      match field {
        "name" if person.role is not :teacher => <a href="/students/{person.id}">{person.name}</a>
        "role" => <span class="badge" class.primary={person.role is not :student}>
          {title_of(person.role)}
        </span>
        "standing" => <Standing standing={person.standing}/>
        "actions" => <PersonMenu
          person={person}
          is_me={person.id == @me.id}
          on.rename={@renaming_id = person.id}
          on.slip={@slips.push(value)}
        />
        else => "{@table.cell_text(person, field)}"
      }
    }
  </DataTable>

  if @is_adding {
    <AddPersonDialog
      on.slip={
        @slips.push(value)
        @is_adding = false
      }
      on.close={@is_adding = false}
    />
  }
  if @everyone.first_where(it => it.id == @renaming_id) is some(person) {
    <RenameDialog person={person} on.close={@renaming_id = none}/>
  }
  if @slips.first() is some(slip) {
    <SlipDialog key={slip.code} slip={slip} on.close={@slips.retain(it => it != slip)}/>
  }
}

view Standing(standing: people.Standing) {
  match standing {
    :active => <span class="status success">"Active"</span>
    :waiting => <span class="status">"Waiting to use their code"</span>
    :needs_a_new_code => <span class="status danger">"Needs a new code"</span>
    :closed => <span class="status danger">"Closed"</span>
  }
}

view PersonMenu(person: Person, is_me: Bool, on.rename, on.slip: Slip) {
  live is_closed = person.standing is :closed
  live is_teacher = person.role is :teacher

  action give_new_code() {
    skip if running

    detail = "Their password and any earlier code will stop working."
    if await dialog.confirm(
      "Give {person.name} a new code?",
      detail: detail,
      accept: "Make a code",
    ) {
      code = await Server.people.new_code(person.id)
      await on.slip(Slip { name: person.name, username: person.username, code })
    }
  }

  action close_account() {
    skip if running

    var detail = "They'll be signed out. Their record stays, and so do the entries that they made."
    if @is_teacher {
      names = await Server.people.losing_codes(person.id)
      if not names.is_empty() {
        detail += " {locale.list(names)} will need a new code, since this ends the one they have."
      }
    }

    if await dialog.confirm(
      "Close {person.name}'s account?",
      detail: detail,
      accept: "Close it",
      is_destructive: true,
    ) {
      await Server.people.set_closed(person.id, true)
    }
  }

  <menus.Menu class="ghost icon" aria-label="Manage {person.name}">
    view label() { <Icon name={icons.ellipsis}/> }
    if not @is_teacher and not @is_closed {
      <menus.MenuItem on.click={Server.people.set_senior(person.id, person.role is :student)}>
        if person.role is :student { "Appoint as a senior" } else { "End their appointment" }
      </menus.MenuItem>
    }
    <menus.MenuItem on.click={on.rename()}>"Change name"</menus.MenuItem>
    if person.standing is :waiting | :needs_a_new_code or not (@is_teacher or @is_closed) {
      <menus.MenuItem on.click={give_new_code()}>"Give a new code"</menus.MenuItem>
    }
    if @is_closed {
      <menus.MenuItem on.click={Server.people.set_closed(person.id, false)}>
        "Reopen account"
      </menus.MenuItem>
    } else if not is_me {
      <menus.MenuItem on.click={close_account()}>"Close account"</menus.MenuItem>
    }
  </menus.Menu>
}

table title_of(role: Role) -> Str {
  :student => "Student"
  :senior  => "Senior"
  :teacher => "Teacher"
}
