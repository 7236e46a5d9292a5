// What teachers do to other people's accounts. Boarders may have no email, so each person gets a
// code on paper, with which they choose their own password.
import calls { Edit }
import fields
import server/backend { ShownOnce, Staff, Tx }
import server/members { Member, Members }
import ../share/names { as_seen }
import ./access
import ./account_changes
import ./roles { Role }
import ./state { database, State }

pub type Name = state.Name

pub type Username = Text
  where 1 <= it.size <= 64 and not it.has(' ') and not it.has('/'),
    "Enter a short username, with no spaces or slashes."

// Someone who is `waiting` has a code, and hasn't chosen a password with it yet. If closing an
// account ends that code, they need a new one.
pub type Standing = active | waiting | needs_a_new_code | closed

pub data Person { key id: Text, name: Name, username: Text, role: Role, standing: Standing }

pub Person is fields.Fields

// If the role went to whoever came first, a stranger could take over a new server.
pub fn add_first_teacher() {
  members.add_admin_from_env_with(
    "TEACHER_USERNAME",
    "TEACHER_PASSWORD",
    database,
    Role.teacher.rank(),
    (draft, teacher) => { number_if_namesake(edit draft.state, draft.tx, teacher.id) },
  )
}

// The settings give no name, so a second teacher from them would be another "Teacher".
fn number_if_namesake(edit db: State, tx: Tx, id: Str) {
  require roles.is_teacher(tx.role)

  var name = db.name_of(id), number = 1
  while is_name_taken(db, tx, name, id) {
    number += 1
    name = "Teacher {number}"
  }

  if number > 1 { db.names.put(id, name) }
}

export query list(_: Staff) -> List<Person> {
  database.members().list().items.map(member => Person {
    id: member.id,
    name: database.state().name_of(member.id),
    username: member.name,
    role: roles.with_rank(member.role),
    standing: standing_of(database.state(), member),
  })
}

fn standing_of(db: State, member: Member) -> Standing {
  if member.disabled { return :closed }
  if not member.invited { return :active }
  if db.has_ended_code(member.id) { :needs_a_new_code } else { :waiting }
}

// The other people who would need a new code if this account were closed now.
export query losing_codes(_: Staff, id: Text) -> List<Name> {
  (db, accounts) = (database.state(), database.members())
  account_changes.losing_codes(db, accounts, find(accounts, id))
    .filter(holder => holder.id != id and not holder.disabled)
    .map(holder => db.name_of(holder.id))
}

// Returns their code.
export mutation add(
  staff: Staff,
  edit db: State,
  edit tx: Tx,
  name: Name,
  username: Username,
  role: Role,
) -> ShownOnce {
  access.check_is_teacher(tx)
  if tx.members.by_name(username) is not none {
    fail calls.invalid("Someone already has that username.", field: "username")
  }

  (id, code) = account_changes.add(staff, edit db, edit tx, username, role)
  check_name(db, tx, name, id)
  db.names.put(id, name)
  code
}

// For a lost code or a forgotten password, neither of which works afterward.
export mutation new_code(staff: Staff, edit db: State, edit tx: Tx, id: Text) -> ShownOnce {
  access.check_is_teacher(tx)
  member = find(tx.members, id)
  if member.disabled {
    fail calls.invalid("That account is closed. Reopen it first.")
  }

  if roles.is_teacher(member.role) and not member.invited {
    fail calls.forbidden("A teacher's password can't be replaced.")
  }

  account_changes.replace_code(staff, edit db, edit tx, id)
}

export mutation rename(_: Staff, edit db: State, edit tx: Tx, id: Text, name: Edit<Name>) -> Name {
  member = find(tx.members, id)
  new_name = name.over(db.name_of(member.id))
  check_name(db, tx, new_name, member.id)
  db.names.put(member.id, new_name)
  new_name
}

// If a teacher could be made a student, another could then replace their password.
export mutation set_senior(staff: Staff, edit _db: State, edit tx: Tx, id: Text, is_senior: Bool) {
  access.check_is_teacher(tx)
  if roles.is_teacher(find(tx.members, id).role) {
    fail calls.forbidden("A teacher's role can't be changed.")
  }

  account_changes.set_senior(staff, edit tx, id, is_senior)
}

// For someone who has left. They're signed out and can't sign in, any unused codes that they gave
// end, and their entries stay.
export mutation set_closed(staff: Staff, edit db: State, edit tx: Tx, id: Text, is_closed: Bool) {
  access.check_is_teacher(tx)
  if id == tx.user_id {
    fail calls.forbidden("Only another teacher can close your account.")
  }

  member = find(tx.members, id)
  if is_closed {
    return account_changes.close(staff, edit db, edit tx, member)
  }

  name = db.name_of(member.id)
  if is_name_taken(db, tx, name, id) {
    fail calls.invalid("Someone else is now called {name}. Change one of their names first.")
  }

  account_changes.reopen(staff, db, edit tx, id)
}

// Listeners go by names, and could credit a recitation to the wrong one of two namesakes.
fn check_name(db: State, tx: Tx, name: Str, for_id: Str) {
  if as_seen(name).is_empty() { fail calls.invalid("Enter a name.") }
  if is_name_taken(db, tx, name, for_id) {
    fail calls.invalid("Someone here already has that name. Add something to tell them apart.")
  }
}

fn is_name_taken(db: State, tx: Tx, name: Str, for_id: Str) -> Bool {
  others = tx.members.list().items.filter(member => member.id != for_id and not member.disabled)
  seen = as_seen(name)
  others.any(other => as_seen(db.name_of(other.id)) == seen)
}

fn find(accounts: Members, id: Str) -> Member {
  accounts.get(id) else fail calls.not_found("There's no such person.")
}
