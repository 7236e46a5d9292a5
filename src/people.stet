// What teachers do to other people's accounts. Boarders may have no email, so each person gets a
// code on paper, with which they choose their own password.
import calls { Edit }
import fields
import unicode
import server/backend { ShownOnce, Staff, Tx }
import server/members { Member }
import ./access
import ./account_changes
import ./roles { Role }
import ./state { database, State }

pub type Name = state.Name

pub type Username = Text
  where 1 <= it.size <= 64 and not it.has(' ') and not it.has('/'),
    "Enter a short username, with no spaces or slashes."

// Someone who is `waiting` has a code, and hasn't chosen a password with it yet.
pub type Standing = active | waiting | closed

pub data Person { key id: Text, name: Name, username: Text, role: Role, standing: Standing }

pub Person is fields.Fields

// If the role went to whoever came first, a stranger could take over a new server.
pub fn add_first_teacher() {
  members.add_admin_from_env("TEACHER_USERNAME", "TEACHER_PASSWORD", database, Role.teacher.rank())
}

export query list(_: Staff) -> List<Person> {
  database.members().list().items.map(member => Person {
    id: member.id,
    name: database.state().name_of(member.id),
    username: member.name,
    role: roles.with_rank(member.role),
    standing: standing_of(member),
  })
}

fn standing_of(member: Member) -> Standing {
  if member.disabled { return :closed }
  if member.invited { :waiting } else { :active }
}

// Returns their code.
export mutation add(
  staff: Staff,
  edit db: State,
  edit tx: Tx,
  name: Name,
  username: Username,
  role: Role,
) -> ShownOnce {
  access.check_is_teacher(tx)
  if tx.members.by_name(username) is not none {
    fail calls.invalid("Someone already has that username.", field: "username")
  }

  check_name_is_free(db, tx, name)
  (id, code) = account_changes.add(staff, edit tx, username, role)
  db.names.put(id, name)
  code
}

// For a lost code or a forgotten password, neither of which works afterward.
export mutation new_code(staff: Staff, edit _db: State, edit tx: Tx, id: Text) -> ShownOnce {
  access.check_is_teacher(tx)
  member = find(tx, id)
  if member.disabled {
    fail calls.invalid("That account is closed. Reopen it first.")
  }

  if roles.is_teacher(member.role) and not member.invited {
    fail calls.forbidden("A teacher's password can't be replaced.")
  }

  account_changes.replace_code(staff, edit tx, id)
}

export mutation rename(_: Staff, edit db: State, edit tx: Tx, id: Text, name: Edit<Name>) -> Name {
  member = find(tx, id)
  new_name = name.over(db.name_of(member.id))
  check_name_is_free(db, tx, new_name, except_id: id)
  db.names.put(member.id, new_name)
  new_name
}

// If a teacher could be made a student, another could then replace their password.
export mutation set_senior(staff: Staff, edit _db: State, edit tx: Tx, id: Text, is_senior: Bool) {
  access.check_is_teacher(tx)
  if roles.is_teacher(find(tx, id).role) {
    fail calls.forbidden("A teacher's role can't be changed.")
  }

  account_changes.set_senior(staff, edit tx, id, is_senior)
}

// For someone who has left. They're signed out and can't sign in, and their entries stay.
export mutation set_closed(staff: Staff, edit _db: State, edit tx: Tx, id: Text, is_closed: Bool) {
  access.check_is_teacher(tx)
  if id == tx.user_id {
    fail calls.forbidden("Only another teacher can close your account.")
  }

  if is_closed {
    account_changes.close(staff, edit tx, id)
  } else {
    account_changes.reopen(staff, edit tx, id)
  }
}

// Listeners go by names, and could credit a recitation to the wrong one of two namesakes.
fn check_name_is_free(db: State, tx: Tx, name: Str, except_id: Str? = none) {
  others = tx.members.list().items.filter(member => member.id != except_id and not member.disabled)
  if others.any(other => unicode.name_key(db.name_of(other.id)) == unicode.name_key(name)) {
    fail calls.invalid("Someone here already has that name. Add something to tell them apart.")
  }
}

fn find(tx: Tx, id: Str) -> Member {
  tx.members.get(id) else fail calls.not_found("There's no such person.")
}
