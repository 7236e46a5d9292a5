// Who may see and do what with entries. Exports get their rows from here, and don't test the caller
// themselves. Those that are only for teachers take `Staff` instead.
import calls
import server/backend { Tx, User }
import server/private_rows { Private }
import ./roles
import ./state { Entry, State }

pub fn check_is_listener(rank: Int) {
  if not roles.is_listener(rank) {
    fail calls.forbidden("That's only for teachers and appointed seniors.")
  }
}

fn may_see(user: User, student_id: Str) -> Bool {
  student_id == user.id or roles.is_listener(user.role)
}

// This is the only way for an export to look inside an entry.
pub fn open(user: User, stored: Private<Entry>) -> read Entry? {
  from stored
  claim (result is not none)
    == (stored.owner == user.id or roles.with_rank(user.role) is not :student)

  if not may_see(user, stored.owner) { return none }
  stored.read(private_rows.read_as(stored.owner))
}

pub fn check_may_see(db: State, user: User, student_id: Str) {
  if not may_see(user, student_id) { fail calls.forbidden("You can only see your own record.") }
  if not db.names.has(student_id) { fail calls.not_found("There's no such student.") }
}

pub fn entries_of(db: State, user: User, student_id: Str) -> List<Entry> {
  check_may_see(db, user, student_id)
  rows = db.entries.all_with_key(it => it.student, student_id).values()
  rows.filter_map(stored => copy open(user, stored))
}

pub fn check_may_record(tx: Tx, student_id: Str) {
  if student_id == tx.user_id {
    fail calls.forbidden("Nobody records their own recitation. Ask another listener to hear you.")
  }

  check_is_listener(tx.role)
  student = tx.members.get(student_id) else fail calls.not_found("There's no such student.")
  if roles.is_teacher(student.role) { fail calls.invalid("Only students have a record.") }
  if student.disabled {
    fail calls.invalid("That student's account has been closed.")
  }
}
