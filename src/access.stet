// Who may see and do what with entries. Exports get their rows from here, and don't test the caller
// themselves. Those that are only for teachers take `Staff` instead.
import calls
import server/backend { Tx, User }
import server/members { Member }
import server/private_rows { Private }
import ./roles
import ./state { Entry, Move, Range, Recitation, State }

pub fn check_is_listener(user: User) {
  if not roles.is_listener(user.role) {
    fail calls.forbidden("That's only for teachers and appointed seniors.")
  }
}

// `Staff` has already refused anyone else, but only the proofs of `State.rules` know that.
pub fn check_is_teacher(tx: Tx) {
  if not roles.is_teacher(tx.role) { fail calls.forbidden("That's only for teachers.") }
}

fn may_see(user: User, student_id: Str) -> Bool {
  student_id == user.id or roles.is_listener(user.role)
}

// This and `line_on` are the only ways for an export to look inside an entry.
pub fn open(user: User, stored: Private<Entry>) -> read Entry? {
  from stored
  claim (result is not none)
    == (stored.owner == user.id or roles.with_rank(user.role) is not :student)

  if not may_see(user, stored.owner) { return none }
  stored.read(private_rows.read_as(stored.owner))
}

// All that a record keeps of an entry that has left it. `move` is the last that took it from there.
pub data Line { heard: Recitation, move: Move }

// It's none unless the entry has left this student's record, and is now another's.
pub fn line_on(user: User, student_id: Str, stored: Private<Entry>) -> Line? {
  claim if result is some(line) {
    line.move.from_id == student_id
      and (student_id == user.id or roles.with_rank(user.role) is not :student)
  }

  if not may_see(user, student_id) or stored.owner == student_id { return none }
  entry = try stored.read(private_rows.read_as(stored.owner))
  move = try entry.last_move_from(student_id)
  Line { heard: entry.recitation(), move }
}

// A move names the student whom the entry left, so a student gets no list, even of their own
// entry's.
pub fn moves_of(user: User, stored: Private<Entry>) -> List<Move>? {
  if not roles.is_listener(user.role) { return none }
  entry = open(user, stored) else panic("a listener sees every entry")
  entry.moves()
}

pub fn check_may_see(db: State, user: User, student_id: Str) {
  if not may_see(user, student_id) { fail calls.forbidden("You can only see your own record.") }
  if not db.names.has(student_id) { fail calls.not_found("There's no such student.") }
}

pub spec fn may_read(db: State, user: User, student_id: Str) -> Bool {
  db.names.row(student_id) is not none
    and (student_id == user.id or roles.with_rank(user.role) is not :student)
}

// Gives them in the order that they were heard, which a move leaves alone.
pub fn entries_of(db: State, user: User, student_id: Str) -> List<Entry> {
  claim succeeds == may_read(db, user, student_id)
  claim if succeeds {
    every entry in result { db.saved_for(student_id).has(entry) }
  }

  claim if succeeds {
    every entry in db.saved_for(student_id) { result.has(entry) }
  }

  check_may_see(db, user, student_id)
  rows = db.entries.all_with_key(it => it.student, student_id).values()
  rows.filter_map(stored => copy open(user, stored))
}

pub data StandingEntry { student_id: Text, verses: Range }

// Each entry that stands and includes a chapter, oldest first.
pub fn standing_in(db: State, user: User, chapter_id: Str) -> List<StandingEntry> {
  claim if succeeds {
    every id: Text {
      if db.saved_entry(id) is some((student_id, entry))
          and entry.verses.chapter_ids.has(chapter_id)
          and entry.strike is none {
        result.has(StandingEntry { student_id, verses: entry.verses })
      }
    }
  }

  rows = db.entries.all_with_key(it => it.chapter, chapter_id).values()
  var standing = List<StandingEntry>()
  for done, stored in rows {
    invariant every row in rows[..done] {
      open(user, row) is some(entry)
        and (entry.strike is not none
          or standing.has(StandingEntry { student_id: row.owner, verses: entry.verses }))
    }

    entry = open(user, stored) else fail calls.forbidden("You can only see your own record.")
    if entry.strike is none {
      standing.push(StandingEntry { student_id: stored.owner, verses: entry.verses })
    }
  }

  standing
}

// The page asks this too, so it offers only what the server would allow. `account` is the
// student's.
pub fn check_may_record(user_id: Str, rank: Int, student_id: Str, account: Member?) {
  if record_rules(roles.with_rank(rank), is_their_own: student_id == user_id) is some(reason) {
    fail calls.forbidden(reason)
  }

  student = account else fail calls.not_found("There's no such student.")
  if roles.is_teacher(student.role) { fail calls.invalid("Only students have a record.") }
  if student.disabled {
    fail calls.invalid("That student's account has been closed.")
  }
}

table record_rules(role: roles.Role, is_their_own: Bool) -> Str? {
  _                   | true  => "Nobody records their own recitation. Ask another listener to hear you."
  :student            | false => "Only a teacher or an appointed senior can record a recitation."
  :senior or :teacher | false => none
}

// Those who may strike an entry out may move it too. The lists ask this, so the page offers only
// what the server would allow.
pub fn may_correct(user_id: Str, rank: Int, entry: Entry) -> Bool {
  // The rules would all hold if every correction were refused, so this says exactly when one isn't.
  claim result
    == (roles.with_rank(rank) is :teacher
      or (roles.with_rank(rank) is :senior and entry.listener_id == user_id))

  correction_rules(roles.with_rank(rank), is_its_listener: entry.listener_id == user_id)
}

table correction_rules(role: roles.Role, is_its_listener: Bool) -> Bool {
  :teacher | _    => true
  :senior  | true => true
  _        | _    => false
}

pub type Correction = strike | move

table refusal(correction: Correction, is_listener: Bool) -> Str {
  :strike | true  => "Only a teacher can strike out another listener's entry."
  :strike | false => "Only a teacher can strike that entry out."
  :move   | true  => "Only a teacher can move another listener's entry."
  :move   | false => "Only a teacher can move that entry."
}

// Returns the student's id too.
pub fn entry_to(correction: Correction, db: State, user: User, tx: Tx, id: Str) -> (Text, Entry) {
  if db.entries.get(id) is some(stored) and open(user, stored) is some(entry) {
    if may_correct(tx.user_id, tx.role, entry) { return (stored.owner, entry) }
    fail calls.forbidden(refusal(correction, is_listener: roles.is_listener(tx.role)))
  }

  fail calls.not_found("That entry isn't one that you can see.")
}
