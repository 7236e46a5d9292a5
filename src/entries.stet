// Recording the recitations that were heard without a slip, striking them out, and moving them to
// the student who really recited.
import calls
import server/backend { Tx, User }
import server/members { Member }
import server/private_rows { Private }
import ../share/quran { Verse }
import ./access
import ./chapters
import ./roles
import ./state { Entry, Move, Range, State, Strike }

pub type Reason = state.Reason

// It runs from verse `first` of one chapter to verse `last` of the same one, or else of
// `last_chapter_id`. Returns the entry's id.
export mutation record(
  edit db: State,
  edit tx: Tx,
  student_id: Text,
  chapter_id: Text,
  first: Verse,
  last: Verse,
  last_chapter_id: Text? = none,
) -> Text {
  // The rules would all hold if every entry were refused, so this says exactly when one isn't.
  spec last_id = last_chapter_id else chapter_id
  claim succeeds
    == (roles.with_rank(tx.role) is not :student
      and student_id != tx.user_id
      and is_an_open_student((old tx).members.get(student_id))
      and can_be_recorded(old db, chapter_id, first, last_id, last))

  // It's saved as it was sent, and no other entry changes.
  claim if succeeds {
    db.saved_entry(result) is some((owner, saved))
      and owner == student_id
      and db.has_verses(saved.verses)
      and saved.verses.first_id() == chapter_id
      and saved.verses.last_id() == last_id
      and saved.verses.first == first
      and saved.verses.last == last
      and saved.listener_id == tx.user_id
      and saved.heard_at == tx.now
      and saved.strike is none
      and saved.last_move is none
      and saved.earlier_moves.is_empty()
  }

  claim if succeeds { db.entries.differs_only_at((old db).entries, result) }

  access.check_may_record(tx.user_id, tx.role, student_id, tx.members.get(student_id))
  verses = range_between(db, chapter_id, first, last_chapter_id else chapter_id, last)
  id = tx.new_id()
  entry = Entry { verses, listener_id: tx.user_id, heard_at: tx.now }
  db.entries.insert(id, Private(student_id, entry))
  id
}

spec fn is_an_open_student(account: Member?) -> Bool {
  account is some(student)
    and not student.disabled
    and roles.with_rank(student.role) is not :teacher
}

// Whether both ends are verses, it runs forward, and every chapter on the way has been entered.
pub spec fn can_be_recorded(
  db: State,
  first_id: Text,
  first: Int,
  last_id: Text,
  last: Int,
) -> Bool {
  opening = db.chapters.row(first_id) else return false
  closing = db.chapters.row(last_id) else return false
  first <= opening.verse_count
    and last <= closing.verse_count
    and (opening.number < closing.number or (first_id == last_id and first <= last))
    and every number in opening.number..closing.number {
      any id: Text { db.chapters.row(id)?.number == number }
    }
}

fn range_between(db: State, first_id: Text, first: Verse, last_id: Text, last: Verse) -> Range {
  claim succeeds == can_be_recorded(db, first_id, first, last_id, last)
  claim if succeeds {
    db.has_verses(result)
      and (result.first_id(), result.first) == (first_id, first)
      and (result.last_id(), result.last) == (last_id, last)
  }

  (opening, closing) = (chapters.find(db, first_id), chapters.find(db, last_id))
  if closing.number < opening.number {
    fail calls.invalid(
      "A recitation runs forward, and {closing.name} comes before {opening.name}.",
      field: "last_chapter_id",
    )
  }

  if first_id == last_id and last < first {
    fail calls.invalid("The last verse can't come before the first.", field: "last")
  }

  if last > closing.verse_count {
    fail calls.invalid("{closing.name} ends at verse {closing.verse_count}.", field: "last")
  }

  if first > opening.verse_count {
    fail calls.invalid("{opening.name} ends at verse {opening.verse_count}.", field: "first")
  }

  var chapter_ids = List<Text>()
  for number in opening.number..=closing.number {
    invariant chapter_ids.size == number - opening.number
    invariant every at, id in chapter_ids { db.chapters.row(id)?.number == opening.number + at }
    invariant if not chapter_ids.is_empty() { chapter_ids[0] == first_id }
    invariant if number > closing.number { chapter_ids[chapter_ids.size - 1] == last_id }

    (id, _) = db.chapters.find(it => it.number, number) else {
      prove every id: Text { db.chapters.row(id)?.number != number }
      prove opening.number < number < closing.number
      fail calls.invalid(
        "Chapter {number} is on the way, and a teacher hasn't entered it yet.",
        field: "last_chapter_id",
      )
    }

    chapter_ids.push(id)
  }

  Range { chapter_ids, first, last }
}

// An entry's verses never change, so its id and that of its last move, if it has had one, are
// enough to say what the person saw.
export mutation strike_out(
  user: User,
  edit db: State,
  edit tx: Tx,
  id: Text,
  reason: Reason,
  seen_move_id: Text? = none,
) {
  // The prover doesn't know that `user` and `tx` are the same caller.
  claim if user.id == tx.user_id and user.role == tx.role {
    succeeds == can_be_corrected(old db, user, id, seen_move_id)
  }

  // That entry is struck out, with the reason that was given, and no other changes.
  claim if succeeds {
    db.saved_entry(id) is some((_, saved)) and saved.strike?.reason == reason
  }

  claim db.entries.differs_only_at((old db).entries, id)

  (student_id, entry) = access.entry_to(:strike, db, user, tx, id)
  check_is_as_seen(db, student_id, entry, seen_move_id)
  strike = Strike { by_id: tx.user_id, at: tx.now, reason }
  db.entries.put(id, Private(student_id, Entry { ..entry, strike }))
}

export mutation move(
  user: User,
  edit db: State,
  edit tx: Tx,
  id: Text,
  student_id: Text,
  seen_move_id: Text? = none,
) {
  claim if user.id == tx.user_id and user.role == tx.role {
    succeeds
      == (can_be_corrected(old db, user, id, seen_move_id)
        and is_an_open_student((old tx).members.get(student_id))
        and (old db).saved_entry(id) is some((owner, saved))
        and student_id != owner
        and student_id != user.id
        and student_id != saved.listener_id)
  }

  // The student who was chosen has it, as it was heard, and no other entry changes.
  claim if succeeds {
    (old db).saved_entry(id) is some((former_owner, was))
      and db.saved_entry(id) is some((owner, now))
      and owner == student_id
      and (now.verses, now.listener_id, now.heard_at) == (was.verses, was.listener_id, was.heard_at)
      and now.strike is none
      and now.last_move?.by_id == tx.user_id
      and now.last_move?.at == tx.now
      and now.last_move?.from_id == former_owner
      and now.earlier_moves == was.history()
  }

  claim db.entries.differs_only_at((old db).entries, id)
  claim if fails { identical(db, old db) }

  (from_id, entry) = access.entry_to(:move, db, user, tx, id)
  check_is_as_seen(db, from_id, entry, seen_move_id)
  if student_id == from_id {
    fail calls.invalid("It's already in {db.name_of(from_id)}'s record.")
  }

  if student_id == entry.listener_id {
    fail calls.invalid(
      "{db.name_of(student_id)} was its listener, and nobody records their own recitation."
    )
  }

  access.check_may_record(tx.user_id, tx.role, student_id, tx.members.get(student_id))
  last_move = Move { id: tx.new_id(), by_id: tx.user_id, at: tx.now, from_id }
  moved = Entry { ..entry, last_move, earlier_moves: entry.moves() }
  db.entries.put(id, Private(student_id, moved))
}

// A teacher can strike out or move any entry that stands, and a senior any of their own, unless it
// has been moved since they saw it.
spec fn can_be_corrected(db: State, user: User, id: Text, seen_move_id: Text?) -> Bool {
  (_, saved) = db.saved_entry(id) else return false
  role = roles.with_rank(user.role)
  saved.strike is none
    and saved.last_move?.id == seen_move_id
    and (role is :teacher or (role is :senior and saved.listener_id == user.id))
}

fn check_is_as_seen(db: State, student_id: Str, entry: Entry, seen_move_id: Text?) {
  if entry.strike is some(earlier) {
    fail calls.invalid("{db.name_of(earlier.by_id)} has already struck that entry out.")
  }

  if entry.last_move?.id == seen_move_id { return }
  latest = entry.last_move else fail calls.invalid("That entry has never been moved.")
  fail calls.invalid(
    "{db.name_of(latest.by_id)} has moved that entry to {db.name_of(student_id)} since you opened this."
  )
}
