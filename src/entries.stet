// Recording the recitations that were heard without a slip, and striking them out.
import calls
import server/backend { Tx, User }
import server/private_rows { Private }
import ../share/quran { Verse }
import ./access
import ./chapters
import ./roles
import ./state { Entry, Range, State, Strike }

pub type Reason = state.Reason

// Returns the entry's id.
export mutation record(
  edit db: State,
  edit tx: Tx,
  student_id: Text,
  chapter_id: Text,
  first: Verse,
  last: Verse,
) -> Text {
  // The rules would all hold if every entry were refused, so this says exactly when one isn't.
  spec is_a_student = (old tx).members.get(student_id) is some(student)
    and not student.disabled
    and roles.with_rank(student.role) is not :teacher
  spec is_in_chapter =
    (old db).chapters.row(chapter_id) is some(entered) and first <= last <= entered.verse_count
  claim succeeds
    == (roles.with_rank(tx.role) is not :student
      and student_id != tx.user_id
      and is_a_student
      and is_in_chapter)

  // It's saved as it was sent, and no other entry changes.
  claim if succeeds {
    db.saved_entry(result) is some((owner, saved))
      and owner == student_id
      and saved.verses.chapter_ids == [chapter_id]
      and saved.verses.first == first
      and saved.verses.last == last
      and saved.listener_id == tx.user_id
      and saved.heard_at == tx.now
      and saved.strike is none
  }

  claim if succeeds { db.entries.differs_only_at((old db).entries, result) }

  access.check_may_record(tx.user_id, tx.role, student_id, tx.members.get(student_id))
  chapter = chapters.find(db, chapter_id)
  if last < first {
    fail calls.invalid("The last verse can't come before the first.", field: "last")
  }

  if last > chapter.verse_count {
    fail calls.invalid("{chapter.name} ends at verse {chapter.verse_count}.", field: "last")
  }

  id = tx.new_id()
  entry = Entry {
    verses: Range { chapter_ids: [chapter_id], first, last },
    listener_id: tx.user_id,
    heard_at: tx.now,
  }

  db.entries.insert(id, Private(student_id, entry))
  id
}

// An entry's verses never change, so its id is enough to say what the person saw.
export mutation strike_out(user: User, edit db: State, edit tx: Tx, id: Text, reason: Reason) {
  // A teacher can strike out any entry that stands, and a senior any of their own. The prover
  // doesn't know that `user` and `tx` are the same caller.
  spec role = roles.with_rank(user.role)
  claim if user.id == tx.user_id and user.role == tx.role {
    succeeds
      == ((old db).saved_entry(id) is some((_, saved))
        and saved.strike is none
        and (role is :teacher or (role is :senior and saved.listener_id == user.id)))
  }

  // That entry is struck out, with the reason that was given, and no other changes.
  claim if succeeds {
    db.saved_entry(id) is some((_, saved)) and saved.strike?.reason == reason
  }

  claim db.entries.differs_only_at((old db).entries, id)

  (student_id, entry) = access.entry_to_strike(db, user, tx, id)
  if entry.strike is some(earlier) {
    fail calls.invalid("{db.name_of(earlier.by_id)} has already struck that entry out.")
  }

  strike = Strike { by_id: tx.user_id, at: tx.now, reason }
  db.entries.put(id, Private(student_id, Entry { ..entry, strike }))
}
