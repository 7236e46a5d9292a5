// Recording the recitations that were heard without a slip, and striking them out.
import calls
import server/backend { Tx, User }
import server/private_rows { Private }
import ../share/stretches { Span, Verse }
import ./access
import ./chapters
import ./state { Entry, State, Strike }

pub type Reason = state.Reason

// Returns the entry's id.
export mutation record(
  edit db: State,
  edit tx: Tx,
  student_id: Text,
  chapter_id: Text,
  first: Verse,
  last: Verse,
) -> Text {
  access.check_may_record(tx, student_id)
  chapter = chapters.find(db, chapter_id)
  if last < first {
    fail calls.invalid("The last verse can't come before the first.", field: "last")
  }

  if last > chapter.verse_count {
    fail calls.invalid("{chapter.name} ends at verse {chapter.verse_count}.", field: "last")
  }

  id = tx.new_id()
  entry = Entry {
    chapter_id,
    verses: Span { first, last },
    listener_id: tx.user_id,
    heard_at: tx.now,
  }

  db.entries.insert(id, Private(student_id, entry))
  id
}

// An entry's verses never change, so its id is enough to say what the person saw.
export mutation strike_out(user: User, edit db: State, edit tx: Tx, id: Text, reason: Reason) {
  (student_id, entry) = access.entry_to_strike(db, user, tx, id)
  if entry.strike is some(earlier) {
    fail calls.invalid("{db.name_of(earlier.by_id)} has already struck that entry out.")
  }

  strike = Strike { by_id: tx.user_id, at: tx.now, reason }
  db.entries.put(id, Private(student_id, Entry { ..entry, strike }))
}
