// Recording the recitations that were heard without a slip.
import calls
import server/backend { Tx }
import server/private_rows { Private }
import ../share/stretches { Span, Verse }
import ./access
import ./state { Entry, State }

// Returns the entry's id.
export mutation record(
  edit db: State,
  edit tx: Tx,
  student_id: Text,
  chapter_id: Text,
  first: Verse,
  last: Verse,
) -> Text {
  access.check_may_record(tx, student_id)
  chapter = db.chapters.get(chapter_id) else fail calls.not_found("That chapter has been removed.")
  if last < first {
    fail calls.invalid("The last verse can't come before the first.", field: "last")
  }

  if last > chapter.verse_count {
    fail calls.invalid("{chapter.name} ends at verse {chapter.verse_count}.", field: "last")
  }

  id = tx.new_id()
  entry = Entry {
    chapter_id,
    verses: Span { first, last },
    listener_id: tx.user_id,
    heard_at: tx.now,
  }

  db.entries.insert(id, Private(student_id, entry))
  id
}
