// The chapters that the school is learning.
import calls
import server/backend { Staff, Tx, User }
import ../share/quran { Chapter }
import ./state { State }

pub data ListedChapter { key id: Text, chapter: Chapter }

// Gives them in the Quran's order.
export query list(_: User, db: State) -> List<ListedChapter> {
  db.chapters
    .all_by(it => it.number)
    .map(row => ListedChapter { id: row.key(), chapter: row.value() })
}

// allow(mass-assignment): a teacher sets all of a chapter.
export mutation add(_: Staff, edit db: State, edit tx: Tx, chapter: Chapter) -> Text {
  id = tx.new_id()
  check_number_is_free(db, id, chapter)
  db.chapters.insert(id, chapter)
  id
}

fn check_number_is_free(db: State, id: Str, chapter: Chapter) {
  (other_id, other) = db.chapters.find(it => it.number, chapter.number) else return
  if other_id != id {
    fail calls.invalid("Chapter {other.number} is already here, as {other.name}.", field: "number")
  }
}
