// Students' records. Stretches are never saved, but are worked out from the entries at each read.
import server/backend { User }
import ../share/joins { Progress }
import ../share/stretches { Span, stretches_of }
import ./access
import ./state { Entry, State }

// `chapters` has those that they've begun, in the Quran's order.
pub data Record { name: Text, chapters: List<Progress> }

export query record(user: User, db: State, student_id: Text) -> Record {
  entries = access.entries_of(db, user, student_id)
  Record { name: db.name_of(student_id), chapters: progress_from(db, entries) }
}

fn progress_from(db: State, entries: [Entry]) -> List<Progress> {
  var recited = Map<Text, List<Span>>()
  for entry in entries {
    recited.get_or_insert(entry.chapter_id, []).push(entry.verses)
  }

  chapters = recited.map((chapter_id, spans) => Progress {
    chapter_id,
    chapter: db.chapter_of(chapter_id),
    stretches: stretches_of(spans),
  })

  chapters.sorted_by(progress => progress.chapter.number)
}
