// A student's record.
import server/backend { User }
import ../share/joins { Progress }
import ./access
import ./progress { progress_from }
import ./state { State }

// `chapters` has those that they've begun, in the Quran's order.
pub data Record { student_id: Text, name: Text, chapters: List<Progress>, may_record: Bool }

export query record(user: User, db: State, student_id: Text) -> Record {
  entries = access.entries_of(db, user, student_id)
  Record {
    student_id,
    name: db.name_of(student_id),
    chapters: progress_from(db, entries),
    may_record: access.record_refusal(user.id, user.role, student_id) is none,
  }
}
