// Students' records. Stretches are never saved, but are worked out from the entries at each read.
import server/backend { User }
import ../share/joins { Progress }
import ../share/stretches { Span, one_has, stretches_of }
import ./access
import ./state { Entry, State }

// `chapters` has those that they've begun, in the Quran's order.
pub data Record { student_id: Text, name: Text, chapters: List<Progress>, may_record: Bool }

export query record(user: User, db: State, student_id: Text) -> Record {
  entries = access.entries_of(db, user, student_id)
  Record {
    student_id,
    name: db.name_of(student_id),
    chapters: progress_from(db, entries),
    may_record: access.record_refusal(user.id, user.role, student_id) is none,
  }
}

// Whether a single entry that stands has all of a chapter's verses from `from` to `to`.
spec fn were_heard_together(entries: [Entry], chapter_id: Str, from: Int, to: Int) -> Bool {
  any entry in entries {
    entry.strike is none
      and entry.chapter_id == chapter_id
      and entry.verses.first <= from
      and to <= entry.verses.last
  }
}

pub fn progress_from(db: State, entries: [Entry]) -> List<Progress> {
  // Two verses are joined exactly if a single entry that stands, in their chapter, has both.
  claim every progress in result {
    every verse: Int {
      one_has(progress.stretches, verse, verse + 1)
        == were_heard_together(entries, progress.chapter_id, verse, verse + 1)
    }
  }

  chapters = recited_by_chapter(entries).map((chapter_id, recited) => Progress {
    chapter_id,
    chapter: db.chapter_of(chapter_id),
    stretches: stretches_of(recited),
  })

  chapters.sorted_by(progress => progress.chapter.number)
}

fn recited_by_chapter(entries: [Entry]) -> Map<Text, List<Span>> {
  claim is_grouped(result, entries)

  var recited = Map<Text, List<Span>>()
  for done, entry in entries {
    invariant is_grouped(recited, entries[..done])

    if entry.strike is none {
      recited.get_or_insert(entry.chapter_id, []).push(entry.verses)
    }
  }

  recited
}

spec fn is_grouped(recited: Map<Text, List<Span>>, entries: [Entry]) -> Bool {
  (every entry in entries {
    if entry.strike is none {
      recited.get(entry.chapter_id) is some(spans) and spans.has(entry.verses)
    }
  })
    and every chapter_id, spans in recited {
      every span in spans {
        any entry in entries {
          entry.strike is none and entry.chapter_id == chapter_id and entry.verses == span
        }
      }
    }
}
