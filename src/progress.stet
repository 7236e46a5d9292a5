// Stretches are never saved. They're worked out from the entries at each read, so can't go stale.
import ../share/joins { Progress }
import ../share/stretches { Span, are_in_order, one_has, stretches_of }
import ./state { Entry, State }

// Whether a single entry that stands has all of a chapter's verses from `from` to `to`.
spec fn were_heard_together(entries: [Entry], chapter_id: Str, from: Int, to: Int) -> Bool {
  any entry in entries {
    entry.strike is none
      and entry.verses.first_id() == chapter_id
      and entry.verses.first <= from
      and to <= entry.verses.last
  }
}

// Whether one chapter's stretches are what the entries add up to.
spec fn follows_from(progress: Progress, entries: [Entry]) -> Bool {
  // Two verses are joined exactly if a single entry that stands, in their chapter, has both.
  has_the_joins = every verse: Int {
    one_has(progress.stretches, verse, verse + 1)
      == were_heard_together(entries, progress.chapter_id, verse, verse + 1)
  }

  // A verse is heard exactly if such an entry has it, and it's then in just one stretch.
  has_the_verses = every verse: Int {
    one_has(progress.stretches, verse, verse)
      == were_heard_together(entries, progress.chapter_id, verse, verse)
  }

  has_the_joins and has_the_verses and are_in_order(progress.stretches)
}

pub spec fn is_record_of(chapters: [Progress], entries: [Entry]) -> Bool {
  leaves_none_out = every entry in entries {
    if entry.strike is none {
      any progress in chapters { progress.chapter_id == entry.verses.first_id() }
    }
  }

  leaves_none_out and every progress in chapters { follows_from(progress, entries) }
}

// Whether each chapter is listed once, as the teacher entered it, and in the Quran's order.
pub spec fn are_listed_once(chapters: [Progress], db: State) -> Bool {
  every j, later in chapters {
    db.chapters.row(later.chapter_id) == later.chapter and every i in 0..j {
      chapters[i].chapter_id != later.chapter_id
        and chapters[i].chapter.number <= later.chapter.number
    }
  }
}

pub fn progress_from(db: State, entries: [Entry]) -> List<Progress> {
  claim is_record_of(result, entries)
  claim are_listed_once(result, db)

  chapters = recited_by_chapter(entries).map((chapter_id, recited) => Progress {
    chapter_id,
    chapter: db.chapter_of(chapter_id),
    stretches: stretches_of(recited),
  })

  chapters.sorted_by(progress => progress.chapter.number)
}

fn recited_by_chapter(entries: [Entry]) -> Map<Text, List<Span>> {
  claim is_grouped(result, entries)
  claim every chapter_id, spans in result {
    every from: Int, to: Int {
      one_has(spans, from, to) == were_heard_together(entries, chapter_id, from, to)
    }
  }

  var recited = Map<Text, List<Span>>()
  for done, entry in entries {
    invariant is_grouped(recited, entries[..done])

    if entry.strike is none {
      recited.get_or_insert(entry.verses.first_id(), []).push(span_of(entry))
    }
  }

  recited
}

spec fn is_grouped(recited: Map<Text, List<Span>>, entries: [Entry]) -> Bool {
  (every entry in entries {
    if entry.strike is none {
      recited.get(entry.verses.first_id()) is some(spans) and spans.has(span_of(entry))
    }
  })
    and every chapter_id, spans in recited {
      every span in spans {
        any entry in entries {
          entry.strike is none and entry.verses.first_id() == chapter_id and span_of(entry) == span
        }
      }
    }
}

fn span_of(entry: Entry) -> Span { Span { first: entry.verses.first, last: entry.verses.last } }
