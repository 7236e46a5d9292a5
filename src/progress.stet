// Stretches are never saved. They're worked out from the entries at each read, so can't go stale.
import ../share/joins { Progress }
import ../share/stretches { Span, are_in_order, one_has, stretches_of }
import ./state { Entry, State }

// Whether a single entry that stands has all of a chapter's verses from `from` to `to`.
spec fn were_heard_together(entries: [Entry], chapter_id: Str, from: Int, to: Int) -> Bool {
  any entry in entries {
    entry.strike is none
      and entry.chapter_id == chapter_id
      and entry.verses.first <= from
      and to <= entry.verses.last
  }
}

pub fn progress_from(db: State, entries: [Entry]) -> List<Progress> {
  // Two verses are joined exactly if a single entry that stands, in their chapter, has both.
  claim every progress in result {
    every verse: Int {
      one_has(progress.stretches, verse, verse + 1)
        == were_heard_together(entries, progress.chapter_id, verse, verse + 1)
    }
  }

  // A verse is heard exactly if such an entry has it, and it's then in just one stretch.
  claim every progress in result {
    every verse: Int {
      one_has(progress.stretches, verse, verse)
        == were_heard_together(entries, progress.chapter_id, verse, verse)
    }
  }

  claim every progress in result { are_in_order(progress.stretches) }

  // No chapter that has been begun is left out.
  claim every entry in entries {
    if entry.strike is none {
      any progress in result { progress.chapter_id == entry.chapter_id }
    }
  }

  chapters = recited_by_chapter(entries).map((chapter_id, recited) => Progress {
    chapter_id,
    chapter: db.chapter_of(chapter_id),
    stretches: stretches_of(recited),
  })

  chapters.sorted_by(progress => progress.chapter.number)
}

fn recited_by_chapter(entries: [Entry]) -> Map<Text, List<Span>> {
  claim is_grouped(result, entries)

  var recited = Map<Text, List<Span>>()
  for done, entry in entries {
    invariant is_grouped(recited, entries[..done])

    if entry.strike is none {
      recited.get_or_insert(entry.chapter_id, []).push(entry.verses)
    }
  }

  recited
}

spec fn is_grouped(recited: Map<Text, List<Span>>, entries: [Entry]) -> Bool {
  (every entry in entries {
    if entry.strike is none {
      recited.get(entry.chapter_id) is some(spans) and spans.has(entry.verses)
    }
  })
    and every chapter_id, spans in recited {
      every span in spans {
        any entry in entries {
          entry.strike is none and entry.chapter_id == chapter_id and entry.verses == span
        }
      }
    }
}
