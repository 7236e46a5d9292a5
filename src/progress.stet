// Stretches are never saved. They're worked out from the entries at each read, so can't go stale.
part progress_proofs

import ../share/chain { Chain, Placed, lay_out }
import ../share/citations { Citation }
import ../share/joins { Join, is_the_suggestion }
import ../share/quran { Chapter }
import ../share/stretches { Span, are_in_order, one_has, stretches_of }
import ./entries { can_be_recorded }
import ./state { Entry, Range, State }

// Whether it has every chapter as the teacher entered it, and no other, in the Quran's order.
pub spec fn is_chain_of(chain: Chain, db: State) -> Bool {
  listed = chain.chapters.values()
  chain.is_laid_out()
    and (every id: Text { chain.chapters.get(id)?.chapter == db.chapters.row(id) })
    and every j in 0..listed.size {
      every i in 0..j { listed[i].chapter.number < listed[j].chapter.number }
    }
}

pub fn chain_of(db: State) -> Chain {
  claim is_chain_of(result, db)

  var entered = List<(Text, Chapter)>()
  for number in 1..=114 {
    invariant every (id, chapter) in entered {
      db.chapters.row(id) == chapter and chapter.number < number
    }

    invariant every j in 0..entered.size {
      every i in 0..j { entered[i].1.number < entered[j].1.number }
    }

    invariant every id: Text {
      if db.chapters.row(id) is some(chapter) and chapter.number < number {
        entered.has((id, chapter))
      }
    }

    if db.chapters.find(it => it.number, number) is some(found) { entered.push(found) }
  }

  lay_out(entered)
}

fn span_of(chain: Chain, verses: Range) -> Span {
  Span {
    first: chain.chapters[verses.first_id()].position(verses.first),
    last: chain.chapters[verses.last_id()].position(verses.last),
  }
}

// Whether a single entry that stands reaches from one position to the other.
spec fn were_heard_together(entries: [Entry], chain: Chain, from: Int, to: Int) -> Bool {
  any entry in entries {
    entry.strike is none
      and chain.chapters.get(entry.verses.first_id()) is some(opening)
      and chain.chapters.get(entry.verses.last_id()) is some(closing)
      and opening.offset + entry.verses.first <= from
      and to <= closing.offset + entry.verses.last
  }
}

// Whether the stretches are what the entries add up to.
pub spec fn is_record_of(stretches: [Span], chain: Chain, entries: [Entry]) -> Bool {
  // Two positions are joined exactly if a single entry that stands has both.
  has_the_joins = every position: Int {
    one_has(stretches, position, position + 1)
      == were_heard_together(entries, chain, position, position + 1)
  }

  // A position is heard exactly if such an entry has it, and it's then in just one stretch.
  has_the_verses = every position: Int {
    one_has(stretches, position, position)
      == were_heard_together(entries, chain, position, position)
  }

  has_the_joins and has_the_verses and are_in_order(stretches)
}

pub fn stretches_from(chain: Chain, entries: [Entry]) -> List<Span> {
  claim is_record_of(result, chain, entries)

  var recited = List<Span>()
  for entry in entries {
    if entry.strike is none { recited.push(span_of(chain, entry.verses)) }
  }

  stretches_of(recited)
}
