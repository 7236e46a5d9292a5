// A record's claims are about positions on the chain. These say what that means for verses.
part of progress

// The positions between a range's two ends are just those of its verses.
proof fn reaches_its_verses(db: State, chain: Chain, verses: Range, placed: Placed, verse: Int) {
  require is_chain_of(chain, db) and db.has_verses(verses)
  require chain.chapters.get(placed.id) == placed and 1 <= verse <= placed.chapter.verse_count
  claim chain.chapters.get(verses.first_id()) is some(opening)
    and chain.chapters.get(verses.last_id()) is some(closing)
    and (opening.offset + verses.first <= placed.offset + verse <= closing.offset + verses.last)
      == db.includes(verses, placed.id, verse)

  at = placed.chapter.number - chain.chapters[verses.first_id()].chapter.number
  if 0 <= at < verses.chapter_ids.size {
    prove chain.chapters.get(verses.chapter_ids[at])?.chapter.number == placed.chapter.number
    prove verses.chapter_ids[at] == placed.id
  }
}

// A stretch has two verses, or one, exactly if a single entry that stands includes both. For that
// they have to be neighbors, within a chapter or between two, or else the same verse.
pub proof fn only_one_entry_joins(
  db: State,
  student_id: Text,
  chain: Chain,
  stretches: [Span],
  a: Placed,
  from: Int,
  b: Placed,
  to: Int,
) {
  require db.is_valid() and is_chain_of(chain, db)
  require is_record_of(stretches, chain, db.saved_for(student_id))
  require chain.chapters.get(a.id) == a and 1 <= from <= a.chapter.verse_count
  require chain.chapters.get(b.id) == b and 1 <= to <= b.chapter.verse_count
  require (a == b and from <= to <= from + 1)
    or (b.chapter.number == a.chapter.number + 1 and from == a.chapter.verse_count and to == 1)
  claim one_has(stretches, a.offset + from, b.offset + to)
    == any entry in db.saved_for(student_id) {
      entry.strike is none
        and db.includes(entry.verses, a.id, from)
        and db.includes(entry.verses, b.id, to)
    }

  prove every entry in db.saved_for(student_id) {
    if entry.strike is none { db.has_verses(entry.verses) }
  }

  prove every entry in db.saved_for(student_id) {
    if entry.strike is none {
      were_heard_together([entry], chain, a.offset + from, b.offset + to)
        == (db.includes(entry.verses, a.id, from) and db.includes(entry.verses, b.id, to))
    }
  } by {
    reaches_its_verses(db, chain, entry.verses, a, from)
    reaches_its_verses(db, chain, entry.verses, b, to)
  }
}

// A stretch never lies over a hole, so its length counts only verses.
pub proof fn stretches_have_only_verses(
  db: State,
  student_id: Text,
  chain: Chain,
  stretches: [Span],
  position: Int,
) {
  require db.is_valid() and is_chain_of(chain, db)
  require is_record_of(stretches, chain, db.saved_for(student_id))
  require one_has(stretches, position, position)
  claim is_a_verse(chain, position)

  prove every entry in db.saved_for(student_id) {
    if entry.strike is none { db.has_verses(entry.verses) }
  }

  prove every entry in db.saved_for(student_id) {
    if were_heard_together([entry], chain, position, position) { is_a_verse(chain, position) }
  } by {
    has_no_hole(db, chain, entry.verses, entry.verses.chapter_ids.size - 1, position)
  }
}

pub spec fn is_a_verse(chain: Chain, position: Int) -> Bool {
  any _, placed in chain.chapters { 1 <= position - placed.offset <= placed.chapter.verse_count }
}

// Every position is a verse, from the start of a range's first chapter to the end of the one `at`.
proof fn has_no_hole(db: State, chain: Chain, verses: Range, at: Int, position: Int) {
  decreases at
  require is_chain_of(chain, db) and db.has_verses(verses) and 0 <= at < verses.chapter_ids.size
  claim if chain.chapters.get(verses.first_id()) is some(opening)
      and chain.chapters.get(verses.chapter_ids[at]) is some(placed)
      and opening.offset < position <= placed.offset + placed.chapter.verse_count {
    is_a_verse(chain, position)
  }

  if at > 0 { has_no_hole(db, chain, verses, at - 1, position) }
}

// The suggestion, as it's cited, is one that `entries.record` accepts.
pub proof fn the_suggestion_can_be_recorded(
  db: State,
  chain: Chain,
  stretches: [Span],
  join: Join,
  cited: Citation,
) {
  require is_chain_of(chain, db) and is_the_suggestion(join, stretches)
  require chain.is_at(cited.from, join.before.last) and chain.is_at(cited.to, join.after.first)
  claim can_be_recorded(
    db, cited.from.chapter_id, cited.from.verse, cited.to.chapter_id, cited.to.verse,
  )
}
