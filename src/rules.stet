// The tests behind `State.rules`. Each compares the State before a change with the State after it.
part of state

fn new_names_are_free(before: State, after: State, tx: Tx) -> Bool {
  after.names.all_changes(before.names, (id, _, _) => after.has_no_namesake(tx, id))
}

// No rule sees an account reopen, so `account_changes.reopen` requires this too.
pub fn State.has_no_namesake(self, tx: Tx, id: Str) -> Bool {
  tx.members.list().items.all(other => {
    other.id == id or other.disabled or as_seen(@name_of(other.id)) != as_seen(@name_of(id))
  })
}

fn codes_are_signed(before: State, after: State, tx: Tx) -> Bool {
  after.codes.all_changes(before.codes, (_, _, new_code) => match new_code {
    some(:given_by(id)) => roles.is_teacher(tx.role) and id == tx.user_id
    some(:ended) => true
    none => false
  })
}

// Chapters that already shared a name may keep it.
fn new_chapter_names_are_free(before: State, after: State) -> Bool {
  after.chapters.all_changes(before.chapters, (id, old_chapter, new_chapter) => {
    chapter = new_chapter else return true
    name = as_seen(chapter.name)
    if old_chapter is some(previous) and as_seen(previous.name) == name { return true }
    after.chapters.all().keys().all(other_id => {
      other = after.chapters.get(other_id) else return true
      other_id == id or as_seen(other.name) != name
    })
  })
}

fn nobody_records_themselves(before: State, after: State, tx: Tx) -> Bool {
  after.entries.all_new_values(
    before.entries,
    row => (row.owner, inside(row).listener_id),
    ((student_id, listener_id)) => student_id != tx.user_id and student_id != listener_id,
  )
}

fn entries_are_signed(before: State, after: State, tx: Tx) -> Bool {
  after.entries.all_new_values(
    before.entries,
    row => (inside(row).listener_id, inside(row).heard_at),
    ((id, at)) => roles.is_listener(tx.role) and id == tx.user_id and at == tx.now,
  )
}

fn entries_fit_their_chapters(before: State, after: State) -> Bool {
  after.entries.all_new_values(
    before.entries,
    row => copy inside(row).verses,
    verses => fits(after, verses),
  )
}

// Whether its chapters follow one another, and have the verses at its two ends.
pub spec fn State.has_verses(self, verses: Range) -> Bool {
  @chapters.row(verses.first_id()) is some(opening)
    and @chapters.row(verses.last_id()) is some(closing)
    and verses.first <= opening.verse_count
    and verses.last <= closing.verse_count
    and every at, id in verses.chapter_ids { @chapters.row(id)?.number == opening.number + at }
}

fn fits(db: State, verses: Range) -> Bool {
  claim result == db.has_verses(verses)

  opening = db.chapters.get(verses.first_id()) else return false
  closing = db.chapters.get(verses.last_id()) else return false
  for at, id in verses.chapter_ids {
    if db.chapters.get(id)?.number != opening.number + at { return false }
  }

  verses.first <= opening.verse_count and verses.last <= closing.verse_count
}

fn chapters_keep_their_verses(before: State, after: State) -> Bool {
  after.chapters.all_changes(before.chapters, (id, old_chapter, new_chapter) => {
    was = old_chapter else return true
    now = new_chapter else return after.entries.count_by(it => it.chapter, id) == 0
    after.entries.all_with_key(it => it.chapter, id).values().all(row => {
      inside(row).strike is not none or survives(inside(row).verses, id, was, now)
    })
  })
}

pub spec fn is_unharmed(row: Private<Entry>, id: Text, was: Chapter, now: Chapter) -> Bool {
  inside(row).strike is not none or survives(inside(row).verses, id, was, now)
}

// Whether it has the same verses, in one run, after one of its chapters is corrected.
pub fn survives(verses: Range, chapter_id: Str, was: Chapter, now: Chapter) -> Bool {
  if verses.runs_on() and now.number != was.number { return false }
  if chapter_id == verses.last_id() {
    verses.last <= now.verse_count
  } else {
    now.verse_count == was.verse_count
  }
}

fn entries_are_only_moved_or_struck(before: State, after: State) -> Bool {
  after.entries.all_changes(before.entries, (_, old_row, new_row) => {
    previous = old_row else return true
    current = new_row else return false
    if current.owner == previous.owner {
      return Entry { ..inside(current), strike: none } == inside(previous)
    }

    was = inside(previous)
    was.strike is none
      and Entry { ..inside(current), last_move: was.last_move, earlier_moves: was.earlier_moves }
        == was
  })
}

fn moves_are_allowed(before: State, after: State, tx: Tx) -> Bool {
  after.entries.all_changes(before.entries, (_, old_row, new_row) => {
    (some(previous), some(current)) = (old_row, new_row) else return true
    current.owner == previous.owner or may_correct(tx, inside(previous))
  })
}

fn moves_are_signed(before: State, after: State, tx: Tx) -> Bool {
  after.entries.all_changes(before.entries, (_, old_row, new_row) => {
    current = new_row else return true
    previous = old_row else return inside(current).moves().is_empty()
    current.owner == previous.owner
      or (inside(current).last_move is some(move)
        and move.by_id == tx.user_id
        and move.at == tx.now
        and move.from_id == previous.owner
        and inside(current).earlier_moves == inside(previous).moves())
  })
}

fn may_correct(tx: Tx, entry: Entry) -> Bool {
  roles.is_teacher(tx.role) or (roles.is_listener(tx.role) and entry.listener_id == tx.user_id)
}

fn strikes_are_allowed(before: State, after: State, tx: Tx) -> Bool {
  after.entries.all_changes(before.entries, (_, _, new_row) => {
    row = new_row else return true
    strike = inside(row).strike else return true
    strike.by_id == tx.user_id and may_correct(tx, inside(row))
  })
}

fn strikes_are_dated(before: State, after: State, tx: Tx) -> Bool {
  after.entries.all_new_values(
    before.entries,
    row => inside(row).strike?.at,
    at => at is none or at == tx.now,
  )
}

// Each entry's chapters exist. Unless it has been struck out, they follow one another and have all
// of its verses.
pub spec fn State.is_valid(self) -> Bool {
  every id: Text {
    if @entries.row(id) is some(row) {
      verses = inside(row).verses
      (every chapter_id in verses.chapter_ids { @chapters.row(chapter_id) is not none })
        and (inside(row).strike is not none or @has_verses(verses))
    }
  }
}

// Whether this verse of this chapter is one of the range's.
pub spec fn State.includes(self, verses: Range, chapter_id: Text, verse: Int) -> Bool {
  verses.chapter_ids.has(chapter_id)
    and @chapters.row(chapter_id) is some(chapter)
    and 1 <= verse <= chapter.verse_count
    and (chapter_id != verses.first_id() or verse >= verses.first)
    and (chapter_id != verses.last_id() or verse <= verses.last)
}

// Whether each entry that still stands has gained no verse, and lost none.
spec fn entries_keep_their_verses(before: State, after: State) -> Bool {
  every id: Text, chapter_id: Text, verse: Int {
    if before.entries.row(id) is some(was)
        and after.entries.row(id) is some(now)
        and inside(now).strike is none {
      before.includes(inside(was).verses, chapter_id, verse)
        == after.includes(inside(now).verses, chapter_id, verse)
    }
  }
}

// Whether each entry that left a record says who took it from there, and when, and every other
// record's line is as it was.
spec fn entries_leave_a_line(before: State, after: State, tx: Tx) -> Bool {
  every id: Text, student_id: Text {
    if before.entries.row(id) is some(was) {
      after.entries.row(id) is some(now) and {
        move = inside(now).last_move_from(student_id)
        if student_id == was.owner and student_id != now.owner {
          move?.by_id == tx.user_id and move?.at == tx.now
        } else {
          move == inside(was).last_move_from(student_id)
        }
      }
    }
  }
}

pub proof fn new_state_is_valid() { claim State {}.is_valid() }

// The rules read every student's entries. A claim in main.stet keeps other code from using this.
fn inside(stored: Private<Entry>) -> read Entry {
  from stored

  stored.read(private_rows.read_as(stored.owner)) else never
}
