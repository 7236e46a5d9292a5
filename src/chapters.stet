// The chapters that the school is learning.
import calls { Edit, Seen }
import fields
import server/backend { Staff, Tx, User }
import ../share/citations { isolated }
import ../share/names { as_seen }
import ../share/quran { Chapter }
import ../share/standard_chapters { Portion, standard_chapter }
import ./access { StandingEntry }
import ./state { State }

pub data ListedChapter { key id: Text, chapter: Chapter }

pub ListedChapter is fields.Fields

// Gives them in the Quran's order.
export query list(_: User, db: State) -> List<ListedChapter> {
  db.chapters
    .all_by(it => it.number)
    .map(row => ListedChapter { id: row.key(), chapter: row.value() })
}

export query one(_: User, db: State, id: Text) -> Chapter { find(db, id) }

// This includes those that are struck out.
export query entry_count(_: Staff, db: State, id: Text) -> Int {
  db.entries.count_by(it => it.chapter, id)
}

// allow(mass-assignment): a teacher sets all of a chapter.
export mutation add(_: Staff, edit db: State, edit tx: Tx, chapter: Chapter) -> Text {
  claim if succeeds { keeps_chapters(old db, db) }

  id = tx.new_id()
  check_number_is_free(db, id, chapter)
  check_name_is_free(db, chapter.name)
  db.chapters.insert(id, chapter)
  id
}

// Leaves alone any chapter that's already here.
export mutation add_portion(_: Staff, edit db: State, edit tx: Tx, portion: Portion) {
  claim if succeeds { keeps_chapters(old db, db) and adds_no_namesake(old db, db) }

  for number in portion.first..=portion.last {
    invariant keeps_chapters(old db, db) and adds_no_namesake(old db, db)

    if db.chapters.find(it => it.number, number) is not none { continue }
    chapter = standard_chapter(number)
    if chapter_named(db, chapter.name) is some(other) {
      fail calls.invalid(
        "Nothing was added, because chapter {other.number} is already called {other.name}. Correct its number or its name first."
      )
    }

    db.chapters.insert(tx.new_id(), chapter)
  }
}

spec fn keeps_chapters(before: State, after: State) -> Bool {
  every id: Text {
    if before.chapters.row(id) is some(entered) { after.chapters.row(id) == entered }
  }
}

spec fn adds_no_namesake(before: State, after: State) -> Bool {
  every id: Text, other_id: Text {
    if before.chapters.row(id) is none
        and after.chapters.row(id) is some(added)
        and after.chapters.row(other_id) is some(other) {
      other_id == id or as_seen(other.name) != as_seen(added.name)
    }
  }
}

// `confirmed_entries` is how many entries the teacher has agreed to put under another number or
// name.
// allow(mass-assignment): a teacher sets all of a chapter.
export mutation update(
  staff: Staff,
  edit db: State,
  id: Text,
  change: Edit<Chapter>,
  confirmed_entries: Int = 0,
) -> Chapter {
  // No entry comes under another number or name, unless all of its chapter's were confirmed. The
  // store only counts up to 2^50.
  spec is_confirmed = confirmed_entries > 0
    and confirmed_entries == min((old db).entries.rows_with(it => it.chapter, id).size(), 1 << 50)
  claim if succeeds {
    every entry_id: Text {
      if db.saved_entry(entry_id) is some((_, entry)) {
        every chapter_id in entry.verses.chapter_ids {
          label(db, chapter_id) == label(old db, chapter_id) or (chapter_id == id and is_confirmed)
        }
      }
    }
  }

  // No entry that stands gains or loses a verse, or has its run broken.
  claim if succeeds {
    (old db).chapters.row(id) is some(was) and every entry_id: Text {
      if db.saved_entry(entry_id) is some((_, entry))
          and entry.strike is none
          and entry.verses.chapter_ids.has(id) {
        state.survives(entry.verses, id, was, result)
      }
    }
  }

  // The same of the index's rows, which is how `State.rules` finds them.
  claim if succeeds {
    (old db).chapters.row(id) is some(was)
      and every _, row in db.entries.rows_with(it => it.chapter, id) {
        state.is_unharmed(row, id, was, result)
      }
  }

  saved = find(db, id)
  chapter = change.over(saved)
  standing = access.standing_in(db, User.of_staff(staff), id)
  is_renumbered = chapter.number != saved.number

  // If several rules are broken, the teacher is told of the first.
  if is_renumbered { check_no_entry_runs_on(db, standing) }
  if chapter.verse_count != saved.verse_count { check_no_entry_runs_past(db, id, standing) }
  check_number_is_free(db, id, chapter)
  if as_seen(chapter.name) != as_seen(saved.name) { check_name_is_free(db, chapter.name) }
  check_keeps_heard_verses(id, chapter, standing)
  if is_renumbered or chapter.name != saved.name {
    check_entries_are_confirmed(entry_count(staff, db, id), confirmed_entries)
  }

  db.chapters.put(id, chapter)
  chapter
}

fn check_no_entry_runs_on(db: State, standing: [StandingEntry]) {
  in_the_way = standing.filter(it => it.verses.runs_on())
  if in_the_way.is_empty() { return }
  fail calls.invalid(
    "Its number can't change while an entry runs on into it or out of it. {describe(db, in_the_way)}",
    field: "number",
  )
}

fn check_no_entry_runs_past(db: State, id: Str, standing: [StandingEntry]) {
  in_the_way = standing.filter(it => it.verses.last_id() != id)
  if in_the_way.is_empty() { return }
  fail calls.invalid(
    "Its verse count can't change while an entry runs on past its last verse. {describe(db, in_the_way)}",
    field: "verse_count",
  )
}

// A sentence that says how many entries are in the way, and gives the first.
fn describe(db: State, in_the_way: [StandingEntry]) -> Text {
  StandingEntry { student_id, verses } = in_the_way[0]
  example = "{isolated(db.name_of(student_id))}'s {db.cite(verses).text()}"
  match in_the_way.size {
    1 => "1 entry is in the way: {example}."
    count => "{count} entries are in the way, such as {example}."
  }
}

fn check_keeps_heard_verses(id: Str, chapter: Chapter, standing: [StandingEntry]) {
  ending_here = standing.filter(it => it.verses.last_id() == id)
  last_heard = ending_here.map(it => Int(it.verses.last)).max() else return
  if chapter.verse_count < last_heard {
    fail calls.invalid(
      "An entry goes up to verse {last_heard}. If it's wrong, strike it out first.",
      field: "verse_count",
    )
  }
}

// The page knows this refusal by its code, and then asks the teacher.
fn check_entries_are_confirmed(count: Int, confirmed: Int) {
  if count > 0 and count != confirmed {
    fail calls.invalid("That chapter has entries, so confirm the change.").with_code("unconfirmed")
  }
}

spec fn label(db: State, id: Text) -> (Int, Text)? {
  chapter = try db.chapters.row(id)
  (chapter.number, chapter.name)
}

// allow(mass-assignment): what was seen is only compared.
export mutation remove(_: Staff, edit db: State, seen: Seen<ListedChapter>) {
  id = seen.value.id
  chapter = db.chapters.get(id) else return
  seen.check_unchanged(ListedChapter { id, chapter })
  if db.entries.count_by(it => it.chapter, id) > 0 {
    fail calls.invalid("{chapter.name} has entries, so it can't be removed.")
  }

  db.chapters.remove(id)
}

pub fn find(db: State, id: Str) -> Chapter {
  db.chapters.get(id) else fail calls.not_found("That chapter has been removed.")
}

fn check_number_is_free(db: State, id: Str, chapter: Chapter) {
  (other_id, other) = db.chapters.find(it => it.number, chapter.number) else return
  if other_id != id {
    fail calls.invalid("Chapter {other.number} is already here, as {other.name}.", field: "number")
  }
}

fn check_name_is_free(db: State, name: Str) {
  other = chapter_named(db, name) else return
  fail calls.invalid("Chapter {other.number} is already called {other.name}.", field: "name")
}

// A chapter whose name a listener would take for this one.
fn chapter_named(db: State, name: Str) -> Chapter? {
  seen = as_seen(name)
  db.chapters.all().values().first_where(it => as_seen(it.name) == seen)
}
