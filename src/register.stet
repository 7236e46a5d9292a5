// Lists of entries, with the last to be recorded or moved first. Those that have been struck out
// stay in them, and a student's has a line for each that has been moved to someone else.
import server/backend { User }
import server/private_rows { Private }
import ../share/citations { Citation }
import ./access
import ./roles
import ./state { Entry, Move, State }

pub data Named { id: Text, name: Text }
pub data ShownStrike { by_name: Text, at: Moment, reason: Text }
pub data ShownMove { id: Text, by_name: Text, at: Moment }

// A move as teachers and seniors see it. An earlier release didn't keep `from`.
pub data Transfer { key id: Text, by_name: Text, at: Moment, from: Named?, to: Named }

// An entry, or the line that it left on `student`'s record. Only a line has `moved_away`, and it
// has no `strike` or `last_move`.
pub data ShownEntry {
  key id: Text,
  student: Named,
  verses: Citation,
  listener: Named,
  heard_at: Moment,
  strike: ShownStrike?,
  last_move: ShownMove?,
  moved_away: ShownMove?,
  transfers: List<Transfer>,  // every move, oldest first, or none if the reader is only a student
  may_correct: Bool,          // whether the reader may strike it out or move it
}

// `next` is the cursor for the following page, if there is one. The first page's is "".
pub data EntryPage { entries: List<ShownEntry>, next: Text? }

export query of_school(user: User, db: State, listener_id: Text?, cursor: Text) -> EntryPage {
  claim succeeds == (roles.with_rank(user.role) is not :student)
  claim if succeeds {
    every entry in result.entries { is_shown_as_saved(entry, db) and has_every_move(entry, db) }
  }

  access.check_is_listener(user)
  page = match listener_id {
    some(id) =>
      db.entries.all_by(it => it.listener_list).under(id).reversed().page(cursor, 30, keyed)
    none => db.entries.all_by(it => it.school_list).reversed().page(cursor, 30, keyed)
  }

  entries = page.items.filter_map(((id, stored)) => shown(db, user, id, stored))
  EntryPage { entries, next: page.next }
}

export query of_student(
  user: User,
  db: State,
  student_id: Text,
  chapter_id: Text?,
  cursor: Text,
) -> EntryPage {
  claim succeeds == access.may_read(db, user, student_id)
  claim if succeeds {
    every entry in result.entries {
      entry.student.id == student_id and (is_shown_as_saved(entry, db) or is_a_line(entry, db))
    }
  }

  // A student is told of no other record, and everyone else is told of each.
  claim if succeeds {
    every entry in result.entries {
      if roles.with_rank(user.role) is :student {
        entry.transfers.is_empty()
      } else {
        has_every_move(entry, db)
      }
    }
  }

  access.check_may_see(db, user, student_id)
  page = match chapter_id {
    some(id) => db.entries
      .all_by(it => it.student_and_chapter_list)
      .under((student_id, id))
      .reversed()
      .page(cursor, 10, keyed)
    none =>
      db.entries.all_by(it => it.student_list).under(student_id).reversed().page(cursor, 10, keyed)
  }

  entries = page.items.filter_map(((id, stored)) => {
    if stored.owner == student_id { return shown(db, user, id, stored) }
    line_for(db, user, student_id, id, stored)
  })

  EntryPage { entries, next: page.next }
}

fn keyed(id: Text, row: Private<Entry>) -> (Text, Private<Entry>)? { (id, row) }

spec fn is_shown_as_saved(listed: ShownEntry, db: State) -> Bool {
  (student_id, entry) = db.saved_entry(listed.id) else return false
  listed.student.id == student_id
    and is_shown_as_heard(listed, entry)
    and listed.strike?.at == entry.strike?.at
    and listed.strike?.reason == entry.strike?.reason
    and listed.last_move?.id == entry.last_move?.id
    and listed.last_move?.at == entry.last_move?.at
    and listed.moved_away is none
}

// Whether the entry has left that record, and this says when, and nothing of what came after.
spec fn is_a_line(listed: ShownEntry, db: State) -> Bool {
  (owner_id, entry) = db.saved_entry(listed.id) else return false
  departure = entry.departure_from(listed.student.id) else return false
  listed.student.id != owner_id
    and is_shown_as_heard(listed, entry)
    and listed.moved_away?.id == departure.id
    and listed.moved_away?.at == departure.at
    and listed.strike is none
    and listed.last_move is none
    and not listed.may_correct
}

spec fn is_shown_as_heard(listed: ShownEntry, entry: Entry) -> Bool {
  listed.verses.from.chapter_id == entry.verses.first_id()
    and listed.verses.from.verse == entry.verses.first
    and listed.verses.to.chapter_id == entry.verses.last_id()
    and listed.verses.to.verse == entry.verses.last
    and listed.listener.id == entry.listener_id
    and listed.heard_at == entry.heard_at
}

spec fn has_every_move(listed: ShownEntry, db: State) -> Bool {
  (owner_id, entry) = db.saved_entry(listed.id) else return false
  are_transfers_of(listed.transfers, entry.history(), owner_id)
}

spec fn are_transfers_of(listed: [Transfer], moves: [Move], owner_id: Text) -> Bool {
  listed.size == moves.size
    and (every i, it in listed {
      (it.id, it.at, it.from?.id) == (moves[i].id, moves[i].at, moves[i].from_id)
    })
    and (every i in 1..moves.size {
      if moves[i].from_id is some(id) { listed[i - 1].to.id == id }
    })
    and if listed.last() is some(last) { last.to.id == owner_id }
}

fn shown(db: State, user: User, id: Str, stored: Private<Entry>) -> ShownEntry? {
  entry = try access.open(user, stored)
  ShownEntry {
    id,
    student: named(db, stored.owner),
    verses: db.cite(entry.verses),
    listener: named(db, entry.listener_id),
    heard_at: entry.heard_at,
    strike: entry.strike.map(it => ShownStrike {
      by_name: db.name_of(it.by_id),
      at: it.at,
      reason: it.reason,
    }),
    last_move: entry.last_move.map(it => shown_move(db, it)),
    moved_away: none,
    transfers: transfers(db, user, stored),
    may_correct: entry.strike is none and access.may_correct(user.id, user.role, entry),
  }
}

fn line_for(db: State, user: User, student_id: Str, id: Str, stored: Private<Entry>) -> ShownEntry {
  trace = access.trace_on(user, student_id, stored)
    else panic("a student's list has only their entries, and those that have left them")
  ShownEntry {
    id,
    student: named(db, student_id),
    verses: db.cite(trace.verses),
    listener: named(db, trace.listener_id),
    heard_at: trace.heard_at,
    strike: none,
    last_move: none,
    moved_away: shown_move(db, trace.departure),
    transfers: transfers(db, user, stored),
    may_correct: false,
  }
}

fn shown_move(db: State, move: Move) -> ShownMove {
  ShownMove { id: move.id, by_name: db.name_of(move.by_id), at: move.at }
}

fn transfers(db: State, user: User, stored: Private<Entry>) -> List<Transfer> {
  claim if roles.with_rank(user.role) is :student {
    result.is_empty()
  } else {
    access.open(user, stored) is some(entry)
      and are_transfers_of(result, entry.history(), stored.owner)
  }

  moves = access.moves_of(user, stored)
  var found = List<Transfer>()
  for at, move in moves {
    to_id = moves.get(at + 1)?.from_id else stored.owner
    found.push(Transfer {
      id: move.id,
      by_name: db.name_of(move.by_id),
      at: move.at,
      from: move.from_id.map(id => named(db, id)),
      to: named(db, to_id),
    })
  }

  found
}

fn named(db: State, id: Str) -> Named { Named { id, name: db.name_of(id) } }
