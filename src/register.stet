// Lists of entries, with the last to be recorded or moved first. Those that have been struck out
// stay in them, and a student's has a line for each that has been moved to someone else.
import server/backend { User }
import server/private_rows { Private }
import ../share/citations { Citation }
import ./access
import ./roles
import ./state { Entry, Move, State }

pub data Named { id: Text, name: Text }
pub data ShownStrike { by_name: Text, at: Moment, reason: Text }

// An earlier release didn't keep `from`.
pub data Route { from: Named?, to: Named }

// It has a route only where the reader is to be shown one.
pub data ShownMove { key id: Text, by_name: Text, at: Moment, route: Route? }

pub type Kind =
  | standing(may_correct: Bool)  // whether the reader may strike it out or move it
  | struck_out(ShownStrike)
  | line(ShownMove)  // The entry is now another's, and this is the move that took it away.

// An entry as it's listed for `student`. `moves` are those that the reader is told of, oldest
// first. Unless this is a line, they end with its last, whose id a strike or a move has to give.
pub data Listing {
  key id: Text,
  student: Named,
  verses: Citation,
  listener: Named,
  heard_at: Moment,
  kind: Kind,
  moves: List<ShownMove>,
}

// `next` is the cursor for the following page, if there is one. The first page's is "".
pub data EntryPage { listings: List<Listing>, next: Text? }

export query of_school(user: User, db: State, listener_id: Text?, cursor: Text) -> EntryPage {
  claim succeeds == (roles.with_rank(user.role) is not :student)
  claim if succeeds {
    every listed in result.listings { is_the_entry(listed, db) and has_every_move(listed, db) }
  }

  access.check_is_listener(user)
  page = match listener_id {
    some(id) =>
      db.entries.all_by(it => it.listener_list).under(id).reversed().page(cursor, 30, keyed)
    none => db.entries.all_by(it => it.school_list).reversed().page(cursor, 30, keyed)
  }

  listings = page.items.filter_map(((id, stored)) => listing(db, user, stored.owner, id, stored))
  EntryPage { listings, next: page.next }
}

export query of_student(
  user: User,
  db: State,
  student_id: Text,
  chapter_id: Text?,
  cursor: Text,
) -> EntryPage {
  claim succeeds == access.may_read(db, user, student_id)
  claim if succeeds {
    every listed in result.listings {
      listed.student.id == student_id and (is_the_entry(listed, db) or is_its_line(listed, db))
    }
  }

  // A student is told of no other record, and everyone else is told of each.
  claim if succeeds {
    every listed in result.listings {
      if roles.with_rank(user.role) is :student {
        has_only_the_last_move(listed, db)
      } else {
        has_every_move(listed, db)
      }
    }
  }

  access.check_may_see(db, user, student_id)
  page = match chapter_id {
    some(id) => db.entries
      .all_by(it => it.student_and_chapter_list)
      .under((student_id, id))
      .reversed()
      .page(cursor, 10, keyed)
    none =>
      db.entries.all_by(it => it.student_list).under(student_id).reversed().page(cursor, 10, keyed)
  }

  listings = page.items.filter_map(((id, stored)) => listing(db, user, student_id, id, stored))
  EntryPage { listings, next: page.next }
}

fn keyed(id: Text, row: Private<Entry>) -> (Text, Private<Entry>)? { (id, row) }

// The entry if it's this student's, and otherwise the line that it left them.
fn listing(db: State, user: User, student_id: Str, id: Str, stored: Private<Entry>) -> Listing? {
  (heard, kind) = if stored.owner == student_id {
    entry = try access.open(user, stored)
    (entry.recitation(), kind_of(db, user, entry))
  } else {
    line = access.line_on(user, student_id, stored)
      else panic("a student's list has only their entries, and those that have left them")
    (line.heard, Kind.line(shown_move(db, line.move)))
  }

  Listing {
    id,
    student: named(db, student_id),
    verses: db.cite(heard.verses),
    listener: named(db, heard.listener_id),
    heard_at: heard.at,
    kind,
    moves: shown_moves(db, user, stored),
  }
}

fn kind_of(db: State, user: User, entry: Entry) -> Kind {
  strike = entry.strike else return :standing(access.may_correct(user.id, user.role, entry))
  :struck_out(ShownStrike {
    by_name: db.name_of(strike.by_id),
    at: strike.at,
    reason: strike.reason,
  })
}

fn shown_moves(db: State, user: User, stored: Private<Entry>) -> List<ShownMove> {
  if access.moves_of(user, stored) is some(moves) { return with_routes(db, moves, stored.owner) }

  // A student can open only an entry that's still theirs, so a line has none.
  entry = access.open(user, stored) else return []
  last = entry.last_move else return []
  [shown_move(db, last)]
}

fn with_routes(db: State, moves: [Move], owner_id: Text) -> List<ShownMove> {
  claim are_with_routes(result, moves, owner_id)

  var shown = List<ShownMove>()
  for at, move in moves {
    to_id = moves.get(at + 1)?.from_id else owner_id
    route = Route { from: move.from_id.map(id => named(db, id)), to: named(db, to_id) }
    shown.push(shown_move(db, move, route))
  }

  shown
}

fn shown_move(db: State, move: Move, take route: Route? = none) -> ShownMove {
  ShownMove { id: move.id, by_name: db.name_of(move.by_id), at: move.at, route }
}

fn named(db: State, id: Str) -> Named { Named { id, name: db.name_of(id) } }

// ## What the claims say of a listing

spec fn is_the_entry(listed: Listing, db: State) -> Bool {
  (student_id, entry) = db.saved_entry(listed.id) else return false
  listed.student.id == student_id and is_shown_as_heard(listed, entry) and match listed.kind {
    :standing(_) => entry.strike is none
    :struck_out(strike) => entry.strike?.at == strike.at and entry.strike?.reason == strike.reason
    :line(_) => false
  }
}

// Whether the entry has left that record, and this says when.
spec fn is_its_line(listed: Listing, db: State) -> Bool {
  (owner_id, entry) = db.saved_entry(listed.id) else return false
  move = entry.last_move_from(listed.student.id) else return false
  listed.student.id != owner_id
    and is_shown_as_heard(listed, entry)
    and listed.kind is :line(shown)
    and is_without_route(shown, move)
}

spec fn is_shown_as_heard(listed: Listing, entry: Entry) -> Bool {
  listed.verses.from.chapter_id == entry.verses.first_id()
    and listed.verses.from.verse == entry.verses.first
    and listed.verses.to.chapter_id == entry.verses.last_id()
    and listed.verses.to.verse == entry.verses.last
    and listed.listener.id == entry.listener_id
    and listed.heard_at == entry.heard_at
}

// A line hasn't even that one, which may have come after the entry left.
spec fn has_only_the_last_move(listed: Listing, db: State) -> Bool {
  (owner_id, entry) = db.saved_entry(listed.id) else return false
  if listed.student.id == owner_id and entry.last_move is some(move) {
    listed.moves.size == 1 and is_without_route(listed.moves[0], move)
  } else {
    listed.moves.is_empty()
  }
}

spec fn is_without_route(shown: ShownMove, move: Move) -> Bool {
  shown.id == move.id and shown.at == move.at and shown.route is none
}

spec fn has_every_move(listed: Listing, db: State) -> Bool {
  (owner_id, entry) = db.saved_entry(listed.id) else return false
  are_with_routes(listed.moves, entry.history(), owner_id)
}

spec fn are_with_routes(shown: [ShownMove], moves: [Move], owner_id: Text) -> Bool {
  shown.size == moves.size
    and (every i, it in shown {
      it.route is some(route)
        and (it.id, it.at, route.from?.id) == (moves[i].id, moves[i].at, moves[i].from_id)
    })
    and (every i in 1..moves.size {
      if moves[i].from_id is some(id) { shown[i - 1].route?.to.id == id }
    })
    and if shown.last() is some(last) { last.route?.to.id == owner_id }
}
