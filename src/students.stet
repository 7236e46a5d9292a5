// A student's record.
import calls
import server/backend { User }
import server/members { Member }
import ../share/chain { Chain }
import ../share/stretches { Span }
import ./access
import ./progress { is_chain_of, is_record_of, chain_of, stretches_from }
import ./roles
import ./state { database, State }

// Stretches only make sense on the chain that they were worked out on, so both are sent together.
pub data Record { student_id: Text, name: Text, chain: Chain, stretches: List<Span> }

export query record(user: User, db: State, student_id: Text) -> Record {
  claim succeeds == access.may_read(db, user, student_id)
  claim if succeeds {
    result.student_id == student_id and db.names.row(student_id) == result.name
  }

  // It's worked out from all of that student's entries, and nobody else's.
  claim if succeeds {
    is_record_of(result.stretches, result.chain, db.saved_for(student_id))
  }

  claim if succeeds { is_chain_of(result.chain, db) }

  entries = access.entries_of(db, user, student_id)
  chain = chain_of(db)
  stretches = stretches_from(chain, entries)
  Record { student_id, name: db.name_of(student_id), chain, stretches }
}

// `may_record` is whether the reader may record this student. Whether a teacher's account is closed
// is only for the list of people, so it's never said here.
pub data Status { may_record: Bool, is_closed: Bool }

// A page polls a query that reads the accounts, so this is kept apart from `record`.
export query status(user: User, student_id: Text) -> Status {
  access.check_may_see(database.state(), user, student_id)
  account = database.members().get(student_id)
  Status {
    may_record: may_record(user, student_id, account),
    is_closed: account is some(it) and it.disabled and not roles.is_teacher(it.role),
  }
}

fn may_record(user: User, student_id: Str, account: Member?) -> Bool {
  access.check_may_record(user.id, user.role, student_id, account) catch calls.CallError(_) {
    return false
  }

  true
}
