// The listeners' list of students.
import fields
import server/backend { User }
import ../share/chain { Chain }
import ../share/citations { Citation }
import ../share/joins { open_joins, suggest, verses_heard }
import ../share/stretches { Span }
import ./access
import ./progress { chain_of, stretches_from }
import ./register { Named }
import ./roles
import ./state { database, State }
import ./students

pub data Summary {
  key id: Text,
  name: Text,
  verses_heard: Int,
  whole_chapters: Int,
  open_joins: Int,
  suggestion: Citation?,
  last_heard: Moment?,
}

pub Summary is fields.Fields

// Those who are still at the school. A page polls a query that reads the accounts, so this is kept
// apart from `summaries`, which costs more and only runs again after a save.
export query student_ids(user: User) -> Set<Text> {
  claim succeeds == (roles.with_rank(user.role) is not :student)

  access.check_is_listener(user)
  everyone = database.members().list().items
  Set.of(everyone.filter(it => not it.disabled and not roles.is_teacher(it.role)).map(it => it.id))
}

// The same students, for choosing one by name.
export query names(user: User) -> List<Named> {
  claim succeeds == (roles.with_rank(user.role) is not :student)

  var named = List<Named>()
  for id in student_ids(user) { named.push(Named { id, name: database.state().name_of(id) }) }
  named
}

export query summaries(user: User, db: State, ids: Set<Text>) -> List<Summary> {
  claim succeeds
    == (roles.with_rank(user.role) is not :student
      and every id in ids { db.names.row(id) is not none })
  claim if succeeds {
    result.size == ids.size and every id in ids { result.any(it => it.id == id) }
  }

  claim if succeeds {
    every summary in result { sums_up_their_record(summary, db, user) }
  }

  access.check_is_listener(user)
  chain = chain_of(db)
  var found = List<Summary>()
  for id in ids { found.push(summarize(db, chain, user, id)) }
  found
}

// Whether a row of the list agrees with the record that its link leads to.
spec fn sums_up_their_record(summary: Summary, db: State, user: User) -> Bool {
  standing = db.saved_for(summary.id).filter(entry => entry.strike is none)
  access.may_read(db, user, summary.id)
    and if students.record(user, db, summary.id) returns record {
      summary.name == record.name
        and summary.verses_heard == verses_heard(record.stretches)
        and summary.whole_chapters == record.chain.whole_chapters(record.stretches)
        and summary.open_joins == open_joins(record.stretches).size
        and summary.suggestion == cite_suggestion(record.chain, record.stretches)
        and match summary.last_heard {
          some(at) => standing.any(entry => entry.heard_at == at)
          none => standing.is_empty()
        }
    }
}

fn summarize(db: State, chain: Chain, user: User, id: Str) -> Summary {
  proved require identical(chain, chain_of(db))
  claim succeeds == access.may_read(db, user, id)
  claim if succeeds { result.id == id and sums_up_their_record(result, db, user) }

  entries = access.entries_of(db, user, id)
  stretches = stretches_from(chain, entries)
  prove if students.record(user, db, id) returns record { identical(record.chain, chain) }
  prove if students.record(user, db, id) returns record { identical(record.stretches, stretches) }
  Summary {
    id,
    name: db.name_of(id),
    verses_heard: verses_heard(stretches),
    whole_chapters: chain.whole_chapters(stretches),
    open_joins: open_joins(stretches).size,
    suggestion: cite_suggestion(chain, stretches),
    last_heard: entries.last_where(entry => entry.strike is none)?.heard_at,
  }
}

fn cite_suggestion(chain: Chain, stretches: [Span]) -> Citation? {
  claim match suggest(stretches) {
    some(join) => result is some(cited)
      and chain.is_at(cited.from, join.before.last)
      and chain.is_at(cited.to, join.after.first)
    none => result is none
  }

  chain.cite((try suggest(stretches)).bridge())
}
