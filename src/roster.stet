// The listeners' list of students.
import fields
import server/backend { User }
import ../share/joins { Join, suggest }
import ./access
import ./progress { progress_from }
import ./roles
import ./state { database, State }

pub data Summary {
  key id: Text,
  name: Text,
  verses_heard: Int,
  whole_chapters: Int,
  open_joins: Int,
  suggestion: Join?,
  last_heard: Moment?,
}

pub Summary is fields.Fields

// Those who are still at the school. A page polls a query that reads the accounts, so this is kept
// apart from `summaries`, which costs more and only runs again after a save.
export query student_ids(user: User) -> Set<Text> {
  access.check_is_listener(user)
  everyone = database.members().list().items
  Set.of(everyone.filter(it => not it.disabled and not roles.is_teacher(it.role)).map(it => it.id))
}

export query summaries(user: User, db: State, ids: Set<Text>) -> List<Summary> {
  access.check_is_listener(user)
  var found = List<Summary>()
  for id in ids { found.push(summarize(db, user, id)) }
  found
}

fn summarize(db: State, user: User, id: Str) -> Summary {
  entries = access.entries_of(db, user, id)
  chapters = progress_from(db, entries)
  Summary {
    id,
    name: db.name_of(id),
    verses_heard: chapters.sum(it => it.verses_heard()),
    whole_chapters: chapters.count(it => it.is_whole()),
    open_joins: chapters.sum(it => it.open_joins().size),
    suggestion: suggest(chapters),
    last_heard: entries.last_where(entry => entry.strike is none)?.heard_at,
  }
}
