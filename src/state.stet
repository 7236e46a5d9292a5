// What the server saves, and the rules that it follows. Rows are held in memory, and each change is
// synced to a log on disk before the reply is sent.
import server/members
import server/saved_state
import server/store
import ../share/quran { Chapter }
import ./roles { Role }

// A form shows the message that follows each `where`.
pub type Name = Text
  where not it.is_blank() and it.char_count() <= 100, "Enter a name of up to 100 characters."

pub data ChapterIndexes { number: store.Index<Int> }

pub ChapterIndexes is store.Indexes<Text, Chapter> {
  fn add_keys(edit self, _id: Text, chapter: Chapter) { @number.add_unique(chapter.number) }
}

pub type State {
  pub names: store.Table<Text, Name> = store.Table(),  // by account id
  pub chapters: store.Table<Text, Chapter, store.InMemory, ChapterIndexes> = store.Table(),
}

pub State is store.Tables

// Only the first teacher, who comes from the server's settings, starts without a name.
pub fn State.name_of(self, account_id: Str) -> Name { @names.get(account_id) else "Teacher" }

pub const database = saved_state.Database<State>.new()

// `top_role` lets one teacher close the account of another who has left.
pub const store_options: saved_state.Options = saved_state.Options {
  members: members.Options {
    token_transport: :cookie,
    names: :words,
    top_role: Role.teacher.rank(),
  },
}

pub State is saved_state.Stored {
  keeps_members = true
  staff_role = Role.teacher.rank()  // The lowest rank for an export that takes `Staff`.

  // This runs after every change, and nothing is saved if a rule is broken. Each is also proved of
  // every mutation.
  fn rules(before: State, after: State, edit tx: saved_state.Tx) {
    State { names, chapters } = after
    is_teacher = tx.role >= Role.teacher.rank()

    names_by_teacher = names.all_changes(before.names, (_, _, _) => is_teacher)
    kept_names = tx.keeps_rule("only a teacher names people", names_by_teacher)
    proved require kept_names

    chapters_by_teacher = chapters.all_changes(before.chapters, (_, _, _) => is_teacher)
    kept_chapters = tx.keeps_rule("only a teacher changes the chapters", chapters_by_teacher)
    proved require kept_chapters
  }
}
