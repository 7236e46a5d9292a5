// What the server saves, and the rules that it follows. Rows are held in memory, and each change is
// synced to a log on disk before the reply is sent.
part rules

import server/members
import server/private_rows { Private }
import server/saved_state { Tx }
import server/store
import ../share/citations { Citation, Place }
import ../share/names { as_seen }
import ../share/quran { Chapter, Verse }
import ./roles { Role }

// A form shows the message that follows each `where`.
pub type Name = Text
  where not it.is_blank() and it.char_count() <= 100, "Enter a name of up to 100 characters."

pub data ChapterIndexes { number: store.Index<Int> }

pub ChapterIndexes is store.Indexes<Text, Chapter> {
  fn add_keys(edit self, _id: Text, chapter: Chapter) { @number.add_unique(chapter.number) }
}

pub type Reason = Text where it.char_count() <= 200, "Keep the reason to 200 characters."

pub data Strike { by_id: Text, at: Moment, reason: Reason }

// Its id is made as an entry's is, so the two sort together. `from_id` is the student whose record
// the entry left, which an earlier release didn't keep.
pub data Move { id: Text, by_id: Text, at: Moment, from_id: Text? = none }

// Every verse from `first`, in the first of these chapters, to `last`, in the last of them. It
// lists those on the way too, since they may be renumbered once its entry is struck out.
pub data Range { chapter_ids: List<Text>, first: Verse, last: Verse }
  where chapter_ids.size > 1 or (chapter_ids.size == 1 and first <= last)

pub fn Range.runs_on(self) -> Bool { @chapter_ids.size > 1 }

pub fn Range.first_id(self) -> Str { @chapter_ids[0] }

pub fn Range.last_id(self) -> Str { @chapter_ids[@chapter_ids.size - 1] }

// One recitation that was heard without a slip. Its row's owner is the student who recited. It
// *stands* until it's struck out. A move gives that row another owner, so it never has two, and
// leaves a *line* on the record that it came from.
//
// An earlier release saved only `last_move`. The others are kept beside it, and not in one list
// with it, so that its rows open with no upgrade. `moves` gives them all.
pub data Entry {
  verses: Range,
  listener_id: Text,
  heard_at: Moment,
  strike: Strike? = none,
  last_move: Move? = none,
  earlier_moves: List<Move> = [],
}

// The part of an entry that never changes.
pub data Recitation { verses: Range, listener_id: Text, at: Moment }

pub fn Entry.recitation(self) -> Recitation {
  Recitation { verses: @verses, listener_id: @listener_id, at: @heard_at }
}

// Oldest first. Each took it to the student whom the next took it from, and the last to its owner.
pub fn Entry.moves(self) -> List<Move> {
  claim result == @history()

  var moves = copy @earlier_moves
  if @last_move is some(move) { moves.push(move) }
  moves
}

pub spec fn Entry.history(self) -> [Move] {
  if @last_move is some(move) { @earlier_moves + [move] } else { @earlier_moves }
}

// The last move that took it from this student's record, which is the one that their line gives.
pub fn Entry.last_move_from(self, student_id: Str) -> Move? {
  if @last_move?.from_id == student_id { return @last_move }
  copy @earlier_moves.last_where(it => it.from_id == student_id)
}

pub Entry is store.Row {
  version = 2

  fn upgrade(take old: EntryV1) -> Entry {
    Entry {
      verses: Range {
        chapter_ids: [old.chapter_id],
        first: old.verses.first,
        last: old.verses.last,
      },
      listener_id: old.listener_id,
      heard_at: old.heard_at,
      strike: old.strike,
    }
  }
}

// An entry as it was saved when a recitation lay within one chapter.
data EntryV1 {
  chapter_id: Text,
  verses: VersesV1,
  listener_id: Text,
  heard_at: Moment,
  strike: Strike? = none,
}

pub EntryV1 is store.Row

data VersesV1 { first: Verse, last: Verse } where first <= last

// The lists' keys end with the id of the entry's last move, or else with its own. It's also in the
// lists of each student whom it has left, under the last move that took it from them.
pub data EntryIndexes {
  student: store.Index<Text>,
  chapter: store.Index<Text>,
  school_list: store.Index<Text>,
  listener_list: store.Index<(Text, Text)>,
  student_list: store.Index<(Text, Text)>,
  student_and_chapter_list: store.Index<(Text, Text, Text)>,
}

pub EntryIndexes is store.Indexes<Text, Private<Entry>> {
  fn add_keys(edit self, entry_id: Text, stored: Private<Entry>) {
    spec chapter_ids = stored.read_for_index(old @chapter).verses.chapter_ids
    claim every id: Text {
      @student.has(id) == ((old @student).has(id) or id == stored.owner)
    }

    claim every id: Text {
      @chapter.has(id) == ((old @chapter).has(id) or chapter_ids.has(id))
    }

    entry = stored.read_for_index(@chapter)
    place = entry.last_move?.id else entry_id
    @student.add(stored.owner)
    @school_list.add(place)
    @listener_list.add((entry.listener_id, place))
    for chapter_id in entry.verses.chapter_ids { @chapter.add(chapter_id) }

    var places = Map<Text, Text>()  // by student
    for move in entry.moves() {
      if move.from_id is some(from_id) { places[from_id] = move.id }
    }

    places[stored.owner] = place
    for student_id, their_place in places {
      @student_list.add((student_id, their_place))
      for chapter_id in entry.verses.chapter_ids {
        @student_and_chapter_list.add((student_id, chapter_id, their_place))
      }
    }
  }
}

// A person's newest code, which closing an account can end. One that an earlier release gave has no
// row, so its giver isn't known.
pub type Code = given_by(teacher_id: Text) | ended

pub type State {
  pub names: store.Table<Text, Name> = store.Table(),  // by account id
  pub chapters: store.Table<Text, Chapter, store.InMemory, ChapterIndexes> = store.Table(),
  pub entries: store.Table<Text, Private<Entry>, store.InMemory, EntryIndexes> = store.Table(),
  pub codes: store.Table<Text, Code> = store.Table(),  // by the id of the account that it opens
}

pub State is store.Tables

// Only a teacher who comes from the server's settings can be without a name.
pub fn State.name_of(self, account_id: Str) -> Name { @names.get(account_id) else "Teacher" }

pub fn State.has_ended_code(self, account_id: Str) -> Bool {
  @codes.get(account_id) is some(:ended)
}

pub fn State.chapter_of(self, chapter_id: Str) -> Chapter {
  @chapters.get(chapter_id) else panic("a chapter that has entries isn't removed")
}

pub fn State.cite(self, verses: Range) -> Citation {
  Citation {
    from: @place(verses.first_id(), verses.first),
    to: @place(verses.last_id(), verses.last),
  }
}

fn State.place(self, chapter_id: Str, verse: Verse) -> Place {
  Place { chapter_id, chapter_name: @chapter_of(chapter_id).name, verse }
}

// All of a student's entries, and nobody else's. This goes by each row's owner, and not by an
// index.
pub spec fn State.saved_for(self, student_id: Str) -> [Entry] {
  @entries.entries().filter(((_, row)) => row.owner == student_id).map(((_, row)) => inside(row))
}

// An entry, with its student's id.
pub spec fn State.saved_entry(self, id: Text) -> (Text, Entry)? {
  row = try @entries.row(id)
  (row.owner, inside(row))
}

pub const database = saved_state.Database<State>.new()

pub const store_options: saved_state.Options = saved_state.Options {
  members: members.Options {
    token_transport: :cookie,
    names: :words,
    // A senior's session that lingered on a shared computer would let a student record themselves.
    lifetime: 12h,
    // This lets one teacher close the account of another who has left.
    top_role: Role.teacher.rank(),
  },
}

pub State is saved_state.Stored {
  keeps_members = true
  staff_role = Role.teacher.rank()  // The lowest rank for an export that takes `Staff`.

  // This runs after every change, and nothing is saved if a rule is broken. Each is also proved of
  // every mutation.
  fn rules(before: State, after: State, edit tx: Tx) {
    State { names, chapters, entries: _, codes: _ } = after
    is_teacher = roles.is_teacher(tx.role)

    names_by_teacher = names.all_changes(before.names, (_, _, _) => is_teacher)
    kept_names = tx.keeps_rule("only a teacher names people", names_by_teacher)
    proved require kept_names

    kept_free = tx.keeps_rule(
      "nobody is given the name of an open account",
      new_names_are_free(before, after, tx),
    )
    proved require kept_free

    kept_givers = tx.keeps_rule(
      "a code carries the name of the teacher who gave it",
      codes_are_signed(before, after, tx),
    )
    proved require kept_givers

    chapters_by_teacher = chapters.all_changes(before.chapters, (_, _, _) => is_teacher)
    kept_chapters = tx.keeps_rule("only a teacher changes the chapters", chapters_by_teacher)
    proved require kept_chapters

    kept_apart = tx.keeps_rule(
      "no chapter is given the name of another",
      new_chapter_names_are_free(before, after),
    )
    proved require kept_apart

    kept_others = tx.keeps_rule(
      "nobody records their own recitation",
      nobody_records_themselves(before, after, tx),
    )
    proved require kept_others

    kept_signed = tx.keeps_rule(
      "only a listener records, under their name and the time",
      entries_are_signed(before, after, tx),
    )
    proved require kept_signed

    kept_fit = tx.keeps_rule(
      "an entry has only verses that its chapters have",
      entries_fit_their_chapters(before, after),
    )
    proved require kept_fit

    kept_verses = tx.keeps_rule(
      "a chapter keeps the verses that its entries need",
      chapters_keep_their_verses(before, after),
    )
    proved require kept_verses

    kept_history = tx.keeps_rule(
      "an entry never changes, but to be moved or struck out while it stands",
      entries_are_only_moved_or_struck(before, after),
    )
    proved require kept_history

    kept_movers = tx.keeps_rule(
      "only a teacher moves another listener's entry",
      moves_are_allowed(before, after, tx),
    )
    proved require kept_movers

    kept_moves = tx.keeps_rule(
      "an entry keeps every move, with who made it, when and from whom",
      moves_are_signed(before, after, tx),
    )
    proved require kept_moves

    kept_strikes = tx.keeps_rule(
      "only a teacher strikes out another listener's entry",
      strikes_are_allowed(before, after, tx),
    )
    proved require kept_strikes

    kept_dated = tx.keeps_rule(
      "a strike carries the time that it was made",
      strikes_are_dated(before, after, tx),
    )
    proved require kept_dated

    // Those rules look only at what changed. This says that they leave no way to a bad entry, to
    // one whose verses change under it, or to one that leaves a record without a word.
    if not tx.skips_proof {
      proved require if before.is_valid() { after.is_valid() }
      proved require if before.is_valid() { entries_keep_their_verses(before, after) }
      proved require entries_leave_a_line(before, after, tx)
    }
  }
}
