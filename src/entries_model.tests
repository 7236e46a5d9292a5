// Generates recordings, strikes, moves and corrections to the chapters, one after another. It
// compares each record, and the entries and lines that it lists, with a plain model of NOTES.md, in
// which an entry is a list of its verses.
import calls { Edit, Seen }
import server/scenarios { TestClient }
import ../share/citations { Citation }
import ../share/quran { Chapter }
import ./chapters { ListedChapter }
import ./entries
import ./helpers { School, enrolled, in_register, play, strike, suggestion, was_saved }
import ./register { Listing, ShownMove }
import ./roster
import ./students

// With so few chapters and verses, entries often touch. A step picks a chapter or an entry by
// counting round the list.
type Number = Int where 1 <= it <= 6
type Few = Int where 1 <= it <= 4
type Pick = Int where 0 <= it < 6
type Other = Int where 0 <= it < 2  // which of the two students who don't have the entry

type Step =
  | add(Number, verse_count: Few)
  | correct(Pick, Number?, verse_count: Few?)
  | remove(Pick)
  | record(from: Pick, first: Few, to: Pick, last: Few)
  | record_short(from: Pick, length: Few)
  | record_suggestion
  | strike_out(Pick)
  | move(Pick, to: Other)

type Steps = List<Step> where it.size <= 16

data Spot { id: Text, verse: Int }

data Heard {
  id: Text,
  student_id: Text,
  spots: List<Spot>,
  heard_at: Moment,
  stands: Bool = true,
  moves: List<(Text, Text)> = [],
}

// What a record lists. A move writes a line on the one that the entry leaves.
data Listed { student_id: Text, entry_id: Text, is_line: Bool }

fn Heard.has_chapter(self, id: Str) -> Bool { @spots.any(it => it.id == id) }

// Its entries are in the order that they were recorded or last moved, and `listed` is oldest first
// too.
data Model {
  chapters: List<ListedChapter> = [],
  entries: List<Heard> = [],
  listed: List<Listed> = [],
}

fn Model.entry(self, id: Str) -> Heard {
  copy @entries.first_where(it => it.id == id) else panic("it's been recorded")
}

fn Model.list(edit self, row: Listed) {
  @listed.retain(it => (it.student_id, it.entry_id) != (row.student_id, row.entry_id))
  @listed.push(row)
}

fn Model.only(self, student_id: Str) -> Model {
  Model { ..self, entries: @entries.filter(it => it.student_id == student_id) }
}

fn Model.chapter(self, id: Str) -> Chapter {
  copy @chapters.first_where(it => it.id == id)?.chapter else panic("it's been entered")
}

fn Model.spots(self) -> List<Spot> {
  @chapters.flat_map(it => List.filled_by(it.chapter.verse_count, i => Spot {
    id: it.id,
    verse: i + 1,
  }))
}

fn Model.next(self, spot: Spot) -> Spot? {
  chapter = @chapter(spot.id)
  if spot.verse < chapter.verse_count { return Spot { ..spot, verse: spot.verse + 1 } }
  following = try @chapters.first_where(it => it.chapter.number == chapter.number + 1)
  Spot { id: following.id, verse: 1 }
}

// Every verse from one to the other, or none if reciting on doesn't get there.
fn Model.walk(self, from: Spot, to: Spot) -> List<Spot>? {
  if not @spots().has(from) { return none }
  var walked: List<Spot> = [copy from]
  while walked.last() != to { walked.push(try @next(walked[walked.size - 1])) }
  walked
}

fn Model.stretches(self) -> List<List<Spot>> {
  standing = @entries.filter(it => it.stands)
  var stretches = List<List<Spot>>()
  for spot in @spots() {
    if standing.any(it => it.spots[1..].has(spot)) {
      stretches[stretches.size - 1].push(spot)
    } else if standing.any(it => it.spots.has(spot)) {
      stretches.push([spot])
    }
  }

  stretches
}

// For each pair of stretches that five verses would unite, those verses and how many the two have.
fn Model.bridges(self) -> List<(List<Spot>, Int)> {
  stretches = @stretches()
  var bridges = List<(List<Spot>, Int)>()
  for i in 1..stretches.size {
    (before, after) = (stretches[i - 1], stretches[i])
    walked = @walk(before[before.size - 1], after[0]) else continue
    if walked.size <= 5 { bridges.push((walked, before.size + after.size)) }
  }

  bridges
}

fn Model.suggestion(self) -> List<Spot>? {
  copy @bridges().sorted_by(((spots, heard)) => (spots.size > 2, -heard)).first()?.0
}

fn Model.record(edit self, school: School, from: Spot, to: Spot) {
  reply = school.bilal.post_call(
    Server.entries.record(school.yusuf_id, from.id, from.verse, to.verse, to.id)
  )
  walked = @walk(from, to)
  expect was_saved(reply) == (walked is not none)
  spots = walked else return
  id = reply.text_at("")
  @entries.push(Heard {
    id,
    student_id: school.yusuf_id,
    spots,
    heard_at: shown(school, id).heard_at,
  })

  @list(Listed { student_id: school.yusuf_id, entry_id: id, is_line: false })
}

fn shown(school: School, id: Str) -> Listing {
  copy in_register(school.teacher).first_where(it => it.id == id)
    else panic("they all fit on one page")
}

// Takes the step on the server too.
fn Model.play(edit self, school: School, student_ids: [Text], step: Step) {
  teacher = school.teacher
  match step {
    :add(number, verse_count) => {
      chapter = Chapter { number, name: "Chapter {Random.below(1 << 40)}", verse_count }
      reply = teacher.post_call(Server.chapters.add(chapter))
      expect was_saved(reply) == @chapters.all(it => it.chapter.number != number)
      if was_saved(reply) {
        @chapters.push(ListedChapter { id: reply.text_at(""), chapter })
      }
    }
    :correct(pick, number, verse_count) => {
      at = pick % @chapters.size
      ListedChapter { id, chapter: was } = copy @chapters[at]
      now = Chapter {
        ..was,
        number: number else was.number,
        verse_count: verse_count else was.verse_count,
      }

      count = @entries.count(it => it.has_chapter(id))
      reply = teacher.post_call(Server.chapters.update(id, Edit.of(was, now), count))

      // It's refused just if it would harm an entry, as the model finds by walking each one again.
      var after = copy self
      after.chapters[at].chapter = now
      is_harmless = @entries.all(
        it => not it.stands or after.walk(it.spots[0], it.spots[it.spots.size - 1]) == it.spots
      )
      is_free = @chapters.all(it => it.id == id or it.chapter.number != now.number)
      expect was_saved(reply) == (is_free and is_harmless)
      if was_saved(reply) { self = after }
    }
    :remove(pick) => if @chapters.size > 1 {
      at = pick % @chapters.size
      reply = teacher.post_call(Server.chapters.remove(Seen.of(@chapters[at])))
      expect was_saved(reply) == not @entries.any(it => it.has_chapter(@chapters[at].id))
      if was_saved(reply) { _ = @chapters.remove(at) }
    }
    :record(from, first, to, last) => {
      start = Spot { id: @chapters[from % @chapters.size].id, verse: first }
      end = Spot { id: @chapters[to % @chapters.size].id, verse: last }
      @record(school, start, end)
    }
    :record_short(from, length) => {
      spots = @spots()
      at = from * 3 % spots.size
      @record(school, spots[at], spots[min(at + length, spots.size) - 1])
    }
    :record_suggestion => if @only(school.yusuf_id).suggestion() is some(spots) {
      count = @only(school.yusuf_id).stretches().size
      @record(school, spots[0], spots[spots.size - 1])
      expect @only(school.yusuf_id).stretches().size == count - 1
    }
    :strike_out(pick) => if not @entries.is_empty() and @entries[pick % @entries.size].stands {
      edit entry = @entries[pick % @entries.size]
      strike(teacher, shown(school, entry.id))
      entry.stands = false
    }
    :move(pick, to) => if not @entries.is_empty() {
      at = pick % @entries.size
      entry = copy @entries[at]
      student_id = copy student_ids.filter(it => it != entry.student_id)[to]
      moving = Server.entries.move(entry.id, student_id, shown(school, entry.id).moves.last()?.id)
      expect was_saved(teacher.post_call(moving)) == entry.stands
      if entry.stands {
        _ = @entries.remove(at)
        @entries.push(Heard {
          ..entry,
          student_id,
          moves: entry.moves + [(entry.student_id, student_id)],
        })

        @list(Listed { student_id: entry.student_id, entry_id: entry.id, is_line: true })
        @list(Listed { student_id, entry_id: entry.id, is_line: false })
      }
    }
  }

  @chapters.sort_by(it => it.chapter.number)
}

fn ends(spots: [Spot]) -> (Spot, Spot) { (spots[0], spots[spots.size - 1]) }

fn cited_ends(cited: Citation) -> (Spot, Spot) {
  (
    Spot { id: cited.from.chapter_id, verse: cited.from.verse },
    Spot { id: cited.to.chapter_id, verse: cited.to.verse },
  )
}

// The model has only this student's entries.
fn Model.compare(self, school: School, student: TestClient, student_id: Str) {
  (record, stretches) = (student.send(Server.students.record(student_id)), @stretches())
  expect record.stretches.map(it => (cited_ends(record.chain.cite(it)), it.length()))
    == stretches.map(it => (ends(it), Int(it.size)))

  summaries = school.bilal.send(Server.roster.summaries(Set.of([Text(student_id)])))
  expect summaries[0].last_heard == @entries.filter(it => it.stands).map(it => it.heard_at).max()
  expect summaries[0].verses_heard == stretches.sum(it => it.size)
  expect summaries[0].open_joins == @bridges().count(((spots, _)) => spots.size == 2)
  expect summaries[0].suggestion.map(cited_ends) == @suggestion().map(it => ends(it))
  expect summaries[0].whole_chapters == @chapters.count(listed => {
    stretches.any(spots => spots.count(it => it.id == listed.id) == listed.chapter.verse_count)
  })
}

fn routes(shown: Listing) -> List<(Text, Text)> {
  shown.moves.map(it => (it.route?.from?.id else "unknown", it.route?.to.id else "unknown"))
}

// What a student should get, where a senior gets this.
fn for_its_student(seniors: Listing) -> Listing {
  if seniors.kind is :line(_) { return Listing { ..seniors, moves: [] } }
  last = seniors.moves[max(seniors.moves.size - 1, 0)..]
  Listing {
    ..seniors,
    kind: if seniors.kind is :standing(_) { :standing(may_correct: false) } else { seniors.kind },
    moves: last.map(it => ShownMove { ..it, route: none }),
  }
}

// Compares the first page of a student's entries, as they see it and as a senior does.
fn Model.compare_list(
  self,
  school: School,
  student: TestClient,
  student_id: Str,
  chapter_id: Text?,
) {
  theirs = @listed.reversed().filter(it => {
    it.student_id == student_id
      and (chapter_id is not some(id) or @entry(it.entry_id).has_chapter(id))
  })

  own = student.send(Server.register.of_student(student_id, chapter_id, "")).listings
  seniors = school.bilal.send(Server.register.of_student(student_id, chapter_id, "")).listings
  expect own == seniors.map(for_its_student)
  expect seniors.map(it => Listed {
    student_id: it.student.id,
    entry_id: it.id,
    is_line: it.kind is :line(_),
  }) == theirs[..min(theirs.size, 10)]

  for row in seniors {
    (entry, is_line) = (@entry(row.id), row.kind is :line(_))
    expect (cited_ends(row.verses), row.heard_at, routes(row))
      == (ends(entry.spots), entry.heard_at, entry.moves)
    expect (row.kind is :struck_out(_)) == (not is_line and not entry.stands)
    expect (row.kind == :standing(may_correct: true)) == (not is_line and entry.stands)
  }
}

test "whatever is recorded, moved and corrected, the server agrees with the model" (steps: Steps)
    with scenarios {
  set_time_limit(3m)
  play(() => {
    school = School()
    all = [(copy school.yusuf, copy school.yusuf_id), enrolled("Zayd"), enrolled("Idris")]
    for listed in school.teacher.send(Server.chapters.list()) {
      school.teacher.send(Server.chapters.remove(Seen.of(listed)))
    }

    var model = Model {}
    for step in [Step.add(1, 3), :add(2, 2), :add(3, 4), :add(5, 3)] + steps {
      model.play(school, all.map(it => it.1), step)
      for (student, id) in all { model.only(id).compare(school, student, id) }
    }

    everyones = in_register(school.teacher)
    expect everyones.reversed().map(it => (it.id, it.student.id, it.listener.id, it.heard_at))
      == model.entries.map(it => (it.id, it.student_id, school.bilal_id, it.heard_at))
    expect everyones.reversed().map(routes) == model.entries.map(it => it.moves)
    for (student, id) in all {
      model.compare_list(school, student, id, none)
      for listed in model.chapters { model.compare_list(school, student, id, listed.id) }
    }
  })
}
