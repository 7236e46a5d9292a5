// Generates changes to the chapters, and compares the server with a plain model of NOTES.md.
import calls { Edit, Seen }
import server/scenarios
import ../share/quran { Chapter, ChapterName }
import ../share/standard_chapters { standard_chapter }
import ./chapters { ListedChapter }
import ./entries
import ./helpers { School, al_mulk, play, was_saved, ya_sin }

with scenarios

// With so few numbers and names, they often clash. A step picks a chapter by its place in the list.
type Number = Int where 66 <= it <= 68
type Place = Int where 0 <= it < 3
type Few = Int where 0 <= it <= 2

table Spelling | typed: ChapterName {
  mulk         | "Al-Mulk"
  loud_mulk    | "AL-MULK"
  pasted_mulk  | " Al-\u{200f}Mulk"
  qalam        | "Al-Qalam"
  tabarak      | "Tabarak"
}

fn look_alike(a: Str, b: Str) -> Bool {
  a.replace("\u{200f}", "").trim().equals_no_case_ascii(b.replace("\u{200f}", "").trim())
}

type Step =
  | add(Number, Spelling)
  | add_juz
  | correct(Place, Number?, Spelling?, confirmed_entries: Few)
  | remove(Place)
  | record(Place, is_struck: Bool)

type Steps = List<Step> where it.size <= 10

data Row { id: Text, chapter: Chapter, entry_count: Int = 0 }

fn Row.clashes_with(self, other: Chapter) -> Bool {
  @chapter.number == other.number or look_alike(@chapter.name, other.name)
}

// Takes the step on the server. Returns what the chapters should then be, but for new ones' ids.
fn play_step(school: School, take rows: List<Row>, step: Step) -> List<Row> {
  teacher = school.teacher
  match step {
    :add(number, spelling) => {
      chapter = Chapter { number, name: spelling.typed, verse_count: 30 }
      is_allowed = not rows.any(it => it.clashes_with(chapter))
      expect was_saved(teacher.post_call(Server.chapters.add(chapter))) == is_allowed
      if is_allowed { rows.push(Row { id: "", chapter }) }
    }
    :add_juz => {
      missing = List
        .filled_by(11, i => 67 + i)
        .filter(number => rows.all(it => it.chapter.number != number))
      added = missing.map(number => Row { id: "", chapter: standard_chapter(number) })
      is_allowed = not added.any(new => rows.any(it => it.clashes_with(new.chapter)))
      expect was_saved(teacher.post_call(Server.chapters.add_portion(:tabarak))) == is_allowed
      if is_allowed { rows.append(added) }
    }
    :correct(place, number, spelling, confirmed_entries) => {
      Row { id, chapter: was, entry_count } = copy rows.get(place) else return rows
      now = Chapter {
        number: number else was.number,
        name: spelling?.typed else was.name,
        verse_count: was.verse_count + 1,
      }

      is_allowed = rows.all(it => it.id == id or not it.clashes_with(now))
        and (entry_count == 0
          or entry_count == confirmed_entries
          or (now.number, now.name) == (was.number, was.name))
      reply = teacher.post_call(Server.chapters.update(id, Edit.of(was, now), confirmed_entries))
      expect was_saved(reply) == is_allowed
      if is_allowed { rows[place].chapter = now }
    }
    :remove(place) => {
      Row { id, chapter, entry_count } = copy rows.get(place) else return rows
      reply = teacher.post_call(Server.chapters.remove(Seen.of(ListedChapter { id, chapter })))
      expect was_saved(reply) == (entry_count == 0)
      if entry_count == 0 { _ = rows.remove(place) }
    }
    :record(place, is_struck) => {
      row = copy rows.get(place) else return rows
      id = school.bilal.send(Server.entries.record(school.yusuf_id, row.id, 1, 5))
      if is_struck { teacher.send(Server.entries.strike_out(id, "")) }
      rows[place].entry_count += 1
    }
  }

  rows.sorted_by(it => it.chapter.number)
}

test "whatever is done to the chapters, the server agrees with the model" (steps: Steps) {
  set_time_limit(3m)
  play(() => {
    school = School()
    var rows: List<Row> = [
      Row { id: school.yasin, chapter: ya_sin },
      Row { id: school.mulk, chapter: al_mulk },
    ]
    for step in [Step.record(1, is_struck: false)] + steps {
      rows = play_step(school, rows, step)
      listed = school.teacher.send(Server.chapters.list())
      expect listed.map(it => it.chapter) == rows.map(it => it.chapter)
      for place, edit row in rows {
        if row.id.is_empty() { row.id = listed[place].id }
        expect row.id == listed[place].id
      }
    }
  })
}
