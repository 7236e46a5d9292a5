// Makes generated calls from three computers at once, and compares the server with a plain model of
// NOTES.md, which shares none of its code.
import calls { Edit }
import concurrency_check { Timing }
import tasks
import server/scenarios { TestClient }
import ../share/quran { Chapter }
import ../share/standard_chapters { standard_chapter }
import ./account
import ./chapters
import ./entries
import ./helpers { School, al_mulk, enrolled, in_mulk, play }
import ./people
import ./students

type Person = teacher | bilal | yusuf | zayd

// With so few verses, ranges often touch or overlap. Al-Mulk has no verse 31.
type LateVerse = Int where 23 <= it <= 31
type FirstEntry = Int where 0 <= it < 3

// Each computer's lists are from the start, so it has seen none of the moves.
type Action =
  | record(student: Person, first: LateVerse, last: LateVerse)
  | run_on(student: Person, first: LateVerse)  // to Al-Qalam 1
  | strike_out(FirstEntry)
  | move(FirstEntry, student: Person)
  | set_senior(Person, Bool)
  | cut_to_28_verses

data Step { caller: Person, action: Action }
type Steps = List<Step> where it.size <= 12

// Al-Qalam 1 counts here as the verse after Al-Mulk's last.
data Heard {
  listener: Person,
  student: Person,
  first: Int,
  last: Int,
  stands: Bool = true,
  was_moved: Bool = false,
}

const first_entries: List<Heard> = [
  Heard { listener: :teacher, student: :yusuf, first: 23, last: 24 },
  Heard { listener: :bilal, student: :yusuf, first: 25, last: 26 },
  Heard { listener: :bilal, student: :yusuf, first: 28, last: 28 },
]

data Model {
  entries: List<Heard> = first_entries,
  seniors: Set<Person> = Set.of([Person.bilal]),
  verse_count: Int = 30,
}

// Returns whether the step is accepted.
fn Model.apply(edit self, step: Step) -> Bool {
  is_teacher = step.caller is :teacher
  is_listener = is_teacher or @seniors.has(step.caller)
  match step.action {
    :record(student, first, last) => {
      if not is_listener or student == step.caller or student is :teacher { return false }
      if last < first or last > @verse_count { return false }
      @entries.push(Heard { listener: step.caller, student, first, last })
    }
    :run_on(student, first) => {
      if not is_listener or student == step.caller or student is :teacher { return false }
      if first > @verse_count { return false }
      @entries.push(Heard { listener: step.caller, student, first, last: @verse_count + 1 })
    }
    :strike_out(at) => {
      is_allowed = is_teacher or (is_listener and @entries[at].listener == step.caller)
      if not is_allowed or not @entries[at].stands or @entries[at].was_moved { return false }
      @entries[at].stands = false
    }
    :move(at, student) => {
      edit entry = @entries[at]
      is_allowed = is_teacher or (is_listener and entry.listener == step.caller)
      if not is_allowed or not entry.stands or entry.was_moved { return false }
      if student == entry.student or student == entry.listener or student is :teacher {
        return false
      }

      entry.student = student
      entry.was_moved = true
    }
    :set_senior(person, is_senior) => {
      if not is_teacher or person is :teacher { return false }
      _ = if is_senior { @seniors.add(person) } else { @seniors.swap_remove(person) }
    }
    :cut_to_28_verses => {
      if not is_teacher or @entries.any(it => it.stands and it.last > 28) { return false }
      if @verse_count != 30 { return false }  // It's a correction from an old screen.
      @verse_count = 28
    }
  }

  true
}

fn Model.stretches(self, student: Person) -> List<(Int, Int)> {
  theirs = @entries.filter(it => it.stands and it.student == student)
  var stretches = List<(Int, Int)>()
  for verse in 1..=31 {
    if theirs.any(it => it.first < verse <= it.last) {
      stretches[stretches.size - 1].1 = verse
    } else if theirs.any(it => it.first == verse) {
      stretches.push((verse, verse))
    }
  }

  stretches
}

// Returns whether the step was accepted.
fn send(
  school: School,
  client: TestClient,
  qalam: Str,
  ids: [Text],
  entry_ids: [Text],
  step: Step,
) -> Bool {
  reply = match step.action {
    :record(student, first, last) =>
      client.post_call(Server.entries.record(ids[Int(student)], school.mulk, first, last))
    :run_on(student, first) =>
      client.post_call(Server.entries.record(ids[Int(student)], school.mulk, first, 1, qalam))
    :strike_out(at) => client.post_call(Server.entries.strike_out(entry_ids[at], ""))
    :move(at, student) => client.post_call(Server.entries.move(entry_ids[at], ids[Int(student)]))
    :set_senior(person, is_senior) =>
      client.post_call(Server.people.set_senior(ids[Int(person)], is_senior))
    :cut_to_28_verses => client.post_call(
      Server.chapters.update(school.mulk, Edit.of(al_mulk, Chapter { ..al_mulk, verse_count: 28 }))
    )
  }

  expect reply.status() is 200 | 400 | 403 | 404
  reply.status() == 200
}

// The history ends with the stretches that each student is shown, which the model has to have too.
type Event = step(Step) | ends_with(Person, List<(Int, Int)>)

test "whatever three computers send at once, the server agrees with the model" (
  a: Steps,
  b: Steps,
  c: Steps,
) with scenarios {
  play(() => {
    (school, (zayd, zayd_id)) = (School(), enrolled("Zayd"))
    clients = [copy school.teacher, copy school.bilal, copy school.yusuf, zayd]
    qalam = school.teacher.send(Server.chapters.add(standard_chapter(68)))
    ids = [
      school.teacher.send(Server.account.me()).id,
      copy school.bilal_id,
      copy school.yusuf_id,
      zayd_id,
    ]
    entry_ids =
      first_entries.map(it => school.hear(clients[Int(it.listener)], in_mulk(it.first, it.last)))
    var history = simulate(only: [], () => tasks.map([a, b, c], steps => steps.map(step => {
      concurrency_check.call(
        Event.step(step),
        Timing { gaps: [0ms, 1ms, 5ms] },
        _ => send(school, clients[Int(step.caller)], qalam, ids, entry_ids, step),
      )
    })))

    history.push([Person.bilal, :yusuf, :zayd].map(student => {
      record = clients[Int(student)].send(Server.students.record(ids[Int(student)]))
      mulk = record.chain.chapters[school.mulk]
      stretches = record.stretches.map(it => (mulk.verse_at(it.first), mulk.verse_at(it.last)))
      concurrency_check.call(Event.ends_with(student, stretches), Timing { gaps: [1s] }, _ => true)
    }))

    violation = concurrency_check.find_violation(
      Model {},
      concurrency_check.merge(history),
      (edit model, call) => match call.request {
        :step(step) => model.apply(step) == call.result
        :ends_with(student, stretches) => model.stretches(student) == stretches
      },
    )
    expect violation is none
  })
}
