// What the server's tests share. A helper that only one file needs stays in that file.
import calls { Edit, Seen }
import test_tabs { BrowserTab, css }
import server/scenarios { Reply, TestClient, anonymous, as_user }
import ../share/quran { Chapter, Verse }
import ../share/standard_chapters { standard_chapter }
import ./account
import ./chapters { ListedChapter }
import ./entries
import ./main
import ./people
import ./register { Listing, ShownStrike }
import ./roles { Role }
import ./roster
import ./students

// ## The server and its people

// These add the first teacher, who is `signed_in("teacher")`.
pub const teacher_settings = ["TEACHER_USERNAME=teacher", "TEACHER_PASSWORD=a-password"]

// Runs a scene against the real main, on a simulated network, disk and clock.
pub fn play(scene: fn()) { scenarios.run(main.main, settings: teacher_settings, scene) }

pub fn signed_in(username: Str) -> TestClient {
  signing_in = Server.account.sign_in(username, "a-password")
  as_user(username).with_login(anonymous().post_call(signing_in))
}

// Adds someone whose name is also their username. Returns them signed in, and their id.
pub fn enrolled(name: Str, role: Role = :student) -> (TestClient, Text) {
  code = signed_in("teacher").send(Server.people.add(name, name, role))
  anonymous().send(Server.account.choose_password(code, "a-password"))
  client = signed_in(name)
  id = client.send(Server.account.me()).id
  (client, id)
}

pub fn account_id(teacher: TestClient, username: Str) -> Text {
  found = teacher.send(Server.people.list()).first_where(it => it.username == username)
  found?.id else panic("nobody has that username")
}

// Chooses a password with the code, and returns whether it worked. Any refusal has to be the one
// that a made-up code gets.
pub fn use_code(code: Str) -> Bool {
  reply = anonymous().post_call(Server.account.choose_password(code, "a-password"))
  if reply.status() == 200 { return true }
  made_up =
    anonymous().post_call(Server.account.choose_password("k7qm-2x9d-ht4b-c8wn", "a-password"))
  expect (reply.status(), reply.body) == (made_up.status(), made_up.body)
  false
}

// For a call that its caller has the right to make, but which may be invalid.
pub fn was_saved(reply: Reply) -> Bool {
  expect reply.status() is 200 | 400
  reply.status() == 200
}

// ## Schools

pub const al_mulk = Chapter { number: 67, name: "Al-Mulk", verse_count: 30 }
pub const ya_sin = Chapter { number: 36, name: "Ya-Sin", verse_count: 83 }

// Bilal is a senior, and Yusuf is a student. `mulk` and `yasin` are the ids of two chapters.
pub data School {
  teacher: TestClient,
  bilal: TestClient,
  bilal_id: Text,
  yusuf: TestClient,
  yusuf_id: Text,
  mulk: Text,
  yasin: Text,
}

pub fn School.new() -> School {
  teacher = signed_in("teacher")
  (bilal, bilal_id) = enrolled("Bilal", :senior)
  (yusuf, yusuf_id) = enrolled("Yusuf")
  mulk = teacher.send(Server.chapters.add(al_mulk))
  yasin = teacher.send(Server.chapters.add(ya_sin))
  School { teacher, bilal, bilal_id, yusuf, yusuf_id, mulk, yasin }
}

// A school that has entered the whole Quran.
pub fn full_school() -> School {
  school = School()
  school.teacher.send(Server.chapters.add_portion(:whole))
  school
}

// A school that has entered only Al-Mulk and these.
pub fn school_with(numbers: [Int]) -> School {
  school = School()
  school.teacher.send(Server.chapters.remove(Seen.of(ListedChapter {
    id: school.yasin,
    chapter: ya_sin,
  })))

  for number in numbers {
    _ = school.teacher.send(Server.chapters.add(standard_chapter(number)))
  }

  school
}

// Yusuf has Ya-Sin 1–6, 7–12 and 40–60, Al-Mulk 1–3, 4–15 and 16–27, and all of Al-Ikhlas. An
// entry that crossed from Al-Mulk 15 into 16 has been struck out.
pub fn mid_term() -> School {
  school = School()
  _ = school.teacher.send(Server.chapters.add(standard_chapter(112)))
  school.hear_each(school.yusuf_id, [112])
  for (first, last) in [(1, 6), (7, 12), (40, 60)] {
    _ = school.hear(school.teacher, passage(36, first, 36, last))
  }

  for (first, last) in [(16, 27), (1, 3), (4, 10), (8, 15)] {
    _ = school.hear(school.bilal, in_mulk(first, last))
  }

  doubtful = school.hear(school.bilal, in_mulk(14, 30))
  school.teacher.send(Server.entries.strike_out(doubtful, "He was prompted."))
  school
}

pub fn School.chapter_id(self, number: Int) -> Text {
  listed = @teacher.send(Server.chapters.list())
  copy listed.first_where(it => it.chapter.number == number)?.id else panic("it's been entered")
}

// Returns why the correction was refused, or none if it was saved.
pub fn School.correct_chapter(self, was: Int, now: Chapter, confirmed_entries: Int = 0) -> Text? {
  id = @chapter_id(was)
  change = Edit.of(@teacher.send(Server.chapters.one(id)), now)
  _ = @teacher.send(Server.chapters.update(id, change, confirmed_entries)) catch e {
    expect e.kind is :invalid
    return e.message
  }

  none
}

// ## Entries

// From a verse of one chapter, by its number, to a verse of another or the same.
pub data Passage { from: Int, first: Verse, to: Int, last: Verse }

pub fn passage(from: Int, first: Verse, to: Int, last: Verse) -> Passage {
  Passage { from, first, to, last }
}

pub fn in_mulk(first: Verse, last: Verse) -> Passage { passage(67, first, 67, last) }

// Has the listener record Yusuf, and returns the entry's id.
pub fn School.hear(self, listener: TestClient, recited: Passage) -> Text {
  Passage { from, first, to, last } = recited
  last_id = if to == from { none } else { some(@chapter_id(to)) }
  listener.send(Server.entries.record(@yusuf_id, @chapter_id(from), first, last, last_id))
}

// Has the teacher record each of these chapters from its first verse to its last.
pub fn School.hear_each(self, student_id: Str, numbers: [Int]) {
  for listed in @teacher.send(Server.chapters.list()) {
    if numbers.has(listed.chapter.number) {
      _ = @teacher.send(Server.entries.record(student_id, listed.id, 1, listed.chapter.verse_count))
    }
  }
}

// Yusuf's stretches as the server gives them to him, such as "Al-Mulk 1-10".
pub fn School.stretches(self) -> List<Text> {
  record = @yusuf.send(Server.students.record(@yusuf_id))
  record.stretches.map(stretch => {
    cited = record.chain.cite(stretch)
    if cited.runs_on() { return cited.text() }
    "{cited.from.chapter_name} {cited.from.verse}-{cited.to.verse}"
  })
}

// How many verses each of these students has.
pub fn verses_of(listener: TestClient, ids: [Text]) -> List<Int> {
  listener.send(Server.roster.summaries(Set.of(ids))).map(it => it.verses_heard)
}

// The register's first page, newest first.
pub fn in_register(listener: TestClient) -> List<Listing> {
  listener.send(Server.register.of_school(none, "")).listings
}

pub fn newest(listener: TestClient) -> Listing { copy in_register(listener)[0] }

pub fn strike_of(listed: Listing) -> ShownStrike? {
  if listed.kind is :struck_out(shown) { copy shown } else { none }
}

pub fn move(mover: TestClient, seen: Listing, student_id: Str) {
  mover.send(Server.entries.move(seen.id, student_id, seen.moves.last()?.id))
}

pub fn strike(striker: TestClient, seen: Listing) {
  striker.send(Server.entries.strike_out(seen.id, "", seen.moves.last()?.id))
}

// ## The page

pub fn sign_in_by_form(tab: BrowserTab, username: Str, password: Str) {
  tab.type("Username", username)
  tab.type("Password", password)
  tab.click("Sign in")
}

// Opens "Wrong student" and picks someone, but doesn't confirm.
pub fn choose_student(tab: BrowserTab, verses: Str, typed: Str) {
  tab.click("Wrong student for {verses}")
  tab.type("The right student", typed)
  tab.press("enter")
}

// A record's verses heard, unheard joins, longest stretch and whole chapters.
pub fn totals(tab: BrowserTab) -> List<Text> { tab.texts(css(".stats dd")) }

pub fn suggestion(tab: BrowserTab) -> Text? { copy tab.texts(css(".suggestion h2")).first() }

// What a list says under each entry or line: who heard it, moved it and struck it out.
pub fn notes(tab: BrowserTab) -> List<Text> { tab.texts(css(".entries small")) }
