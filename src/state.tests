// These tests break each rule in `State.rules` on purpose. The mutations never do, so nothing else
// would notice if a rule were weakened or removed.
import ../share/standard_chapters { standard_chapter }
import ./helpers { al_mulk }

fn heard_by(listener_id: Str, last: Int = 10) -> Entry {
  Entry {
    verses: Range { chapter_ids: ["mulk"], first: 1, last },
    listener_id,
    heard_at: Moment.epoch(),
  }
}

fn State.put_for_yusuf(edit self, id: Str, entry: Entry) {
  @entries.put(id, Private("yusuf", entry))
}

// Returns the rule that this edit breaks, if any. Beforehand, Bilal has heard Yusuf twice,
// and has struck out one of those entries. He has moved a third to Yusuf, from Umar. Yusuf's code
// has ended.
fn broken_rule(user_id: Str, role: Role, make_edit: fn(edit State)) -> Text? {
  var before = State {}
  before.chapters.insert("mulk", al_mulk)
  before.put_for_yusuf("old", heard_by("bilal"))
  before.put_for_yusuf("struck", struck_by("bilal"))
  before.put_for_yusuf("moved", moved_by("bilal", from_id: "umar"))
  before.codes.put("yusuf", :ended)
  var after = copy before, tx = saved_state.fake_tx(user_id, Moment.epoch(), role.rank())
  make_edit(edit after)
  saved_state.run_rules(before, after, edit tx)
  tx.broken_rule.map(rule => "{rule.text()}")
}

test "only a teacher names people" {
  expect broken_rule("idris", :teacher, db => db.names.put("yusuf", "Yusuf")) is none
  expect broken_rule("yusuf", each(:student, :senior), db => db.names.put("yusuf", "Idris"))
    == "only a teacher names people"
}

test "nobody is given the name of an open account" {
  var before = State {}, tx = saved_state.fake_tx("idris", Moment.epoch(), Role.teacher.rank())
  yusuf = members.add_account(edit tx, "yusuf", members.no_password(), database)
  before.names.put(yusuf.id, "Yusuf")
  var after = copy before
  after.names.put("zayd", "YUSUF")
  saved_state.run_rules(before, after, edit tx)
  expect tx.broken_rule.map(rule => "{rule.text()}")
    == "nobody is given the name of an open account"
}

test "a code carries the name of the teacher who gave it" {
  rule = "a code carries the name of the teacher who gave it"
  expect broken_rule("idris", :teacher, db => db.codes.put("yusuf", :given_by("idris"))) is none
  expect broken_rule("idris", :teacher, db => db.codes.put("yusuf", :given_by("hamid"))) == rule
  expect broken_rule("bilal", :senior, db => db.codes.put("yusuf", :given_by("bilal"))) == rule
  expect broken_rule("idris", :teacher, db => db.codes.remove("yusuf")) == rule
}

test "only a teacher changes the chapters" {
  longer = Chapter { ..al_mulk, verse_count: 31 }
  expect broken_rule("idris", :teacher, db => db.chapters.put("mulk", longer)) is none
  expect broken_rule("bilal", each(:student, :senior), db => db.chapters.put("mulk", longer))
    == "only a teacher changes the chapters"
}

test "no chapter is given the name of another" {
  other = Chapter { ..al_mulk, number: 68, name: "Al-Qalam" }
  namesake = Chapter { ..other, name: each("Al-Mulk", " al-\u{200f}mulk") }
  expect broken_rule("idris", :teacher, db => db.chapters.put("other", other)) is none
  expect broken_rule("idris", :teacher, db => db.chapters.put("other", namesake))
    == "no chapter is given the name of another"
}

test "nobody records their own recitation" {
  expect broken_rule(
    "yusuf",
    each(:senior, :teacher),
    db => db.put_for_yusuf("new", heard_by("yusuf")),
  ) == "nobody records their own recitation"
}

test "only a listener records, under their name and the time" {
  rule = "only a listener records, under their name and the time"
  entry = heard_by("zayd")
  postdated = Entry { ..entry, heard_at: entry.heard_at + 1h }
  expect broken_rule("zayd", :senior, db => db.put_for_yusuf("new", entry)) is none
  expect broken_rule("zayd", :student, db => db.put_for_yusuf("new", entry)) == rule
  expect broken_rule("idris", :teacher, db => db.put_for_yusuf("new", entry)) == rule
  expect broken_rule("zayd", :senior, db => db.put_for_yusuf("new", postdated)) == rule
}

test "an entry has only verses that its chapters have" {
  entry = each(heard_by("bilal", last: 31), Entry {
    ..heard_by("bilal"),
    verses: Range { chapter_ids: ["other"], first: 1, last: 10 },
  })

  expect broken_rule("bilal", :senior, db => db.put_for_yusuf("new", entry))
    == "an entry has only verses that its chapters have"
}

test "a chapter keeps the verses that its entries need" {
  rule = "a chapter keeps the verses that its entries need"
  (of_ten, of_nine) =
    (Chapter { ..al_mulk, verse_count: 10 }, Chapter { ..al_mulk, verse_count: 9 })
  expect broken_rule("idris", :teacher, db => db.chapters.put("mulk", of_ten)) is none
  expect broken_rule("idris", :teacher, db => db.chapters.put("mulk", of_nine)) == rule
  expect broken_rule("idris", :teacher, db => db.chapters.remove("mulk")) == rule
}

// Returns the rule that this edit by a teacher breaks, if any. Beforehand, chapters 67 to 69 have
// been entered, and Yusuf has an entry from Al-Mulk 30 to Al-Haqqah 2.
fn broken_by_teacher(is_struck: Bool = false, make_edit: fn(edit State)) -> Text? {
  var before = State {}
  for number in 67..=69 { before.chapters.insert("{number}", standard_chapter(number)) }
  entry = running_on(["67", "68", "69"], 30, 2)
  before.put_for_yusuf(
    "old",
    if is_struck { Entry { ..struck_by("idris"), verses: entry.verses } } else { entry },
  )
  var after = copy before, tx = saved_state.fake_tx("idris", Moment.epoch(), Role.teacher.rank())
  make_edit(edit after)
  saved_state.run_rules(before, after, edit tx)
  tx.broken_rule.map(rule => "{rule.text()}")
}

fn running_on(chapter_ids: List<Text>, first: Verse, last: Verse) -> Entry {
  Entry { ..heard_by("idris"), verses: Range { chapter_ids, first, last } }
}

test "an entry that runs on has chapters that follow one another, and ends that they have" {
  expect broken_by_teacher(db => db.put_for_yusuf("new", running_on(["67", "68"], 30, 52))) is none
  entry = each(
    running_on(["67", "69"], 30, 1),
    running_on(["68", "67"], 1, 30),
    running_on(["67", "67"], 1, 30),
    running_on(["67", "other", "69"], 30, 1),
    running_on(["67", "68"], 31, 1),
    running_on(["67", "68"], 1, 53),
  )
  expect broken_by_teacher(db => db.put_for_yusuf("new", entry))
    == "an entry has only verses that its chapters have"
}

test "no change to a chapter alters or breaks an entry that runs on, until it's struck out" {
  rule = "a chapter keeps the verses that its entries need"
  (id, number, verse_count, is_harmless) = each(
    ("67", 66, 30, false),
    ("68", 76, 52, false),
    ("69", 70, 52, false),
    ("67", 67, 31, false),
    ("68", 68, 51, false),
    ("68", 68, 53, false),
    ("69", 69, 1, false),
    ("69", 69, 2, true),
    ("69", 69, 60, true),
    ("68", 68, 52, true),
  )
  corrected = Chapter { number, name: "Renamed", verse_count }
  expect broken_by_teacher(db => db.chapters.put(id, corrected))
    == if is_harmless { none } else { some(rule) }
  expect broken_by_teacher(is_struck: true, db => db.chapters.put(id, corrected)) is none
  expect broken_by_teacher(is_struck: each(false, true), db => db.chapters.remove(id)) == rule
}

fn struck_by(by_id: Str) -> Entry {
  Entry { ..heard_by("bilal"), strike: Strike { by_id, at: Moment.epoch(), reason: "" } }
}

test "an entry never changes, but to be moved or struck out while it stands" {
  rule = "an entry never changes, but to be moved or struck out while it stands"
  expect broken_rule("idris", :teacher, db => db.entries.remove("old")) == rule
  expect broken_rule("idris", :teacher, db => db.put_for_yusuf("old", heard_by("bilal", last: 11)))
    == rule
  expect broken_rule("idris", :teacher, db => db.put_for_yusuf("struck", heard_by("bilal"))) == rule
  expect broken_rule("idris", :teacher, db => db.put_for_yusuf("struck", struck_by("idris")))
    == rule
}

test "only a teacher strikes out another listener's entry" {
  expect broken_rule("idris", :teacher, db => db.put_for_yusuf("old", struck_by("idris"))) is none
  expect broken_rule("bilal", :senior, db => db.put_for_yusuf("old", struck_by("bilal"))) is none
  (user_id, role, signed_as) = each(
    ("zayd", Role.senior, "zayd"),
    ("bilal", Role.student, "bilal"),
    ("idris", Role.teacher, "bilal"),
  )
  expect broken_rule(user_id, role, db => db.put_for_yusuf("old", struck_by(signed_as)))
    == "only a teacher strikes out another listener's entry"
}

test "a strike carries the time that it was made" {
  strike = Strike { by_id: "bilal", at: Moment.epoch() + each(-1ms, 1ms), reason: "" }
  misdated = Entry { ..heard_by("bilal"), strike }
  id = each("old", "new")
  expect broken_rule("bilal", each(:senior, :teacher), db => db.put_for_yusuf(id, misdated))
    == "a strike carries the time that it was made"
}

// ## Moves

fn moved_by(by_id: Str, at: Moment = Moment.epoch(), from_id: Text? = "yusuf") -> Entry {
  Entry { ..heard_by("bilal"), last_move: Move { id: "move", by_id, at, from_id } }
}

fn State.put_for_zayd(edit self, id: Str, entry: Entry) { @entries.put(id, Private("zayd", entry)) }

test "a move changes nothing else, and an entry that's struck out stays where it is" {
  (moved, strike) = (moved_by("idris"), struck_by("bilal").strike)
  (id, student_id, entry) = each(
    ("old", "zayd", Entry { ..moved, verses: heard_by("bilal", last: 11).verses }),
    ("old", "zayd", Entry { ..moved, listener_id: "idris" }),
    ("old", "zayd", Entry { ..moved, strike }),
    ("old", "yusuf", moved),
    ("struck", "zayd", moved),
    ("struck", "zayd", Entry { ..moved, strike }),
  )
  expect broken_rule("idris", :teacher, db => db.entries.put(id, Private(student_id, entry)))
    == "an entry never changes, but to be moved or struck out while it stands"
}

test "an entry isn't moved to its own listener" {
  expect broken_rule(
    "idris",
    :teacher,
    db => db.entries.put("old", Private("bilal", moved_by("idris"))),
  ) == "nobody records their own recitation"
}

test "only a teacher moves another listener's entry" {
  expect broken_rule("idris", :teacher, db => db.put_for_zayd("old", moved_by("idris"))) is none
  expect broken_rule("bilal", :senior, db => db.put_for_zayd("old", moved_by("bilal"))) is none
  (user_id, role) = each(("umar", Role.senior), ("bilal", Role.student), ("yusuf", Role.student))
  expect broken_rule(user_id, role, db => db.put_for_zayd("old", moved_by(user_id)))
    == "only a teacher moves another listener's entry"
}

test "an entry says who moved it, when and from whom" {
  rule = "an entry keeps every move, with who made it, when and from whom"
  entry = each(
    heard_by("bilal"),
    moved_by("bilal"),
    moved_by("idris", at: Moment.epoch() + 1ms),
    moved_by("idris", from_id: none),
    moved_by("idris", from_id: "umar"),
  )
  expect broken_rule("idris", :teacher, db => db.put_for_zayd("old", entry)) == rule
  expect broken_rule("bilal", :senior, db => db.put_for_zayd("new", moved_by("bilal"))) == rule
}

test "no earlier move is dropped, changed or made up" {
  rule = "an entry keeps every move, with who made it, when and from whom"
  first = moved_by("bilal", from_id: "umar").moves()
  again = Entry { ..moved_by("idris"), earlier_moves: first }
  expect broken_rule("idris", :teacher, db => db.put_for_zayd("moved", again)) is none

  earlier_moves = each(List<Move>(), moved_by("idris", from_id: "umar").moves(), first + first)
  expect broken_rule("idris", :teacher, db => db.put_for_zayd("moved", Entry {
    ..again,
    earlier_moves,
  })) == rule

  made_up = Entry { ..heard_by("bilal"), earlier_moves: first }
  expect broken_rule("bilal", :senior, db => db.put_for_yusuf("new", made_up)) == rule
  expect broken_rule("bilal", :senior, db => db.put_for_yusuf("old", made_up))
    == "an entry never changes, but to be moved or struck out while it stands"
}
