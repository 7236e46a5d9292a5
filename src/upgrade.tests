// Today's server, on the data of earlier releases. There are three sets of it, with a section each:
// codes whose giver isn't known and chapters that share a name, entries that each lie within one
// chapter, and a move that doesn't say whom it came from.
import calls { Edit }
import error
import test_tabs { css }
import client/new_token
import server/members { PasswordHash }
import server/password_reset
import server/private_rows { Private }
import server/rules
import server/saved_state { Tx }
import server/scenarios { kill, run_command, start }
import server/store
import ../share/quran { Chapter }
import ../share/standard_chapters { standard_chapter }
import ./chapters
import ./entries
import ./helpers {
  account_id, enrolled, in_register, move, newest, notes, signed_in, strike_of, suggestion,
  teacher_settings, totals, use_code,
}
import ./main
import ./people
import ./register
import ./roles { Role }
import ./state

with scenarios

type EarlierData = code_and_namesakes(closed_username: Text) | entries_in_one_chapter | one_move

// Has an earlier release save that data, and starts today's server on it. The scene gets the text
// that the data's function returned.
fn play_upgrade(earlier: EarlierData, scene: fn(Str)) {
  scenarios.run(
    main.main,
    autostart: false,
    settings: teacher_settings,
    other_programs: _ => {
      Console.print(save(earlier) catch e { panic("{e}") })
      0
    },
    () => {
      returned = run_command("", program: "earlier").stdout
      start([])
      scene(returned.trim())
    },
  )
}

fn save(earlier: EarlierData) -> Text {
  match earlier {
    :code_and_namesakes(closed) => save_as(before_running_on, (edit db, edit tx, password) => {
      add_code_and_namesakes(edit db, edit tx, password, closed)
    })
    :entries_in_one_chapter => save_as(before_running_on, add_entries)
    :one_move => save_as(before_lines, add_a_move)
  }
}

// Opens that release's store, and fills it in one change.
fn save_as<S: saved_state.Stored>(
  release: saved_state.Database<S>,
  fill: fn(edit S, edit Tx, PasswordHash) -> Text fails error.Error,
) -> Text {
  with saved_state.Store = release.open(state.store_options) {
    password = members.hash_password("a-password", release)
    release.change(rules.no_caller(), (edit db, edit tx) => fill(edit db, edit tx, password))
  }
}

// What was saved before a recitation could run on. The next two sections both use it.
data EarlierVerses { first: Int, last: Int }

data EarlierEntry {
  chapter_id: Text,
  verses: EarlierVerses,
  listener_id: Text,
  heard_at: Moment,
  strike: state.Strike? = none,
}

type EarlierState {
  names: store.Table<Text, Text> = store.Table(),
  chapters: store.Table<Text, Chapter> = store.Table(),
  entries: store.Table<Text, Private<EarlierEntry>> = store.Table(),
}

EarlierState is store.Tables

EarlierState is saved_state.Stored {
  keeps_members = true

  fn rules(_before: EarlierState, _after: EarlierState, edit _tx: Tx) {}
}

const before_running_on = saved_state.Database<EarlierState>.new()

// ## Codes whose giver isn't known, and chapters that share a name

// Hamid is a teacher, Bilal a senior, and Yusuf is waiting with a code, which this returns. Two
// chapters are called Al-Qalam.
fn add_code_and_namesakes(
  edit db: EarlierState,
  edit tx: Tx,
  password: PasswordHash,
  closed_username: Str,
) -> Text {
  for (name, role) in [("Hamid", Role.teacher), ("Bilal", :senior)] {
    id = copy members.add_account(edit tx, name, password, before_running_on).id
    members.set_role(edit tx, id, role.rank(), members.allowed_by_app(), before_running_on)
    if name == closed_username {
      members.disable(edit tx, id, members.allowed_by_app(), before_running_on)
    }

    db.names.put(id, name)
  }

  for number in 68..=69 {
    db.chapters.put("{number}", Chapter { number, name: "Al-Qalam", verse_count: 52 })
  }

  (yusuf, code) =
    password_reset.invite_by_hand(edit tx, "Yusuf", members.allowed_by_app(), before_running_on)
  db.names.put(yusuf.id, "Yusuf")
  new_token.any_token_text(code)
}

test "a code whose giver isn't known ends when a teacher's account is closed, but not a senior's" {
  leaver = each("Hamid", "Bilal")
  play_upgrade(:code_and_namesakes("nobody"), code => {
    teacher = signed_in("teacher")
    expect teacher.send(Server.people.losing_codes(account_id(teacher, leaver))).has("Yusuf")
      == (leaver == "Hamid")
    teacher.send(Server.people.set_closed(account_id(teacher, leaver), true))
    expect use_code(code) == (leaver == "Bilal")
  })
}

test "a code whose giver isn't known ends if a teacher's account was closed before the upgrade" {
  leaver = each("Hamid", "Bilal")
  play_upgrade(:code_and_namesakes(leaver), code => {
    if each(false, true) {
      teacher = signed_in("teacher")
      teacher.send(Server.people.set_closed(account_id(teacher, leaver), false))
      start([])
    }

    yusuf = signed_in("teacher").send(Server.people.list()).first_where(it => it.name == "Yusuf")
    expect (yusuf?.standing is some(:waiting)) == (leaver == "Bilal")
    expect use_code(code) == (leaver == "Bilal")
  })
}

test "chapters that already share a name stay, and can still be corrected" {
  play_upgrade(:code_and_namesakes("nobody"), _ => {
    teacher = signed_in("teacher")
    expect teacher.send(Server.chapters.list()).map(it => it.chapter.number) == [68, 69]
    was = teacher.send(Server.chapters.one("69"))
    now = each(
      Chapter { ..was, verse_count: 51 },
      Chapter { ..was, number: 70 },
      Chapter { ..was, name: "AL-QALAM" },
      Chapter { ..was, name: "Al-Haqqah" },
    )
    expect teacher.send(Server.chapters.update("69", Edit.of(was, now))) == now
    expect teacher.send(Server.chapters.add(Chapter { ..was, number: 71 })) fails e
      and e.message == "Chapter 68 is already called Al-Qalam."
    teacher.send(Server.chapters.add_portion(:tabarak))
  })
}

// ## Entries from when a recitation lay within one chapter

// Hamid has heard Yusuf in each of the last three chapters, and has struck out a fourth entry.
// Returns Yusuf's id.
fn add_entries(edit db: EarlierState, edit tx: Tx, password: PasswordHash) -> Text {
  id = copy members.add_account(edit tx, "Yusuf", password, before_running_on).id
  db.names.put(id, "Yusuf")
  db.names.put("hamid", "Hamid")
  for number in 1..=114 { db.chapters.put("{number}", standard_chapter(number)) }
  for (number, first, last) in [(112, 1, 4), (113, 1, 5), (114, 1, 6), (111, 2, 3)] {
    entry = EarlierEntry {
      chapter_id: "{number}",
      verses: EarlierVerses { first, last },
      listener_id: "hamid",
      heard_at: Moment.epoch() + 1h,
      strike: if number == 111 {
        state.Strike { by_id: "hamid", at: Moment.epoch() + 2h, reason: "Prompted" }
      } else {
        none
      },
    }

    db.entries.insert(tx.new_id(), Private(id, entry))
  }

  id
}

test "entries that an earlier release saved stay as they were, and can be struck out" {
  play_upgrade(:entries_in_one_chapter, id => {
    teacher = signed_in("teacher")
    entries = teacher.send(Server.register.of_student(id, none, "")).listings
    expect entries.map(it => it.verses.text())
      == ["Al-Masad 2–3", "An-Nas 1–6", "Al-Falaq 1–5", "Al-Ikhlas 1–4"]
    expect entries.all(it => it.listener.name == "Hamid" and it.heard_at == Moment.epoch() + 1h)
    expect entries.filter_map(strike_of)
      == [register.ShownStrike { by_name: "Hamid", at: Moment.epoch() + 2h, reason: "Prompted" }]

    teacher.send(Server.entries.strike_out(entries[1].id, ""))
    expect teacher.send(Server.register.of_student(id, "114", "")).listings
        .map(it => strike_of(it)?.by_name)
      == [some("Teacher")]
  })
}

test "an entry that an earlier release saved can be moved" {
  play_upgrade(:entries_in_one_chapter, id => {
    (teacher, (zayd, zayd_id)) = (signed_in("teacher"), enrolled("Zayd"))
    was = copy teacher.send(Server.register.of_student(id, "112", "")).listings[0]
    teacher.send(Server.entries.move(was.id, zayd_id))
    expect zayd.send(Server.register.of_student(zayd_id, "112", "")).listings
        .map(it => (it.verses, it.listener, it.heard_at))
      == [(was.verses, was.listener, was.heard_at)]
    expect in_register(teacher).map(it => it.verses.text())
      == ["Al-Ikhlas 1–4", "Al-Masad 2–3", "An-Nas 1–6", "Al-Falaq 1–5"]
  })
}

test "chapters that an earlier release recorded separately have unheard joins between them"
    with test_tabs {
  play_upgrade(:entries_in_one_chapter, id => {
    tab = signed_in("teacher").open_tab("/students/{id}")
    expect totals(tab) == ["15", "2", "6 verses", "3"]
    expect suggestion(tab) == "Al-Falaq 5 to An-Nas 1"
    tab.click("I heard this")
    expect ["Chapter", "From verse", "To chapter", "To verse"].map(label => tab.value(label))
      == ["113 Al-Falaq", "5", "114 An-Nas", "1"]
    expect tab.is_visible("This unites Al-Falaq 1–5 and An-Nas 1–6.")
    tab.click("Record")

    for _ in 0..2 {
      tab.visit("/students/{id}")
      expect totals(tab) == ["15", "1", "11 verses", "3"]
      expect suggestion(tab) == "Al-Ikhlas 4 to Al-Falaq 1"
      tab.visit("/")
      expect tab.texts(css("td")) == ["Yusuf", "Al-Ikhlas 4 to Al-Falaq 1", "now", "1", "15", "3"]
      kill()
      start([])
    }
  })
}

// ## An entry from when a move didn't keep whom it came from

data EarlierMove { id: Text, by_id: Text, at: Moment }

data MovedEntry {
  verses: state.Range,
  listener_id: Text,
  heard_at: Moment,
  strike: state.Strike? = none,
  last_move: EarlierMove? = none,
}

MovedEntry is store.Row {
  version = 2

  fn upgrade(take _old: EarlierEntry) -> MovedEntry { panic("that release starts with no data") }
}

type StateWithMoves {
  names: store.Table<Text, Text> = store.Table(),
  chapters: store.Table<Text, Chapter> = store.Table(),
  entries: store.Table<Text, Private<MovedEntry>> = store.Table(),
}

StateWithMoves is store.Tables

StateWithMoves is saved_state.Stored {
  keeps_members = true

  fn rules(_before: StateWithMoves, _after: StateWithMoves, edit _tx: Tx) {}
}

const before_lines = saved_state.Database<StateWithMoves>.new()

// Bilal has recorded Al-Fil 1–5 for Yusuf, and moved it to Zayd. Returns the entry's id.
fn add_a_move(edit db: StateWithMoves, edit tx: Tx, password: PasswordHash) -> Text {
  var ids = Map<Text, Text>()
  for name in ["Bilal", "Yusuf", "Zayd"] {
    ids[name] = members.add_account(edit tx, name, password, before_lines).id
    db.names.put(ids[name], name)
  }

  for number in 1..=114 { db.chapters.put("{number}", standard_chapter(number)) }
  id = tx.new_id()
  entry = MovedEntry {
    verses: state.Range { chapter_ids: ["105"], first: 1, last: 5 },
    listener_id: ids["Bilal"],
    heard_at: Moment.epoch() + 1h,
    last_move: EarlierMove { id: tx.new_id(), by_id: ids["Bilal"], at: Moment.epoch() + 2h },
  }

  db.entries.insert(id, Private(ids["Zayd"], entry))
  id
}

test "a move that an earlier release saved leaves no line, and doesn't say whom it came from"
    with test_tabs {
  play_upgrade(:one_move, _ => {
    (teacher, (_, idris_id)) = (signed_in("teacher"), enrolled("Idris"))
    (yusuf, zayd) = (signed_in("Yusuf").open_tab("/"), signed_in("Zayd").open_tab("/"))
    (heard, moved) =
      ("Heard by Bilal on Jan 1, 1970, 1:00 AM", "Moved by Bilal on Jan 1, 1970, 2:00 AM")
    expect totals(zayd)[0] == "5" and notes(zayd) == [heard, moved]
    expect yusuf.is_visible("There are no entries yet.")

    entry = newest(teacher)
    move(teacher, entry, idris_id)
    for tab in [yusuf, zayd] { tab.reload() }
    expect yusuf.is_visible("There are no entries yet.")
    expect notes(zayd) == [heard, "Moved away by Teacher on Mar 1, 2027, 9:00 AM"]
    expect notes(teacher.open_tab("/register"))
      == [heard, "{moved}, to Zayd", "Moved by Teacher on Mar 1, 2027, 9:00 AM, from Zayd to Idris"]
  })
}
