// The line that an entry leaves on a record when it's moved away. A scene starts on a Monday.
import calls { Edit }
import test_tabs { BrowserTab, css }
import server/scenarios { kill, start, wait }
import ../share/quran { Chapter }
import ../share/standard_chapters { standard_chapter }
import ./chapters
import ./entries
import ./helpers {
  School, enrolled, full_school, in_mulk, move, newest, notes, passage, play, signed_in, strike,
  suggestion, totals, verses_of,
}
import ./people
import ./register

with scenarios, test_tabs

const heard_on_monday = "Heard by Bilal on Mar 1, 2027, 9:00 AM"

fn was_sent(tab: BrowserTab, secrets: [Str]) -> Bool {
  secrets.any(secret => tab.received_text().contains(secret))
}

test "a record that an entry has left keeps a line, which counts for nothing and names no student" {
  play(() => {
    (school, (_, zayd_id)) = (full_school(), enrolled("Zayd"))

    // Everyone is sent the chapters, and the twelfth is called Yusuf too.
    twelfth = standard_chapter(12)
    renaming = Edit.of(twelfth, Chapter { ..twelfth, name: "Joseph" })
    _ = school.teacher.send(Server.chapters.update(school.chapter_id(12), renaming))

    for (first, last) in [(1, 10), (11, 20)] { _ = school.hear(school.bilal, in_mulk(first, last)) }
    entry = newest(school.teacher)
    wait(24h)
    move(signed_in("Bilal"), entry, zayd_id)
    line_note = "Moved away by Bilal on Mar 2, 2027, 9:00 AM"
    move_note = "Moved by Bilal on Mar 2, 2027, 9:00 AM, from Yusuf to Zayd"
    record = "/students/{school.yusuf_id}"

    for _ in 0..2 {
      (yusuf, zayd) = (signed_in("Yusuf").open_tab("/"), signed_in("Zayd").open_tab("/"))
      expect totals(yusuf) == ["10", "0", "10 verses", "0"] and suggestion(yusuf) is none
      for _ in 0..2 {
        expect yusuf.texts(css(".what")) == ["Al-Mulk 11–20", "Al-Mulk 1–10"]
        expect notes(yusuf) == [heard_on_monday, line_note, heard_on_monday]
        yusuf.click("Al-Mulk 11–20")
        expect yusuf.address() == "{record}/{school.mulk}"
      }

      expect notes(zayd) == [heard_on_monday, "Moved by Bilal on Mar 2, 2027, 9:00 AM"]
      expect not was_sent(yusuf, ["Zayd", zayd_id])
        and not was_sent(zayd, ["Yusuf", school.yusuf_id])

      for listener in ["teacher", "Bilal"] {
        tab = signed_in(listener).open_tab(record)
        expect notes(tab) == [heard_on_monday, line_note, move_note, heard_on_monday]
        expect tab.count(css(".line button")) == 0 and tab.count(css(".entries button")) == 2
        tab.click("Zayd")
        expect tab.title() == "Zayd" and notes(tab) == [heard_on_monday, move_note]
        tab.click("Register")
        expect tab.texts(css(".what")) == ["Zayd · Al-Mulk 11–20", "Yusuf · Al-Mulk 1–10"]
        expect notes(tab) == [heard_on_monday, move_note, heard_on_monday]
      }

      kill()
      start([])
    }
  })
}

test "a student's line shows nothing that happened after the entry left" {
  play(() => {
    (school, (_, zayd_id), (_, idris_id)) = (full_school(), enrolled("Zayd"), enrolled("Idris"))
    _ = enrolled("Khalid", :senior)
    id = school.hear(school.bilal, passage(67, 30, 68, 1))
    chapter_ids = [none, some(school.chapter_id(67)), some(school.chapter_id(68))]
    wait(24h)
    signed_in("Bilal").send(Server.entries.move(id, zayd_id))
    on_tuesday = signed_in("Yusuf").send(Server.register.of_student(school.yusuf_id, none, ""))
    wait(24h)
    teacher = signed_in("teacher")
    move(teacher, newest(teacher), idris_id)
    teacher.send(
      Server.entries.strike_out(id, "He was prompted.", newest(teacher).moves.last()?.id)
    )

    expect verses_of(teacher, [school.yusuf_id, zayd_id, idris_id]) == [0, 0, 0]
    for chapter_id in chapter_ids {
      expect signed_in("Yusuf").send(Server.register.of_student(school.yusuf_id, chapter_id, ""))
        == on_tuesday
    }

    for (name, line_note) in [
      ("Yusuf", "Moved away by Bilal on Mar 2, 2027, 9:00 AM"),
      ("Zayd", "Moved away by Teacher on Mar 3, 2027, 9:00 AM"),
    ] {
      tab = signed_in(name).open_tab("/")
      expect tab.texts(css(".what")) == ["Al-Mulk 30 to Al-Qalam 1"]
      expect notes(tab) == [heard_on_monday, line_note] and tab.count(css(".struck")) == 0
      expect not was_sent(tab, ["prompted", "Idris", idris_id])
    }

    khalid = signed_in("Khalid").open_tab("/")
    expect khalid.texts(css("td:nth-child(3)")) == List.filled(5, "Not yet")
    khalid.click("Register")
    expect khalid.texts(css(".what")) == ["Idris · Al-Mulk 30 to Al-Qalam 1"]
    expect notes(khalid) == [
      heard_on_monday,
      "Moved by Bilal on Mar 2, 2027, 9:00 AM, from Yusuf to Zayd",
      "Moved by Teacher on Mar 3, 2027, 9:00 AM, from Zayd to Idris",
      "Struck out by Teacher on Mar 3, 2027: He was prompted.",
    ]
  })
}

test "an entry that comes back takes its line's place, and one that leaves again has one line" {
  play(() => {
    (school, (zayd, zayd_id)) = (full_school(), enrolled("Zayd"))
    _ = school.hear(school.bilal, passage(114, 1, 114, 6))
    move(school.teacher, newest(school.teacher), zayd_id)
    wait(1h)
    move(school.bilal, newest(school.teacher), school.yusuf_id)
    expect move(school.teacher, newest(school.teacher), school.bilal_id) fails e
      and e.kind is :invalid
    (of_yusuf, of_zayd) = (school.yusuf.open_tab("/"), zayd.open_tab("/"))
    expect verses_of(school.teacher, [school.yusuf_id, zayd_id]) == [6, 0]
    expect notes(of_yusuf) == [heard_on_monday, "Moved by Bilal on Mar 1, 2027, 10:00 AM"]
    expect notes(of_zayd) == [heard_on_monday, "Moved away by Bilal on Mar 1, 2027, 10:00 AM"]
    expect school.bilal.send(Server.register.of_student(school.bilal_id, none, "")).listings
      .is_empty()

    wait(1h)
    move(school.teacher, newest(school.teacher), zayd_id)
    wait(5s)
    expect notes(of_yusuf) == [heard_on_monday, "Moved away by Teacher on Mar 1, 2027, 11:00 AM"]
    expect notes(of_zayd) == [heard_on_monday, "Moved by Teacher on Mar 1, 2027, 11:00 AM"]
    expect notes(school.teacher.open_tab("/register"))[1..] == [
      "Moved by Teacher on Mar 1, 2027, 9:00 AM, from Yusuf to Zayd",
      "Moved by Bilal on Mar 1, 2027, 10:00 AM, from Zayd to Yusuf",
      "Moved by Teacher on Mar 1, 2027, 11:00 AM, from Yusuf to Zayd",
    ]
  })
}

test "a line can't be struck out or moved, and its student isn't told where the entry is" {
  play(() => {
    (school, (_, zayd_id), (_, idris_id)) = (School(), enrolled("Zayd"), enrolled("Idris"))
    _ = school.hear(school.bilal, in_mulk(1, 10))
    move(school.bilal, newest(school.teacher), zayd_id)
    saved = newest(school.teacher)
    line = copy school.yusuf.send(Server.register.of_student(school.yusuf_id, none, "")).listings[0]
    expect strike(school.teacher, line) fails e and e.kind is :invalid
    expect move(school.teacher, line, idris_id) fails e and e.kind is :invalid
    hidden = "That entry isn't one that you can see."
    expect strike(school.yusuf, line) fails e and e.message == hidden
    expect move(school.yusuf, line, zayd_id) fails e and e.message == hidden
    expect newest(school.teacher) == saved
  })
}

test "a senior sees where an entry of their own went, until their appointment ends" {
  play(() => {
    (school, (khalid, khalid_id)) = (School(), enrolled("Khalid", :senior))
    _ = school.bilal.send(Server.entries.record(khalid_id, school.mulk, 1, 10))
    move(school.bilal, newest(school.teacher), school.yusuf_id)
    tab = khalid.open_tab("/students/{khalid_id}")
    expect notes(tab).last() == "Moved by Bilal on Mar 1, 2027, 9:00 AM, from Khalid to Yusuf"
    school.teacher.send(Server.people.set_senior(khalid_id, false))
    tab.reload()
    expect notes(tab) == [heard_on_monday, "Moved away by Bilal on Mar 1, 2027, 9:00 AM"]
  })
}

test "a line follows a chapter or a listener that's renamed, and isn't counted as a second entry" {
  play(() => {
    (school, (_, zayd_id)) = (School(), enrolled("Zayd"))
    _ = school.hear(school.bilal, in_mulk(1, 10))
    move(school.bilal, newest(school.teacher), zayd_id)
    office = school.teacher.open_tab("/chapters")
    for label in ["Change Al-Mulk", "Edit"] { office.click(label) }
    office.type("Name", "Tabarak")
    office.click("Save")
    expect office.has_text(css("dialog p"), "and its 1 entry will go with it")
    office.click("Yes, correct it")
    _ = school.teacher.send(Server.people.rename(school.bilal_id, Edit.of("Bilal", "Bilal Said")))

    tab = school.yusuf.open_tab("/")
    expect totals(tab)[0] == "0" and tab.texts(css(".what")) == ["Tabarak 1–10"]
    expect notes(tab) == [
      "Heard by Bilal Said on Mar 1, 2027, 9:00 AM",
      "Moved away by Bilal Said on Mar 1, 2027, 9:00 AM",
    ]
  })
}
