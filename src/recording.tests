// Which recitations can be recorded, by whom and for whom. The form is in recording_form.tests.
import test_tabs { css }
import server/scenarios { anonymous }
import ../share/standard_chapters { standard_chapter }
import ./chapters
import ./entries
import ./helpers {
  School, enrolled, full_school, in_mulk, in_register, passage, play, school_with, suggestion,
  totals,
}
import ./people
import ./roster

with scenarios

test "nobody records their own recitation, and only a listener records another's" {
  play(() => {
    school = School()
    of_bilal = Server.entries.record(school.bilal_id, school.mulk, 1, 5)
    expect school.bilal.send(of_bilal) fails e and e.message.starts_with("Nobody records their own")
    expect school.hear(school.yusuf, in_mulk(1, 5)) fails e and e.kind is :forbidden
    expect school.yusuf.send(of_bilal) fails e
      and e.message == "Only a teacher or an appointed senior can record a recitation."
    expect anonymous().send(of_bilal) fails e and e.kind is :signed_out
  })
}

test "a range has to run forward, within its chapter" {
  play(() => {
    school = School()
    expect school.hear(school.bilal, in_mulk(25, 31)) fails e
      and e.message == "Al-Mulk ends at verse 30."
    expect school.hear(school.bilal, in_mulk(9, 8)) fails e and e.field == "last"
    expect school.bilal.send(Server.entries.record(school.yusuf_id, "other", 1, 2)) fails e
      and e.kind is :not_found
    _ = school.hear(school.bilal, in_mulk(30, 30))
    expect school.stretches() == ["Al-Mulk 30-30"]
  })
}

test "a recitation runs forward, between verses, through chapters that have been entered"
    with test_tabs {
  play(() => {
    school = school_with([69, 72])
    expect school.hear(school.bilal, passage(67, 30, each(69, 72), 1)) fails e
      and e.message == "Chapter 68 is on the way, and a teacher hasn't entered it yet."

    _ = school.teacher.send(Server.chapters.add(standard_chapter(68)))
    expect school.hear(school.bilal, passage(68, 1, 67, 30)) fails e
      and e.message == "A recitation runs forward, and Al-Mulk comes before Al-Qalam."
    expect school.hear(school.bilal, passage(67, 31, 68, 1)) fails e
      and e.message == "Al-Mulk ends at verse 30."
    expect school.hear(school.bilal, passage(67, 1, 68, 53)) fails e
      and e.message == "Al-Qalam ends at verse 52."
    expect school.bilal.send(
      Server.entries.record(school.yusuf_id, school.mulk, 1, 2, "other")
    ) fails e and e.kind is :not_found
    expect in_register(school.teacher).is_empty()

    _ = school.hear(school.bilal, passage(67, 30, 69, 1))
    expect totals(school.yusuf.open_tab("/")) == ["54", "0", "54 verses", "1"]
  })
}

test "a recitation doesn't run on from An-Nas into Al-Fatihah" {
  play(() => {
    school = full_school()
    expect school.hear(school.bilal, passage(114, 6, 1, 1)) fails e and e.field == "last_chapter_id"
  })
}

test "a juz is one entry, which each of its chapters lists, and which is struck out whole"
    with test_tabs {
  play(() => {
    (school, (zayd, _)) = (full_school(), enrolled("Zayd", :senior))
    id = school.hear(school.bilal, passage(78, 1, 114, 6))
    record = school.yusuf.open_tab("/")
    expect totals(record) == ["564", "0", "564 verses", "37"] and suggestion(record) is none
    expect record.texts(css(".what")) == ["An-Naba 1 to An-Nas 6"]
    tab = school.bilal.open_tab("/register")
    expect tab.texts(css(".what")) == ["Yusuf · An-Naba 1 to An-Nas 6"]

    his_own =
      Server.entries.record(school.bilal_id, school.chapter_id(78), 1, 6, school.chapter_id(114))
    expect school.bilal.send(his_own) fails e and e.kind is :forbidden
    expect zayd.send(Server.entries.strike_out(id, "")) fails e and e.kind is :forbidden

    tab.visit("/students/{school.yusuf_id}/{school.chapter_id(77)}")
    expect tab.texts(css(".what")) == []
    tab.visit("/students/{school.yusuf_id}")
    tab.click("Al-Fil")
    for label in ["Strike out An-Naba 1 to An-Nas 6", "Strike it out"] { tab.click(label) }
    expect tab.texts(css(".struck .what")) == ["An-Naba 1 to An-Nas 6"]
    record.reload()
    expect totals(record) == ["0", "0", "0 verses", "0"]
  })
}

test "only a student who is still at the school can be recorded" {
  play(() => {
    (school, (_, teacher_id)) = (School(), enrolled("Idris", :teacher))
    expect school.bilal.send(Server.entries.record(teacher_id, school.mulk, 1, 5)) fails e
      and e.message == "Only students have a record."
    expect school.bilal.send(Server.entries.record("nobody", school.mulk, 1, 5)) fails e
      and e.kind is :not_found
    school.teacher.send(Server.people.set_closed(school.yusuf_id, true))
    expect school.hear(school.bilal, in_mulk(1, 5)) fails e
      and e.message.contains("has been closed")
  })
}

test "a student is recorded before ever signing in, and the record outlasts their account"
    with test_tabs {
  play(() => {
    school = School()
    _ = school.teacher.send(Server.people.add("Zayd", "zayd", :student))
    id = copy school.teacher.send(Server.people.list())[3].id
    expect school.bilal.send(Server.roster.student_ids()).has(id)
    _ = school.bilal.send(Server.entries.record(id, school.mulk, 1, 5))
    school.teacher.send(Server.people.set_closed(id, true))
    tab = school.teacher.open_tab("/people")
    tab.click("Zayd")
    expect tab.texts(css(".chapter small")) == ["5 of 30 verses", "1–5"]
  })
}
