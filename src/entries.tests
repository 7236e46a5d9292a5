import test_tabs { css }
import server/scenarios { anonymous }
import ../share/quran { Chapter }
import ./helpers { School, enrolled, in_mulk, newest, notes, play, signed_in, verses_of }
import ./people
import ./roles { Role }
import ./roster
import ./students

with scenarios

test "touching ranges stay separate until one recitation crosses the join" {
  play(() => {
    school = School()
    _ = school.hear(school.teacher, in_mulk(1, 10))
    _ = school.hear(school.bilal, in_mulk(11, 30))
    expect school.stretches() == ["Al-Mulk 1-10", "Al-Mulk 11-30"]
    _ = school.hear(school.bilal, in_mulk(10, 11))
    expect school.stretches() == ["Al-Mulk 1-30"]
  })
}

test "a recitation by another student, or from another chapter, joins nothing" {
  play(() => {
    school = School()
    for (first, last) in [(1, 10), (11, 20)] {
      _ = school.hear(school.teacher, in_mulk(first, last))
    }

    _ = school.teacher.send(Server.entries.record(school.bilal_id, school.mulk, 10, 11))
    _ = school.teacher.send(Server.entries.record(school.yusuf_id, school.yasin, 10, 11))
    expect school.stretches() == ["Ya-Sin 10-11", "Al-Mulk 1-10", "Al-Mulk 11-20"]
  })
}

test "nobody records their own recitation, and only a listener records another's" {
  play(() => {
    school = School()
    of_bilal = Server.entries.record(school.bilal_id, school.mulk, 1, 5)
    expect school.bilal.send(of_bilal) fails e and e.message.starts_with("Nobody records their own")
    expect school.hear(school.yusuf, in_mulk(1, 5)) fails e and e.kind is :forbidden
    expect school.yusuf.send(of_bilal) fails e
      and e.message == "Only a teacher or an appointed senior can record a recitation."
    expect anonymous().send(of_bilal) fails e and e.kind is :signed_out
  })
}

test "a range has to run forward, within its chapter" {
  play(() => {
    school = School()
    expect school.hear(school.bilal, in_mulk(25, 31)) fails e
      and e.message == "Al-Mulk ends at verse 30."
    expect school.hear(school.bilal, in_mulk(9, 8)) fails e and e.field == "last"
    expect school.bilal.send(Server.entries.record(school.yusuf_id, "other", 1, 2)) fails e
      and e.kind is :not_found
    _ = school.hear(school.bilal, in_mulk(30, 30))
    expect school.stretches() == ["Al-Mulk 30-30"]
  })
}

test "only a student who is still at the school can be recorded" {
  play(() => {
    (school, (_, teacher_id)) = (School(), enrolled("Idris", :teacher))
    expect school.bilal.send(Server.entries.record(teacher_id, school.mulk, 1, 5)) fails e
      and e.message == "Only students have a record."
    expect school.bilal.send(Server.entries.record("nobody", school.mulk, 1, 5)) fails e
      and e.kind is :not_found
    school.teacher.send(Server.people.set_closed(school.yusuf_id, true))
    expect school.hear(school.bilal, in_mulk(1, 5)) fails e
      and e.message.contains("has been closed")
  })
}

test "a student is recorded before ever signing in, and the record outlasts their account"
    with test_tabs {
  play(() => {
    school = School()
    _ = school.teacher.send(Server.people.add("Zayd", "zayd", :student))
    id = copy school.teacher.send(Server.people.list())[3].id
    expect school.bilal.send(Server.roster.student_ids()).has(id)
    _ = school.bilal.send(Server.entries.record(id, school.mulk, 1, 5))
    school.teacher.send(Server.people.set_closed(id, true))
    tab = school.teacher.open_tab("/people")
    tab.click("Zayd")
    expect tab.texts(css(".chapter small")) == ["5 of 30 verses", "1–5"]
  })
}

test "a student can't see another's record" {
  play(() => {
    school = School()
    expect school.yusuf.send(Server.students.record(school.bilal_id)) fails e
      and e.message == "You can only see your own record."
  })
}

// ## Striking out

test "a join comes apart once every entry that crossed it is struck out" {
  play(() => {
    school = School()
    ids = [(1, 10), (11, 30), (10, 11), (8, 12)].map(
      ((first, last)) => school.hear(school.bilal, in_mulk(first, last))
    )
    school.bilal.send(Server.entries.strike_out(ids[2], ""))
    expect school.stretches() == ["Al-Mulk 1-30"]
    school.teacher.send(Server.entries.strike_out(ids[3], "He was prompted."))
    expect school.stretches() == ["Al-Mulk 1-10", "Al-Mulk 11-30"]
    expect school.bilal.send(Server.entries.strike_out(ids[3], "")) fails e
      and e.message == "Teacher has already struck that entry out."
  })
}

test "only a teacher strikes out another listener's entry" {
  play(() => {
    (school, (zayd, _)) = (School(), enrolled("Zayd", :senior))
    for listener in [copy school.teacher, zayd] {
      striking = Server.entries.strike_out(school.hear(listener, in_mulk(1, 10)), "")
      expect school.bilal.send(striking) fails e
        and e.message == "Only a teacher can strike out another listener's entry."
      expect school.yusuf.send(striking) fails e and e.kind is :forbidden
      school.teacher.send(striking)
    }

    expect school.stretches().is_empty()
  })
}

test "a strike's reason may have 200 characters, however many bytes they take" with test_tabs {
  play(() => {
    school = School()
    _ = school.hear(school.bilal, in_mulk(1, 10))
    tab = school.bilal.open_tab("/students/{school.yusuf_id}")
    label = "Reason, which the student will see (optional)"
    tab.click("Strike out Al-Mulk 1–10")
    tab.type(label, "a".repeat(201))
    tab.click("Strike it out")
    expect tab.is_visible("Keep the reason to 200 characters.")
    tab.click("Keep it")
    expect verses_of(school.teacher, [school.yusuf_id]) == [10]

    tab.click("Strike out Al-Mulk 1–10")
    tab.type(label, "ب".repeat(200))
    tab.click("Strike it out")
    expect verses_of(school.teacher, [school.yusuf_id]) == [0]
    expect notes(tab).last() == "Struck out by Bilal on Mar 1, 2027: {"ب".repeat(200)}"
  })
}

test "a senior whose appointment has ended loses its rights, and their entries stand" {
  play(() => {
    school = School()
    id = school.hear(school.bilal, in_mulk(1, 10))
    school.teacher.send(Server.people.set_senior(school.bilal_id, false))
    expect school.hear(school.bilal, in_mulk(11, 20)) fails e and e.kind is :forbidden
    expect school.bilal.send(Server.entries.strike_out(id, "")) fails e and e.kind is :not_found
    expect school.bilal.send(Server.students.record(school.yusuf_id)) fails e
      and e.kind is :forbidden
    expect school.stretches() == ["Al-Mulk 1-10"]
  })
}

// ## Through the page

test "a senior records a range, is warned that it only touches, and then hears the join"
    with test_tabs {
  play(() => {
    school = School()
    _ = school.hear(school.teacher, in_mulk(1, 10))
    tab = school.bilal.open_tab("/students/{school.yusuf_id}")
    tab.click("Record a recitation")
    tab.type("Chapter", "mulk")
    tab.press("enter")
    tab.type("From verse", "11")
    tab.type("To verse", "31")
    tab.click("Record")
    expect tab.is_visible("Al-Mulk ends at verse 30.")
    tab.type("To verse", "20")
    expect tab.texts(css(".effect p"))
      == ["This begins a new stretch.", "The join from 10 into 11 stays unheard."]
    tab.click("Record")
    expect school.stretches() == ["Al-Mulk 1-10", "Al-Mulk 11-20"]

    expect tab.is_visible("Recorded 10 verses of Al-Mulk for Yusuf.")
    tab.click(each("I heard this", "Record Al-Mulk 10–11"))
    expect tab.value("Chapter") == "67 Al-Mulk"
    expect tab.texts(css(".effect p")) == ["This unites 1–10 and 11–20."]
    tab.click("Record")
    expect school.stretches() == ["Al-Mulk 1-20"] and tab.count(css("dialog")) == 0
  })
}

test "verses can be typed in Arabic digits" with test_tabs {
  play(() => {
    school = School()
    tab = school.bilal.open_tab("/students/{school.yusuf_id}/{school.mulk}")
    tab.click("Record a recitation")
    tab.type("From verse", "١١")
    tab.type("To verse", "٢٠")
    tab.click("Record")
    expect school.stretches() == ["Al-Mulk 11-20"]
  })
}

test "a senior isn't offered a way to record on their own record" with test_tabs {
  play(() => {
    school = School()
    for verse in [1, 2] {
      _ = school.teacher.send(Server.entries.record(school.bilal_id, school.mulk, verse, verse))
    }

    tab = school.bilal.open_tab("/students/{school.bilal_id}")
    expect tab.is_visible("Recite next") and tab.count(css("main button")) == 0
  })
}

test "a listener isn't offered a way to record a student whose account is closed" with test_tabs {
  play(() => {
    school = School()
    school.teacher.send(Server.people.set_closed(school.yusuf_id, true))
    tab = school.bilal.open_tab("/students/{school.yusuf_id}")
    expect tab.texts(css("h1")) == ["Yusuf"] and tab.texts(css("main button")) == []
  })
}

test "both screens offer to record exactly whom the server would accept" with test_tabs {
  set_time_limit(2m)
  play(() => {
    (school, (_, id)) = (School(), enrolled("Zayd", each(Role.all)))
    school.teacher.send(Server.people.set_closed(id, each(false, true)))
    var mistaken = List<Text>()
    for listener in [copy school.teacher, copy school.bilal, copy school.yusuf] {
      for student_id in [copy id, copy school.bilal_id, copy school.yusuf_id] {
        reply = listener.post_call(Server.entries.record(student_id, school.mulk, 1, 5))
        for address in ["/students/{student_id}", "/students/{student_id}/{school.mulk}"] {
          tab = listener.open_tab(address)
          if tab.is_visible("Record a recitation") != (reply.status() == 200) {
            mistaken.push("{tab.title()} got {reply.status()}")
          }

          tab.close()
        }
      }
    }

    expect mistaken == []
  })
}

test "a listener who types An-Nas and presses Enter records An-Nas, and not An-Nasr"
    with test_tabs {
  play(() => {
    school = School()
    school.teacher.send(Server.chapters.add_portion(:amma))
    tab = school.bilal.open_tab("/students/{school.yusuf_id}")
    tab.click("Record a recitation")
    tab.type("Chapter", "An-Nas")
    tab.press("enter")
    tab.type("From verse", "1")
    tab.type("To verse", "3")
    tab.click("Record")
    expect school.stretches() == ["An-Nas 1-3"]
  })
}

test "Enter picks each chapter of the Quran by its number, its name, or its name with no article"
    with test_tabs {
  set_time_limit(5m)
  play(() => {
    (teacher, (_, id)) = (signed_in("teacher"), enrolled("Yusuf"))
    teacher.send(Server.chapters.add_portion(:whole))
    tab = teacher.open_tab("/students/{id}")
    tab.click("Record a recitation")
    var mistaken = List<Text>()
    for listed in teacher.send(Server.chapters.list()) {
      (number, name) = (listed.chapter.number, listed.chapter.name)
      letters = name.replace("-", "").replace(" ", "").replace("'", "")
      for typed in ["{number}", name, letters, (name.cut('-').1 else name).lower_ascii()] {
        tab.type("Chapter", typed)
        tab.press("enter")
        picked = tab.value("Chapter")
        if picked != "{number} {name}" { mistaken.push("{typed} gave {picked}") }
      }
    }

    expect mistaken == []
  })
}

test "Enter picks a chapter by its Arabic name, with or without the article, or by its number"
    with test_tabs {
  play(() => {
    (teacher, (_, yusuf_id)) = (signed_in("teacher"), enrolled("Yusuf"))
    hijr = teacher.send(Server.chapters.add(Chapter { number: 15, name: "الحجر", verse_count: 99 }))
    hajj = teacher.send(Server.chapters.add(Chapter { number: 22, name: "الحج", verse_count: 78 }))
    tab = teacher.open_tab("/students/{yusuf_id}")
    for (id, spellings) in [(hajj, ["حج", "الحج", "22"]), (hijr, ["حجر", "الحجر", "15"])] {
      for typed in spellings {
        tab.click("Record a recitation")
        tab.type("Chapter", typed)
        tab.press("enter")
        tab.type("From verse", "1")
        tab.type("To verse", "5")
        tab.click("Record")
        expect tab.count(css("dialog")) == 0
        expect newest(teacher).verses.from.chapter_id == id
      }
    }
  })
}
