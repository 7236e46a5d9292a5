// The form for recording, and who is offered it. Its chapter picker is in pickers.tests.
import test_tabs { css }
import server/scenarios { wait }
import ../share/quran { Chapter }
import ../share/standard_chapters { standard_chapter }
import ./chapters
import ./entries
import ./helpers { School, enrolled, in_mulk, mid_term, passage, play, school_with }
import ./people
import ./roles { Role }

with scenarios, test_tabs

test "a senior records a range, is warned that it only touches, and then hears the join" {
  play(() => {
    school = School()
    _ = school.hear(school.teacher, in_mulk(1, 10))
    tab = school.bilal.open_tab("/students/{school.yusuf_id}")
    tab.click("Record a recitation")
    tab.type("Chapter", "mulk")
    tab.press("enter")
    tab.type("From verse", "11")
    tab.type("To verse", "31")
    tab.click("Record")
    expect tab.is_visible("Al-Mulk ends at verse 30.")
    tab.type("To verse", "20")
    expect tab.texts(css(".effect p"))
      == ["This begins a new stretch.", "The join from 10 into 11 stays unheard."]
    tab.click("Record")
    expect school.stretches() == ["Al-Mulk 1-10", "Al-Mulk 11-20"]

    expect tab.is_visible("Recorded 10 verses of Al-Mulk for Yusuf.")
    tab.click(each("I heard this", "Record Al-Mulk 10–11"))
    expect tab.value("Chapter") == "67 Al-Mulk"
    expect tab.texts(css(".effect p")) == ["This unites 1–10 and 11–20."]
    tab.click("Record")
    expect school.stretches() == ["Al-Mulk 1-20"] and tab.count(css("dialog")) == 0
  })
}

test "a recitation within one chapter is recorded by keyboard, with no stop at a second chapter" {
  play(() => {
    school = school_with([68])
    tab = school.bilal.open_tab("/students/{school.yusuf_id}")
    tab.click("Record a recitation")
    expect tab.is_focused("Chapter")
    for key in ["6", "8", "enter", "tab", "3", "tab", "9", "enter"] { tab.press(key) }
    expect school.stretches() == ["Al-Qalam 3-9"]
  })
}

test "verses can be typed in Arabic digits" {
  play(() => {
    school = School()
    tab = school.bilal.open_tab("/students/{school.yusuf_id}/{school.mulk}")
    tab.click("Record a recitation")
    tab.type("From verse", "١١")
    tab.type("To verse", "٢٠")
    tab.click("Record")
    expect school.stretches() == ["Al-Mulk 11-20"]
  })
}

test "a listener records by pressing two beads, in either order" {
  play(() => {
    school = School()
    tab = school.bilal.open_tab("/students/{school.yusuf_id}/{school.mulk}")
    expect tab.is_visible("None of its 30 verses heard yet")
    for label in ["Verse 9", "Start again", "Verse 1", "Verse 12", "Record"] { tab.click(label) }
    expect school.stretches() == ["Al-Mulk 1-12"]
    for label in ["Verse 30", "Verse 12", "Record"] { tab.click(label) }
    expect tab.is_visible("All 30 verses, joined from first to last")
  })
}

test "a listener records into a later chapter, and is shown its length and its joins first" {
  play(() => {
    school = school_with([69])
    _ = school.hear(school.bilal, in_mulk(1, 29))
    _ = school.hear(school.bilal, passage(69, 2, 69, 5))
    tab = school.bilal.open_tab("/students/{school.yusuf_id}")
    for label in ["Record a recitation", "It ends in a later chapter"] { tab.click(label) }
    expect tab.is_focused("To chapter")
    for (label, typed) in [("Chapter", "mulk"), ("To chapter", "haqqah")] {
      tab.type(label, typed)
      tab.press("enter")
    }

    expect tab.texts(css(".last-verse")) == ["Its last verse is 30.", "Its last verse is 52."]
    tab.type("From verse", "30")
    tab.type("To verse", "1")
    expect tab.texts(css(".effect p")) == []
    tab.click("Record")
    expect tab.texts(css(".field-error"))
      == ["Chapter 68 is on the way, and a teacher hasn't entered it yet."]

    _ = school.teacher.send(Server.chapters.add(standard_chapter(68)))
    wait(5s)
    expect tab.texts(css(".effect p")) == [
      "Al-Mulk 30 to Al-Haqqah 1 is 54 verses.",
      "This begins a new stretch.",
      "The join from Al-Mulk 29 into Al-Mulk 30 stays unheard.",
      "The join from Al-Haqqah 1 into Al-Haqqah 2 stays unheard.",
    ]
    tab.click("Record")
    expect tab.is_visible("Recorded Al-Mulk 30 to Al-Haqqah 1 for Yusuf.")
    expect school.stretches() == ["Al-Mulk 1-29", "Al-Mulk 30 to Al-Haqqah 1", "Al-Haqqah 2-5"]
  })
}

test "a later chapter only counts while its box is ticked" {
  play(() => {
    school = school_with([68])
    school.hear_each(school.yusuf_id, [67, 68])
    tab = school.bilal.open_tab("/students/{school.yusuf_id}")
    tab.click("I heard this")
    expect tab.is_focused("From verse")
    for _ in 0..2 { tab.click("It ends in a later chapter") }
    expect tab.value("To chapter") == "68 Al-Qalam"
    tab.click("It ends in a later chapter")
    tab.type("To verse", "30")
    expect tab.texts(css(".effect p")) == [
      "This is revision within 1–30.",
      "The join from Al-Mulk 30 into Al-Qalam 1 stays unheard.",
    ]
    tab.click("Record")
    expect tab.texts(css(".what"))[0] == "Al-Mulk 30"
  })
}

// ## Changes while it's open

test "an open form keeps its verses when the suggestion moves on, and the next starts afresh" {
  play(() => {
    school = mid_term()
    tab = school.bilal.open_tab("/students/{school.yusuf_id}")
    tab.click("I heard this")
    _ = school.hear(school.teacher, in_mulk(15, 16))
    wait(5s)
    expect tab.value("From verse") == "15" and tab.is_visible("This is revision within 4–27.")
    tab.type("To verse", "29")
    tab.click("Cancel")
    tab.click("I heard this")
    expect (tab.value("From verse"), tab.value("To verse")) == ("3", "4")
  })
}

test "an open record and its form carry on when the chapters are corrected under them" {
  play(() => {
    school = school_with([68])
    school.hear_each(school.yusuf_id, [67, 68])
    tab = school.bilal.open_tab("/students/{school.yusuf_id}")
    tab.click("I heard this")
    tab.type("To chapter", "qalam")
    tab.press("enter")

    // Adding an earlier chapter shifts every position.
    _ = school.teacher.send(Server.chapters.add(standard_chapter(1)))
    renamed = Chapter { number: 68, name: "Nun", verse_count: 53 }
    expect school.correct_chapter(68, renamed, confirmed_entries: 1) is none
    wait(each(0s, 5s))
    tab.click("Record")
    expect school.stretches() == ["Al-Mulk 1 to Nun 52"]
    expect tab.texts(css(".across div")) == ["Al-Mulk 1 to Nun 52"]
  })
}

test "a bead that was pressed before its chapter was shortened isn't taken for one in the next" {
  play(() => {
    school = school_with([68])
    tab = school.bilal.open_tab("/students/{school.yusuf_id}/{school.mulk}")
    tab.click("Verse 30")
    expect school.correct_chapter(67, Chapter { ..standard_chapter(67), verse_count: 28 }) is none
    wait(5s)
    for label in ["Verse 5", "Record"] { tab.click(label) }
    expect tab.is_visible("Al-Mulk ends at verse 28.") and school.stretches().is_empty()
  })
}

// ## Who is offered it

test "a senior isn't offered a way to record on their own record" {
  play(() => {
    school = School()
    for verse in [1, 2] {
      _ = school.teacher.send(Server.entries.record(school.bilal_id, school.mulk, verse, verse))
    }

    tab = school.bilal.open_tab("/students/{school.bilal_id}")
    expect tab.is_visible("Recite next") and tab.count(css("main button")) == 0
  })
}

test "a listener isn't offered a way to record a student whose account is closed" {
  play(() => {
    school = School()
    school.teacher.send(Server.people.set_closed(school.yusuf_id, true))
    tab = school.bilal.open_tab("/students/{school.yusuf_id}")
    expect tab.texts(css("h1")) == ["Yusuf"] and tab.texts(css("main button")) == []
  })
}

test "both screens offer to record exactly whom the server would accept" {
  set_time_limit(2m)
  play(() => {
    (school, (_, id)) = (School(), enrolled("Zayd", each(Role.all)))
    school.teacher.send(Server.people.set_closed(id, each(false, true)))
    var mistaken = List<Text>()
    for listener in [copy school.teacher, copy school.bilal, copy school.yusuf] {
      for student_id in [copy id, copy school.bilal_id, copy school.yusuf_id] {
        reply = listener.post_call(Server.entries.record(student_id, school.mulk, 1, 5))
        for address in ["/students/{student_id}", "/students/{student_id}/{school.mulk}"] {
          tab = listener.open_tab(address)
          if tab.is_visible("Record a recitation") != (reply.status() == 200) {
            mistaken.push("{tab.title()} got {reply.status()}")
          }

          tab.close()
        }
      }
    }

    expect mistaken == []
  })
}
