// Stretches, joins and recitations that run on from one chapter into the next. Every answer was
// worked out by hand.
import calls { Edit, Seen }
import test_tabs { css }
import server/scenarios { wait }
import ../share/quran { Chapter }
import ../share/standard_chapters { standard_chapter }
import ./chapters { ListedChapter }
import ./entries
import ./helpers {
  School, enrolled, full_school, in_mulk, in_register, passage, play, suggestion, totals, ya_sin,
}
import ./people

with scenarios, test_tabs

test "the suggestion takes in a whole short chapter, if it has been entered and the gap is no wider" {
  play(() => {
    school = School()
    (has_kawthar, last) = each((true, 7), (true, 6), (false, 7))
    for number in 107..=109 {
      if number != 108 or has_kawthar {
        _ = school.teacher.send(Server.chapters.add(standard_chapter(number)))
      }
    }

    _ = school.bilal.send(Server.entries.record(school.yusuf_id, school.chapter_id(107), 1, last))
    school.hear_each(school.yusuf_id, [109])
    tab = school.yusuf.open_tab("/")
    expect totals(tab)[1] == "0"
    if has_kawthar and last == 7 {
      expect suggestion(tab) == "Al-Ma'un 7 to Al-Kafirun 1"
      expect tab.texts(css(".why")) == [
        "These 5 verses, in one clean recitation, would make one stretch of 16 verses. That takes learning 3 new verses.",
      ]
      expect tab.texts(css(".bank")) == ["Al-Ma'un 1–7", "Al-Kafirun 1–6"]
      expect tab.texts(css(".stone")) == ["7", "1", "2", "3", "1"]
    } else {
      expect suggestion(tab) is none
    }
  })
}

test "a tie between chapters goes to the earlier pair, and An-Nas doesn't lead to Al-Fatihah" {
  play(() => {
    (school, (zayd, zayd_id)) = (full_school(), enrolled("Zayd"))
    school.hear_each(school.yusuf_id, [108, 109, 110])
    school.hear_each(zayd_id, [114, 1])
    tab = school.yusuf.open_tab("/")
    expect suggestion(tab) == "Al-Kawthar 3 to Al-Kafirun 1"
    expect tab.texts(css(".open-joins strong"))
      == ["Al-Kawthar 3 into Al-Kafirun 1", "Al-Kafirun 6 into An-Nasr 1"]
    expect tab.texts(css(".open-joins small"))[0] == "Unites Al-Kawthar 1–3 and Al-Kafirun 1–6"

    of_zayd = zayd.open_tab("/")
    expect totals(of_zayd) == ["13", "0", "7 verses", "2"] and suggestion(of_zayd) is none
    expect school.bilal.open_tab("/").texts(css("tr:nth-child(2) td"))
      == ["Yusuf", "Al-Kawthar 3 to Al-Kafirun 1", "now", "2", "12", "3"]
  })
}

// ## Recording

test "a juz is one entry, which each of its chapters lists, and which is struck out whole" {
  play(() => {
    (school, (zayd, _)) = (full_school(), enrolled("Zayd", :senior))
    id = school.hear(school.bilal, passage(78, 1, 114, 6))
    record = school.yusuf.open_tab("/")
    expect totals(record) == ["564", "0", "564 verses", "37"] and suggestion(record) is none
    expect record.texts(css(".what")) == ["An-Naba 1 to An-Nas 6"]
    tab = school.bilal.open_tab("/register")
    expect tab.texts(css(".what")) == ["Yusuf · An-Naba 1 to An-Nas 6"]

    his_own =
      Server.entries.record(school.bilal_id, school.chapter_id(78), 1, 6, school.chapter_id(114))
    expect school.bilal.send(his_own) fails e and e.kind is :forbidden
    expect zayd.send(Server.entries.strike_out(id, "")) fails e and e.kind is :forbidden

    tab.visit("/students/{school.yusuf_id}/{school.chapter_id(77)}")
    expect tab.texts(css(".what")) == []
    tab.visit("/students/{school.yusuf_id}")
    tab.click("Al-Fil")
    for label in ["Strike out An-Naba 1 to An-Nas 6", "Strike it out"] { tab.click(label) }
    expect tab.texts(css(".struck .what")) == ["An-Naba 1 to An-Nas 6"]
    record.reload()
    expect totals(record) == ["0", "0", "0 verses", "0"]
  })
}

test "a stretch's length counts its verses in every chapter, and one may make a chapter whole" {
  play(() => {
    school = full_school()
    for (from, first, to, last) in [
      (67, 1, 67, 6), (67, 7, 67, 12), (67, 21, 68, 5), (68, 6, 68, 8),
    ] {
      _ = school.hear(school.bilal, passage(from, first, to, last))
    }

    tab = school.yusuf.open_tab("/")
    expect totals(tab) == ["30", "2", "15 verses", "0"] and suggestion(tab) == "Al-Qalam 5–6"
    expect tab.has_text(css(".why"), "would make one stretch of 18 verses.")
    expect tab.texts(css(".bank")) == ["Al-Mulk 21 to Al-Qalam 5", "Al-Qalam 6–8"]

    _ = school.hear(school.bilal, in_mulk(12, 21))
    tab.reload()
    expect totals(tab) == ["38", "2", "29 verses", "0"] and suggestion(tab) == "Al-Mulk 6–7"
    expect tab.is_visible("30 of 30 verses")

    _ = school.hear(school.bilal, in_mulk(6, 7))
    tab.reload()
    expect totals(tab) == ["38", "1", "35 verses", "1"]
    expect school.stretches() == ["Al-Mulk 1 to Al-Qalam 5", "Al-Qalam 6-8"]
  })
}

test "a stretch that's as long as a chapter, but runs on, isn't called the whole chapter" {
  play(() => {
    school = full_school()
    _ = school.hear(school.bilal, in_mulk(6, 20))
    _ = school.hear(school.bilal, passage(67, 21, 68, 5))
    expect school.yusuf.open_tab("/").has_text(css(".why"), "would make one stretch of 30 verses.")
  })
}

// A school that has entered only Al-Mulk and these.
fn school_with(numbers: [Int]) -> School {
  school = School()
  school.teacher.send(Server.chapters.remove(Seen.of(ListedChapter {
    id: school.yasin,
    chapter: ya_sin,
  })))

  for number in numbers {
    _ = school.teacher.send(Server.chapters.add(standard_chapter(number)))
  }

  school
}

test "a recitation runs forward, between verses, through chapters that have been entered" {
  play(() => {
    school = school_with([69, 72])
    expect school.hear(school.bilal, passage(67, 30, each(69, 72), 1)) fails e
      and e.message == "Chapter 68 is on the way, and a teacher hasn't entered it yet."

    _ = school.teacher.send(Server.chapters.add(standard_chapter(68)))
    expect school.hear(school.bilal, passage(68, 1, 67, 30)) fails e
      and e.message == "A recitation runs forward, and Al-Mulk comes before Al-Qalam."
    expect school.hear(school.bilal, passage(67, 31, 68, 1)) fails e
      and e.message == "Al-Mulk ends at verse 30."
    expect school.hear(school.bilal, passage(67, 1, 68, 53)) fails e
      and e.message == "Al-Qalam ends at verse 52."
    expect school.bilal.send(
      Server.entries.record(school.yusuf_id, school.mulk, 1, 2, "other")
    ) fails e and e.kind is :not_found
    expect in_register(school.teacher).is_empty()

    _ = school.hear(school.bilal, passage(67, 30, 69, 1))
    expect totals(school.yusuf.open_tab("/")) == ["54", "0", "54 verses", "1"]
  })
}

test "a recitation doesn't run on from An-Nas into Al-Fatihah" {
  play(() => {
    school = full_school()
    expect school.hear(school.bilal, passage(114, 6, 1, 1)) fails e and e.field == "last_chapter_id"
  })
}

// ## What a record shows

test "a record shows the stretches that run on, and how each chapter stands with those beside it" {
  play(() => {
    school = school_with([66, 68, 69, 70, 71, 73])
    school.hear_each(school.yusuf_id, [66, 73])
    for (from, first, to, last) in [(67, 1, 67, 6), (67, 21, 69, 52), (70, 44, 71, 3)] {
      _ = school.hear(school.bilal, passage(from, first, to, last))
    }

    tab = school.yusuf.open_tab("/")
    expect tab.texts(css(".across div")) == ["Al-Mulk 21 to Al-Haqqah 52", "Al-Ma'arij 44 to Nuh 3"]
    expect tab.texts(css(".across small")) == ["114 verses", "4 verses"]
    expect tab.texts(css(".ranges")) == ["1–6 · 21–30", "44", "1–3"]
    expect tab.texts(css(".chapter .neighbor")) == [
      "Unheard join from At-Tahrim", "Joined to Al-Qalam", "Not joined to Al-Haqqah",
      "Joined to Nuh", "Joined to Al-Ma'arij",
    ]
    expect tab.attribute(css(".mark"), "style") == "left: 0%;"

    expect tab.texts(css(".whole-chapters a"))
      == ["At-Tahrim", "Al-Qalam", "Al-Haqqah", "Al-Muzzammil"]
    expect tab.texts(css(".whole-chapters .neighbor")) == [
      "Unheard join into Al-Mulk",
      "Joined to Al-Mulk",
      "Joined to Al-Haqqah",
      "Joined to Al-Qalam",
      "Not joined to Al-Ma'arij",
    ]
    expect tab.texts(css("li > .joined + a")) == ["Al-Qalam", "Al-Haqqah"]
    expect tab.texts(css("li > a:has(+ .joined)")) == ["Al-Qalam"]
    expect tab.texts(css("li > a:has(+ .open)")) == ["At-Tahrim"]
    expect tab.texts(css(".apart a")) == ["At-Tahrim", "Al-Haqqah", "Al-Muzzammil"]

    tab.visit("/students/{school.yusuf_id}/{school.mulk}")
    expect tab.is_visible("16 of 30 verses heard, in 2 stretches")
    expect tab.texts(css(".neighbor")) == ["Unheard join from At-Tahrim", "Joined to Al-Qalam"]
    expect tab.texts(css(".in-open")) == ["1"] and tab.texts(css(".out-joined")).last() == "30"
    expect tab.texts(css(".open-joins strong")) == ["At-Tahrim 12 into Al-Mulk 1"]
  })
}

test "a long list of stretches that run on is cut short until it's asked for" {
  play(() => {
    school = full_school()
    for number in 100..110 {
      _ = school.hear(
        school.bilal,
        passage(number, standard_chapter(number).verse_count, number + 1, 1),
      )
    }

    tab = school.yusuf.open_tab("/")
    expect tab.count(css(".across li")) == 8
    tab.click("Show all 10 stretches")
    expect tab.count(css(".across li")) == 10
  })
}

test "a record with 113 unheard joins fits a phone's width, and a few of its screens" {
  set_time_limit(2m)
  play(() => {
    school = full_school()
    school.hear_each(school.yusuf_id, List.filled_by(114, i => i + 1))
    tab = school.bilal.open_tab("/students/{school.yusuf_id}")
    tab.resize(360, 800)
    expect tab.count(css(".open-joins li")) == 8 and tab.is_visible("Show all 113")
    expect tab.bounding_box(css("main")).height < 5.0 * 800.0
    expect tab.bounding_boxes(css("main :is(a, button, .bank, .place)"))
      .all(it => it.x + it.width <= 360.0)
  })
}

test "a join's small print keeps each name whole and with its verses, at any width" {
  set_time_limit(2m)
  play(() => {
    school = full_school()
    school.hear_each(school.yusuf_id, [111, 112])
    _ = school.hear(school.bilal, passage(113, 1, 114, 6))
    tab = school.bilal.open_tab("/students/{school.yusuf_id}")
    expect tab.texts(css(".open-joins small")) == [
      "Unites Al-Ikhlas 1–4 and Al-Falaq 1 to An-Nas 6",
      "Unites Al-Masad 1–5 and Al-Ikhlas 1–4",
    ]
    places = css(".open-joins small .place")
    expect tab.texts(places)
      == ["Al-Ikhlas 1–4", "Al-Falaq 1", "An-Nas 6", "Al-Masad 1–5", "Al-Ikhlas 1–4"]

    for width in 260..=420 by 20 {
      tab.resize(width, 800)
      expect tab.bounding_boxes(places).all(it => it.height < 25.0)  // None has wrapped.
    }
  })
}

test "a passage that runs on reads from its start to its end, though its chapters' names are Arabic" {
  play(() => {
    school = school_with([68])
    for (number, name) in [(67, "الملك"), (68, "القلم")] {
      expect correct(school, number, Chapter { ..standard_chapter(number), name }) is none
    }

    _ = school.hear(school.bilal, passage(67, 21, 68, 5))
    tab = school.bilal.open_tab("/register")
    names = tab.bounding_boxes(css(".place bdi")).map(it => it.x.round())
    expect names == tab.bounding_boxes(css(".place")).map(it => it.x.round())
    expect names.size == 2 and names[0] < names[1]
  })
}

// ## The form

test "a listener records into a later chapter, and is shown its length and its joins first" {
  play(() => {
    school = school_with([69])
    _ = school.hear(school.bilal, in_mulk(1, 29))
    _ = school.hear(school.bilal, passage(69, 2, 69, 5))
    tab = school.bilal.open_tab("/students/{school.yusuf_id}")
    for label in ["Record a recitation", "It ends in a later chapter"] { tab.click(label) }
    expect tab.is_focused("To chapter")
    for (label, typed) in [("Chapter", "mulk"), ("To chapter", "haqqah")] {
      tab.type(label, typed)
      tab.press("enter")
    }

    expect tab.texts(css(".last-verse")) == ["Its last verse is 30.", "Its last verse is 52."]
    tab.type("From verse", "30")
    tab.type("To verse", "1")
    expect tab.texts(css(".effect p")) == []
    tab.click("Record")
    expect tab.texts(css(".field-error"))
      == ["Chapter 68 is on the way, and a teacher hasn't entered it yet."]

    _ = school.teacher.send(Server.chapters.add(standard_chapter(68)))
    wait(5s)
    expect tab.texts(css(".effect p")) == [
      "Al-Mulk 30 to Al-Haqqah 1 is 54 verses.",
      "This begins a new stretch.",
      "The join from Al-Mulk 29 into Al-Mulk 30 stays unheard.",
      "The join from Al-Haqqah 1 into Al-Haqqah 2 stays unheard.",
    ]
    tab.click("Record")
    expect tab.is_visible("Recorded Al-Mulk 30 to Al-Haqqah 1 for Yusuf.")
    expect school.stretches() == ["Al-Mulk 1-29", "Al-Mulk 30 to Al-Haqqah 1", "Al-Haqqah 2-5"]
  })
}

test "recording within one chapter takes the same keys as it did" {
  play(() => {
    school = school_with([68])
    tab = school.bilal.open_tab("/students/{school.yusuf_id}")
    tab.click("Record a recitation")
    expect tab.is_focused("Chapter")
    for key in ["6", "8", "enter", "tab", "3", "tab", "9", "enter"] { tab.press(key) }
    expect school.stretches() == ["Al-Qalam 3-9"]
  })
}

test "a later chapter only counts while its box is ticked" {
  play(() => {
    school = school_with([68])
    school.hear_each(school.yusuf_id, [67, 68])
    tab = school.bilal.open_tab("/students/{school.yusuf_id}")
    tab.click("I heard this")
    expect tab.is_focused("From verse")
    for _ in 0..2 { tab.click("It ends in a later chapter") }
    expect tab.value("To chapter") == "68 Al-Qalam"
    tab.click("It ends in a later chapter")
    tab.type("To verse", "30")
    expect tab.texts(css(".effect p")) == [
      "This is revision within 1–30.",
      "The join from Al-Mulk 30 into Al-Qalam 1 stays unheard.",
    ]
    tab.click("Record")
    expect tab.texts(css(".what"))[0] == "Al-Mulk 30"
  })
}

test "an open record and its form carry on when the chapters are corrected under them" {
  play(() => {
    school = school_with([68])
    school.hear_each(school.yusuf_id, [67, 68])
    tab = school.bilal.open_tab("/students/{school.yusuf_id}")
    tab.click("I heard this")
    tab.type("To chapter", "qalam")
    tab.press("enter")

    // Adding an earlier chapter shifts every position.
    _ = school.teacher.send(Server.chapters.add(standard_chapter(1)))
    renamed = Chapter { number: 68, name: "Nun", verse_count: 53 }
    expect correct(school, 68, renamed, confirmed_entries: 1) is none
    wait(each(0s, 5s))
    tab.click("Record")
    expect school.stretches() == ["Al-Mulk 1 to Nun 52"]
    expect tab.texts(css(".across div")) == ["Al-Mulk 1 to Nun 52"]
  })
}

test "a bead that was pressed before its chapter was shortened isn't taken for one in the next" {
  play(() => {
    school = school_with([68])
    tab = school.bilal.open_tab("/students/{school.yusuf_id}/{school.mulk}")
    tab.click("Verse 30")
    expect correct(school, 67, Chapter { ..standard_chapter(67), verse_count: 28 }) is none
    wait(5s)
    for label in ["Verse 5", "Record"] { tab.click(label) }
    expect tab.is_visible("Al-Mulk ends at verse 28.") and school.stretches().is_empty()
  })
}

test "the whole Quran, heard a chapter at a time, is made one stretch by one entry" {
  set_time_limit(2m)
  play(() => {
    school = full_school()
    school.hear_each(school.yusuf_id, List.filled_by(114, i => i + 1))
    tab = school.bilal.open_tab("/students/{school.yusuf_id}")
    expect totals(tab) == ["6,236", "113", "286 verses", "114"]
    expect suggestion(tab) == "Al-Baqarah 286 to Al Imran 1"

    tab.click("Record a recitation")
    for (typed, picked, last) in [
      ("yasin", "36 Ya-Sin", 83),
      ("naziat", "79 An-Nazi'at", 46),
      ("ya sin", "36 Ya-Sin", 83),
      ("qaf", "50 Qaf", 45),
      ("fatihah", "1 Al-Fatihah", 7),
    ] {
      tab.type("Chapter", typed)
      tab.press("enter")
      expect tab.value("Chapter") == picked and tab.is_visible("Its last verse is {last}.")
    }

    tab.type("From verse", "1")
    tab.click("It ends in a later chapter")
    tab.type("To chapter", "nas")
    tab.press("enter")
    tab.type("To verse", "6")
    expect tab.is_visible("This unites 114 stretches into Al-Fatihah 1 to An-Nas 6.")
    tab.click("Record")
    expect totals(tab) == ["6,236", "0", "6,236 verses", "114"]
    expect school.stretches() == ["Al-Fatihah 1 to An-Nas 6"]

    school.teacher.send(Server.people.set_closed(school.yusuf_id, true))
    tab.reload()
    expect tab.has_text(css("main"), "This student's account is closed")
  })
}

// ## Correcting a chapter

// Returns why the correction was refused, or none if it was saved.
fn correct(school: School, was: Int, now: Chapter, confirmed_entries: Int = 0) -> Text? {
  id = school.chapter_id(was)
  change = Edit.of(school.teacher.send(Server.chapters.one(id)), now)
  _ = school.teacher.send(Server.chapters.update(id, change, confirmed_entries)) catch e {
    expect e.kind is :invalid
    return e.message
  }

  none
}

const number_rule = "Its number can't change while an entry runs on into it or out of it."
const count_rule = "Its verse count can't change while an entry runs on past its last verse."
const asks_first = "That chapter has entries, so confirm the change."

test "an entry that runs on holds its chapters' numbers and counts, until it's struck out" {
  play(() => {
    school = school_with([68, 69])
    id = school.hear(school.bilal, passage(67, 30, 69, 2))
    in_the_way = "1 entry is in the way: Yusuf's Al-Mulk 30 to Al-Haqqah 2."
    for was in 67..=69 {
      for (number, confirmed) in [(76, 0), (76, 1), (if was == 67 { 68 } else { 67 }, 1)] {
        expect correct(school, was, Chapter { ..standard_chapter(was), number }, confirmed)
          == "{number_rule} {in_the_way}"
      }
    }

    for (was, verse_count) in [(67, 31), (68, 51), (68, 53)] {
      expect correct(school, was, Chapter { ..standard_chapter(was), verse_count })
        == "{count_rule} {in_the_way}"
    }

    (qalam, haqqah) = (standard_chapter(68), standard_chapter(69))
    for verse_count in [60, 2] {
      expect correct(school, 69, Chapter { ..haqqah, verse_count }) is none
    }

    expect correct(school, 69, Chapter { ..haqqah, verse_count: 1 })
      == "An entry goes up to verse 2. If it's wrong, strike it out first."
    expect correct(school, 68, Chapter { ..qalam, name: "Nun" }) == asks_first
    expect school.teacher.send(Server.chapters.entry_count(school.chapter_id(68))) == 1
    expect school.stretches() == ["Al-Mulk 30 to Al-Haqqah 2"]

    school.teacher.send(Server.entries.strike_out(id, ""))
    expect correct(school, 68, Chapter { ..qalam, verse_count: 51 }) is none
    moved = Chapter { ..qalam, number: 76 }
    expect correct(school, 68, moved) == asks_first
    expect correct(school, 68, moved, confirmed_entries: 1) is none
    removal =
      Server.chapters.remove(Seen.of(ListedChapter { id: school.chapter_id(76), chapter: moved }))
    expect school.teacher.send(removal) fails e
      and e.message == "Al-Qalam has entries, so it can't be removed."

    added = school.teacher.send(Server.chapters.add(Chapter { ..qalam, name: "Nun" }))
    expect school.teacher.send(Server.chapters.entry_count(added)) == 0
    tab = school.yusuf.open_tab("/students/{school.yusuf_id}/{added}")
    expect tab.texts(css(".what")) == []
    tab.visit("/students/{school.yusuf_id}/{school.chapter_id(76)}")
    expect tab.texts(css(".what")) == ["Al-Mulk 30 to Al-Haqqah 2"]
  })
}

test "the form says how many entries are in the way, and leaves out those that aren't" {
  play(() => {
    school = school_with([68, 69])
    school.teacher.send(
      Server.entries.strike_out(school.hear(school.bilal, passage(67, 1, 69, 1)), "")
    )
    for (from, first, to, last) in [(68, 1, 68, 52), (67, 30, 68, 52), (68, 50, 69, 3)] {
      _ = school.hear(school.bilal, passage(from, first, to, last))
    }

    tab = school.teacher.open_tab("/chapters")
    for label in ["Change Al-Qalam", "Edit"] { tab.click(label) }
    tab.type("Verse count", "53")
    tab.click("Save")
    expect tab.texts(css(".field-error"))
      == ["{count_rule} 1 entry is in the way: Yusuf's Al-Qalam 50 to Al-Haqqah 3."]
    tab.type("Number in the Quran", "76")
    tab.click("Save")
    expect tab.texts(css(".field-error"))
      == ["{number_rule} 2 entries are in the way, such as Yusuf's Al-Mulk 30 to Al-Qalam 52."]
  })
}

test "an entry that's struck out is still listed once its chapters have changed places" {
  play(() => {
    school = school_with([68])
    school.teacher.send(
      Server.entries.strike_out(school.hear(school.bilal, passage(67, 30, 68, 5)), "")
    )
    moved = Chapter { number: 76, name: "Al-Mulk", verse_count: 3 }
    expect correct(school, 67, moved, confirmed_entries: 1) is none
    expect school.yusuf.open_tab("/").texts(css(".what")) == ["Al-Mulk 30 to Al-Qalam 5"]
  })
}
