// Stretches, joins and recitations that run on from one chapter into the next. Every answer was
// worked out by hand.
import calls { Seen }
import test_tabs { BrowserTab, css }
import server/scenarios
import ../share/quran { Verse }
import ../share/standard_chapters { standard_chapter }
import ./chapters { ListedChapter, ya_sin }
import ./entries { School }
import ./main { play }
import ./people { enrolled }
import ./register

with scenarios, test_tabs

// A school that has entered the whole Quran.
fn full_school() -> School {
  school = School()
  school.teacher.send(Server.chapters.add_portion(:whole))
  school
}

fn id_of(school: School, number: Int) -> Text {
  listed = school.teacher.send(Server.chapters.list())
  copy listed.first_where(it => it.chapter.number == number)?.id else panic("it's been entered")
}

// Has the teacher record each of these chapters from its first verse to its last.
fn hear_each(school: School, student_id: Str, numbers: [Int]) {
  for listed in school.teacher.send(Server.chapters.list()) {
    if numbers.has(listed.chapter.number) {
      _ = school.teacher.send(
        Server.entries.record(student_id, listed.id, 1, listed.chapter.verse_count)
      )
    }
  }
}

// Has Bilal record Yusuf from a verse of one chapter to a verse of another.
fn hear(school: School, from: Int, first: Verse, to: Int, last: Verse) -> Text {
  (first_id, last_id) = (id_of(school, from), id_of(school, to))
  school.bilal.send(Server.entries.record(school.yusuf_id, first_id, first, last, last_id))
}

// The verses heard, the unheard joins, the longest stretch and the whole chapters.
pub fn totals(tab: BrowserTab) -> List<Text> { tab.texts(css(".stats dd")) }

pub fn suggestion(tab: BrowserTab) -> Text? { copy tab.texts(css(".suggestion h2")).first() }

test "the suggestion takes in a whole short chapter, if it has been entered and the gap is no wider" {
  play(() => {
    school = School()
    (has_kawthar, last) = each((true, 7), (true, 6), (false, 7))
    for number in 107..=109 {
      if number != 108 or has_kawthar {
        _ = school.teacher.send(Server.chapters.add(standard_chapter(number)))
      }
    }

    _ = school.bilal.send(Server.entries.record(school.yusuf_id, id_of(school, 107), 1, last))
    hear_each(school, school.yusuf_id, [109])
    tab = school.yusuf.open_tab("/")
    expect totals(tab)[1] == "0"
    if has_kawthar and last == 7 {
      expect suggestion(tab) == "Al-Ma'un 7 to Al-Kafirun 1"
      expect tab.texts(css(".why")) == [
        "These 5 verses, in one clean recitation, would make one stretch of 16 verses. That takes learning 3 new verses.",
      ]
      expect tab.texts(css(".bank")) == ["Al-Ma'un 1–7", "Al-Kafirun 1–6"]
      expect tab.texts(css(".stone")) == ["7", "1", "2", "3", "1"]
    } else {
      expect suggestion(tab) is none
    }
  })
}

test "a tie between chapters goes to the earlier pair, and An-Nas doesn't lead to Al-Fatihah" {
  play(() => {
    (school, (zayd, zayd_id)) = (full_school(), enrolled("Zayd"))
    hear_each(school, school.yusuf_id, [108, 109, 110])
    hear_each(school, zayd_id, [114, 1])
    tab = school.yusuf.open_tab("/")
    expect suggestion(tab) == "Al-Kawthar 3 to Al-Kafirun 1"
    expect tab.texts(css(".open-joins strong"))
      == ["Al-Kawthar 3 into Al-Kafirun 1", "Al-Kafirun 6 into An-Nasr 1"]
    expect tab.texts(css(".open-joins small"))[0] == "Unites Al-Kawthar 1–3 and Al-Kafirun 1–6"

    of_zayd = zayd.open_tab("/")
    expect totals(of_zayd) == ["13", "0", "7 verses", "2"] and suggestion(of_zayd) is none
    expect school.bilal.open_tab("/").texts(css("tr:nth-child(2) td"))
      == ["Yusuf", "Al-Kawthar 3 to Al-Kafirun 1", "now", "2", "12", "3"]
  })
}

// ## Recording

test "a juz is one entry, which each of its chapters lists, and which is struck out whole" {
  play(() => {
    (school, (zayd, _)) = (full_school(), enrolled("Zayd", :senior))
    id = hear(school, 78, 1, 114, 6)
    record = school.yusuf.open_tab("/")
    expect totals(record) == ["564", "0", "564 verses", "37"] and suggestion(record) is none
    expect record.texts(css(".what")) == ["An-Naba 1 to An-Nas 6"]
    tab = school.bilal.open_tab("/register")
    expect tab.texts(css(".what")) == ["Yusuf · An-Naba 1 to An-Nas 6"]

    his_own = Server.entries.record(school.bilal_id, id_of(school, 78), 1, 6, id_of(school, 114))
    expect school.bilal.send(his_own) fails e and e.kind is :forbidden
    expect zayd.send(Server.entries.strike_out(id, "")) fails e and e.kind is :forbidden

    tab.visit("/students/{school.yusuf_id}/{id_of(school, 77)}")
    expect tab.texts(css(".what")) == []
    tab.visit("/students/{school.yusuf_id}")
    tab.click("Al-Fil")
    for label in ["Strike out An-Naba 1 to An-Nas 6", "Strike it out"] { tab.click(label) }
    expect tab.texts(css(".struck .what")) == ["An-Naba 1 to An-Nas 6"]
    record.reload()
    expect totals(record) == ["0", "0", "0 verses", "0"]
  })
}

test "a stretch's length counts its verses in every chapter, and one may make a chapter whole" {
  play(() => {
    school = full_school()
    for (from, first, to, last) in [
      (67, 1, 67, 6), (67, 7, 67, 12), (67, 21, 68, 5), (68, 6, 68, 8),
    ] {
      _ = hear(school, from, first, to, last)
    }

    tab = school.yusuf.open_tab("/")
    expect totals(tab) == ["30", "2", "15 verses", "0"] and suggestion(tab) == "Al-Qalam 5–6"
    expect tab.has_text(css(".why"), "would make one stretch of 18 verses.")
    expect tab.texts(css(".bank")) == ["Al-Mulk 21 to Al-Qalam 5", "Al-Qalam 6–8"]

    _ = hear(school, 67, 12, 67, 21)
    tab.reload()
    expect totals(tab) == ["38", "2", "29 verses", "0"] and suggestion(tab) == "Al-Mulk 6–7"
    expect tab.is_visible("30 of 30 verses")

    _ = hear(school, 67, 6, 67, 7)
    tab.reload()
    expect totals(tab) == ["38", "1", "35 verses", "1"]
    expect school.stretches() == ["Al-Mulk 1 to Al-Qalam 5", "Al-Qalam 6-8"]
  })
}

test "a stretch that's as long as a chapter, but runs on, isn't called the whole chapter" {
  play(() => {
    school = full_school()
    _ = hear(school, 67, 6, 67, 20)
    _ = hear(school, 67, 21, 68, 5)
    expect school.yusuf.open_tab("/").has_text(css(".why"), "would make one stretch of 30 verses.")
  })
}

// A school that has entered only Al-Mulk and these.
fn school_with(numbers: [Int]) -> School {
  school = School()
  school.teacher.send(Server.chapters.remove(Seen.of(ListedChapter {
    id: school.yasin,
    chapter: ya_sin,
  })))

  for number in numbers {
    _ = school.teacher.send(Server.chapters.add(standard_chapter(number)))
  }

  school
}

test "a recitation runs forward, between verses, through chapters that have been entered" {
  play(() => {
    school = school_with([69, 72])
    expect hear(school, 67, 30, each(69, 72), 1) fails e
      and e.message == "Chapter 68 is on the way, and a teacher hasn't entered it yet."

    _ = school.teacher.send(Server.chapters.add(standard_chapter(68)))
    expect hear(school, 68, 1, 67, 30) fails e
      and e.message == "A recitation runs forward, and Al-Mulk comes before Al-Qalam."
    expect hear(school, 67, 31, 68, 1) fails e and e.message == "Al-Mulk ends at verse 30."
    expect hear(school, 67, 1, 68, 53) fails e and e.message == "Al-Qalam ends at verse 52."
    expect school.bilal.send(
      Server.entries.record(school.yusuf_id, school.mulk, 1, 2, "other")
    ) fails e and e.kind is :not_found
    expect school.teacher.send(Server.register.of_school(none, "")).entries.is_empty()

    _ = hear(school, 67, 30, 69, 1)
    expect totals(school.yusuf.open_tab("/")) == ["54", "0", "54 verses", "1"]
  })
}

test "a recitation doesn't run on from An-Nas into Al-Fatihah" {
  play(() => {
    expect hear(full_school(), 114, 6, 1, 1) fails e and e.field == "last_chapter_id"
  })
}
