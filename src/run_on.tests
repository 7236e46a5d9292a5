// Stretches, joins and recitations that run on from one chapter into the next. Every answer was
// worked out by hand.
import test_tabs { BrowserTab, css }
import server/scenarios
import ../share/standard_chapters { standard_chapter }
import ./chapters
import ./entries { School }
import ./main { play }
import ./people { enrolled }

with scenarios, test_tabs

// A school that has entered the whole Quran.
fn full_school() -> School {
  school = School()
  school.teacher.send(Server.chapters.add_portion(:whole))
  school
}

fn id_of(school: School, number: Int) -> Text {
  listed = school.teacher.send(Server.chapters.list())
  copy listed.first_where(it => it.chapter.number == number)?.id else panic("it's been entered")
}

// Has the teacher record each of these chapters from its first verse to its last.
fn hear_each(school: School, student_id: Str, numbers: [Int]) {
  for listed in school.teacher.send(Server.chapters.list()) {
    if numbers.has(listed.chapter.number) {
      _ = school.teacher.send(
        Server.entries.record(student_id, listed.id, 1, listed.chapter.verse_count)
      )
    }
  }
}

// The verses heard, the unheard joins, the longest stretch and the whole chapters.
pub fn totals(tab: BrowserTab) -> List<Text> { tab.texts(css(".stats dd")) }

pub fn suggestion(tab: BrowserTab) -> Text? { copy tab.texts(css(".suggestion h2")).first() }

test "the suggestion takes in a whole short chapter, if it has been entered and the gap is no wider" {
  play(() => {
    school = School()
    (has_kawthar, last) = each((true, 7), (true, 6), (false, 7))
    for number in 107..=109 {
      if number != 108 or has_kawthar {
        _ = school.teacher.send(Server.chapters.add(standard_chapter(number)))
      }
    }

    _ = school.bilal.send(Server.entries.record(school.yusuf_id, id_of(school, 107), 1, last))
    hear_each(school, school.yusuf_id, [109])
    tab = school.yusuf.open_tab("/")
    expect totals(tab)[1] == "0"
    if has_kawthar and last == 7 {
      expect suggestion(tab) == "Al-Ma'un 7 to Al-Kafirun 1"
      expect tab.texts(css(".why")) == [
        "These 5 verses, in one clean recitation, would make one stretch of 16 verses. That takes learning 3 new verses.",
      ]
      expect tab.texts(css(".bank")) == ["Al-Ma'un 1–7", "Al-Kafirun 1–6"]
      expect tab.texts(css(".stone")) == ["7", "1", "2", "3", "1"]
    } else {
      expect suggestion(tab) is none
    }
  })
}

test "a tie between chapters goes to the earlier pair, and An-Nas doesn't lead to Al-Fatihah" {
  play(() => {
    (school, (zayd, zayd_id)) = (full_school(), enrolled("Zayd"))
    hear_each(school, school.yusuf_id, [108, 109, 110])
    hear_each(school, zayd_id, [114, 1])
    tab = school.yusuf.open_tab("/")
    expect suggestion(tab) == "Al-Kawthar 3 to Al-Kafirun 1"
    expect tab.texts(css(".open-joins strong"))
      == ["Al-Kawthar 3 into Al-Kafirun 1", "Al-Kafirun 6 into An-Nasr 1"]
    expect tab.texts(css(".open-joins small"))[0] == "Unites Al-Kawthar 1–3 and Al-Kafirun 1–6"

    of_zayd = zayd.open_tab("/")
    expect totals(of_zayd) == ["13", "0", "7 verses", "2"] and suggestion(of_zayd) is none
    expect school.bilal.open_tab("/").texts(css("tr:nth-child(2) td"))
      == ["Yusuf", "Al-Kawthar 3 to Al-Kafirun 1", "now", "2", "12", "3"]
  })
}
