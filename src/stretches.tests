// How entries add up to stretches, and which join is suggested. share/ has the tests that need no
// server. Every answer was worked out by hand.
import test_tabs { css }
import server/scenarios
import ../share/standard_chapters { standard_chapter }
import ./chapters
import ./entries
import ./helpers { School, enrolled, full_school, in_mulk, passage, play, suggestion, totals }
import ./people

with scenarios, test_tabs

test "touching ranges stay separate until one recitation crosses the join" {
  play(() => {
    school = School()
    _ = school.hear(school.teacher, in_mulk(1, 10))
    _ = school.hear(school.bilal, in_mulk(11, 30))
    expect school.stretches() == ["Al-Mulk 1-10", "Al-Mulk 11-30"]
    _ = school.hear(school.bilal, in_mulk(10, 11))
    expect school.stretches() == ["Al-Mulk 1-30"]
  })
}

test "a recitation by another student, or from another chapter, joins nothing" {
  play(() => {
    school = School()
    for (first, last) in [(1, 10), (11, 20)] {
      _ = school.hear(school.teacher, in_mulk(first, last))
    }

    _ = school.teacher.send(Server.entries.record(school.bilal_id, school.mulk, 10, 11))
    _ = school.teacher.send(Server.entries.record(school.yusuf_id, school.yasin, 10, 11))
    expect school.stretches() == ["Ya-Sin 10-11", "Al-Mulk 1-10", "Al-Mulk 11-20"]
  })
}

test "a stretch's length counts its verses in every chapter, and one may make a chapter whole" {
  play(() => {
    school = full_school()
    for (from, first, to, last) in [
      (67, 1, 67, 6), (67, 7, 67, 12), (67, 21, 68, 5), (68, 6, 68, 8),
    ] {
      _ = school.hear(school.bilal, passage(from, first, to, last))
    }

    tab = school.yusuf.open_tab("/")
    expect totals(tab) == ["30", "2", "15 verses", "0"] and suggestion(tab) == "Al-Qalam 5–6"
    expect tab.has_text(css(".why"), "would make one stretch of 18 verses.")
    expect tab.texts(css(".bank")) == ["Al-Mulk 21 to Al-Qalam 5", "Al-Qalam 6–8"]

    _ = school.hear(school.bilal, in_mulk(12, 21))
    tab.reload()
    expect totals(tab) == ["38", "2", "29 verses", "0"] and suggestion(tab) == "Al-Mulk 6–7"
    expect tab.is_visible("30 of 30 verses")

    _ = school.hear(school.bilal, in_mulk(6, 7))
    tab.reload()
    expect totals(tab) == ["38", "1", "35 verses", "1"]
    expect school.stretches() == ["Al-Mulk 1 to Al-Qalam 5", "Al-Qalam 6-8"]
  })
}

test "the whole Quran, heard a chapter at a time, is made one stretch by one entry" {
  set_time_limit(2m)
  play(() => {
    school = full_school()
    school.hear_each(school.yusuf_id, List.filled_by(114, i => i + 1))
    tab = school.bilal.open_tab("/students/{school.yusuf_id}")
    expect totals(tab) == ["6,236", "113", "286 verses", "114"]
    expect suggestion(tab) == "Al-Baqarah 286 to Al Imran 1"

    tab.click("Record a recitation")
    for (typed, picked, last) in [
      ("yasin", "36 Ya-Sin", 83),
      ("naziat", "79 An-Nazi'at", 46),
      ("ya sin", "36 Ya-Sin", 83),
      ("qaf", "50 Qaf", 45),
      ("fatihah", "1 Al-Fatihah", 7),
    ] {
      tab.type("Chapter", typed)
      tab.press("enter")
      expect tab.value("Chapter") == picked and tab.is_visible("Its last verse is {last}.")
    }

    tab.type("From verse", "1")
    tab.click("It ends in a later chapter")
    tab.type("To chapter", "nas")
    tab.press("enter")
    tab.type("To verse", "6")
    expect tab.is_visible("This unites 114 stretches into Al-Fatihah 1 to An-Nas 6.")
    tab.click("Record")
    expect totals(tab) == ["6,236", "0", "6,236 verses", "114"]
    expect school.stretches() == ["Al-Fatihah 1 to An-Nas 6"]

    school.teacher.send(Server.people.set_closed(school.yusuf_id, true))
    tab.reload()
    expect tab.has_text(css("main"), "This student's account is closed")
  })
}

// ## The suggestion

test "the record and the list of students both suggest the gap between the longest two" {
  play(() => {
    school = School()
    for (first, last) in [(1, 4), (8, 11), (20, 24), (26, 29)] {
      _ = school.hear(school.bilal, in_mulk(first, last))
    }

    tab = school.yusuf.open_tab("/")
    expect suggestion(tab) == "Al-Mulk 24–26"
    expect tab.has_text(css(".why"), "one stretch of 10 verses. That takes learning 1 new verse.")
    expect school.bilal.open_tab("/").texts(css("td .badge")) == ["Al-Mulk 24–26"]
  })
}

test "the suggestion takes in a whole short chapter, if it has been entered and the gap is no wider" {
  play(() => {
    school = School()
    (has_kawthar, last) = each((true, 7), (true, 6), (false, 7))
    for number in 107..=109 {
      if number != 108 or has_kawthar {
        _ = school.teacher.send(Server.chapters.add(standard_chapter(number)))
      }
    }

    _ = school.bilal.send(Server.entries.record(school.yusuf_id, school.chapter_id(107), 1, last))
    school.hear_each(school.yusuf_id, [109])
    tab = school.yusuf.open_tab("/")
    expect totals(tab)[1] == "0"
    if has_kawthar and last == 7 {
      expect suggestion(tab) == "Al-Ma'un 7 to Al-Kafirun 1"
      expect tab.texts(css(".why")) == [
        "These 5 verses, in one clean recitation, would make one stretch of 16 verses. That takes learning 3 new verses.",
      ]
      expect tab.texts(css(".bank")) == ["Al-Ma'un 1–7", "Al-Kafirun 1–6"]
      expect tab.texts(css(".stone")) == ["7", "1", "2", "3", "1"]
    } else {
      expect suggestion(tab) is none
    }
  })
}

test "a tie between chapters goes to the earlier pair, and An-Nas doesn't lead to Al-Fatihah" {
  play(() => {
    (school, (zayd, zayd_id)) = (full_school(), enrolled("Zayd"))
    school.hear_each(school.yusuf_id, [108, 109, 110])
    school.hear_each(zayd_id, [114, 1])
    tab = school.yusuf.open_tab("/")
    expect suggestion(tab) == "Al-Kawthar 3 to Al-Kafirun 1"
    expect tab.texts(css(".open-joins strong"))
      == ["Al-Kawthar 3 into Al-Kafirun 1", "Al-Kafirun 6 into An-Nasr 1"]
    expect tab.texts(css(".open-joins small"))[0] == "Unites Al-Kawthar 1–3 and Al-Kafirun 1–6"

    of_zayd = zayd.open_tab("/")
    expect totals(of_zayd) == ["13", "0", "7 verses", "2"] and suggestion(of_zayd) is none
    expect school.bilal.open_tab("/").texts(css("tr:nth-child(2) td"))
      == ["Yusuf", "Al-Kawthar 3 to Al-Kafirun 1", "now", "2", "12", "3"]
  })
}

test "a stretch that's as long as a chapter, but runs on, isn't called the whole chapter" {
  play(() => {
    school = full_school()
    _ = school.hear(school.bilal, in_mulk(6, 20))
    _ = school.hear(school.bilal, passage(67, 21, 68, 5))
    expect school.yusuf.open_tab("/").has_text(css(".why"), "would make one stretch of 30 verses.")
  })
}
