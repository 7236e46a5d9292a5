// What a student's record and its chapters' screens show. Every answer was worked out by hand.
import calls { Seen }
import test_tabs { css }
import server/scenarios { becomes_true }
import ../share/standard_chapters { standard_chapter }
import ./chapters { ListedChapter }
import ./entries
import ./helpers {
  School, full_school, in_mulk, mid_term, passage, play, school_with, suggestion, totals, ya_sin,
}
import ./people

with scenarios, test_tabs

test "a student sees their stretches, their unheard joins and what to recite next" {
  play(() => {
    school = mid_term()
    tab = school.yusuf.open_tab("/students/{school.yusuf_id}")
    expect totals(tab) == ["64", "3", "21 verses", "1"]
    expect tab.texts(css(".chapter h3")) == ["36 Ya-Sin", "67 Al-Mulk"]
    expect tab.texts(css(".chapter small"))
      == ["33 of 83 verses", "1–6 · 7–12 · 40–60", "27 of 30 verses", "1–3 · 4–15 · 16–27"]
    expect tab.texts(css(".whole-chapters a")) == ["Al-Ikhlas"]
    expect tab.texts(css(".open-joins strong"))
      == ["Al-Mulk 15 into 16", "Al-Mulk 3 into 4", "Ya-Sin 6 into 7"]
    expect tab.texts(css(".open-joins small"))[0] == "Unites 4–15 and 16–27"

    expect suggestion(tab) == "Al-Mulk 15–16"
    expect tab.is_visible(
      "These 2 verses, in one clean recitation, would make one stretch of 24 verses."
    )
    expect tab.texts(css(".bank")) == ["4–15", "16–27"] and tab.texts(css(".stone")) == ["15", "16"]
  })
}

test "a senior's links lead to their own record, which says that nothing has been heard yet" {
  play(() => {
    tab = School().bilal.open_tab("/")
    expect tab.texts(css("nav a")) == ["Students", "Register", "My record"]
    tab.click("My record")
    expect tab.title() == "Bilal"
    expect tab.is_visible("What you've recited from memory, without a slip")
    expect tab.is_visible(
      "Nothing has been heard yet. The first clean recitation begins the first stretch."
    )
  })
}

test "a record's screen says so once its chapter is removed, or if there's no such student" {
  play(() => {
    school = School()
    tab = school.bilal.open_tab("/students/{school.yusuf_id}/{school.yasin}")
    expect tab.title() == "Ya-Sin · Yusuf"
    listed = ListedChapter { id: school.yasin, chapter: ya_sin }
    school.teacher.send(Server.chapters.remove(Seen.of(listed)))
    expect becomes_true(5s, () => tab.is_visible("That chapter has been removed."))
    expect tab.is_visible("Go to the first page")

    tab.visit("/students/nobody")
    expect tab.is_visible("There's no such student.")
  })
}

test "a long list of joins is cut short until it's asked for" {
  play(() => {
    school = School()
    for verse in 1..=11 { _ = school.hear(school.bilal, in_mulk(verse, verse)) }
    tab = school.yusuf.open_tab("/")
    expect tab.count(css(".open-joins li")) == 8
    tab.click("Show all 10")
    expect tab.count(css(".open-joins li")) == 10
  })
}

test "a record shows the stretches that run on, and how each chapter stands with those beside it" {
  play(() => {
    school = school_with([66, 68, 69, 70, 71, 73])
    school.hear_each(school.yusuf_id, [66, 73])
    for (from, first, to, last) in [(67, 1, 67, 6), (67, 21, 69, 52), (70, 44, 71, 3)] {
      _ = school.hear(school.bilal, passage(from, first, to, last))
    }

    tab = school.yusuf.open_tab("/")
    expect tab.texts(css(".across div")) == ["Al-Mulk 21 to Al-Haqqah 52", "Al-Ma'arij 44 to Nuh 3"]
    expect tab.texts(css(".across small")) == ["114 verses", "4 verses"]
    expect tab.texts(css(".ranges")) == ["1–6 · 21–30", "44", "1–3"]
    expect tab.texts(css(".chapter .neighbor")) == [
      "Unheard join from At-Tahrim", "Joined to Al-Qalam", "Not joined to Al-Haqqah",
      "Joined to Nuh", "Joined to Al-Ma'arij",
    ]
    expect tab.attribute(css(".mark"), "style") == "left: 0%;"

    expect tab.texts(css(".whole-chapters a"))
      == ["At-Tahrim", "Al-Qalam", "Al-Haqqah", "Al-Muzzammil"]
    expect tab.texts(css(".whole-chapters .neighbor")) == [
      "Unheard join into Al-Mulk",
      "Joined to Al-Mulk",
      "Joined to Al-Haqqah",
      "Joined to Al-Qalam",
      "Not joined to Al-Ma'arij",
    ]
    expect tab.texts(css("li > .joined + a")) == ["Al-Qalam", "Al-Haqqah"]
    expect tab.texts(css("li > a:has(+ .joined)")) == ["Al-Qalam"]
    expect tab.texts(css("li > a:has(+ .open)")) == ["At-Tahrim"]
    expect tab.texts(css(".apart a")) == ["At-Tahrim", "Al-Haqqah", "Al-Muzzammil"]

    tab.visit("/students/{school.yusuf_id}/{school.mulk}")
    expect tab.is_visible("16 of 30 verses heard, in 2 stretches")
    expect tab.texts(css(".neighbor")) == ["Unheard join from At-Tahrim", "Joined to Al-Qalam"]
    expect tab.texts(css(".in-open")) == ["1"] and tab.texts(css(".out-joined")).last() == "30"
    expect tab.texts(css(".open-joins strong")) == ["At-Tahrim 12 into Al-Mulk 1"]
  })
}

test "a long list of stretches that run on is cut short until it's asked for" {
  play(() => {
    school = full_school()
    for number in 100..110 {
      _ = school.hear(
        school.bilal,
        passage(number, standard_chapter(number).verse_count, number + 1, 1),
      )
    }

    tab = school.yusuf.open_tab("/")
    expect tab.count(css(".across li")) == 8
    tab.click("Show all 10 stretches")
    expect tab.count(css(".across li")) == 10
  })
}

test "a chapter's strip is drawn to scale" {
  play(() => {
    school = School()
    for (first, last) in [(4, 15), (16, 18)] { _ = school.hear(school.bilal, in_mulk(first, last)) }
    tab = school.yusuf.open_tab("/students/{school.yusuf_id}")
    expect tab.attribute(css(".bar:first-child"), "style") == "left: 10%; width: 40%;"
    expect tab.attribute(css(".mark"), "style") == "left: 50%;"
  })
}

test "an open record follows what's heard, from nothing to a whole chapter" {
  play(() => {
    school = School()
    tab = school.yusuf.open_tab("/students/{school.yusuf_id}")
    expect totals(tab) == ["0", "0", "0 verses", "0"]

    for (first, last) in [(1, 10), (13, 30)] { _ = school.hear(school.bilal, in_mulk(first, last)) }
    expect becomes_true(5s, () => tab.is_visible("Al-Mulk 10–13"))
    expect tab.has_text(
      css(".why"),
      "the whole chapter one stretch. That takes learning 2 new verses.",
    )
    expect tab.texts(css(".stone.new")) == ["11", "12"]

    _ = school.hear(school.bilal, in_mulk(10, 13))
    expect becomes_true(5s, () => totals(tab) == ["30", "0", "30 verses", "1"])
    expect tab.count(css(".suggestion")) == 0
  })
}

test "a chapter's beads show which verses are heard, and which are joined" {
  play(() => {
    school = School()
    for (first, last) in [(1, 3), (4, 5), (7, 7), (29, 30)] {
      _ = school.hear(school.bilal, in_mulk(first, last))
    }

    _ = school.teacher.send(Server.entries.record(school.yusuf_id, school.yasin, 1, 12))
    tab = school.yusuf.open_tab("/")
    tab.click(css(".chapter:last-of-type"))
    expect tab.is_visible("8 of 30 verses heard, in 4 stretches")
    expect tab.count(css(".bead")) == 30 and tab.count(css("main button")) == 0
    expect tab.texts(css(".bead.heard")) == ["1", "2", "3", "4", "5", "7", "29", "30"]
    expect tab.texts(css(".out-joined")) == ["1", "2", "4", "29"]
    expect tab.texts(css(".in-joined")) == ["2", "3", "5", "30"]
    expect tab.texts(css(".out-open")) == ["3"] and tab.texts(css(".in-open")) == ["4"]
    expect tab.texts(css(".open-joins strong")) == ["Al-Mulk 3 into 4"]
  })
}

const closed_notice = "This student's account is closed, so nothing more can be recorded."

test "a closed student's record says so, until their account is reopened" {
  play(() => {
    school = School()
    tab = school.bilal.open_tab("/students/{school.yusuf_id}{each("", "/{school.mulk}")}")
    expect not tab.is_visible(closed_notice)
    for is_closed in [true, false] {
      school.teacher.send(Server.people.set_closed(school.yusuf_id, is_closed))
      expect becomes_true(1m, () => tab.is_visible(closed_notice) == is_closed)
    }
  })
}
