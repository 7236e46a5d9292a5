// These read back what a student's record shows. Every answer was worked out by hand.
import calls { Edit, Seen }
import test_tabs { css }
import server/scenarios { becomes_true }
import ../share/quran { Chapter }
import ./chapters { ListedChapter }
import ./entries
import ./helpers { School, al_mulk, enrolled, in_mulk, mid_term, play, suggestion, totals, ya_sin }
import ./people

with scenarios, test_tabs

test "a student sees their stretches, their unheard joins and what to recite next" {
  play(() => {
    school = mid_term()
    tab = school.yusuf.open_tab("/students/{school.yusuf_id}")
    expect totals(tab) == ["64", "3", "21 verses", "1"]
    expect tab.texts(css(".chapter h3")) == ["36 Ya-Sin", "67 Al-Mulk"]
    expect tab.texts(css(".chapter small"))
      == ["33 of 83 verses", "1–6 · 7–12 · 40–60", "27 of 30 verses", "1–3 · 4–15 · 16–27"]
    expect tab.texts(css(".whole-chapters a")) == ["Al-Ikhlas"]
    expect tab.texts(css(".open-joins strong"))
      == ["Al-Mulk 15 into 16", "Al-Mulk 3 into 4", "Ya-Sin 6 into 7"]
    expect tab.texts(css(".open-joins small"))[0] == "Unites 4–15 and 16–27"

    expect suggestion(tab) == "Al-Mulk 15–16"
    expect tab.is_visible(
      "These 2 verses, in one clean recitation, would make one stretch of 24 verses."
    )
    expect tab.texts(css(".bank")) == ["4–15", "16–27"] and tab.texts(css(".stone")) == ["15", "16"]
  })
}

test "a senior's links lead to their own record, which says that nothing has been heard yet" {
  play(() => {
    tab = School().bilal.open_tab("/")
    expect tab.texts(css("nav a")) == ["Students", "Register", "My record"]
    tab.click("My record")
    expect tab.title() == "Bilal"
    expect tab.is_visible("What you've recited from memory, without a slip")
    expect tab.is_visible(
      "Nothing has been heard yet. The first clean recitation begins the first stretch."
    )
  })
}

test "a record's screen says so once its chapter is removed, or if there's no such student" {
  play(() => {
    school = School()
    tab = school.bilal.open_tab("/students/{school.yusuf_id}/{school.yasin}")
    expect tab.title() == "Ya-Sin · Yusuf"
    listed = ListedChapter { id: school.yasin, chapter: ya_sin }
    school.teacher.send(Server.chapters.remove(Seen.of(listed)))
    expect becomes_true(5s, () => tab.is_visible("That chapter has been removed."))
    expect tab.is_visible("Go to the first page")

    tab.visit("/students/nobody")
    expect tab.is_visible("There's no such student.")
  })
}

test "the record and the list of students both suggest the gap between the longest two" {
  play(() => {
    school = School()
    for (first, last) in [(1, 4), (8, 11), (20, 24), (26, 29)] {
      _ = school.hear(school.bilal, in_mulk(first, last))
    }

    tab = school.yusuf.open_tab("/")
    expect suggestion(tab) == "Al-Mulk 24–26"
    expect tab.has_text(css(".why"), "one stretch of 10 verses. That takes learning 1 new verse.")
    expect school.bilal.open_tab("/").texts(css("td .badge")) == ["Al-Mulk 24–26"]
  })
}

test "a long list of joins is cut short until it's asked for" {
  play(() => {
    school = School()
    for verse in 1..=11 { _ = school.hear(school.bilal, in_mulk(verse, verse)) }
    tab = school.yusuf.open_tab("/")
    expect tab.count(css(".open-joins li")) == 8
    tab.click("Show all 10")
    expect tab.count(css(".open-joins li")) == 10
  })
}

test "a chapter's strip is drawn to scale" {
  play(() => {
    school = School()
    for (first, last) in [(4, 15), (16, 18)] { _ = school.hear(school.bilal, in_mulk(first, last)) }
    tab = school.yusuf.open_tab("/students/{school.yusuf_id}")
    expect tab.attribute(css(".bar:first-child"), "style") == "left: 10%; width: 40%;"
    expect tab.attribute(css(".mark"), "style") == "left: 50%;"
  })
}

test "an open record follows what's heard, from nothing to a whole chapter" {
  play(() => {
    school = School()
    tab = school.yusuf.open_tab("/students/{school.yusuf_id}")
    expect totals(tab) == ["0", "0", "0 verses", "0"]

    for (first, last) in [(1, 10), (13, 30)] { _ = school.hear(school.bilal, in_mulk(first, last)) }
    expect becomes_true(5s, () => tab.is_visible("Al-Mulk 10–13"))
    expect tab.has_text(
      css(".why"),
      "the whole chapter one stretch. That takes learning 2 new verses.",
    )
    expect tab.texts(css(".stone.new")) == ["11", "12"]

    _ = school.hear(school.bilal, in_mulk(10, 13))
    expect becomes_true(5s, () => totals(tab) == ["30", "0", "30 verses", "1"])
    expect tab.count(css(".suggestion")) == 0
  })
}

test "a chapter's beads show which verses are heard, and which are joined" {
  play(() => {
    school = School()
    for (first, last) in [(1, 3), (4, 5), (7, 7), (29, 30)] {
      _ = school.hear(school.bilal, in_mulk(first, last))
    }

    _ = school.teacher.send(Server.entries.record(school.yusuf_id, school.yasin, 1, 12))
    tab = school.yusuf.open_tab("/")
    tab.click(css(".chapter:last-of-type"))
    expect tab.is_visible("8 of 30 verses heard, in 4 stretches")
    expect tab.count(css(".bead")) == 30 and tab.count(css("main button")) == 0
    expect tab.texts(css(".bead.heard")) == ["1", "2", "3", "4", "5", "7", "29", "30"]
    expect tab.texts(css(".out-joined")) == ["1", "2", "4", "29"]
    expect tab.texts(css(".in-joined")) == ["2", "3", "5", "30"]
    expect tab.texts(css(".out-open")) == ["3"] and tab.texts(css(".in-open")) == ["4"]
    expect tab.texts(css(".open-joins strong")) == ["Al-Mulk 3 into 4"]
  })
}

test "a listener records by pressing two beads, in either order" {
  play(() => {
    school = School()
    tab = school.bilal.open_tab("/students/{school.yusuf_id}/{school.mulk}")
    expect tab.is_visible("None of its 30 verses heard yet")
    for label in ["Verse 9", "Start again", "Verse 1", "Verse 12", "Record"] { tab.click(label) }
    expect school.stretches() == ["Al-Mulk 1-12"]
    for label in ["Verse 30", "Verse 12", "Record"] { tab.click(label) }
    expect tab.is_visible("All 30 verses, joined from first to last")
  })
}

const closed_notice = "This student's account is closed, so nothing more can be recorded."

test "a closed student's record says so, until their account is reopened" {
  play(() => {
    school = School()
    tab = school.bilal.open_tab("/students/{school.yusuf_id}{each("", "/{school.mulk}")}")
    expect not tab.is_visible(closed_notice)
    for is_closed in [true, false] {
      school.teacher.send(Server.people.set_closed(school.yusuf_id, is_closed))
      expect becomes_true(1m, () => tab.is_visible(closed_notice) == is_closed)
    }
  })
}

test "a student isn't told that another's account is closed, nor a senior that a teacher's is" {
  play(() => {
    (school, (_, idris_id)) = (School(), enrolled("Idris", :teacher))
    expect school.yusuf.send(Server.students.is_closed(school.bilal_id)) fails e
      and e.kind is :forbidden
    school.teacher.send(Server.people.set_closed(idris_id, true))
    expect not school.bilal.send(Server.students.is_closed(idris_id))
  })
}

// Arabic turns around any numbers that follow it, so that verses 1–10 would read as "10–1".
test "every screen draws a chapter's name and then its verses, whichever names are Arabic" {
  set_time_limit(2m)
  (student, chapter) = (each("Yusuf", "يوسف"), each("Al-Mulk", "الملك"))
  play(() => {
    school = School()
    renamed = Edit.of(al_mulk, Chapter { ..al_mulk, name: chapter })
    _ = school.teacher.send(Server.chapters.update(school.mulk, renamed))
    _ = school.teacher.send(Server.people.rename(school.yusuf_id, Edit.of("Yusuf", student)))
    _ = school.teacher.send(Server.people.rename(school.bilal_id, Edit.of("Bilal", "بلال")))
    for (first, last) in [(1, 10), (11, 20)] { _ = school.hear(school.bilal, in_mulk(first, last)) }

    (tab, record) = (school.teacher.open_tab("/"), "/students/{school.yusuf_id}")
    for (address, count) in [
      ("/", 1),
      ("/register", 2),
      (record, 4),
      ("{record}/{school.mulk}", 3),
    ] {
      tab.visit(address)
      passages = tab.bounding_boxes(css(":is(span, strong):has(> bdi)", showing: chapter))
      names = tab.bounding_boxes(css(":is(span, strong) > bdi", text: chapter))
      expect passages.size == count
      expect names.map(it => it.x.round()) == passages.map(it => it.x.round())
    }
  })
}
