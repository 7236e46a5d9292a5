// That the screens can be read on a phone, and when names are in Arabic.
import calls { Edit }
import test_tabs { css }
import server/scenarios
import ../share/quran { Chapter }
import ../share/standard_chapters { standard_chapter }
import ./chapters
import ./helpers {
  School, al_mulk, enrolled, full_school, in_mulk, move, newest, passage, play, school_with,
}
import ./people

with scenarios, test_tabs

// ## On a phone

test "a record with 113 unheard joins fits a phone's width, and a few of its screens" {
  set_time_limit(2m)
  play(() => {
    school = full_school()
    school.hear_each(school.yusuf_id, List.filled_by(114, i => i + 1))
    tab = school.bilal.open_tab("/students/{school.yusuf_id}")
    tab.resize(360, 800)
    expect tab.count(css(".open-joins li")) == 8 and tab.is_visible("Show all 113")
    expect tab.bounding_box(css("main")).height < 5.0 * 800.0
    expect tab.bounding_boxes(css("main :is(a, button, .bank, .place)"))
      .all(it => it.x + it.width <= 360.0)
  })
}

test "a join's small print keeps each name whole and with its verses, at any width" {
  set_time_limit(2m)
  play(() => {
    school = full_school()
    school.hear_each(school.yusuf_id, [111, 112])
    _ = school.hear(school.bilal, passage(113, 1, 114, 6))
    tab = school.bilal.open_tab("/students/{school.yusuf_id}")
    expect tab.texts(css(".open-joins small")) == [
      "Unites Al-Ikhlas 1–4 and Al-Falaq 1 to An-Nas 6",
      "Unites Al-Masad 1–5 and Al-Ikhlas 1–4",
    ]
    places = css(".open-joins small .place")
    expect tab.texts(places)
      == ["Al-Ikhlas 1–4", "Al-Falaq 1", "An-Nas 6", "Al-Masad 1–5", "Al-Ikhlas 1–4"]

    for width in 260..=420 by 20 {
      tab.resize(width, 800)
      expect tab.bounding_boxes(places).all(it => it.height < 25.0)  // None has wrapped.
    }
  })
}

test "on a phone, an entry's buttons leave room for who heard it and who moved it" {
  play(() => {
    (school, (_, zayd_id)) = (School(), enrolled("Zayd"))
    _ = school.hear(school.bilal, in_mulk(1, 10))
    move(school.teacher, newest(school.teacher), zayd_id)
    tab = school.teacher.open_tab("/register")
    tab.resize(360, 800)
    expect tab.bounding_box(css(".entries li > div")).width > 300.0
    expect tab.bounding_boxes(css(".entries button")).all(it => it.x + it.width <= 360.0)
  })
}

// ## Arabic names

// Arabic turns around any numbers that follow it, so that verses 1–10 would read as "10–1".
test "every screen draws a chapter's name and then its verses, whichever names are Arabic" {
  set_time_limit(2m)
  (student, chapter) = (each("Yusuf", "يوسف"), each("Al-Mulk", "الملك"))
  play(() => {
    school = School()
    renamed = Edit.of(al_mulk, Chapter { ..al_mulk, name: chapter })
    _ = school.teacher.send(Server.chapters.update(school.mulk, renamed))
    _ = school.teacher.send(Server.people.rename(school.yusuf_id, Edit.of("Yusuf", student)))
    _ = school.teacher.send(Server.people.rename(school.bilal_id, Edit.of("Bilal", "بلال")))
    for (first, last) in [(1, 10), (11, 20)] { _ = school.hear(school.bilal, in_mulk(first, last)) }

    (tab, record) = (school.teacher.open_tab("/"), "/students/{school.yusuf_id}")
    for (address, count) in [
      ("/", 1),
      ("/register", 2),
      (record, 4),
      ("{record}/{school.mulk}", 3),
    ] {
      tab.visit(address)
      passages = tab.bounding_boxes(css(":is(span, strong):has(> bdi)", showing: chapter))
      names = tab.bounding_boxes(css(":is(span, strong) > bdi", text: chapter))
      expect passages.size == count
      expect names.map(it => it.x.round()) == passages.map(it => it.x.round())
    }
  })
}

test "a passage that runs on reads from its start to its end, though its chapters' names are Arabic" {
  play(() => {
    school = school_with([68])
    for (number, name) in [(67, "الملك"), (68, "القلم")] {
      expect school.correct_chapter(number, Chapter { ..standard_chapter(number), name }) is none
    }

    _ = school.hear(school.bilal, passage(67, 21, 68, 5))
    tab = school.bilal.open_tab("/register")
    names = tab.bounding_boxes(css(".place bdi")).map(it => it.x.round())
    expect names == tab.bounding_boxes(css(".place")).map(it => it.x.round())
    expect names.size == 2 and names[0] < names[1]
  })
}

test "the register reads from student to chapter to verses, though the student's name is Arabic" {
  play(() => {
    school = School()
    _ = school.teacher.send(Server.people.rename(school.yusuf_id, Edit.of("Yusuf", "يوسف")))
    _ = school.hear(school.bilal, in_mulk(1, 10))
    tab = school.teacher.open_tab("/register")
    student = tab.bounding_box(css(".what a", text: "يوسف"))
    expect student.x < tab.bounding_box(css(".what bdi", text: "Al-Mulk")).x
  })
}
