import calls { Edit }
import test_tabs { css }
import server/scenarios { wait }
import ./entries
import ./helpers { School, enrolled, in_mulk, mid_term, play, signed_in }
import ./people

with scenarios, test_tabs

test "a student sees who heard each entry, and why one was struck out" {
  play(() => {
    school = mid_term()
    _ = school.teacher.send(Server.entries.record(school.bilal_id, school.yasin, 70, 83))
    tab = school.yusuf.open_tab("/")
    expect tab.count(css(".entries li")) == 9 and tab.count(css(".entries button")) == 0
    expect tab.texts(css(".struck .what")) == ["Al-Mulk 14–30"]
    expect tab.texts(css(".struck small")) == [
      "Heard by Bilal on Mar 1, 2027, 9:00 AM",
      "Struck out by Teacher on Mar 1, 2027: He was prompted.",
    ]
    tab.click("Ya-Sin 1–6")
    expect tab.texts(css(".what")) == ["Ya-Sin 40–60", "Ya-Sin 7–12", "Ya-Sin 1–6"]
  })
}

test "a senior is offered only their own entries to strike out, and the join then reopens" {
  play(() => {
    school = School()
    for (first, last) in [(1, 10), (11, 20)] {
      _ = school.hear(school.teacher, in_mulk(first, last))
    }

    _ = school.hear(school.bilal, in_mulk(10, 11))
    expect school.teacher.open_tab("/register").count(css(".entries button")) == 6

    tab = school.bilal.open_tab("/students/{school.yusuf_id}")
    expect tab.texts(css(".entries button")) == ["Wrong student", "Strike out"]
    tab.click("Strike out Al-Mulk 10–11")
    tab.click("Strike it out")
    expect tab.texts(css(".open-joins strong")) == ["Al-Mulk 10 into 11"]
    expect tab.count(css(".entries button")) == 0
  })
}

test "the register has every entry once, newest first, and can be narrowed to a listener" {
  play(() => {
    school = School()
    _ = school.teacher.send(Server.entries.record(school.bilal_id, school.yasin, 1, 12))
    for verse in 1..=30 { _ = school.hear(school.bilal, in_mulk(verse, verse)) }
    tab = school.teacher.open_tab("/register")
    listed = tab.texts(css(".what"))
    expect listed.first() == "Yusuf · Al-Mulk 30" and listed.last() == "Yusuf · Al-Mulk 1"
    tab.click("Older entries")
    expect tab.texts(css(".what")) == ["Bilal · Ya-Sin 1–12"]
    tab.click("Newest entries")
    expect tab.texts(css(".what")) == listed
    tab.click("Only mine")
    expect tab.texts(css(".what")) == ["Bilal · Ya-Sin 1–12"]
  })
}

test "pressing a listener's name narrows the register to their entries, until everyone's are asked for" {
  play(() => {
    school = School()
    _ = school.hear(school.bilal, in_mulk(1, 10))
    _ = school.hear(school.teacher, in_mulk(11, 20))
    tab = school.teacher.open_tab("/register")
    tab.click("Bilal")
    expect tab.is_visible("Only the entries by Bilal")
    expect tab.texts(css(".what")) == ["Yusuf · Al-Mulk 1–10"]
    tab.click("Show everyone's")
    expect tab.texts(css(".what")) == ["Yusuf · Al-Mulk 11–20", "Yusuf · Al-Mulk 1–10"]
  })
}

test "a student can't list anyone else's entries" {
  play(() => {
    school = School()
    expect school.yusuf.open_tab("/register")
      .is_visible("That's only for teachers and appointed seniors.")
    expect school.yusuf.send(Server.register.of_student(school.bilal_id, none, "")) fails e
      and e.kind is :forbidden
  })
}

test "an entry keeps the day it was heard, and its strike has the day it was struck out" {
  play(() => {
    school = School()
    id = school.hear(school.bilal, in_mulk(1, 10))
    wait(48h)
    signed_in("teacher").send(Server.entries.strike_out(id, "He was prompted."))
    expect signed_in("Yusuf").open_tab("/").texts(css(".struck small")) == [
      "Heard by Bilal on Mar 1, 2027, 9:00 AM",
      "Struck out by Teacher on Mar 3, 2027: He was prompted.",
    ]
  })
}

test "the register reads from student to chapter to verses, though the student's name is Arabic" {
  play(() => {
    school = School()
    _ = school.teacher.send(Server.people.rename(school.yusuf_id, Edit.of("Yusuf", "يوسف")))
    _ = school.hear(school.bilal, in_mulk(1, 10))
    tab = school.teacher.open_tab("/register")
    student = tab.bounding_box(css(".what a", text: "يوسف"))
    expect student.x < tab.bounding_box(css(".what bdi", text: "Al-Mulk")).x
  })
}

test "a list only says that it has no entries if it has none, on whichever page it's emptied" {
  play(() => {
    (school, (_, zayd_id)) = (School(), enrolled("Zayd"))
    (address, page_size) = each(
      ("/students/{school.yusuf_id}", 10),
      ("/students/{school.yusuf_id}/{school.mulk}", 10),
      ("/register", 30),
      ("/register?listener={school.bilal_id}", 30),
    )
    tab = school.teacher.open_tab(address)
    expect tab.is_visible("There are no entries yet.") and not tab.is_visible("Newest entries")

    page = each(1, 2)
    ids = List.filled_by(page * page_size + 2, _ => school.hear(school.bilal, in_mulk(1, 10)))
    tab.reload()
    for _ in 0..page { tab.click("Older entries") }
    for left in [1, 0] {
      school.bilal.send(Server.entries.move(ids[left], zayd_id))
      wait(5s)
      expect tab.count(css(".entries li")) == left and tab.is_visible("Newest entries")
      expect not tab.is_visible("There are no entries yet.")
      expect tab.is_visible("There are no older entries.") == (left == 0)
    }
  })
}
