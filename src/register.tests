// The lists of entries, in the register and on a record.
import test_tabs { css }
import server/scenarios { wait }
import ./entries
import ./helpers { School, choose_student, enrolled, full_school, in_mulk, mid_term, play }

with scenarios, test_tabs

test "a student sees who heard each entry, and why one was struck out" {
  play(() => {
    school = mid_term()
    _ = school.teacher.send(Server.entries.record(school.bilal_id, school.yasin, 70, 83))
    tab = school.yusuf.open_tab("/")
    expect tab.count(css(".entries li")) == 9 and tab.count(css(".entries button")) == 0
    expect tab.texts(css(".struck .what")) == ["Al-Mulk 14–30"]
    expect tab.texts(css(".struck small")) == [
      "Heard by Bilal on Mar 1, 2027, 9:00 AM",
      "Struck out by Teacher on Mar 1, 2027: He was prompted.",
    ]
    tab.click("Ya-Sin 1–6")
    expect tab.texts(css(".what")) == ["Ya-Sin 40–60", "Ya-Sin 7–12", "Ya-Sin 1–6"]
  })
}

test "the register has every entry once, newest first, and can be narrowed to a listener" {
  play(() => {
    school = School()
    _ = school.teacher.send(Server.entries.record(school.bilal_id, school.yasin, 1, 12))
    for verse in 1..=30 { _ = school.hear(school.bilal, in_mulk(verse, verse)) }
    tab = school.teacher.open_tab("/register")
    listed = tab.texts(css(".what"))
    expect listed.first() == "Yusuf · Al-Mulk 30" and listed.last() == "Yusuf · Al-Mulk 1"
    tab.click("Older entries")
    expect tab.texts(css(".what")) == ["Bilal · Ya-Sin 1–12"]
    tab.click("Newest entries")
    expect tab.texts(css(".what")) == listed
    tab.click("Only mine")
    expect tab.texts(css(".what")) == ["Bilal · Ya-Sin 1–12"]
  })
}

test "pressing a listener's name narrows the register to their entries, until everyone's are asked for" {
  play(() => {
    school = School()
    _ = school.hear(school.bilal, in_mulk(1, 10))
    _ = school.hear(school.teacher, in_mulk(11, 20))
    tab = school.teacher.open_tab("/register")
    tab.click("Bilal")
    expect tab.is_visible("Only the entries by Bilal")
    expect tab.texts(css(".what")) == ["Yusuf · Al-Mulk 1–10"]
    tab.click("Show everyone's")
    expect tab.texts(css(".what")) == ["Yusuf · Al-Mulk 11–20", "Yusuf · Al-Mulk 1–10"]
  })
}

test "a list only says that it has no entries if it has none, on whichever page it's emptied" {
  play(() => {
    (school, (_, zayd_id)) = (School(), enrolled("Zayd"))
    (address, page_size) = each(
      ("/students/{school.yusuf_id}", 10),
      ("/students/{school.yusuf_id}/{school.mulk}", 10),
      ("/register", 30),
      ("/register?listener={school.bilal_id}", 30),
    )
    tab = school.teacher.open_tab(address)
    expect tab.is_visible("There are no entries yet.") and not tab.is_visible("Newest entries")

    page = each(1, 2)
    ids = List.filled_by(page * page_size + 2, _ => school.hear(school.bilal, in_mulk(1, 10)))
    tab.reload()
    for _ in 0..page { tab.click("Older entries") }
    for left in [1, 0] {
      school.bilal.send(Server.entries.move(ids[left], zayd_id))
      wait(5s)
      expect tab.count(css(".entries li")) == left and tab.is_visible("Newest entries")
      expect not tab.is_visible("There are no entries yet.")
      expect tab.is_visible("There are no older entries.") == (left == 0)
    }
  })
}

test "an older page whose only entry is moved says that there are no older ones" {
  play(() => {
    (school, _, (_, idris_id)) = (full_school(), enrolled("Zayd"), enrolled("Idris"))
    for verse in 1..=11 { _ = school.hear(school.bilal, in_mulk(verse, verse)) }
    tab = school.teacher.open_tab("/students/{school.yusuf_id}{each("", "/{school.mulk}")}")
    tab.click("Older entries")
    choose_student(tab, "Al-Mulk 1", "Zayd")
    tab.click("Move it")
    for _ in 0..2 {
      expect tab.is_visible("There are no older entries.")
      tab.reload()
    }

    tab.click("Newest entries")
    expect tab.texts(css(".what"))[..2] == ["Al-Mulk 1", "Al-Mulk 11"]
    expect tab.texts(css(".line .what")) == ["Al-Mulk 1"]
    tab.visit("/students/{idris_id}")
    expect tab.is_visible("There are no entries yet.")
  })
}
