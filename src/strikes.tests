// Striking an entry out.
import test_tabs { css }
import server/scenarios { wait }
import ./entries
import ./helpers { School, enrolled, in_mulk, notes, play, signed_in, verses_of }

with scenarios

test "a join comes apart once every entry that crossed it is struck out" {
  play(() => {
    school = School()
    ids = [(1, 10), (11, 30), (10, 11), (8, 12)].map(
      ((first, last)) => school.hear(school.bilal, in_mulk(first, last))
    )
    school.bilal.send(Server.entries.strike_out(ids[2], ""))
    expect school.stretches() == ["Al-Mulk 1-30"]
    school.teacher.send(Server.entries.strike_out(ids[3], "He was prompted."))
    expect school.stretches() == ["Al-Mulk 1-10", "Al-Mulk 11-30"]
    expect school.bilal.send(Server.entries.strike_out(ids[3], "")) fails e
      and e.message == "Teacher has already struck that entry out."
  })
}

test "only a teacher strikes out another listener's entry" {
  play(() => {
    (school, (zayd, _)) = (School(), enrolled("Zayd", :senior))
    for listener in [copy school.teacher, zayd] {
      striking = Server.entries.strike_out(school.hear(listener, in_mulk(1, 10)), "")
      expect school.bilal.send(striking) fails e
        and e.message == "Only a teacher can strike out another listener's entry."
      expect school.yusuf.send(striking) fails e and e.kind is :forbidden
      school.teacher.send(striking)
    }

    expect school.stretches().is_empty()
  })
}

test "a senior is offered only their own entries to strike out, and the join then reopens"
    with test_tabs {
  play(() => {
    school = School()
    for (first, last) in [(1, 10), (11, 20)] {
      _ = school.hear(school.teacher, in_mulk(first, last))
    }

    _ = school.hear(school.bilal, in_mulk(10, 11))
    expect school.teacher.open_tab("/register").count(css(".entries button")) == 6

    tab = school.bilal.open_tab("/students/{school.yusuf_id}")
    expect tab.texts(css(".entries button")) == ["Wrong student", "Strike out"]
    tab.click("Strike out Al-Mulk 10–11")
    tab.click("Strike it out")
    expect tab.texts(css(".open-joins strong")) == ["Al-Mulk 10 into 11"]
    expect tab.count(css(".entries button")) == 0
  })
}

test "an entry keeps the day it was heard, and its strike has the day it was struck out"
    with test_tabs {
  play(() => {
    school = School()
    id = school.hear(school.bilal, in_mulk(1, 10))
    wait(48h)
    signed_in("teacher").send(Server.entries.strike_out(id, "He was prompted."))
    expect signed_in("Yusuf").open_tab("/").texts(css(".struck small")) == [
      "Heard by Bilal on Mar 1, 2027, 9:00 AM",
      "Struck out by Teacher on Mar 3, 2027: He was prompted.",
    ]
  })
}

test "a strike's reason may have 200 characters, however many bytes they take" with test_tabs {
  play(() => {
    school = School()
    _ = school.hear(school.bilal, in_mulk(1, 10))
    tab = school.bilal.open_tab("/students/{school.yusuf_id}")
    label = "Reason, which the student will see (optional)"
    tab.click("Strike out Al-Mulk 1–10")
    tab.type(label, "a".repeat(201))
    tab.click("Strike it out")
    expect tab.is_visible("Keep the reason to 200 characters.")
    tab.click("Keep it")
    expect verses_of(school.teacher, [school.yusuf_id]) == [10]

    tab.click("Strike out Al-Mulk 1–10")
    tab.type(label, "ب".repeat(200))
    tab.click("Strike it out")
    expect verses_of(school.teacher, [school.yusuf_id]) == [0]
    expect notes(tab).last() == "Struck out by Bilal on Mar 1, 2027: {"ب".repeat(200)}"
  })
}
