// The listeners' list of students.
import test_tabs { css }
import server/scenarios { wait }
import ./entries
import ./helpers { School, enrolled, in_mulk, mid_term, play, signed_in }
import ./people

with scenarios, test_tabs

test "a listener sees where each student stands, but no teacher and nobody who has left" {
  play(() => {
    (school, (_, left_id)) = (mid_term(), enrolled("Zayd"))
    school.teacher.send(Server.people.set_closed(left_id, true))
    wait(1h)
    _ = school.hear(school.bilal, in_mulk(1, 2))
    wait(2h)
    school.bilal.send(Server.entries.strike_out(school.hear(school.bilal, in_mulk(1, 30)), ""))

    tab = school.bilal.open_tab("/")
    expect tab.texts(css("td:first-child")) == ["Bilal", "Yusuf"]
    expect tab.texts(css("tr:first-child td"))
      == ["Bilal", "Nothing to join", "Not yet", "0", "0", "0"]
    expect tab.texts(css("tr:last-child td"))
      == ["Yusuf", "Al-Mulk 15–16", "2 hours ago", "3", "64", "1"]
    tab.click("Yusuf")
    expect tab.address() == "/students/{school.yusuf_id}"
  })
}

test "a student lands on their own record, and can't have the list" {
  play(() => {
    school = School()
    expect school.yusuf.open_tab("/").address() == "/students/{school.yusuf_id}"
    expect school.yusuf.send(Server.roster.student_ids()) fails e and e.kind is :forbidden
    expect school.yusuf.send(Server.roster.summaries(Set.of([school.bilal_id]))) fails e
      and e.kind is :forbidden
  })
}

test "the teacher of a new school is shown where to begin" {
  play(() => {
    tab = signed_in("teacher").open_tab("/")
    for label in ["Enter the chapters", "Add several", "Juz Amma", "Students"] { tab.click(label) }
    expect tab.texts(css("li .badge")) == ["Done"]
    tab.click("Add your students")
    expect tab.address() == "/people"
  })
}
