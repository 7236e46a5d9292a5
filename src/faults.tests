// Lost requests and replies, crashes and restarts.
import test_tabs { css }
import server/scenarios { kill, start, wait }
import ./entries
import ./helpers { School, choose_student, enrolled, in_mulk, in_register, mid_term, play }
import ./register

with scenarios

test "a recitation is saved once, whatever the network does" with test_tabs {
  play(() => {
    school = School()
    tab = school.bilal.open_tab("/students/{school.yusuf_id}/{school.mulk}")
    for label in ["Verse 3", "Verse 9"] { tab.click(label) }
    tab.set_network(each(:lost_request(1), :lost_reply(1), :repeat(5s)), only: "entries/record")
    tab.click("Record")
    wait(45s)
    expect tab.texts(css(".what")) == ["Al-Mulk 3–9"] and tab.count(css("dialog")) == 0
  })
}

test "a recitation is saved once, even if the server crashes or its disk fails" {
  play(() => {
    school = School()
    same_call = school.bilal.with_header("idempotency-key", "first-hearing")
    _ = simulate(
      () => same_call.post_call(Server.entries.record(school.yusuf_id, school.mulk, 1, 10))
    )
    _ = school.hear(same_call, in_mulk(1, 10))
    expect in_register(school.teacher).size == 1
  })
}

test "a move is saved, and isn't taken for someone else's, whatever the network does"
    with test_tabs {
  play(() => {
    (school, _) = (School(), enrolled("Zayd"))
    _ = school.hear(school.bilal, in_mulk(1, 10))
    tab = school.bilal.open_tab("/register")
    choose_student(tab, "Al-Mulk 1–10", "zay")
    tab.set_network(each(:lost_request(1), :lost_reply(1), :repeat(5s)), only: "entries/move")
    tab.click("Move it")
    wait(45s)
    expect tab.texts(css(".what")) == ["Zayd · Al-Mulk 1–10"] and tab.count(css("dialog")) == 0
  })
}

test "entries and strikes last through a restart" {
  play(() => {
    school = mid_term()
    before = school.teacher.send(Server.register.of_school(none, ""))
    kill()
    start([])
    expect school.teacher.send(Server.register.of_school(none, "")) == before
  })
}
