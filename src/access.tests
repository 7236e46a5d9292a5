// That nobody sees or changes what isn't theirs to.
import test_tabs
import server/access_test { Customer }
import server/scenarios { anonymous, wait }
import server/two_worlds
import ./chapters
import ./entries
import ./helpers { School, enrolled, in_mulk, move, newest, play, signed_in }
import ./people
import ./register
import ./roster
import ./students

// This finds each export by itself, and fails if a student can see or change what's another's, or
// if anyone can use what's only for a higher role.
test "each route keeps students apart" with scenarios {
  set_time_limit(5m)
  access_test.run(play, set_up_student, [
    :shared("/_calls/account/choose_password"),
    :shared("/_calls/chapters/list"),
    :shared("/_calls/chapters/one"),
  ])
}

// This plays a scene twice, changing only a secret, and fails if any route then sends an outsider
// something different.
test "only a teacher can tell what someone's username is" with scenarios {
  set_time_limit(5m)
  two_worlds.run(play, worlds => {
    (teacher, (bilal, _)) = (signed_in("teacher"), enrolled("Bilal", :senior))
    _ = worlds.secretly_either(
      owner: teacher,
      outsiders: [bilal, anonymous()],
      () => teacher.post_call(Server.people.add("Yusuf", "yusuf1", :student)),
      () => teacher.post_call(Server.people.add("Yusuf", "yusuf2", :student)),
    )
  })
}

test "a student can't tell what was heard from another, or by whom" with scenarios {
  set_time_limit(5m)
  two_worlds.run(play, worlds => {
    (school, (zayd, _)) = (School(), enrolled("Zayd"))
    _ = worlds.secretly_either(
      owner: school.yusuf,
      outsiders: [zayd, anonymous()],
      () => school.teacher.post_call(Server.entries.record(school.yusuf_id, school.mulk, 1, 10)),
      () => school.bilal.post_call(Server.entries.record(school.yusuf_id, school.yasin, 40, 83)),
    )
  })
}

// Both worlds of the last test have one entry, so it would miss a leak through a count or an id.
test "a student can't tell whether another was heard, or had an entry struck out" with scenarios {
  set_time_limit(5m)
  is_a_strike = each(false, true)
  two_worlds.run(play, worlds => {
    (school, (zayd, zayd_id)) = (School(), enrolled("Zayd"))
    _ = school.bilal.send(Server.entries.record(zayd_id, school.mulk, 1, 10))
    earlier = school.hear(school.bilal, in_mulk(1, 10))
    _ = worlds.secretly(owner: school.yusuf, outsiders: [zayd, anonymous()], () => {
      if is_a_strike {
        return school.bilal.post_call(Server.entries.strike_out(earlier, "He was prompted."))
      }

      school.bilal.post_call(Server.entries.record(school.yusuf_id, school.mulk, 10, 20))
    })
  })
}

test "a student can't tell whether an entry was moved between two others" with scenarios {
  set_time_limit(5m)
  two_worlds.run(play, worlds => {
    (school, (zayd, _), (_, idris_id)) = (School(), enrolled("Zayd"), enrolled("Idris"))
    id = school.hear(school.bilal, in_mulk(1, 10))
    _ = worlds.secretly(owner: school.yusuf, outsiders: [zayd, anonymous()], () => {
      school.bilal.post_call(Server.entries.move(id, idris_id))
    })
  })
}

test "a student can't tell whose record their entry went to, or came from" with scenarios {
  set_time_limit(5m)
  is_leaving = each(true, false)
  two_worlds.run(play, worlds => {
    (school, (_, zayd_id), (_, idris_id)) = (School(), enrolled("Zayd"), enrolled("Idris"))
    _ = worlds.secretly_either(
      owner: school.bilal,
      outsiders: [copy school.yusuf],
      () => move_between(school, zayd_id, is_leaving),
      () => move_between(school, idris_id, is_leaving),
    )
  })
}

// Has Bilal record an entry and move it, from Yusuf to the other student or the other way round.
fn move_between(school: School, other_id: Text, is_leaving: Bool) -> scenarios.Reply {
  (from_id, to_id) = if is_leaving {
    (school.yusuf_id, other_id)
  } else {
    (other_id, school.yusuf_id)
  }

  id = school.bilal.send(Server.entries.record(from_id, school.mulk, 1, 10))
  school.bilal.post_call(Server.entries.move(id, to_id))
}

test "a student can't tell whether an entry was moved again or struck out after it left them"
    with scenarios {
  set_time_limit(5m)
  is_a_strike = each(false, true)
  two_worlds.run(play, worlds => {
    (school, (zayd, zayd_id), (_, idris_id)) = (School(), enrolled("Zayd"), enrolled("Idris"))
    id = school.hear(school.bilal, in_mulk(1, 10))
    school.bilal.send(Server.entries.move(id, zayd_id))
    seen = newest(school.teacher).moves.last()?.id
    _ = worlds.secretly(owner: zayd, outsiders: [copy school.yusuf], () => {
      if is_a_strike {
        return school.teacher.post_call(Server.entries.strike_out(id, "He was prompted.", seen))
      }

      school.teacher.post_call(Server.entries.move(id, idris_id, seen))
    })
  })
}

const only_for_teachers =
  "/_calls/people/* /_calls/chapters/* except /_calls/chapters/list /_calls/chapters/one"

// This is called for each of two students, on one server.
fn set_up_student(name: Str) -> Customer {
  (teacher, (student, student_id)) = (signed_in("teacher"), enrolled(name))
  (senior, senior_id) = enrolled("senior-{name}", :senior)
  (leaver, leaver_id) = enrolled("left-{name}", :senior)
  (signed_out, _) = enrolled("old-{name}")
  expect signed_out.post("/_calls/sign_out", "").status() == 204

  teacher.send(Server.chapters.add_portion(:tabarak))
  chapter_id = copy teacher.send(Server.chapters.list())[0].id
  for listener in [copy teacher, copy senior, copy leaver] {
    _ = listener.send(Server.entries.record(student_id, chapter_id, 2, 5))
  }

  _ = teacher.send(Server.roster.summaries(Set.of([student_id, senior_id])))

  // A move only works once, so these come last.
  _ = teacher.send(Server.entries.record(student_id, chapter_id, 2, 5))
  for to_id in [copy senior_id, copy student_id] { move(teacher, newest(teacher), to_id) }

  Customer {
    people: [student],
    staff: [copy teacher, copy senior],  // They may see every student's record.
    staff_only: [
      "/_calls/people/*", "/_calls/chapters/add", "/_calls/chapters/add_portion",
      "/_calls/chapters/entry_count", "/_calls/chapters/update", "/_calls/chapters/remove",
      "/_calls/entries/*", "/_calls/register/of_school", "/_calls/roster/*",
    ],
    refused: [(signed_out, "/_calls/account/me"), (senior, only_for_teachers)],
    leavers: [(leaver, teacher.new_call(Server.people.set_closed(leaver_id, true)))],
  }
}

// ## Particular refusals

test "a student can't see another's record" with scenarios {
  play(() => {
    school = School()
    expect school.yusuf.send(Server.students.record(school.bilal_id)) fails e
      and e.message == "You can only see your own record."
  })
}

test "a student can't list anyone else's entries" with scenarios, test_tabs {
  play(() => {
    school = School()
    expect school.yusuf.open_tab("/register")
      .is_visible("That's only for teachers and appointed seniors.")
    expect school.yusuf.send(Server.register.of_student(school.bilal_id, none, "")) fails e
      and e.kind is :forbidden
  })
}

test "a student isn't told that another's account is closed, nor a senior that a teacher's is"
    with scenarios {
  play(() => {
    (school, (_, idris_id)) = (School(), enrolled("Idris", :teacher))
    expect school.yusuf.send(Server.students.status(school.bilal_id)) fails e
      and e.kind is :forbidden
    school.teacher.send(Server.people.set_closed(idris_id, true))
    expect not school.bilal.send(Server.students.status(idris_id)).is_closed
  })
}

test "a senior whose appointment has ended loses its rights, and their entries stand"
    with scenarios {
  play(() => {
    school = School()
    id = school.hear(school.bilal, in_mulk(1, 10))
    school.teacher.send(Server.people.set_senior(school.bilal_id, false))
    expect school.hear(school.bilal, in_mulk(11, 20)) fails e and e.kind is :forbidden
    expect school.bilal.send(Server.entries.strike_out(id, "")) fails e and e.kind is :not_found
    expect school.bilal.send(Server.students.record(school.yusuf_id)) fails e
      and e.kind is :forbidden
    expect school.stretches() == ["Al-Mulk 1-10"]
  })
}

test "an entry that arrives after a senior's appointment has ended is refused"
    with scenarios, test_tabs {
  play(() => {
    school = School()
    tab = school.bilal.open_tab("/students/{school.yusuf_id}/{school.mulk}")
    for label in ["Verse 3", "Verse 9"] { tab.click(label) }
    tab.set_network(:late_request(2s), only: "entries/record")
    tab.click("Record")
    school.teacher.send(Server.people.set_senior(school.bilal_id, false))
    wait(10s)
    expect school.stretches().is_empty()
    expect tab.is_visible("You can only see your own record.")
      and not tab.screen().contains("Yusuf")
  })
}
