// Moving an entry to the student who really recited.
import test_tabs { css }
import server/scenarios { anonymous, becomes_true, kill, start, wait }
import ./entries
import ./helpers {
  School, choose_student, enrolled, full_school, in_mulk, move, newest, notes, passage, play,
  signed_in, strike, suggestion, totals, verses_of,
}
import ./people
import ./register { Listing }

with scenarios, test_tabs

test "only those who may strike an entry out can move it" {
  play(() => {
    (school, (umar, _), (idris, idris_id)) =
      (full_school(), enrolled("Umar", :senior), enrolled("Idris"))
    _ = school.hear(school.bilal, passage(105, 1, 105, 5))
    entry = newest(school.teacher)
    for reader in [copy umar, copy school.yusuf] {
      tab = reader.open_tab("/students/{school.yusuf_id}")
      expect tab.texts(css(".what")) == ["Al-Fil 1–5"] and tab.count(css(".entries button")) == 0
    }

    expect move(umar, entry, idris_id) fails e
      and e.message == "Only a teacher can move another listener's entry."
    expect move(school.yusuf, entry, idris_id) fails e
      and e.message == "Only a teacher can move that entry."
    expect move(idris, entry, idris_id) fails e and e.kind is :not_found
    expect move(anonymous(), entry, idris_id) fails e and e.kind is :signed_out
    school.teacher.send(Server.people.set_senior(school.bilal_id, false))
    expect move(school.bilal, entry, idris_id) fails e and e.kind is :not_found
    expect newest(school.teacher) == entry
      and verses_of(school.teacher, [school.yusuf_id, idris_id]) == [5, 0]
  })
}

test "an entry goes only to another student whose account is open, though it may come from a closed one" {
  play(() => {
    (school, (_, zayd_id), (_, idris_id)) = (full_school(), enrolled("Zayd"), enrolled("Idris"))
    (_, hamid_id) = enrolled("Hamid", :teacher)
    _ = school.hear(school.bilal, passage(105, 1, 105, 5))
    (teacher, entry) = (school.teacher, newest(school.teacher))
    teacher.send(Server.people.set_closed(idris_id, true))
    expect move(teacher, entry, school.yusuf_id) fails e
      and e.message == "It's already in Yusuf's record."
    expect move(teacher, entry, idris_id) fails e
      and e.message == "That student's account has been closed."
    expect move(teacher, entry, hamid_id) fails e and e.message == "Only students have a record."
    expect move(teacher, entry, "nobody") fails e and e.kind is :not_found
    expect newest(school.teacher) == entry

    teacher.send(Server.people.set_closed(school.yusuf_id, true))
    move(teacher, entry, zayd_id)
    expect verses_of(school.teacher, [school.yusuf_id, zayd_id]) == [0, 5]

    strike(teacher, newest(school.teacher))
    teacher.send(Server.people.set_closed(idris_id, false))
    expect move(teacher, newest(school.teacher), idris_id) fails e
      and e.message == "Teacher has already struck that entry out."
    expect newest(school.teacher).student.name == "Zayd"
      and verses_of(school.teacher, [zayd_id, idris_id]) == [0, 0]
  })
}

test "an entry isn't moved to the senior who heard it, even by a teacher" {
  play(() => {
    school = School()
    _ = school.hear(school.bilal, in_mulk(1, 10))
    entry = newest(school.teacher)
    expect move(each(school.bilal, school.teacher), entry, school.bilal_id) fails e
      and e.message == "Bilal was its listener, and nobody records their own recitation."
    expect newest(school.teacher) == entry
  })
}

test "a moved entry is still its listener's, to move back or to strike out once" {
  play(() => {
    (school, (umar, _), (_, zayd_id)) = (full_school(), enrolled("Umar", :senior), enrolled("Zayd"))
    _ = school.hear(school.bilal, passage(114, 1, 114, 6))
    first = newest(school.teacher)
    wait(1h)
    move(school.teacher, first, zayd_id)
    move(school.bilal, newest(school.teacher), school.yusuf_id)
    back = newest(school.teacher)
    expect verses_of(school.teacher, [school.yusuf_id, zayd_id]) == [6, 0]
    expect back.moves.map(it => it.by_name) == ["Teacher", "Bilal"]
    expect Listing { ..back, moves: [] } == first

    expect strike(umar, back) fails e and e.kind is :forbidden
    strike(school.bilal, back)
    expect strike(school.bilal, back) fails e
      and e.message == "Bilal has already struck that entry out."
    expect verses_of(school.teacher, [school.yusuf_id, zayd_id]) == [0, 0]
  })
}

test "an entry that has been moved since it was seen is left alone, even if it's back where it was" {
  play(() => {
    (school, (_, zayd_id), (_, idris_id)) = (School(), enrolled("Zayd"), enrolled("Idris"))
    _ = school.hear(school.bilal, in_mulk(1, 10))
    var seen = [newest(school.teacher)].list()
    for (name, id) in [("Zayd", zayd_id), ("Yusuf", school.yusuf_id), ("Zayd", zayd_id)] {
      move(school.bilal, newest(school.teacher), id)
      (now, why) =
        (newest(school.teacher), "Bilal has moved that entry to {name} since you opened this.")
      for stale in seen {
        expect move(school.teacher, stale, idris_id) fails e and e.message == why
        expect strike(school.teacher, stale) fails e and e.message == why
      }

      expect newest(school.teacher) == now
      seen.push(now)
    }
  })
}

// ## The lists

test "a moved entry is listed by when it was moved, but Last heard goes by when it was heard" {
  play(() => {
    (school, (_, zayd_id)) = (School(), enrolled("Zayd"))
    _ = school.hear(school.bilal, in_mulk(1, 10))
    mondays = newest(school.teacher)
    wait(24h)
    tuesdays = signed_in("Bilal").send(Server.entries.record(zayd_id, school.mulk, 21, 30))
    wait(24h)
    teacher = signed_in("teacher")
    move(teacher, mondays, zayd_id)

    tab = teacher.open_tab("/")
    for address in [
      "/students/{zayd_id}",
      "/students/{zayd_id}/{school.mulk}",
      "/register",
      "/register?listener={school.bilal_id}",
    ] {
      tab.visit(address)
      expect notes(tab) == [
        "Heard by Bilal on Mar 1, 2027, 9:00 AM",
        "Moved by Teacher on Mar 3, 2027, 9:00 AM, from Yusuf to Zayd",
        "Heard by Bilal on Mar 2, 2027, 9:00 AM",
      ]
    }

    for address in ["/students/{school.yusuf_id}", "/students/{school.yusuf_id}/{school.mulk}"] {
      tab.visit(address)
      expect notes(tab) == [
        "Heard by Bilal on Mar 1, 2027, 9:00 AM",
        "Moved away by Teacher on Mar 3, 2027, 9:00 AM",
        "Moved by Teacher on Mar 3, 2027, 9:00 AM, from Yusuf to Zayd",
      ]
    }

    tab.visit("/register")
    tab.click("Only mine")
    expect tab.is_visible("There are no entries yet.")

    tab.visit("/")
    expect tab.texts(css("td:nth-child(3)")) == ["Not yet", "Not yet", "1 day ago"]
    teacher.send(Server.entries.strike_out(tuesdays, ""))
    tab.reload()
    expect tab.texts(css("td:nth-child(3)")) == ["Not yet", "Not yet", "2 days ago"]
  })
}

test "a moved entry is on just one page of a long list, below what's recorded after the move" {
  play(() => {
    (school, (zayd, zayd_id)) = (School(), enrolled("Zayd"))
    _ = school.hear(school.bilal, in_mulk(1, 30))
    oldest = newest(school.teacher)
    for verse in 1..=12 {
      _ = school.bilal.send(Server.entries.record(zayd_id, school.mulk, verse, verse))
      if verse == 3 { move(school.bilal, oldest, zayd_id) }
    }

    tab = zayd.open_tab(each("/", "/students/{zayd_id}/{school.mulk}"))
    expect tab.texts(css(".what"))[8..] == ["Al-Mulk 4", "Al-Mulk 1–30"]
    tab.click("Older entries")
    expect tab.texts(css(".what")) == ["Al-Mulk 3", "Al-Mulk 2", "Al-Mulk 1"]
  })
}

test "a listener sees every move in order, and its student only who made the last" {
  play(() => {
    (school, (_, zayd_id), (idris, idris_id)) = (School(), enrolled("Zayd"), enrolled("Idris"))
    (khalid, _) = enrolled("Khalid", :senior)
    _ = school.hear(school.bilal, in_mulk(1, 10))
    move(school.bilal, newest(school.teacher), zayd_id)
    wait(1h)
    move(school.teacher, newest(school.teacher), idris_id)
    heard = "Heard by Bilal on Mar 1, 2027, 9:00 AM"
    for address in ["/register", "/students/{idris_id}", "/students/{idris_id}/{school.mulk}"] {
      tab = khalid.open_tab(address)
      expect notes(tab) == [
        heard,
        "Moved by Bilal on Mar 1, 2027, 9:00 AM, from Yusuf to Zayd",
        "Moved by Teacher on Mar 1, 2027, 10:00 AM, from Zayd to Idris",
      ]
      tab.click("Yusuf")
      expect tab.address() == "/students/{school.yusuf_id}"
    }

    own = idris.open_tab("/")
    expect notes(own) == [heard, "Moved by Teacher on Mar 1, 2027, 10:00 AM"]
    for secret in ["Yusuf", school.yusuf_id, "Zayd", zayd_id] {
      expect not own.received_text().contains(secret)
    }
  })
}

// ## Through the page

test "a senior moves a join from the record that was still open, and it unites the right student's" {
  play(() => {
    (school, (zayd, zayd_id), _) = (full_school(), enrolled("Zayd"), enrolled("Idris"))
    for (first, last) in [(1, 6), (7, 12)] {
      _ = school.teacher.send(Server.entries.record(zayd_id, school.mulk, first, last))
    }

    _ = school.hear(school.bilal, in_mulk(6, 7))
    of_zayd = zayd.open_tab("/")
    expect suggestion(of_zayd) == "Al-Mulk 6–7"
    tab = school.bilal.open_tab("/students/{school.yusuf_id}")
    choose_student(tab, "Al-Mulk 6–7", each("zay", "Zayd"))
    expect newest(school.teacher).student.name == "Yusuf"  // Choosing isn't confirming.
    tab.click("Move it")
    expect tab.is_visible("Moved Al-Mulk 6–7 to Zayd.") and tab.count(css("dialog")) == 0
    expect totals(tab) == ["0", "0", "0 verses", "0"]
    expect tab.texts(css(".what")) == ["Al-Mulk 6–7"] and tab.count(css(".line")) == 1

    expect becomes_true(5s, () => totals(of_zayd) == ["12", "0", "12 verses", "0"])
    expect suggestion(of_zayd) is none and not of_zayd.screen().contains("Yusuf")
    tab.visit("/")
    expect tab.texts(css("tr:nth-child(3) td"))
      == ["Yusuf", "Nothing to join", "Not yet", "0", "0", "0"]
  })
}

test "a teacher moves an entry that runs on from the register, and a restart changes nothing" {
  play(() => {
    (school, (_, zayd_id)) = (full_school(), enrolled("Zayd"))
    school.hear_each(school.yusuf_id, [67, 68])
    _ = school.hear(school.bilal, passage(67, 30, 68, 1))
    chapter_ids = [school.chapter_id(67), school.chapter_id(68)]
    wait(48h)
    tab = signed_in("teacher").open_tab("/register")
    choose_student(tab, "Al-Mulk 30 to Al-Qalam 1", "Zayd")
    tab.click("Move it")

    for _ in 0..2 {
      tab.visit("/register")
      expect tab.texts(css(".what"))
        == ["Zayd · Al-Mulk 30 to Al-Qalam 1", "Yusuf · Al-Qalam 1–52", "Yusuf · Al-Mulk 1–30"]
      tab.visit("/students/{school.yusuf_id}")
      expect totals(tab) == ["82", "1", "52 verses", "2"]
      expect suggestion(tab) == "Al-Mulk 30 to Al-Qalam 1"
      tab.visit("/students/{zayd_id}")
      expect totals(tab) == ["2", "0", "2 verses", "0"]
      for chapter_id in chapter_ids {
        tab.visit("/students/{zayd_id}/{chapter_id}")
        expect tab.texts(css(".what")) == ["Al-Mulk 30 to Al-Qalam 1"]
        expect notes(tab) == [
          "Heard by Bilal on Mar 1, 2027, 9:00 AM",
          "Moved by Teacher on Mar 3, 2027, 9:00 AM, from Yusuf to Zayd",
        ]
      }

      kill()
      start([])
    }
  })
}

test "a dialog that was open while someone else moved the entry or struck it out is refused, and says why" {
  (is_moving, was_moved) = (each(true, false), each(true, false))
  play(() => {
    (school, (_, zayd_id), (_, idris_id)) = (full_school(), enrolled("Zayd"), enrolled("Idris"))
    _ = school.hear(school.bilal, passage(114, 1, 114, 6))
    tab = school.teacher.open_tab(each("/register", "/students/{school.yusuf_id}"))
    if is_moving {
      choose_student(tab, "An-Nas 1–6", "Idris")
    } else {
      tab.click("Strike out An-Nas 1–6")
    }

    if was_moved {
      move(school.bilal, newest(school.teacher), zayd_id)
    } else {
      strike(school.bilal, newest(school.teacher))
    }

    saved = newest(school.teacher)
    wait(5s)  // The list behind the dialog follows.

    for _ in 0..2 {
      tab.click(if is_moving { "Move it" } else { "Strike it out" })
      expect tab.is_visible(
        if was_moved {
          "Bilal has moved that entry to Zayd since you opened this."
        } else {
          "Bilal has already struck that entry out."
        }
      )
    }

    expect newest(school.teacher) == saved
    expect verses_of(school.teacher, [school.yusuf_id, zayd_id, idris_id])
      == [0, if was_moved { 6 } else { 0 }, 0]
  })
}

test "from a chapter's screen, a moved entry can be moved again and then struck out" {
  play(() => {
    (school, (_, zayd_id)) = (School(), enrolled("Zayd"))
    _ = school.hear(school.bilal, in_mulk(1, 10))
    move(school.teacher, newest(school.teacher), zayd_id)
    tab = school.bilal.open_tab("/students/{zayd_id}/{school.mulk}")
    choose_student(tab, "Al-Mulk 1–10", "Yusuf")
    tab.click("Move it")
    expect school.stretches() == ["Al-Mulk 1-10"]
    tab.visit("/students/{school.yusuf_id}/{school.mulk}")
    for label in ["Strike out Al-Mulk 1–10", "Strike it out"] { tab.click(label) }
    expect school.stretches().is_empty() and tab.count(css(".entries button")) == 0
  })
}
