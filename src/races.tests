// Particular calls that are made at the same time. races_model.tests generates others.
import calls { Edit }
import sim
import tasks
import server/scenarios { Reply, anonymous }
import ../share/quran { Chapter }
import ../share/standard_chapters { standard_chapter }
import ./account
import ./chapters
import ./entries
import ./helpers {
  School, al_mulk, enrolled, in_mulk, in_register, play, signed_in, strike_of, verses_of,
}
import ./people
import ./register
import ./students

with scenarios

// Makes the calls at about the same time. Even the shortest scene gets only some fifteen orders for
// each choice that it makes, so this also chooses which call sets off first, and how soon the
// others follow.
fn race(count: Int, send: concurrent fn(Int) -> Reply) -> List<Reply> {
  (leader, spacing) = (each(0..count), each(0ms, 1ms, 2ms, 5ms))
  simulate(only: [], () => tasks.map_index(count, i => {
    sim.sleep(spacing * (i - leader).floor_mod(count))
    send(i)
  }))
}

test "listeners who record at the same time all count, and only one of two strikes does" {
  play(() => {
    school = School()
    (listeners, doubtful) =
      ([copy school.teacher, copy school.bilal], school.hear(school.bilal, in_mulk(1, 30)))
    replies = race(6, i => {
      if i < 2 {
        return listeners[i].post_call(Server.entries.strike_out(doubtful, ""))
      }

      listeners[i % 2].post_call(
        Server.entries.record(school.yusuf_id, school.mulk, i * 5, i * 5 + 5)
      )
    })

    expect replies[..2].count(reply => reply.contains("has already struck that entry out")) == 1
    expect school.stretches() == ["Al-Mulk 10-30"]
    entries = in_register(school.teacher)
    expect entries.filter_map(entry => strike_of(entry)?.by_name)
      == [if replies[0].status() == 200 { "Teacher" } else { "Bilal" }]
  })
}

test "of two moves and a strike at the same time, just one is saved" {
  play(() => {
    (school, (_, zayd_id), (_, idris_id)) = (School(), enrolled("Zayd"), enrolled("Idris"))
    id = school.hear(school.bilal, in_mulk(1, 10))
    replies = race(3, i => match i {
      0 => school.teacher.post_call(Server.entries.strike_out(id, ""))
      1 => school.bilal.post_call(Server.entries.move(id, zayd_id))
      else => school.teacher.post_call(Server.entries.move(id, idris_id))
    })

    expect replies.map(reply => reply.status()).sorted() == [200, 400, 400]
    expect verses_of(school.teacher, [school.yusuf_id, zayd_id, idris_id])
      == [0] + replies[1..].map(reply => if reply.status() == 200 { 10 } else { 0 })

    movers = [none, some("Bilal"), some("Teacher")]
    winner = replies.find_where(reply => reply.status() == 200) else panic("one was saved")
    left = school.teacher.send(Server.register.of_student(school.yusuf_id, none, "")).listings
    expect left.map(it => it.moves.size) == [min(winner, 1)]
    expect movers[winner] == if left[0].kind is :line(taken) { some(taken.by_name) } else { none }
  })
}

test "if a chapter is shortened just as its last verse is recorded, one of the two is refused" {
  play(() => {
    school = School()
    shorten =
      Server.chapters.update(school.mulk, Edit.of(al_mulk, Chapter { ..al_mulk, verse_count: 29 }))
    replies = race(2, i => {
      if i == 0 { return school.teacher.post_call(shorten) }
      school.bilal.post_call(Server.entries.record(school.yusuf_id, school.mulk, 25, 30))
    })

    expect replies.map(reply => reply.status()).sorted() == [200, 400]
    verse_count = school.teacher.send(Server.chapters.one(school.mulk)).verse_count
    if replies[0].status() == 200 {
      expect verse_count == 29 and school.stretches().is_empty()
    } else {
      expect verse_count == 30 and school.stretches() == ["Al-Mulk 25-30"]
    }
  })
}

test "a recitation that races with a correction on its way goes by the chapters as they are at saving" {
  play(() => {
    (school, qalam) = (School(), standard_chapter(68))
    qalam_id = school.teacher.send(Server.chapters.add(qalam))
    haqqah_id = school.teacher.send(Server.chapters.add(standard_chapter(69)))
    corrected = each(Chapter { ..qalam, number: 76 }, Chapter { ..qalam, verse_count: 53 })
    replies = race(2, i => {
      if i == 0 {
        return school.teacher.post_call(Server.chapters.update(qalam_id, Edit.of(qalam, corrected)))
      }

      school.bilal.post_call(Server.entries.record(school.yusuf_id, school.mulk, 30, 1, haqqah_id))
    })

    lengths =
      school.yusuf.send(Server.students.record(school.yusuf_id)).stretches.map(it => it.length())
    if replies[0].status() != 200 {
      expect replies[0].contains("1 entry is in the way") and lengths == [54]
    } else if corrected.number == 76 {
      expect replies[1].contains("Chapter 68 is on the way") and lengths.is_empty()
    } else {
      expect lengths == [55]
    }
  })
}

test "a confirmed renaming that races with a new entry is saved, or else asks again" {
  play(() => {
    school = School()
    _ = school.hear(school.bilal, in_mulk(1, 10))
    change = Edit.of(al_mulk, Chapter { ..al_mulk, name: "Tabarak" })
    replies = race(2, i => {
      if i == 0 {
        return school.teacher.post_call(Server.chapters.update(school.mulk, change, 1))
      }

      school.bilal.post_call(Server.entries.record(school.yusuf_id, school.mulk, 11, 20))
    })

    name = if replies[0].status() == 200 { "Tabarak" } else { "Al-Mulk" }
    expect replies[0].status() == 200 or replies[0].text_at("code") == "unconfirmed"
    expect school.stretches() == ["{name} 1-10", "{name} 11-20"]
  })
}

test "of three who take one name at the same time, just one gets it" {
  play(() => {
    school = School()
    school.teacher.send(Server.people.set_closed(school.yusuf_id, true))
    replies = race(3, i => match i {
      0 => school.teacher.post_call(Server.people.set_closed(school.yusuf_id, false))
      1 => school.teacher.post_call(Server.people.add("Yusuf", "yusuf2", :student))
      else =>
        school.teacher.post_call(Server.people.rename(school.bilal_id, Edit.of("Bilal", "Yusuf")))
    })

    expect replies.map(reply => reply.status()).sorted() == [200, 400, 400]
    everyone = school.teacher.send(Server.people.list())
    expect everyone.count(it => it.name == "Yusuf" and it.standing is not :closed) == 1
    expect everyone.any(it => it.username == "yusuf2") == (replies[1].status() == 200)
  })
}

test "a code that's used, or given, just as its giver's account is closed doesn't work afterward" {
  play(() => {
    (teacher, (hamid, hamid_id)) = (signed_in("teacher"), enrolled("Hamid", :teacher))
    code = hamid.send(Server.people.add("Idris", "idris", :teacher))
    replies = race(3, i => match i {
      0 => teacher.post_call(Server.people.set_closed(hamid_id, true))
      1 => anonymous().post_call(Server.account.choose_password(code, "a-password"))
      else => hamid.post_call(Server.people.add("Umar", "umar", :teacher))
    })

    expect replies[0].status() == 200 and replies[1].status() is 200 | 400
    expect (teacher.send(Server.people.list())[2].standing is :active)
      == (replies[1].status() == 200)
    expect replies[2].status() is 200 | 401
    if replies[2].status() == 200 {
      late_code = replies[2].text_at("")
      expect late_code.size == code.size
      expect anonymous().send(Server.account.choose_password(late_code, "a-password")) fails e
        and e.field == "code"
    }
  })
}
