// Today's server, on the data of a release that didn't keep who gave each code, and that let two
// chapters have one name.
import calls { Edit }
import client/new_token
import server/members
import server/password_reset
import server/rules
import server/saved_state { Tx }
import server/scenarios { run_command, start }
import server/store
import ../share/quran { Chapter }
import ./account { signed_in }
import ./account_changes { id_of, use_code }
import ./chapters
import ./main
import ./people
import ./roles { Role }
import ./state

with scenarios

type EarlierState {
  names: store.Table<Text, Text> = store.Table(),
  chapters: store.Table<Text, Chapter> = store.Table(),
}

EarlierState is store.Tables

EarlierState is saved_state.Stored {
  keeps_members = true

  fn rules(_before: EarlierState, _after: EarlierState, edit _tx: Tx) {}
}

// Saves what that release would have: Hamid is a teacher, Bilal a senior, and Yusuf is waiting with
// a code, which this prints. Two chapters are called Al-Qalam.
fn earlier_release(closed_username: Str) -> u8 {
  earlier = saved_state.Database<EarlierState>.new()
  with saved_state.Store = earlier.open(state.store_options) {
    password = members.hash_password("a-password", earlier)
    Console.print(earlier.change(rules.no_caller(), (edit db, edit tx) => {
      for (name, role) in [("Hamid", Role.teacher), ("Bilal", :senior)] {
        id = copy members.add_account(edit tx, name, password, earlier).id
        members.set_role(edit tx, id, role.rank(), members.allowed_by_app(), earlier)
        if name == closed_username {
          members.disable(edit tx, id, members.allowed_by_app(), earlier)
        }

        db.names.put(id, name)
      }

      for number in 68..=69 {
        db.chapters.put("{number}", Chapter { number, name: "Al-Qalam", verse_count: 52 })
      }

      (yusuf, code) =
        password_reset.invite_by_hand(edit tx, "Yusuf", members.allowed_by_app(), earlier)
      db.names.put(yusuf.id, "Yusuf")
      new_token.any_token_text(code)
    })) catch e {
      panic("{e}")
    }
  }

  0
}

// Starts today's server on that data, and gives the scene Yusuf's code.
fn play_upgrade(closed_before: Str, scene: fn(Str)) {
  scenarios.run(
    main.main,
    autostart: false,
    settings: ["TEACHER_USERNAME=teacher", "TEACHER_PASSWORD=a-password"],
    other_programs: name => earlier_release(name),
    () => {
      code = run_command("", program: closed_before).stdout
      start([])
      scene(code.trim())
    },
  )
}

test "a code whose giver isn't known ends when a teacher's account is closed, but not a senior's" {
  leaver = each("Hamid", "Bilal")
  play_upgrade("nobody", code => {
    teacher = signed_in("teacher")
    expect teacher.send(Server.people.losing_codes(id_of(teacher, leaver))).has("Yusuf")
      == (leaver == "Hamid")
    teacher.send(Server.people.set_closed(id_of(teacher, leaver), true))
    expect use_code(code) == (leaver == "Bilal")
  })
}

test "a code whose giver isn't known ends if a teacher's account was closed before the upgrade" {
  leaver = each("Hamid", "Bilal")
  play_upgrade(leaver, code => {
    if each(false, true) {
      teacher = signed_in("teacher")
      teacher.send(Server.people.set_closed(id_of(teacher, leaver), false))
      start([])
    }

    yusuf = signed_in("teacher").send(Server.people.list()).first_where(it => it.name == "Yusuf")
    expect (yusuf?.standing is some(:waiting)) == (leaver == "Bilal")
    expect use_code(code) == (leaver == "Bilal")
  })
}

test "chapters that already share a name stay, and can still be corrected" {
  play_upgrade("nobody", _ => {
    teacher = signed_in("teacher")
    expect teacher.send(Server.chapters.list()).map(it => it.chapter.number) == [68, 69]
    was = teacher.send(Server.chapters.one("69"))
    now = each(
      Chapter { ..was, verse_count: 51 },
      Chapter { ..was, number: 70 },
      Chapter { ..was, name: "AL-QALAM" },
      Chapter { ..was, name: "Al-Haqqah" },
    )
    expect teacher.send(Server.chapters.update("69", Edit.of(was, now))) == now
    expect teacher.send(Server.chapters.add(Chapter { ..was, number: 71 })) fails e
      and e.message == "Chapter 68 is already called Al-Qalam."
    teacher.send(Server.chapters.add_portion(:tabarak))
  })
}
