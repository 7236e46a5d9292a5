// That no two people at the school have the same name. Chapters' names are in chapters.tests.
import calls { Edit }
import test_tabs
import server/scenarios { kill, start }
import ./account
import ./helpers { enrolled, play, signed_in }
import ./people { Name }

with scenarios

test "two people at the school can't be given the same name" {
  play(() => {
    (teacher, (_, yusuf_id), (_, zayd_id)) =
      (signed_in("teacher"), enrolled("Yusuf"), enrolled("Zayd"))
    add_namesake = Server.people.add("yusuf ", "yusuf2", :student)
    expect teacher.send(add_namesake) fails e and e.message.contains("already has that name")
    expect teacher.send(Server.people.rename(zayd_id, Edit.of("Zayd", "Yusuf"))) fails e
      and e.message.contains("already has that name")
    expect teacher.send(Server.people.rename(zayd_id, Edit.of("Zayd", "ZAYD"))) == "ZAYD"
    teacher.send(Server.people.set_closed(yusuf_id, true))
    _ = teacher.send(add_namesake)
  })
}

test "a second space doesn't make a name another one" {
  play(() => {
    teacher = signed_in("teacher")
    _ = teacher.send(Server.people.add("Yusuf Diallo", "yusuf", :student))
    expect teacher.send(Server.people.add("Yusuf  Diallo", "yusuf2", :student)) fails e
      and e.message.contains("already has that name")
  })
}

// The page draws any run of these as one space.
table Space | typed: Str {
  plain     | " "
  no_break  | "\u{a0}"
  tab       | "\t"
  new_line  | "\n"
}

// These come with a name that's pasted, above all from beside Arabic, and aren't drawn.
table Invisible | typed: Str {
  left_to_right | "\u{200e}"
  right_to_left | "\u{200f}"
  arabic_mark   | "\u{61c}"
  end_isolate   | "\u{2069}"
  zero_width    | "\u{200b}"
  soft_hyphen   | "\u{ad}"
}

type Spaces = List<Space> where 1 <= it.size <= 3
type Invisibles = List<Invisible> where it.size <= 2

test "nobody is added, renamed or reopened under a name that looks like an open account's" (
  spaces: Spaces,
  invisibles: Invisibles,
) {
  (gap, hidden) = (spaces.map(it => it.typed).join(""), invisibles.map(it => it.typed).join(""))
  lookalike: Name = "{hidden}Yu{hidden}suf{gap}{hidden}Diallo{hidden}"
  play(() => {
    teacher = signed_in("teacher")
    _ = teacher.send(Server.people.add(lookalike, "first", :student))
    id = copy teacher.send(Server.people.list())[1].id
    teacher.send(Server.people.set_closed(id, true))
    _ = teacher.send(Server.people.add("Yusuf Diallo", "second", :student))

    expect teacher.send(Server.people.add(lookalike, "third", :student)) fails e
      and e.message.contains("already has that name")
    own_id = teacher.send(Server.account.me()).id
    expect teacher.send(Server.people.rename(own_id, Edit.of("Teacher", lookalike))) fails e
      and e.message.contains("already has that name")
    expect teacher.send(Server.people.set_closed(id, false)) fails e
      and e.message.starts_with("Someone else is now called")

    _ = teacher.send(Server.people.add("{lookalike} B", "third", :student))
  })
}

test "a name has to have something to see" {
  play(() => {
    (teacher, (_, id)) = (signed_in("teacher"), enrolled("Yusuf"))
    unseen: Name = "\u{200f} {each(Invisible.all).typed}"
    expect teacher.send(Server.people.add(unseen, "zayd", :student)) fails e
      and e.message == "Enter a name."
    expect teacher.send(Server.people.rename(id, Edit.of("Yusuf", unseen))) fails e
      and e.message == "Enter a name."
  })
}

test "an account isn't reopened while someone else has its name" with test_tabs {
  play(() => {
    (teacher, (_, id)) = (signed_in("teacher"), enrolled("Yusuf"))
    reopen = Server.people.set_closed(id, false)
    teacher.send(reopen)  // He isn't his own namesake.
    teacher.send(Server.people.set_closed(id, true))
    _ = teacher.send(Server.people.add(each("YUSUF", " yusuf"), "yusuf2", :student))
    tab = teacher.open_tab("/people")
    for label in ["Manage Yusuf", "Reopen account"] { tab.click(label) }
    expect tab.is_visible("Someone else is now called Yusuf. Change one of their names first.")
    expect teacher.send(Server.people.list())[1].standing is :closed

    _ = teacher.send(Server.people.rename(id, Edit.of("Yusuf", "Yusuf Diallo")))
    teacher.send(reopen)
    expect signed_in("Yusuf").send(Server.account.me()).id == id
  })
}

test "each teacher who is added by the server's settings gets a name of their own" {
  play(() => {
    for username in ["second", "third", "third"] {
      kill()
      start(["TEACHER_USERNAME={username}"])
    }

    expect signed_in("third").send(Server.people.list()).map(person => person.name)
      == ["Teacher", "Teacher 2", "Teacher 3"]
  })
}
