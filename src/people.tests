import test_tabs { css, open_tab }
import server/scenarios { anonymous, kill, start, wait }
import ./account
import ./helpers { School, enrolled, play, sign_in_by_form, signed_in }

with scenarios

test "a student chooses a password with the code on their slip, which works once" with test_tabs {
  play(() => {
    office = signed_in("teacher").open_tab("/people")
    office.click("Add a person")
    office.type("Full name", "Yusuf Diallo")
    office.type("Username to sign in with", "yusuf")
    office.click("Add")
    code = office.texts(css(".slip .code"))[0]

    tab = open_tab("/")
    tab.click("I have a code")
    tab.type("Code", code)
    tab.type("New password", "my-own-password")
    tab.click("Set password")
    tab.click("Sign in with it")
    sign_in_by_form(tab, "yusuf", "my-own-password")
    expect not tab.is_visible("Sign in")
    expect anonymous().send(Server.account.choose_password(code, "a-third-password")) fails _
  })
}

test "a teacher appoints, renames, closes and reopens a student" with test_tabs {
  play(() => {
    ((yusuf, _), tab) = (enrolled("Yusuf"), signed_in("teacher").open_tab("/people"))
    tab.click("Manage Yusuf")
    tab.click("Appoint as a senior")
    tab.click("Manage Yusuf")
    tab.click("Change name")
    tab.type("Full name", "Yusuf Diallo")
    tab.click("Save")
    expect tab.texts(css("tbody tr:last-child td"))[..4]
      == ["Yusuf Diallo", "Yusuf", "Senior", "Active"]

    for label in ["Manage Yusuf Diallo", "End their appointment"] { tab.click(label) }
    expect yusuf.send(Server.account.me()).role is :student

    for label in ["Manage Yusuf Diallo", "Close account", "Close it"] { tab.click(label) }
    expect yusuf.send(Server.account.me()) fails e and e.kind is :signed_out
    expect tab.texts(css(".status")) == ["Active", "Closed"]

    for label in ["Manage Yusuf Diallo", "Reopen account"] { tab.click(label) }
    for label in ["Manage Yusuf Diallo", "Give a new code", "Make a code", "Done"] {
      tab.click(label)
    }

    expect tab.texts(css(".status")) == ["Active", "Waiting to use their code"]
  })
}

test "a code runs out after a week, and the teacher can give another" {
  play(() => {
    old_code =
      signed_in("teacher").send(Server.people.add("Yusuf", "yusuf", each(:student, :teacher)))
    wait(169h)
    expect anonymous().send(Server.account.choose_password(old_code, "a-password")) fails e
      and e.message
        == "That code is wrong, used or over a week old. Ask your teacher for a new one."
    teacher = signed_in("teacher")
    code = teacher.send(Server.people.new_code(teacher.send(Server.people.list())[1].id))
    anonymous().send(Server.account.choose_password(code, "a-password"))
  })
}

test "a new code replaces a forgotten password, and keeps the account" {
  play(() => {
    (yusuf, id) = enrolled("Yusuf", :senior)
    code = signed_in("teacher").send(Server.people.new_code(id))
    expect yusuf.send(Server.account.me()) fails e and e.kind is :signed_out
    expect anonymous().send(Server.account.sign_in("Yusuf", "a-password")) fails _
    anonymous().send(Server.account.choose_password(code, "a-password"))
    me = signed_in("Yusuf").send(Server.account.me())
    expect me.id == id and me.role is :senior
  })
}

test "on a slow network, a second slip doesn't take the place of the first" with test_tabs {
  play(() => {
    _ = (enrolled("Yusuf"), enrolled("Zayd"))
    tab = signed_in("teacher").open_tab("/people")
    tab.set_network(:late_request(3s), only: "people/new_code")
    for name in ["Yusuf", "Zayd"] {
      for label in ["Manage {name}", "Give a new code", "Make a code"] { tab.click(label) }
    }

    wait(10s)
    expect tab.texts(css(".slip h2")) == ["For Yusuf"]
    tab.click("Done")
    expect tab.texts(css(".slip h2")) == ["For Zayd"]
  })
}

test "every code that's made is shown on its owner's slip, however the replies arrive"
    with test_tabs {
  set_time_limit(3m)
  (is_last_new, is_double_click) = (each(false, true), each(false, true))
  play(() => {
    _ = (enrolled("Yusuf"), enrolled("Zayd"), enrolled("Idris"))
    tab = signed_in("teacher").open_tab("/people")
    for name in ["Yusuf", "Zayd"] {
      tab.set_network(:late_request(each(2s, 6s)), only: "people/new_code")
      for label in ["Manage {name}", "Give a new code", "Make a code"] { tab.click(label) }
    }

    if is_last_new {
      tab.click("Add a person")
      for label in ["Full name", "Username to sign in with"] { tab.type(label, "Musa") }
      tab.click("Add")
    } else {
      for label in ["Manage Idris", "Give a new code", "Make a code"] { tab.click(label) }
    }

    wait(20s)
    var served = List<Text>()
    while tab.count(css(".slip")) > 0 {
      (code, username) = (tab.texts(css(".slip .code"))[0], tab.texts(css(".slip strong"))[1])
      anonymous().send(Server.account.choose_password(code, "a-password"))
      served.push(signed_in(username).send(Server.account.me()).name)
      if is_double_click { tab.double_click("Done") } else { tab.click("Done") }
      wait(1s)
    }

    expect served.sorted() == [if is_last_new { "Musa" } else { "Idris" }, "Yusuf", "Zayd"]
  })
}

test "a slip that comes once the teacher has moved on waits for them, until they sign out"
    with test_tabs {
  play(() => {
    _ = (enrolled("Yusuf"), enrolled("Idris", :teacher))
    tab = signed_in("teacher").open_tab("/people")
    tab.set_network(:late_request(3s), only: "people/new_code")
    for label in ["Manage Yusuf", "Give a new code", "Make a code", "Register"] { tab.click(label) }
    wait(10s)
    if each(false, true) {
      for label in ["Your account", "Sign out"] { tab.click(label) }
      sign_in_by_form(tab, "Idris", "a-password")
      tab.click("People")
      expect tab.is_visible("Manage Yusuf") and tab.count(css(".slip")) == 0
    } else {
      tab.click("People")
      expect tab.texts(css(".slip h2")) == ["For Yusuf"]
    }
  })
}

test "a code lasts its whole week, and isn't used up by a password that's too short" {
  play(() => {
    code = signed_in("teacher").send(Server.people.add("Yusuf", "yusuf", :student))
    wait(167h)
    expect anonymous().send(Server.account.choose_password(code, "short")) fails e
      and e.field == "password"
    anonymous().send(Server.account.choose_password(code, "a-password"))
    expect signed_in("yusuf").send(Server.account.me()).name == "Yusuf"
  })
}

test "a new code ends one that was never used, and keeps the role" {
  play(() => {
    (teacher, role) = (signed_in("teacher"), each(Role.student, Role.senior, Role.teacher))
    lost = teacher.send(Server.people.add("Yusuf", "yusuf", role))
    code = teacher.send(Server.people.new_code(teacher.send(Server.people.list())[1].id))
    expect anonymous().send(Server.account.choose_password(lost, "a-password")) fails e
      and e.field == "code"
    anonymous().send(Server.account.choose_password(code, "a-password"))
    expect signed_in("yusuf").send(Server.account.me()).role == role
  })
}

test "neither a password nor a code gets into a closed account" {
  play(() => {
    (teacher, (_, id)) = (signed_in("teacher"), enrolled("Bilal", :senior))
    code = teacher.send(Server.people.add("Zayd", "zayd", :senior))
    for person in teacher.send(Server.people.list())[1..] {
      teacher.send(Server.people.set_closed(person.id, true))
    }

    expect anonymous().send(Server.account.sign_in("Bilal", "a-password")) fails e
      and e.kind is :forbidden
    expect anonymous().send(Server.account.choose_password(code, "a-password")) fails e
      and e.field == "code"
    expect teacher.send(Server.people.new_code(id)) fails e
      and e.message == "That account is closed. Reopen it first."
  })
}

test "a username isn't given twice, even before its code has been used" {
  play(() => {
    teacher = signed_in("teacher")
    username = each("yusuf", "yusuf@example.com")
    _ = teacher.send(Server.people.add("Yusuf Diallo", username, :student))
    expect teacher.send(Server.people.add("Yusuf Khan", username.upper_ascii(), :student)) fails e
      and e.message == "Someone already has that username."
  })
}

test "a username has no spaces, and a name has up to 100 characters" with test_tabs {
  play(() => {
    tab = School().teacher.open_tab("/people")
    tab.click("Add a person")
    for (name, username, refusal) in [
      (Text("Musa"), "musa k", "Enter a short username, with no spaces or slashes."),
      ("M".repeat(101), "musa", "Enter a name of up to 100 characters."),
    ] {
      tab.type("Full name", name)
      tab.type("Username to sign in with", username)
      tab.click("Add")
      expect tab.texts(css(".field-error")) == [refusal] and tab.count(css(".slip")) == 0
    }

    tab.type("Full name", "M".repeat(100))
    tab.click("Add")
    expect tab.texts(css(".slip h2")) == ["For {"M".repeat(100)}"]
  })
}

test "two people at the school can't be given the same name" {
  play(() => {
    (teacher, (_, yusuf_id), (_, zayd_id)) =
      (signed_in("teacher"), enrolled("Yusuf"), enrolled("Zayd"))
    add_namesake = Server.people.add("yusuf ", "yusuf2", :student)
    expect teacher.send(add_namesake) fails e and e.message.contains("already has that name")
    expect teacher.send(Server.people.rename(zayd_id, Edit.of("Zayd", "Yusuf"))) fails e
      and e.message.contains("already has that name")
    expect teacher.send(Server.people.rename(zayd_id, Edit.of("Zayd", "ZAYD"))) == "ZAYD"
    teacher.send(Server.people.set_closed(yusuf_id, true))
    _ = teacher.send(add_namesake)
  })
}

test "a second space doesn't make a name another one" {
  play(() => {
    teacher = signed_in("teacher")
    _ = teacher.send(Server.people.add("Yusuf Diallo", "yusuf", :student))
    expect teacher.send(Server.people.add("Yusuf  Diallo", "yusuf2", :student)) fails e
      and e.message.contains("already has that name")
  })
}

// The page draws any run of these as one space.
table Space | typed: Str {
  plain     | " "
  no_break  | "\u{a0}"
  tab       | "\t"
  new_line  | "\n"
}

// These come with a name that's pasted, above all from beside Arabic, and aren't drawn.
table Invisible | typed: Str {
  left_to_right | "\u{200e}"
  right_to_left | "\u{200f}"
  arabic_mark   | "\u{61c}"
  end_isolate   | "\u{2069}"
  zero_width    | "\u{200b}"
  soft_hyphen   | "\u{ad}"
}

type Spaces = List<Space> where 1 <= it.size <= 3
type Invisibles = List<Invisible> where it.size <= 2

test "nobody is added, renamed or reopened under a name that looks like an open account's" (
  spaces: Spaces,
  invisibles: Invisibles,
) {
  (gap, hidden) = (spaces.map(it => it.typed).join(""), invisibles.map(it => it.typed).join(""))
  lookalike: Name = "{hidden}Yu{hidden}suf{gap}{hidden}Diallo{hidden}"
  play(() => {
    teacher = signed_in("teacher")
    _ = teacher.send(Server.people.add(lookalike, "first", :student))
    id = copy teacher.send(Server.people.list())[1].id
    teacher.send(Server.people.set_closed(id, true))
    _ = teacher.send(Server.people.add("Yusuf Diallo", "second", :student))

    expect teacher.send(Server.people.add(lookalike, "third", :student)) fails e
      and e.message.contains("already has that name")
    own_id = teacher.send(Server.account.me()).id
    expect teacher.send(Server.people.rename(own_id, Edit.of("Teacher", lookalike))) fails e
      and e.message.contains("already has that name")
    expect teacher.send(Server.people.set_closed(id, false)) fails e
      and e.message.starts_with("Someone else is now called")

    _ = teacher.send(Server.people.add("{lookalike} B", "third", :student))
  })
}

test "a name has to have something to see" {
  play(() => {
    (teacher, (_, id)) = (signed_in("teacher"), enrolled("Yusuf"))
    unseen: Name = "\u{200f} {each(Invisible.all).typed}"
    expect teacher.send(Server.people.add(unseen, "zayd", :student)) fails e
      and e.message == "Enter a name."
    expect teacher.send(Server.people.rename(id, Edit.of("Yusuf", unseen))) fails e
      and e.message == "Enter a name."
  })
}

test "an account isn't reopened while someone else has its name" with test_tabs {
  play(() => {
    (teacher, (_, id)) = (signed_in("teacher"), enrolled("Yusuf"))
    reopen = Server.people.set_closed(id, false)
    teacher.send(reopen)  // He isn't his own namesake.
    teacher.send(Server.people.set_closed(id, true))
    _ = teacher.send(Server.people.add(each("YUSUF", " yusuf"), "yusuf2", :student))
    tab = teacher.open_tab("/people")
    for label in ["Manage Yusuf", "Reopen account"] { tab.click(label) }
    expect tab.is_visible("Someone else is now called Yusuf. Change one of their names first.")
    expect teacher.send(Server.people.list())[1].standing is :closed

    _ = teacher.send(Server.people.rename(id, Edit.of("Yusuf", "Yusuf Diallo")))
    teacher.send(reopen)
    expect signed_in("Yusuf").send(Server.account.me()).id == id
  })
}

test "each teacher who is added by the server's settings gets a name of their own" {
  play(() => {
    for username in ["second", "third", "third"] {
      kill()
      start(["TEACHER_USERNAME={username}"])
    }

    expect signed_in("third").send(Server.people.list()).map(person => person.name)
      == ["Teacher", "Teacher 2", "Teacher 3"]
  })
}

test "a senior can't manage anyone's account" {
  play(() => {
    ((bilal, _), (_, id)) = (enrolled("Bilal", :senior), enrolled("Yusuf"))
    expect bilal.send(Server.people.list()) fails e and e.kind is :forbidden
    expect bilal.send(Server.people.add("Zayd", "zayd", :student)) fails e and e.kind is :forbidden
    expect bilal.send(Server.people.new_code(id)) fails e and e.kind is :forbidden
    expect bilal.send(Server.people.set_senior(id, true)) fails e and e.kind is :forbidden
    expect bilal.send(Server.people.set_closed(id, true)) fails e and e.kind is :forbidden
  })
}

test "a teacher can close another's account, but can't take it over or close their own" {
  play(() => {
    ((idris, id), first) = (enrolled("Idris", :teacher), signed_in("teacher"))
    expect first.send(Server.people.new_code(id)) fails e and e.kind is :forbidden
    expect first.send(Server.people.set_senior(id, false)) fails e and e.kind is :forbidden
    expect idris.send(Server.people.set_closed(id, true)) fails e and e.kind is :forbidden
    first.send(Server.people.set_closed(id, true))
    expect idris.send(Server.people.list()) fails e and e.kind is :signed_out
  })
}
