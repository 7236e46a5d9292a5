// The codes for choosing a password, and the slips that they come on.
import test_tabs { BrowserTab, css, open_tab }
import server/scenarios { anonymous, kill, start, wait }
import ./account
import ./chapters
import ./entries
import ./helpers { account_id, al_mulk, enrolled, play, sign_in_by_form, signed_in, use_code }
import ./people
import ./roles { Role }

with scenarios

test "a student chooses a password with the code on their slip, which works once" with test_tabs {
  play(() => {
    office = signed_in("teacher").open_tab("/people")
    office.click("Add a person")
    office.type("Full name", "Yusuf Diallo")
    office.type("Username to sign in with", "yusuf")
    office.click("Add")
    code = office.texts(css(".slip .code"))[0]

    tab = open_tab("/")
    tab.click("I have a code")
    tab.type("Code", code)
    tab.type("New password", "my-own-password")
    tab.click("Set password")
    tab.click("Sign in with it")
    sign_in_by_form(tab, "yusuf", "my-own-password")
    expect not tab.is_visible("Sign in")
    expect anonymous().send(Server.account.choose_password(code, "a-third-password")) fails _
  })
}

test "a code runs out after a week, and the teacher can give another" {
  play(() => {
    old_code =
      signed_in("teacher").send(Server.people.add("Yusuf", "yusuf", each(:student, :teacher)))
    wait(169h)
    expect anonymous().send(Server.account.choose_password(old_code, "a-password")) fails e
      and e.message
        == "That code is wrong, used or over a week old. Ask your teacher for a new one."
    teacher = signed_in("teacher")
    code = teacher.send(Server.people.new_code(teacher.send(Server.people.list())[1].id))
    anonymous().send(Server.account.choose_password(code, "a-password"))
  })
}

test "a code lasts its whole week, and isn't used up by a password that's too short" {
  play(() => {
    code = signed_in("teacher").send(Server.people.add("Yusuf", "yusuf", :student))
    wait(167h)
    expect anonymous().send(Server.account.choose_password(code, "short")) fails e
      and e.field == "password"
    anonymous().send(Server.account.choose_password(code, "a-password"))
    expect signed_in("yusuf").send(Server.account.me()).name == "Yusuf"
  })
}

test "a new code replaces a forgotten password, and keeps the account" {
  play(() => {
    (yusuf, id) = enrolled("Yusuf", :senior)
    code = signed_in("teacher").send(Server.people.new_code(id))
    expect yusuf.send(Server.account.me()) fails e and e.kind is :signed_out
    expect anonymous().send(Server.account.sign_in("Yusuf", "a-password")) fails _
    anonymous().send(Server.account.choose_password(code, "a-password"))
    me = signed_in("Yusuf").send(Server.account.me())
    expect me.id == id and me.role is :senior
  })
}

test "a new code ends one that was never used, and keeps the role" {
  play(() => {
    (teacher, role) = (signed_in("teacher"), each(Role.student, Role.senior, Role.teacher))
    lost = teacher.send(Server.people.add("Yusuf", "yusuf", role))
    code = teacher.send(Server.people.new_code(teacher.send(Server.people.list())[1].id))
    expect anonymous().send(Server.account.choose_password(lost, "a-password")) fails e
      and e.field == "code"
    anonymous().send(Server.account.choose_password(code, "a-password"))
    expect signed_in("yusuf").send(Server.account.me()).role == role
  })
}

test "neither a password nor a code gets into a closed account" {
  play(() => {
    (teacher, (_, id)) = (signed_in("teacher"), enrolled("Bilal", :senior))
    code = teacher.send(Server.people.add("Zayd", "zayd", :senior))
    for person in teacher.send(Server.people.list())[1..] {
      teacher.send(Server.people.set_closed(person.id, true))
    }

    expect anonymous().send(Server.account.sign_in("Bilal", "a-password")) fails e
      and e.kind is :forbidden
    expect anonymous().send(Server.account.choose_password(code, "a-password")) fails e
      and e.field == "code"
    expect teacher.send(Server.people.new_code(id)) fails e
      and e.message == "That account is closed. Reopen it first."
  })
}

// ## When a teacher's account is closed

test "a teacher who has left can't get back in with a slip that they kept" {
  play(() => {
    (hamid, hamid_id) = enrolled("Hamid", :teacher)
    code = hamid.send(Server.people.add("Idris", "Idris", :teacher))
    signed_in("teacher").send(Server.people.set_closed(hamid_id, true))
    expect not use_code(code)
    expect anonymous().send(Server.account.choose_password(code, "short")) fails e
      and e.field == "code"
  })
}

// Closes the account from People, and returns who the page first said would need a new code.
fn close_on_page(tab: BrowserTab, name: Str) -> Text? {
  for label in ["Manage {name}", "Close account"] { tab.click(label) }
  question = tab.texts(css("dialog p"))[0]
  tab.click("Close it")
  (try question.cut_text("that they made. ").1).cut_text(" will need a new code").0
}

fn status_of(tab: BrowserTab, name: Str) -> Text {
  tab.texts(css("tr:has([aria-label='Manage {name}']) .status"))[0]
}

test "closing a teacher's account names whose codes end, and any teacher can give them new ones"
    with test_tabs {
  play(() => {
    (teacher, (hamid, _)) = (signed_in("teacher"), enrolled("Hamid", :teacher))
    codes = [("Idris", Role.teacher), ("Bilal", :senior), ("Yusuf", :student)].map(
      ((name, role)) => hamid.send(Server.people.add(name, name, role))
    )
    zayd_code = teacher.send(Server.people.add("Zayd", "Zayd", :student))
    tab = teacher.open_tab("/people")
    expect close_on_page(tab, "Hamid") == "Idris, Bilal, and Yusuf"
    expect not codes.any(code => use_code(code))
    for name in ["Idris", "Bilal", "Yusuf"] { expect status_of(tab, name) == "Needs a new code" }
    expect status_of(tab, "Zayd") == "Waiting to use their code" and use_code(zayd_code)
    mulk = teacher.send(Server.chapters.add(al_mulk))
    _ = teacher.send(Server.entries.record(account_id(teacher, "Yusuf"), mulk, 1, 10))

    for label in ["Manage Hamid", "Reopen account"] { tab.click(label) }
    kill()
    start([])
    expect not codes.any(code => use_code(code))
    for label in ["Manage Idris", "Give a new code", "Make a code"] { tab.click(label) }
    code = tab.texts(css(".slip .code"))[0]
    tab.click("Done")
    expect status_of(tab, "Idris") == "Waiting to use their code" and use_code(code)
    expect signed_in("Idris").send(Server.account.me()).role is :teacher
    expect close_on_page(tab, "Hamid") is none
  })
}

test "what counts is who gave the newest code, and a password that was chosen stays"
    with test_tabs {
  play(() => {
    (teacher, (hamid, _)) = (signed_in("teacher"), enrolled("Hamid", :teacher))
    expect use_code(hamid.send(Server.people.add("Umar", "Umar", :student)))
    _ = hamid.send(Server.people.add("Salim", "Salim", :student))
    salim_code = teacher.send(Server.people.new_code(account_id(teacher, "Salim")))
    anas_first = teacher.send(Server.people.add("Anas", "Anas", :student))
    (umar, tab) = (signed_in("Umar"), teacher.open_tab("/people"))
    anas_second = hamid.send(Server.people.new_code(account_id(teacher, "Anas")))

    expect close_on_page(tab, "Hamid") == "Anas"
    for client in [umar, signed_in("Umar")] {
      expect client.send(Server.account.me()).name == "Umar"
    }

    expect use_code(salim_code) and not use_code(anas_first) and not use_code(anas_second)
  })
}

// ## Slips

test "on a slow network, a second slip doesn't take the place of the first" with test_tabs {
  play(() => {
    _ = (enrolled("Yusuf"), enrolled("Zayd"))
    tab = signed_in("teacher").open_tab("/people")
    tab.set_network(:late_request(3s), only: "people/new_code")
    for name in ["Yusuf", "Zayd"] {
      for label in ["Manage {name}", "Give a new code", "Make a code"] { tab.click(label) }
    }

    wait(10s)
    expect tab.texts(css(".slip h2")) == ["For Yusuf"]
    tab.click("Done")
    expect tab.texts(css(".slip h2")) == ["For Zayd"]
  })
}

test "every code that's made is shown on its owner's slip, however the replies arrive"
    with test_tabs {
  set_time_limit(3m)
  (is_last_new, is_double_click) = (each(false, true), each(false, true))
  play(() => {
    _ = (enrolled("Yusuf"), enrolled("Zayd"), enrolled("Idris"))
    tab = signed_in("teacher").open_tab("/people")
    for name in ["Yusuf", "Zayd"] {
      tab.set_network(:late_request(each(2s, 6s)), only: "people/new_code")
      for label in ["Manage {name}", "Give a new code", "Make a code"] { tab.click(label) }
    }

    if is_last_new {
      tab.click("Add a person")
      for label in ["Full name", "Username to sign in with"] { tab.type(label, "Musa") }
      tab.click("Add")
    } else {
      for label in ["Manage Idris", "Give a new code", "Make a code"] { tab.click(label) }
    }

    wait(20s)
    var served = List<Text>()
    while tab.count(css(".slip")) > 0 {
      (code, username) = (tab.texts(css(".slip .code"))[0], tab.texts(css(".slip strong"))[1])
      anonymous().send(Server.account.choose_password(code, "a-password"))
      served.push(signed_in(username).send(Server.account.me()).name)
      if is_double_click { tab.double_click("Done") } else { tab.click("Done") }
      wait(1s)
    }

    expect served.sorted() == [if is_last_new { "Musa" } else { "Idris" }, "Yusuf", "Zayd"]
  })
}

test "a slip that comes once the teacher has moved on waits for them, until they sign out"
    with test_tabs {
  play(() => {
    _ = (enrolled("Yusuf"), enrolled("Idris", :teacher))
    tab = signed_in("teacher").open_tab("/people")
    tab.set_network(:late_request(3s), only: "people/new_code")
    for label in ["Manage Yusuf", "Give a new code", "Make a code", "Register"] { tab.click(label) }
    wait(10s)
    if each(false, true) {
      for label in ["Your account", "Sign out"] { tab.click(label) }
      sign_in_by_form(tab, "Idris", "a-password")
      tab.click("People")
      expect tab.is_visible("Manage Yusuf") and tab.count(css(".slip")) == 0
    } else {
      tab.click("People")
      expect tab.texts(css(".slip h2")) == ["For Yusuf"]
    }
  })
}
