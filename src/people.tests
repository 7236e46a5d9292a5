// Adding people, appointing seniors and closing accounts. See also codes.tests and names.tests.
import test_tabs { css }
import server/scenarios
import ./account
import ./helpers { School, enrolled, play, signed_in }

with scenarios

test "a teacher appoints, renames, closes and reopens a student" with test_tabs {
  play(() => {
    ((yusuf, _), tab) = (enrolled("Yusuf"), signed_in("teacher").open_tab("/people"))
    tab.click("Manage Yusuf")
    tab.click("Appoint as a senior")
    tab.click("Manage Yusuf")
    tab.click("Change name")
    tab.type("Full name", "Yusuf Diallo")
    tab.click("Save")
    expect tab.texts(css("tbody tr:last-child td"))[..4]
      == ["Yusuf Diallo", "Yusuf", "Senior", "Active"]

    for label in ["Manage Yusuf Diallo", "End their appointment"] { tab.click(label) }
    expect yusuf.send(Server.account.me()).role is :student

    for label in ["Manage Yusuf Diallo", "Close account", "Close it"] { tab.click(label) }
    expect yusuf.send(Server.account.me()) fails e and e.kind is :signed_out
    expect tab.texts(css(".status")) == ["Active", "Closed"]

    for label in ["Manage Yusuf Diallo", "Reopen account"] { tab.click(label) }
    for label in ["Manage Yusuf Diallo", "Give a new code", "Make a code", "Done"] {
      tab.click(label)
    }

    expect tab.texts(css(".status")) == ["Active", "Waiting to use their code"]
  })
}

test "a username isn't given twice, even before its code has been used" {
  play(() => {
    teacher = signed_in("teacher")
    username = each("yusuf", "yusuf@example.com")
    _ = teacher.send(Server.people.add("Yusuf Diallo", username, :student))
    expect teacher.send(Server.people.add("Yusuf Khan", username.upper_ascii(), :student)) fails e
      and e.message == "Someone already has that username."
  })
}

test "a username has no spaces, and a name has up to 100 characters" with test_tabs {
  play(() => {
    tab = School().teacher.open_tab("/people")
    tab.click("Add a person")
    for (name, username, refusal) in [
      (Text("Musa"), "musa k", "Enter a short username, with no spaces or slashes."),
      ("M".repeat(101), "musa", "Enter a name of up to 100 characters."),
    ] {
      tab.type("Full name", name)
      tab.type("Username to sign in with", username)
      tab.click("Add")
      expect tab.texts(css(".field-error")) == [refusal] and tab.count(css(".slip")) == 0
    }

    tab.type("Full name", "M".repeat(100))
    tab.click("Add")
    expect tab.texts(css(".slip h2")) == ["For {"M".repeat(100)}"]
  })
}

test "a senior can't manage anyone's account" {
  play(() => {
    ((bilal, _), (_, id)) = (enrolled("Bilal", :senior), enrolled("Yusuf"))
    expect bilal.send(Server.people.list()) fails e and e.kind is :forbidden
    expect bilal.send(Server.people.add("Zayd", "zayd", :student)) fails e and e.kind is :forbidden
    expect bilal.send(Server.people.new_code(id)) fails e and e.kind is :forbidden
    expect bilal.send(Server.people.set_senior(id, true)) fails e and e.kind is :forbidden
    expect bilal.send(Server.people.set_closed(id, true)) fails e and e.kind is :forbidden
  })
}

test "a teacher can close another's account, but can't take it over or close their own" {
  play(() => {
    ((idris, id), first) = (enrolled("Idris", :teacher), signed_in("teacher"))
    expect first.send(Server.people.new_code(id)) fails e and e.kind is :forbidden
    expect first.send(Server.people.set_senior(id, false)) fails e and e.kind is :forbidden
    expect idris.send(Server.people.set_closed(id, true)) fails e and e.kind is :forbidden
    first.send(Server.people.set_closed(id, true))
    expect idris.send(Server.people.list()) fails e and e.kind is :signed_out
  })
}
