// Signing in and out, and how long a session lasts.
import test_tabs { open_tab }
import server/scenarios { wait }
import ./helpers { School, enrolled, in_register, play, sign_in_by_form, signed_in }
import ./main

test "signing in takes the right password, which its owner can change" with scenarios, test_tabs {
  play(() => {
    (_, tab) = (enrolled("Yusuf"), open_tab("/"))
    sign_in_by_form(tab, "yusuf", "a-wrong-one")
    expect tab.is_visible("Those details don't match an account.")
    sign_in_by_form(tab, "yusuf ", "a-password")
    tab.visit("/account")
    tab.type("Current password", "a-password")
    tab.type("New password", "another-password")
    tab.click("Change password")
    expect tab.is_visible("Your password has been changed.")
  })
}

test "signing out clears every tab of a shared computer" with scenarios, test_tabs {
  play(() => {
    tab = open_tab("/people")
    sign_in_by_form(tab, "teacher", "a-password")
    expect tab.title() == "People"
    other = open_tab("/account")
    other.click("Your account")
    other.click("Sign out")
    expect tab.is_visible("Sign in") and not tab.is_visible("People")
  })
}

test "a session ends after twelve hours" with scenarios {
  play(() => {
    (bilal, _) = enrolled("Bilal", :senior)
    wait(12h - 1m)
    expect bilal.send(Server.account.me()).name == "Bilal"
    wait(2m)
    expect bilal.send(Server.account.me()) fails e and e.kind is :signed_out
  })
}

test "a session that ends under a form hides the screen, and the form is saved after signing in again"
    with scenarios, test_tabs {
  set_time_limit(2m)
  play(() => {
    school = School()
    tab = school.bilal.open_tab("/students/{school.yusuf_id}/{school.mulk}")
    for label in ["Verse 3", "Verse 9"] { tab.click(label) }
    wait(12h + 1m)
    expect tab.is_visible("Your session has ended.") and tab.title() == "Sign in again"
    expect not tab.screen().contains("Yusuf")

    sign_in_by_form(tab, "Bilal", "a-password")
    expect (tab.value("From verse"), tab.value("To verse")) == ("3", "9")
    tab.click("Record")
    expect in_register(signed_in("teacher")).map(it => (it.student.name, it.verses.text()))
      == [("Yusuf", "Al-Mulk 3–9")]
  })
}

test "with no settings, the server starts and nobody can get in" with scenarios, test_tabs {
  scenarios.run(main.main, () => {
    tab = open_tab("/")
    sign_in_by_form(tab, "teacher", "a-password")
    expect tab.is_visible("Those details don't match an account.")
  })
}
