// Follows README.md's example, step by step. If this has to change, so does that.
import test_tabs { css, open_tab }
import server/scenarios
import ./helpers { sign_in_by_form, suggestion, totals }
import ./main

test "a new teacher goes from an empty school to an unheard join, its suggestion and one stretch"
    with scenarios, test_tabs {
  settings = ["TEACHER_USERNAME=ustadh", "TEACHER_PASSWORD=a long password"]
  scenarios.run(main.main, settings: settings, () => {
    tab = open_tab("/")
    sign_in_by_form(tab, "ustadh", "a long password")

    for label in ["Chapters", "Add a chapter"] { tab.click(label) }
    tab.type("Number in the Quran", "67")
    tab.type("Name", "Al-Mulk")
    tab.type("Verse count", "30")
    tab.click("Add")

    for label in ["People", "Add a person"] { tab.click(label) }
    tab.type("Full name", "Yusuf")
    tab.type("Username to sign in with", "yusuf")
    for label in ["Add", "Done", "Students", "Yusuf"] { tab.click(label) }

    for (first, last) in [("1", "10"), ("11", "20")] {
      tab.click("Record a recitation")
      tab.type("Chapter", "mulk")
      tab.press("enter")
      tab.type("From verse", first)
      tab.type("To verse", last)
      tab.click("Record")
    }

    expect totals(tab) == ["20", "1", "10 verses", "0"]
    expect tab.texts(css(".ranges")) == ["1–10 · 11–20"]
    expect tab.texts(css(".open-joins strong")) == ["Al-Mulk 10 into 11"]
    expect tab.is_visible("Recite next") and suggestion(tab) == "Al-Mulk 10–11"

    for label in ["I heard this", "Record"] { tab.click(label) }
    expect totals(tab) == ["20", "0", "20 verses", "0"] and tab.texts(css(".ranges")) == ["1–20"]
  })
}
