// What's printed. test/slips.py counts a slip's sheets in a real browser.
import test_tabs { css }
import server/scenarios
import ./helpers { mid_term, play }

with scenarios, test_tabs

test "an open dialog is printed by itself, and the screen is printed once it's closed" {
  set_time_limit(2m)
  play(() => {
    school = mid_term()
    record = "/students/{school.yusuf_id}"
    tab = school.teacher.open_tab("/")
    for (address, labels) in [
      ("/people", ["Manage Yusuf", "Give a new code", "Make a code"].list()),
      ("/people", ["Manage Yusuf", "Close account"].list()),
      ("/people", ["Add a person"].list()),
      ("/register", ["Strike out Ya-Sin 1–6"].list()),
      (record, ["Wrong student for Ya-Sin 1–6"].list()),
      (record, ["Record a recitation"].list()),
    ] {
      tab.visit(address)
      tab.set_printing(true)
      expect tab.screen().contains("Joining the Passages")
      tab.set_printing(false)
      for label in labels { tab.click(label) }

      // Whatever took up room behind it could run on to another sheet.
      tab.set_printing(true)
      dialog = tab.bounding_box(css("dialog"))
      expect tab.bounding_boxes(css("html, main")).all(it => it.height <= dialog.height)
      expect not tab.screen().contains("Joining the Passages")
      tab.set_printing(false)
    }
  })
}
