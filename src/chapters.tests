import test_tabs { css }
import server/scenarios
import ./account { signed_in }
import ./main { play }

pub const al_mulk = Chapter { number: 67, name: "Al-Mulk", verse_count: 30 }
pub const ya_sin = Chapter { number: 36, name: "Ya-Sin", verse_count: 83 }

test "chapters are listed in the Quran's order" with scenarios, test_tabs {
  play(() => {
    teacher = signed_in("teacher")
    for chapter in [al_mulk, ya_sin] { _ = teacher.send(Server.chapters.add(chapter)) }
    expect teacher.open_tab("/").texts(css("li")) == ["36. Ya-Sin", "67. Al-Mulk"]
  })
}

test "a chapter isn't entered twice" with scenarios {
  play(() => {
    teacher = signed_in("teacher")
    _ = teacher.send(Server.chapters.add(al_mulk))
    expect teacher.send(Server.chapters.add(Chapter { ..al_mulk, name: "Tabarak" })) fails e
      and e.message == "Chapter 67 is already here, as Al-Mulk."
  })
}
