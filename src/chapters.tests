// Adding, correcting and removing chapters.
import test_tabs { BrowserTab, css }
import server/scenarios { wait }
import ./entries
import ./helpers { School, al_mulk, in_mulk, passage, play, school_with, signed_in, ya_sin }

const al_qalam = Chapter { number: 68, name: "Al-Qalam", verse_count: 52 }

test "a teacher adds, corrects and removes chapters, which are listed in the Quran's order"
    with scenarios, test_tabs {
  play(() => {
    teacher = signed_in("teacher")
    _ = teacher.send(Server.chapters.add(al_mulk))
    tab = teacher.open_tab("/chapters")
    tab.click("Add a chapter")
    tab.type("Number in the Quran", "36")
    tab.type("Name", "Yaseen")
    tab.type("Verse count", "0")
    tab.click("Add")
    expect tab.is_visible("Enter a count from 1 to 300.")
    tab.type("Verse count", "38")
    tab.click("Add")

    tab.click("Change Yaseen")
    tab.click("Edit")
    tab.type("Verse count", "83")
    tab.click("Save")
    expect tab.texts(css("td:not(:last-child)")) == ["Yaseen", "36", "83", "Al-Mulk", "67", "30"]
    expect tab.is_visible("2 chapters, with 113 verses")

    for label in ["Change Al-Mulk", "Remove", "Remove it"] { tab.click(label) }
    expect tab.is_visible("1 chapter, with 83 verses")
  })
}

test "a senior sees the chapters, but no way to add, edit or remove one" with scenarios, test_tabs {
  play(() => {
    tab = School().bilal.open_tab("/chapters")
    expect tab.is_visible("2 chapters, with 113 verses")
    for label in ["Add a chapter", "Add several", "Change Ya-Sin", "Change Al-Mulk"] {
      expect not tab.is_visible(label)
    }

    expect tab.count(css("main > header button, tbody button")) == 0
  })
}

test "a chapter can't be removed from under an entry, or cut short of one that stands"
    with scenarios {
  play(() => {
    school = School()
    entry_id = school.hear(school.bilal, in_mulk(20, 25))
    shorten =
      Server.chapters.update(school.mulk, Edit.of(al_mulk, Chapter { ..al_mulk, verse_count: 24 }))
    expect school.teacher.send(shorten) fails e and e.message.contains("goes up to verse 25")
    school.teacher.send(Server.entries.strike_out(entry_id, ""))
    _ = school.hear(school.bilal, in_mulk(20, 24))
    listed = ListedChapter { id: school.mulk, chapter: school.teacher.send(shorten) }
    expect school.teacher.send(Server.chapters.remove(Seen.of(listed))) fails e
      and e.message == "Al-Mulk has entries, so it can't be removed."
  })
}

test "a correction or a removal from an old screen doesn't undo a newer correction" with scenarios {
  play(() => {
    teacher = signed_in("teacher")
    id = teacher.send(Server.chapters.add(al_mulk))
    _ = teacher.send(Server.chapters.update(id, Edit.of(al_mulk, Chapter {
      ..al_mulk,
      verse_count: 31,
    })))

    rename = Server.chapters.update(id, Edit.of(al_mulk, Chapter { ..al_mulk, name: "Tabarak" }))
    expect teacher.send(rename) fails e and e.code == "changed_elsewhere"
    remove_as_seen = Server.chapters.remove(Seen.of(ListedChapter { id, chapter: al_mulk }))
    expect teacher.send(remove_as_seen) fails e and e.code == "changed_elsewhere"
  })
}

test "adding a whole juz keeps what the teacher has already entered" with scenarios, test_tabs {
  play(() => {
    teacher = signed_in("teacher")
    _ = teacher.send(Server.chapters.add(Chapter { number: 67, name: "Tabarak", verse_count: 31 }))
    tab = teacher.open_tab("/chapters")
    tab.click("Add several")
    tab.click("Juz Tabarak")
    expect tab.is_visible("11 chapters, with 432 verses")
    expect tab.texts(css("td:first-child"))[..2] == ["Tabarak", "Al-Qalam"]
  })
}

test "a chapter isn't entered twice" with scenarios {
  play(() => {
    teacher = signed_in("teacher")
    _ = teacher.send(Server.chapters.add(al_mulk))
    expect teacher.send(Server.chapters.add(Chapter { ..al_mulk, name: "Tabarak" })) fails e
      and e.message == "Chapter 67 is already here, as Al-Mulk."
    id = teacher.send(Server.chapters.add(ya_sin))
    renumber = Server.chapters.update(id, Edit.of(ya_sin, Chapter { ..ya_sin, number: 67 }))
    expect teacher.send(renumber) fails e and e.message == "Chapter 67 is already here, as Al-Mulk."
  })
}

fn fill_in(tab: BrowserTab, chapter: Chapter) {
  tab.type("Number in the Quran", "{chapter.number}")
  tab.type("Name", chapter.name)
  tab.type("Verse count", "{chapter.verse_count}")
}

test "saving the form doesn't by itself credit a student with another chapter"
    with scenarios, test_tabs {
  play(() => {
    school = School()
    _ = school.hear(school.bilal, in_mulk(1, 30))
    tab = school.teacher.open_tab("/chapters")
    for label in ["Change Al-Mulk", "Edit"] { tab.click(label) }
    fill_in(tab, al_qalam)
    tab.click("Save")
    expect school.stretches() == ["Al-Mulk 1-30"]
  })
}

test "a chapter isn't given another's name, but its own can be respelled"
    with scenarios, test_tabs {
  play(() => {
    teacher = signed_in("teacher")
    refusal = "Chapter 67 is already called Al-Mulk."
    mulk = teacher.send(Server.chapters.add(al_mulk))
    expect teacher.send(Server.chapters.add(Chapter { ..al_qalam, name: "al-mulk" })) fails e
      and (e.message, e.field) == (refusal, some("name"))

    _ = teacher.send(Server.chapters.add(al_qalam))
    tab = teacher.open_tab("/chapters")
    for label in ["Change Al-Qalam", "Edit"] { tab.click(label) }
    tab.type("Name", "AL-MULK")
    tab.click("Save")
    expect tab.texts(css(".field-error")) == [refusal]

    respelled = Chapter { ..al_mulk, name: "AL-MULK" }
    _ = teacher.send(Server.chapters.update(mulk, Edit.of(al_mulk, respelled)))
    expect teacher.send(Server.chapters.list()).map(it => it.chapter) == [respelled, al_qalam]
  })
}

test "a juz that would repeat a name adds nothing, and names the chapter that's in the way"
    with scenarios, test_tabs {
  play(() => {
    teacher = signed_in("teacher")

    // Al-Haqqah's name is only reached once two other chapters have been added.
    right = standard_chapter(each(67, 69))
    mistyped = Chapter { ..right, number: 76 }
    id = teacher.send(Server.chapters.add(mistyped))
    tab = teacher.open_tab("/chapters")
    for label in ["Add several", "Juz Tabarak"] { tab.click(label) }
    expect tab.is_visible(
      "Nothing was added, because chapter 76 is already called {right.name}. Correct its number or its name first."
    )
    expect teacher.send(Server.chapters.list()).map(it => it.chapter) == [mistyped]

    _ = teacher.send(Server.chapters.update(id, Edit.of(mistyped, right)))
    for label in ["Add several", "Juz Tabarak"] { tab.click(label) }
    expect tab.is_visible("11 chapters, with 431 verses")
  })
}

// What the page is asking the teacher to confirm, if anything.
fn question(tab: BrowserTab) -> Text? { copy tab.texts(css("dialog p")).first() }

test "a chapter that has entries gets another number and name only if the teacher confirms it"
    with scenarios, test_tabs {
  play(() => {
    school = School()
    for (first, last) in [(1, 10), (11, 20)] { _ = school.hear(school.bilal, in_mulk(first, last)) }
    school.teacher.send(Server.entries.strike_out(school.hear(school.bilal, in_mulk(21, 30)), ""))
    _ = school.bilal.send(Server.entries.record(school.yusuf_id, school.yasin, 1, 5))
    tab = school.teacher.open_tab("/chapters")
    for label in ["Change Al-Mulk", "Edit"] { tab.click(label) }
    fill_in(tab, al_qalam)
    tab.click("Save")
    expect question(tab)
      == "Chapter 67, Al-Mulk, will become chapter 68, Al-Qalam, and its 3 entries will go with it. If that's a different chapter, add it instead."

    tab.click("No, go back")
    expect school.teacher.send(Server.chapters.one(school.mulk)) == al_mulk
    expect school.stretches() == ["Ya-Sin 1-5", "Al-Mulk 1-10", "Al-Mulk 11-20"]
    expect question(tab) is none and tab.value("Name") == "Al-Qalam"

    tab.click("Save")
    tab.set_network(each(:ok, :lost_reply(1)), only: "chapters/update")
    tab.click("Yes, correct it")
    wait(45s)
    expect tab.count(css("dialog")) == 0
    expect tab.texts(css("td:not(:last-child)")) == ["Ya-Sin", "36", "83", "Al-Qalam", "68", "52"]
    expect school.stretches() == ["Ya-Sin 1-5", "Al-Qalam 1-10", "Al-Qalam 11-20"]
  })
}

test "nothing is asked for only a verse count, or a chapter with no entries"
    with scenarios, test_tabs {
  play(() => {
    school = School()
    has_entry = each(false, true)
    if has_entry { _ = school.hear(school.bilal, in_mulk(1, 10)) }
    chapter = if has_entry { Chapter { ..al_mulk, verse_count: 31 } } else { al_qalam }
    tab = school.teacher.open_tab("/chapters")
    for label in ["Change Al-Mulk", "Edit"] { tab.click(label) }
    fill_in(tab, chapter)
    tab.click("Save")
    expect tab.count(css("dialog")) == 0
    expect school.teacher.send(Server.chapters.one(school.mulk)) == chapter
  })
}

test "the question goes by the entries that there are at saving, and is asked again if more come"
    with scenarios, test_tabs {
  play(() => {
    school = School()
    tab = school.teacher.open_tab("/chapters")
    for label in ["Change Al-Mulk", "Edit"] { tab.click(label) }
    _ = school.hear(school.bilal, in_mulk(1, 10))
    tab.type("Number in the Quran", "76")
    tab.click("Save")
    expect question(tab)?.contains("chapter 76, Al-Mulk, and its 1 entry will") == true

    _ = school.hear(school.bilal, in_mulk(11, 20))
    tab.click("Yes, correct it")
    expect question(tab)?.contains("its 2 entries") == true
    expect school.teacher.send(Server.chapters.one(school.mulk)) == al_mulk
    tab.click("Yes, correct it")
    expect school.teacher.send(Server.chapters.one(school.mulk)).number == 76
  })
}

test "a confirmation doesn't undo a correction that was saved while the page was asking"
    with scenarios, test_tabs {
  play(() => {
    school = School()
    _ = school.hear(school.bilal, in_mulk(1, 10))
    tab = school.teacher.open_tab("/chapters")
    for label in ["Change Al-Mulk", "Edit"] { tab.click(label) }
    fill_in(tab, al_qalam)
    tab.click("Save")
    other = Chapter { ..al_mulk, name: "Tabarak" }
    _ = school.teacher.send(Server.chapters.update(school.mulk, Edit.of(al_mulk, other), 1))
    wait(each(0s, 5s))
    tab.click("Yes, correct it")
    expect school.teacher.send(Server.chapters.one(school.mulk)) == other
    expect tab.is_visible("Edit chapter")
  })
}

// ## Correcting a chapter that an entry runs through

const number_rule = "Its number can't change while an entry runs on into it or out of it."
const count_rule = "Its verse count can't change while an entry runs on past its last verse."
const asks_first = "That chapter has entries, so confirm the change."

test "an entry that runs on holds its chapters' numbers and counts, until it's struck out"
    with scenarios, test_tabs {
  play(() => {
    school = school_with([68, 69])
    id = school.hear(school.bilal, passage(67, 30, 69, 2))
    in_the_way = "1 entry is in the way: Yusuf's Al-Mulk 30 to Al-Haqqah 2."
    for was in 67..=69 {
      for (number, confirmed) in [(76, 0), (76, 1), (if was == 67 { 68 } else { 67 }, 1)] {
        expect school.correct_chapter(was, Chapter { ..standard_chapter(was), number }, confirmed)
          == "{number_rule} {in_the_way}"
      }
    }

    for (was, verse_count) in [(67, 31), (68, 51), (68, 53)] {
      expect school.correct_chapter(was, Chapter { ..standard_chapter(was), verse_count })
        == "{count_rule} {in_the_way}"
    }

    (qalam, haqqah) = (standard_chapter(68), standard_chapter(69))
    for verse_count in [60, 2] {
      expect school.correct_chapter(69, Chapter { ..haqqah, verse_count }) is none
    }

    expect school.correct_chapter(69, Chapter { ..haqqah, verse_count: 1 })
      == "An entry goes up to verse 2. If it's wrong, strike it out first."
    expect school.correct_chapter(68, Chapter { ..qalam, name: "Nun" }) == asks_first
    expect school.teacher.send(Server.chapters.entry_count(school.chapter_id(68))) == 1
    expect school.stretches() == ["Al-Mulk 30 to Al-Haqqah 2"]

    school.teacher.send(Server.entries.strike_out(id, ""))
    expect school.correct_chapter(68, Chapter { ..qalam, verse_count: 51 }) is none
    moved = Chapter { ..qalam, number: 76 }
    expect school.correct_chapter(68, moved) == asks_first
    expect school.correct_chapter(68, moved, confirmed_entries: 1) is none
    removal =
      Server.chapters.remove(Seen.of(ListedChapter { id: school.chapter_id(76), chapter: moved }))
    expect school.teacher.send(removal) fails e
      and e.message == "Al-Qalam has entries, so it can't be removed."

    added = school.teacher.send(Server.chapters.add(Chapter { ..qalam, name: "Nun" }))
    expect school.teacher.send(Server.chapters.entry_count(added)) == 0
    tab = school.yusuf.open_tab("/students/{school.yusuf_id}/{added}")
    expect tab.texts(css(".what")) == []
    tab.visit("/students/{school.yusuf_id}/{school.chapter_id(76)}")
    expect tab.texts(css(".what")) == ["Al-Mulk 30 to Al-Haqqah 2"]
  })
}

test "the form says how many entries are in the way, and leaves out those that aren't"
    with scenarios, test_tabs {
  play(() => {
    school = school_with([68, 69])
    school.teacher.send(
      Server.entries.strike_out(school.hear(school.bilal, passage(67, 1, 69, 1)), "")
    )
    for (from, first, to, last) in [(68, 1, 68, 52), (67, 30, 68, 52), (68, 50, 69, 3)] {
      _ = school.hear(school.bilal, passage(from, first, to, last))
    }

    tab = school.teacher.open_tab("/chapters")
    for label in ["Change Al-Qalam", "Edit"] { tab.click(label) }
    tab.type("Verse count", "53")
    tab.click("Save")
    expect tab.texts(css(".field-error"))
      == ["{count_rule} 1 entry is in the way: Yusuf's Al-Qalam 50 to Al-Haqqah 3."]
    tab.type("Number in the Quran", "76")
    tab.click("Save")
    expect tab.texts(css(".field-error"))
      == ["{number_rule} 2 entries are in the way, such as Yusuf's Al-Mulk 30 to Al-Qalam 52."]
  })
}

test "an entry that's struck out is still listed once its chapters have changed places"
    with scenarios, test_tabs {
  play(() => {
    school = school_with([68])
    school.teacher.send(
      Server.entries.strike_out(school.hear(school.bilal, passage(67, 30, 68, 5)), "")
    )
    moved = Chapter { number: 76, name: "Al-Mulk", verse_count: 3 }
    expect school.correct_chapter(67, moved, confirmed_entries: 1) is none
    expect school.yusuf.open_tab("/").texts(css(".what")) == ["Al-Mulk 30 to Al-Qalam 5"]
  })
}
