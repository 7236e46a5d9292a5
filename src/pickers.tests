// What Enter picks in the forms. site/src tests the same rankings on many more spellings.
import test_tabs { css }
import unicode
import server/scenarios
import ../share/quran { Chapter }
import ./chapters
import ./helpers {
  School, choose_student, enrolled, full_school, in_mulk, newest, passage, play, signed_in,
}
import ./people

with scenarios, test_tabs

// ## A chapter

test "a listener who types An-Nas and presses Enter records An-Nas, and not An-Nasr" {
  play(() => {
    school = School()
    school.teacher.send(Server.chapters.add_portion(:amma))
    tab = school.bilal.open_tab("/students/{school.yusuf_id}")
    tab.click("Record a recitation")
    tab.type("Chapter", "An-Nas")
    tab.press("enter")
    tab.type("From verse", "1")
    tab.type("To verse", "3")
    tab.click("Record")
    expect school.stretches() == ["An-Nas 1-3"]
  })
}

test "Enter picks each chapter of the Quran by its number, its name, or its name with no article" {
  set_time_limit(5m)
  play(() => {
    (teacher, (_, id)) = (signed_in("teacher"), enrolled("Yusuf"))
    teacher.send(Server.chapters.add_portion(:whole))
    tab = teacher.open_tab("/students/{id}")
    tab.click("Record a recitation")
    var mistaken = List<Text>()
    for listed in teacher.send(Server.chapters.list()) {
      (number, name) = (listed.chapter.number, listed.chapter.name)
      letters = name.replace("-", "").replace(" ", "").replace("'", "")
      for typed in ["{number}", name, letters, (name.cut('-').1 else name).lower_ascii()] {
        tab.type("Chapter", typed)
        tab.press("enter")
        picked = tab.value("Chapter")
        if picked != "{number} {name}" { mistaken.push("{typed} gave {picked}") }
      }
    }

    expect mistaken == []
  })
}

test "Enter picks a chapter by its Arabic name, with or without the article, or by its number" {
  play(() => {
    (teacher, (_, yusuf_id)) = (signed_in("teacher"), enrolled("Yusuf"))
    hijr = teacher.send(Server.chapters.add(Chapter { number: 15, name: "الحجر", verse_count: 99 }))
    hajj = teacher.send(Server.chapters.add(Chapter { number: 22, name: "الحج", verse_count: 78 }))
    tab = teacher.open_tab("/students/{yusuf_id}")
    for (id, spellings) in [(hajj, ["حج", "الحج", "22"]), (hijr, ["حجر", "الحجر", "15"])] {
      for typed in spellings {
        tab.click("Record a recitation")
        tab.type("Chapter", typed)
        tab.press("enter")
        tab.type("From verse", "1")
        tab.type("To verse", "5")
        tab.click("Record")
        expect tab.count(css("dialog")) == 0
        expect newest(teacher).verses.from.chapter_id == id
      }
    }
  })
}

// ## A student

test "the form offers just the students whom the entry can go to, with the name that was typed first" {
  play(() => {
    (school, (_, left_id), _) = (School(), enrolled("Idris"), enrolled("Hamid", :teacher))
    school.teacher.send(Server.people.set_closed(left_id, true))
    for i, name in ["Alim", "Abd al-Alim", "Alī", "Ali"] {
      _ = school.teacher.send(Server.people.add(name, "student{i}", :student))
    }

    _ = school.hear(school.bilal, in_mulk(1, 10))
    tab = school.teacher.open_tab("/register")
    tab.click("Wrong student for Al-Mulk 1–10")
    expect tab.is_focused("The right student")
    tab.type("The right student", "Ali")
    expect tab.texts(css("[role=option]")) == ["Ali", "Alī", "Alim", "Abd al-Alim"]
    for name in ["Yusuf", "Bilal", "Idris", "Hamid"] {
      tab.type("The right student", name)
      expect tab.count(css("[role=option]")) == 0
    }

    tab.click("Move it")
    expect tab.is_visible("Choose one of the students.") and newest(school.teacher).moves.is_empty()
    tab.type("The right student", "alim")
    tab.press("enter")
    tab.click("Move it")
    expect newest(school.teacher).student.name == "Alim"
  })
}

test "Enter picks the student whose name was typed, however it's spaced there or where it's saved" {
  set_time_limit(2m)
  play(() => {
    school = full_school()
    names = [
      ("Abdul  Rahman", "Abdul Rahman"),
      (" Umar", "Umar"),
      ("Hasan ", "Hasan"),
      ("Abdul Rahman Khan", "Abdul Rahman Khan"),
      ("Umar Farooq", "Umar Farooq"),
      ("Hasán", "Hasán"),
    ]
    for i, (saved, _) in names {
      _ = school.teacher.send(Server.people.add(saved, "student{i}", :student))
    }

    tab = school.teacher.open_tab("/students/{school.yusuf_id}")
    for (saved, name) in names {
      for typed in [Text(name), unicode.lower(name), name.replace(" ", "  ")] {
        _ = school.hear(school.bilal, passage(114, 1, 114, 6))
        tab.reload()
        choose_student(tab, "An-Nas 1–6", typed)
        tab.click("Move it")
        expect newest(school.teacher).student.name == saved
      }
    }
  })
}

test "a name that's typed as it's shown can be confirmed without Enter, however it's spaced where it's saved" {
  play(() => {
    school = School()
    saved = each("Abu Bakr", " Abu  Bakr ")
    _ = school.teacher.send(Server.people.add(saved, "abubakr", :student))
    _ = school.hear(school.bilal, in_mulk(1, 10))
    tab = school.teacher.open_tab("/register")
    tab.click("Wrong student for Al-Mulk 1–10")
    tab.type("The right student", "Abu Bakr")
    tab.press("tab")
    tab.click("Move it")
    expect newest(school.teacher).student.name == saved
  })
}
