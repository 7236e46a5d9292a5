fn numbers_found(typed: Str) -> List<Int> {
  chapters = [
    Chapter { number: 15, name: "الحجر", verse_count: 99 },
    Chapter { number: 22, name: "الحج", verse_count: 78 },
    Chapter { number: 46, name: "Al-Ahqaf", verse_count: 35 },
    Chapter { number: 50, name: "Qāf ", verse_count: 45 },
    Chapter { number: 67, name: "Al-Mulk (juz 114)", verse_count: 30 },
    Chapter { number: 114, name: "An-Nas", verse_count: 6 },
  ]

  listed = chapters.map(chapter => ListedChapter { id: "{chapter.number}", chapter })
  matches(listed, typed).map(it => Int(it.chapter.number))
}

expect numbers_found("") == [15, 22, 46, 50, 67, 114]
expect numbers_found(each("Qaf", "qaf ", " QĀF")) == [50, 46]
expect numbers_found("الحج") == [22, 15]
expect numbers_found("114") == [114, 67]
expect numbers_found("Yunus").is_empty()
