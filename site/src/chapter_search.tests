import ./spellings { Quirks, similar_names, spelled }

fn numbers_found(typed: Str) -> List<Int> {
  chapters = [
    Chapter { number: 15, name: "الحجر", verse_count: 99 },
    Chapter { number: 22, name: "الحج", verse_count: 78 },
    Chapter { number: 46, name: "Al-Ahqaf", verse_count: 35 },
    Chapter { number: 50, name: "Qāf ", verse_count: 45 },
    Chapter { number: 67, name: "Al-Mulk (juz 114)", verse_count: 30 },
    Chapter { number: 114, name: "An-Nas", verse_count: 6 },
  ]

  listed = chapters.map(chapter => ListedChapter { id: "{chapter.number}", chapter })
  matches(listed, typed).map(it => Int(it.chapter.number))
}

expect numbers_found("") == [15, 22, 46, 50, 67, 114]
expect numbers_found(each("Qaf", "qaf ", " QĀF")) == [50, 46]
expect numbers_found("الحج") == [22, 15]
expect numbers_found("114") == [114, 67]
expect numbers_found("Yunus").is_empty()

// Finds among chapters with these names, and gives the names.
fn names_found(names: [Str], typed: Str) -> List<Text> {
  listed = names.map(name => ListedChapter {
    id: name,
    chapter: Chapter { number: 1, name, verse_count: 7 },
  })

  matches(listed, typed).map(it => it.id)
}

test "hyphens, spaces and apostrophes are ignored, in the name and in what's typed" {
  expect names_found(["Ya-Sin", "Yunus"], each("yasin", "ya sin", "ya‑sin", "ya'sin", "1 ya-sin"))
    == ["Ya-Sin"]
  name = each("An-Nazi'at", "An Nazi’at", "An-Nāziʿāt", "Annaziat")
  expect names_found([name, "An-Naba"], each("naziat", "nazi’at", "an-nazi at")) == [name]
}

test "a name that's typed in full still comes first" {
  expect names_found(["An-Nasr", "An Nas"], each("annas", "nas", "an-nas")) == ["An Nas", "An-Nasr"]
  expect names_found(["Al-Alaq", "Al-A'la"], "ala") == ["Al-A'la", "Al-Alaq"]
  expect names_found(["Al-Mulk", "Al Mulk"], "al mulk") == ["Al Mulk", "Al-Mulk"]
}

test "a chapter's whole name puts it first, however it was saved and however it's typed" (
  saved: Quirks,
  others: Quirks,
  typed: Quirks,
) {
  for wanted in similar_names {
    names = similar_names.map(name => spelled(name, if name == wanted { saved } else { others }))
    expect names_found(names.map(it => it[..]), spelled(wanted, typed)).first()
      == spelled(wanted, saved)
  }
}

const arabic_names: List<Text> = [
  "الفاتحة", "البقرة", "آل عمران", "النساء", "المائدة", "الأنعام", "الأعراف", "الأنفال", "التوبة",
  "يونس", "هود", "يوسف", "الرعد", "إبراهيم", "الحجر", "النحل", "الإسراء", "الكهف",
  "مريم", "طه", "الأنبياء", "الحج", "المؤمنون", "النور", "الفرقان", "الشعراء", "النمل",
  "القصص", "العنكبوت", "الروم", "لقمان", "السجدة", "الأحزاب", "سبأ", "فاطر", "يس",
  "الصافات", "ص", "الزمر", "غافر", "فصلت", "الشورى", "الزخرف", "الدخان", "الجاثية",
  "الأحقاف", "محمد", "الفتح", "الحجرات", "ق", "الذاريات", "الطور", "النجم", "القمر",
  "الرحمن", "الواقعة", "الحديد", "المجادلة", "الحشر", "الممتحنة", "الصف", "الجمعة", "المنافقون",
  "التغابن", "الطلاق", "التحريم", "الملك", "القلم", "الحاقة", "المعارج", "نوح", "الجن",
  "المزمل", "المدثر", "القيامة", "الإنسان", "المرسلات", "النبأ", "النازعات", "عبس", "التكوير",
  "الانفطار", "المطففين", "الانشقاق", "البروج", "الطارق", "الأعلى", "الغاشية", "الفجر", "البلد",
  "الشمس", "الليل", "الضحى", "الشرح", "التين", "العلق", "القدر", "البينة", "الزلزلة",
  "العاديات", "القارعة", "التكاثر", "العصر", "الهمزة", "الفيل", "قريش", "الماعون", "الكوثر",
  "الكافرون", "النصر", "المسد", "الإخلاص", "الفلق", "الناس",
]

// In one order or the other, each name comes after any that has its letters.
test "every Arabic name puts its chapter first, with or without its article, however that's written" {
  article = each("ال", "الْ", "ٱلْ", "ال ")
  (title, is_reversed) = (each("", "سورة "), each(false, true))
  saved = arabic_names.map(name => match name.strip_prefix("ال") {
    some(rest) => "{title}{article}{rest}"
    none => "{title}{name}"
  })

  listed = if is_reversed { saved.reversed() } else { copy saved }
  for i, name in arabic_names {
    for typed in [name[..], name.strip_prefix("ال") else name] {
      expect names_found(listed.map(it => it[..]), typed).first() == saved[i]
    }
  }
}
