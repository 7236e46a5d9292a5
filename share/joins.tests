import ./chain { between, standard_chain, whole_quran }
import ./stretches { span }

// Puts these verses of a chapter on the chain of the whole Quran.
fn in_chapter(number: Int, verses: [Span]) -> List<Span> {
  verses.map(it => between(whole_quran(), number, it.first, number, it.last))
}

fn mulk(verses: [Span]) -> List<Span> { in_chapter(67, verses) }

fn qalam(verses: [Span]) -> List<Span> { in_chapter(68, verses) }

fn suggested(chapters: [List<Span>]) -> Text {
  join = suggest(stretches_of(chapters.flat_map(it => copy it))) else return "nothing"
  whole_quran().cite(join.bridge()).text().replace("–", "-")
}

expect verses_heard(mulk([span(1, 15), span(16, 30)])) == 30

test "the pair with the most verses wins, and not the longest single stretch" {
  record = [qalam([span(1, 12), span(13, 13), span(14, 21), span(22, 29)])]
  expect suggested(record) == "Al-Qalam 21-22"
}

test "every chapter is looked at, and a tie goes to the earliest" {
  thirds = mulk([span(1, 10), span(11, 20), span(21, 30)])
  expect suggested([thirds, qalam([span(1, 10), span(11, 20)])]) == "Al-Mulk 10-11"
  expect suggested([thirds, qalam([span(1, 10), span(11, 21)])]) == "Al-Qalam 10-11"
  expect suggested([mulk([span(11, 20), span(21, 30)]), qalam([span(1, 11)])])
    == "Al-Mulk 30 to Al-Qalam 1"
}

test "a short gap is crossed, but only if no stretches touch" {
  expect suggested([mulk([span(1, 10), span(14, 28)])]) == "Al-Mulk 10-14"
  expect suggested([mulk([span(1, 10), span(15, 28)])]) == "nothing"
  expect suggested([mulk([span(1, 10), span(12, 28), span(29, 29)])]) == "Al-Mulk 28-29"
  expect open_joins(mulk([span(1, 10), span(12, 28)])).is_empty()
}

test "there's no join between verses that only have neighboring numbers, or in an empty record" {
  expect suggested([mulk([span(1, 30)]), qalam([span(31, 40)])]) == "nothing"
  expect suggested([mulk([])]) == "nothing" and suggested([]) == "nothing"
}

test "among short gaps the longest two stretches win, and the unheard verses don't count" {
  expect suggested([mulk([span(1, 4), span(8, 11), span(20, 24), span(26, 29)])]) == "Al-Mulk 24-26"
  expect suggested([mulk([span(1, 4), span(6, 9), span(18, 22), span(26, 29)])]) == "Al-Mulk 22-26"
  expect suggested([mulk([span(1, 4), span(8, 11)]), qalam([span(1, 5), span(7, 10)])])
    == "Al-Qalam 5-7"
}

test "a tie between short gaps goes to the earlier, whichever is wider" {
  expect suggested([mulk([span(1, 4), span(6, 9), span(20, 23), span(27, 30)])]) == "Al-Mulk 4-6"
  expect suggested([mulk([span(1, 4), span(8, 11), span(20, 23), span(25, 28)])]) == "Al-Mulk 4-8"
  expect suggested([mulk([span(20, 23), span(25, 28)]), qalam([span(1, 4), span(8, 11)])])
    == "Al-Mulk 23-25"
}

test "a tie goes to the earlier chapter, whatever order the record is in" {
  expect suggested([qalam([span(1, 5), span(6, 10)]), mulk([span(11, 15), span(16, 20)])])
    == "Al-Mulk 15-16"
}

test "a gap may take in a whole short chapter, but not one that hasn't been entered" {
  kafirun = in_chapter(109, [span(1, 6)])
  expect suggested([in_chapter(107, [span(1, 7)]), kafirun]) == "Al-Ma'un 7 to Al-Kafirun 1"
  expect suggested([in_chapter(107, [span(1, 6)]), kafirun]) == "nothing"

  chain = standard_chain([107, 109])
  expect suggest([between(chain, 107, 1, 107, 7), between(chain, 109, 1, 109, 6)]) is none
}

test "An-Nas doesn't lead to Al-Fatihah" {
  expect suggested([in_chapter(114, [span(1, 6)]), in_chapter(1, [span(1, 7)])]) == "nothing"
}
