import ./stretches { span }

fn mulk(stretches: [Span]) -> Progress {
  chapter = Chapter { number: 67, name: "Al-Mulk", verse_count: 30 }
  Progress { chapter_id: "mulk", chapter, stretches }
}

fn qalam(stretches: [Span]) -> Progress {
  chapter = Chapter { number: 68, name: "Al-Qalam", verse_count: 52 }
  Progress { chapter_id: "qalam", chapter, stretches }
}

fn suggested(record: [Progress]) -> Text {
  join = suggest(record) else return "nothing"
  "{join.chapter.name} {join.bridge().first}-{join.bridge().last}"
}

test "a chapter is whole only if it's one stretch" {
  expect mulk([span(1, 30)]).is_whole()
  in_halves = mulk([span(1, 15), span(16, 30)])
  expect in_halves.verses_heard() == 30 and not in_halves.is_whole()
}

test "the pair with the most verses wins, and not the longest single stretch" {
  record = [qalam([span(1, 12), span(13, 13), span(14, 21), span(22, 29)])]
  expect suggested(record) == "Al-Qalam 21-22"
}

test "every chapter is looked at, and a tie goes to the earliest" {
  thirds = mulk([span(1, 10), span(11, 20), span(21, 30)])
  expect suggested([thirds, qalam([span(1, 10), span(11, 20)])]) == "Al-Mulk 10-11"
  expect suggested([thirds, qalam([span(1, 10), span(11, 21)])]) == "Al-Qalam 10-11"
}

test "a short gap is crossed, but only if no stretches touch" {
  expect suggested([mulk([span(1, 10), span(14, 28)])]) == "Al-Mulk 10-14"
  expect suggested([mulk([span(1, 10), span(15, 28)])]) == "nothing"
  expect suggested([mulk([span(1, 10), span(12, 28), span(29, 29)])]) == "Al-Mulk 28-29"
  expect mulk([span(1, 10), span(12, 28)]).open_joins().is_empty()
}

test "there's no join between chapters, or in an empty record" {
  expect suggested([mulk([span(1, 30)]), qalam([span(31, 40)])]) == "nothing"
  expect suggested([mulk([])]) == "nothing" and suggested([]) == "nothing"
}

test "among short gaps the longest two stretches win, and the unheard verses don't count" {
  expect suggested([mulk([span(1, 4), span(8, 11), span(20, 24), span(26, 29)])]) == "Al-Mulk 24-26"
  expect suggested([mulk([span(1, 4), span(6, 9), span(18, 22), span(26, 29)])]) == "Al-Mulk 22-26"
  expect suggested([mulk([span(1, 4), span(8, 11)]), qalam([span(1, 5), span(7, 10)])])
    == "Al-Qalam 5-7"
}

test "a tie between short gaps goes to the earlier, whichever is wider" {
  expect suggested([mulk([span(1, 4), span(6, 9), span(20, 23), span(27, 30)])]) == "Al-Mulk 4-6"
  expect suggested([mulk([span(1, 4), span(8, 11), span(20, 23), span(25, 28)])]) == "Al-Mulk 4-8"
  expect suggested([mulk([span(20, 23), span(25, 28)]), qalam([span(1, 4), span(8, 11)])])
    == "Al-Mulk 23-25"
}

test "a tie goes to the earlier chapter, whatever order the record is in" {
  expect suggested([qalam([span(1, 5), span(6, 10)]), mulk([span(11, 15), span(16, 20)])])
    == "Al-Mulk 15-16"
}
