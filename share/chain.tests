import ./standard_chapters { standard_chapter }

// The standard chapters that have these numbers, each with its number for an id.
pub fn standard_chain(numbers: [Int]) -> Chain {
  lay_out(numbers.map(number => ("{number}", standard_chapter(number))))
}

pub fn whole_quran() -> Chain { standard_chain(List.filled_by(114, i => i + 1)) }

// From a verse of one chapter, by its number, to a verse of another.
pub fn between(chain: Chain, from: Int, first: Verse, to: Int, last: Verse) -> Span {
  Span {
    first: chain.chapters["{from}"].position(first),
    last: chain.chapters["{to}"].position(last),
  }
}

test "a span's length counts every verse on the way" {
  chain = whole_quran()
  expect between(chain, 1, 1, 114, 6).length() == 6_236
  expect between(chain, 78, 1, 114, 6).length() == 564
  expect between(chain, 67, 30, 68, 1).length() == 2
  expect between(standard_chain([67, 68, 69]), 67, 30, 69, 1).length() == 54
}

test "a chapter that hasn't been entered keeps those on either side of it apart" {
  chain = standard_chain([107, 109])
  hole = between(chain, 107, 7, 109, 1)
  expect hole.length() == 302
  expect chain.chapter_at(each(hole.first + 1, hole.last - 1)) is none
}

test "a span is cited by its two ends" {
  chain = standard_chain([67, 68, 69])
  expect chain.cite(between(chain, 67, 21, 68, 5)).text() == "Al-Mulk 21 to Al-Qalam 5"
  expect chain.cite(between(chain, 68, 1, 68, 52)).text() == "Al-Qalam 1–52"
}

test "a chapter is whole only if one stretch includes all of it" {
  chain = standard_chain([67, 68, 69])
  (mulk, qalam) = (chain.chapters["67"], chain.chapters["68"])
  expect mulk.is_whole_in([between(chain, 67, 1, 67, 30)])
  expect qalam.is_whole_in([between(chain, 67, 30, 69, 1)])
  expect not mulk.is_whole_in([between(chain, 67, 2, 68, 1)])

  in_halves = [between(chain, 67, 1, 67, 15), between(chain, 67, 16, 68, 52)]
  expect not mulk.is_whole_in(in_halves)
  expect mulk.parts_of(in_halves) == [between(chain, 67, 1, 67, 15), between(chain, 67, 16, 67, 30)]
}

test "the longest chapters that can be entered fit on the chain" {
  chain = lay_out(
    List.filled_by(114, i => ("{i + 1}", Chapter { number: i + 1, name: "Long", verse_count: 300 }))
  )
  expect between(chain, 1, 1, 114, 300).length() == 34_200
}

test "a recitation runs forward, between verses, through chapters that have been entered" {
  chain = standard_chain([67, 68, 69, 71])
  expect chain.recitation("67", 30, "69", 1) == between(chain, 67, 30, 69, 1)
  expect chain.recitation("67", 30, "67", 30) == between(chain, 67, 30, 67, 30)
  (first_id, first, last_id, last) = each(
    ("67", 9, "67", 8),
    ("68", 1, "67", 30),
    ("67", 31, "68", 1),
    ("67", 1, "68", 53),
    ("69", 52, "71", 1),
    ("69", 52, "70", 1),
  )
  expect chain.recitation(first_id, first, last_id, last) is none
}
