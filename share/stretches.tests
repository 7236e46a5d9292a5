pub fn span(first: Position, last: Position) -> Span { Span { first, last } }

expect stretches_of([]).is_empty()

test "ranges that merely touch stay separate" {
  expect stretches_of([span(11, 20), span(1, 10)]) == [span(1, 10), span(11, 20)]
  expect stretches_of([span(1, 1), span(2, 2)]) == [span(1, 1), span(2, 2)]
}

test "ranges that share a verse are one stretch" {
  expect stretches_of([span(1, 10), span(10, 20)]) == [span(1, 20)]
  expect stretches_of([span(1, 10), span(11, 20), span(10, 11)]) == [span(1, 20)]
}

test "reciting part of a stretch again changes nothing" {
  expect stretches_of([span(1, 20), span(5, 6), span(1, 20)]) == [span(1, 20)]
}

type Small = Int where 1 <= it <= 12

test "the stretches are those found by walking verse by verse" (ends: List<(Small, Small)>) {
  recited = ends.map(((a, b)) => span(min(a, b), max(a, b)))
  var expected = List<Span>()
  for position in 1..=12 {
    if recited.any(it => it.first < position and position <= it.last) {
      expected[expected.size - 1].last = position
    } else if recited.any(it => it.first == position) {
      expected.push(span(position, position))
    }
  }

  expect stretches_of(recited) == expected
}
