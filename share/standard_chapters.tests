fn verses_in(portion: Portion) -> Int {
  var total = 0
  for number in portion.first..=portion.last { total += standard_chapter(number).verse_count }
  total
}

test "the counts add up to the well-known totals" {
  expect names_and_counts.size == 114
  expect verses_in(:whole) == 6_236 and verses_in(:amma) == 564 and verses_in(:tabarak) == 431
}
