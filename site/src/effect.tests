import ../../share/stretches { span }

const known = [span(1, 5), span(6, 10), span(15, 20)]

expect describe(known, span(11, 14)) == "This begins a new stretch."
expect describe(known, span(16, 18)) == "This is revision within 15–20."
expect describe(known, span(10, 12)) == "This extends 6–10 to 6–12."
expect describe(known, span(5, 6)) == "This unites 1–5 and 6–10."
expect describe(known, span(5, 15)) == "This unites 3 stretches into 1–20."

expect missed_joins(known, span(11, 14))
  == ["The join from 10 into 11 stays unheard.", "The join from 14 into 15 stays unheard."]

expect missed_joins(known, each(span(10, 15), span(12, 13))).is_empty()
