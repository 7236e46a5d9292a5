import ../../share/chain { between, lay_out, standard_chain }
import ../../share/quran { Chapter }
import ../../share/stretches { span }

// With only chapter 1 on it, each verse's position is its number.
const one = lay_out([("1", Chapter { number: 1, name: "First", verse_count: 30 })])

const known = [span(1, 5), span(6, 10), span(15, 20)]

expect describe(one, known, span(11, 14)) == "This begins a new stretch."
expect describe(one, known, span(16, 18)) == "This is revision within 15–20."
expect describe(one, known, span(10, 12)) == "This extends 6–10 to 6–12."
expect describe(one, known, span(5, 6)) == "This unites 1–5 and 6–10."
expect describe(one, known, span(5, 15)) == "This unites 3 stretches into 1–20."

expect missed_joins(one, known, span(11, 14))
  == ["The join from 10 into 11 stays unheard.", "The join from 14 into 15 stays unheard."]

expect missed_joins(one, known, each(span(10, 15), span(12, 13))).is_empty()

test "chapters are named when more than one is involved" {
  three = standard_chain([112, 113, 114])
  (ikhlas, nas) = (between(three, 112, 1, 112, 4), between(three, 114, 1, 114, 6))
  falaq = between(three, 113, 1, 113, 5)
  expect missed_joins(three, [ikhlas, nas], falaq) == [
    "The join from Al-Ikhlas 4 into Al-Falaq 1 stays unheard.",
    "The join from Al-Falaq 5 into An-Nas 1 stays unheard.",
  ]

  crossing = between(three, 113, 5, 114, 1)
  expect describe(three, [falaq, nas], crossing) == "This unites Al-Falaq 1–5 and An-Nas 1–6."
  expect describe(three, [falaq], crossing)
    == "This extends Al-Falaq 1–5, making Al-Falaq 1 to An-Nas 1."
  expect describe(three, [crossing], between(three, 114, 1, 114, 1))
    == "This is revision within Al-Falaq 5 to An-Nas 1."
  expect describe(three, [ikhlas, falaq, nas], between(three, 112, 4, 114, 1))
    == "This unites 3 stretches into Al-Ikhlas 1 to An-Nas 6."
}
