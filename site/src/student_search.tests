import ./spellings { Quirks, similar_names, spelled }

test "a student's whole name puts them first, however it was saved and however it's typed" (
  saved: Quirks,
  others: Quirks,
  typed: Quirks,
) {
  for wanted in similar_names {
    students = similar_names.map(name => Named {
      id: name,
      name: spelled(name, if name == wanted { saved } else { others }),
    })

    expect matches(students, spelled(wanted, typed)).first()?.id == wanted
  }
}

test "namesakes that an earlier release saved are told apart by their very spelling" {
  students = ["Alim", "ALI", "Ali"].map(name => Named { id: name, name })
  expect matches(students, "Ali ").map(it => it.id) == ["Ali", "ALI", "Alim"]
  expect matches(students, "ALI").map(it => it.id) == ["ALI", "Ali", "Alim"]
}
