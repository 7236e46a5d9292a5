import ../../share/citations { Citation, Place }
import ./spellings { Quirks, similar_names, spelled }

fn entry_of_another() -> Listing {
  place = Place { chapter_id: "nas", chapter_name: "An-Nas", verse: 1 }
  Listing {
    id: "entry",
    student: Named { id: "yusuf", name: "Yusuf" },
    verses: Citation { from: place, to: place },
    listener: Named { id: "bilal", name: "Bilal" },
    heard_at: Moment.epoch(),
    kind: :standing(may_correct: true),
    moves: [],
  }
}

test "a student's whole name puts them first, however it was saved and however it's typed" (
  saved: Quirks,
  others: Quirks,
  typed: Quirks,
) {
  for wanted in similar_names {
    students = similar_names.map(name => Named {
      id: name,
      name: spelled(name, if name == wanted { saved } else { others }),
    })

    expect options_for(entry_of_another(), students, spelled(wanted, typed)).first()?.value
      == wanted
  }
}
