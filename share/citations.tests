fn place(chapter_id: Str, verse: Verse, name: Str = "Al-Mulk") -> Place {
  Place { chapter_id, chapter_name: name, verse }
}

fn cited(from: Place, to: Place) -> Text { Citation { from, to }.text() }

expect cited(place("67", 12), place("67", 12)) == "Al-Mulk 12"
expect cited(place("67", 12), place("67", 13)) == "Al-Mulk 12–13"
expect cited(place("67", 21), place("68", 5, name: "Al-Qalam")) == "Al-Mulk 21 to Al-Qalam 5"

// An earlier release let two chapters have one name.
expect cited(place("67", 5), place("68", 5)) == "Al-Mulk 5 to Al-Mulk 5"

expect place("67", 1, name: "الملك").text() == "\u{2068}الملك\u{2069} 1"
