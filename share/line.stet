// The chapters laid end to end, so that neighboring verses have neighboring positions, within a
// chapter or between two. A number that hasn't been entered leaves a hole as wide as a chapter can
// be. Positions move when a chapter is added or corrected, so they're never saved.
import ./citations { Citation, Place }
import ./quran { Chapter, ChapterNumber, Verse, max_verses }
import ./stretches { Position, Span, last_position, one_has }

pub type Offset = Int where 0 <= it <= last_position - max_verses

// `offset` is how many positions come before its first verse.
pub data Placed { key id: Text, chapter: Chapter, offset: Offset }

pub fn Placed.position(self, verse: Verse) -> Position { @offset + verse }

pub fn Placed.verse_at(self, position: Int) -> Int { position - @offset }

pub fn Placed.span(self) -> Span {
  Span { first: @position(1), last: @position(@chapter.verse_count) }
}

// The part of each stretch that's in this chapter.
pub fn Placed.parts_of(self, stretches: [Span]) -> List<Span> {
  whole = @span()
  stretches
    .filter(it => it.overlaps(whole))
    .map(it => Span { first: max(it.first, whole.first), last: min(it.last, whole.last) })
}

pub fn Placed.is_whole_in(self, stretches: [Span]) -> Bool {
  // A single stretch has every verse from the first to the last.
  claim result == one_has(stretches, @offset + 1, @offset + @chapter.verse_count)

  whole = @span()
  stretches.any(stretch => stretch.includes(whole))
}

// `chapters` is by id, in the Quran's order.
pub data Line { chapters: Map<Text, Placed> }

// `entered` gives the id and the chapter that have a number, if any do.
pub fn lay_out(entered: fn(ChapterNumber) -> (Text, Chapter)?) -> Line {
  var chapters = Map<Text, Placed>(), offset = 0
  for number in 1..=114 {
    if entered(number) is some((id, chapter)) {
      chapters[id] = Placed { id, chapter, offset }
      offset += chapter.verse_count
    } else {
      offset += max_verses
    }
  }

  Line { chapters }
}

// Returns none unless these verses can be recorded as one entry.
pub fn Line.recitation(self, first_id: Str, first: Verse, last_id: Str, last: Verse) -> Span? {
  (opening, closing) = (try @chapters.get(first_id), try @chapters.get(last_id))
  if first > opening.chapter.verse_count or last > closing.chapter.verse_count { return none }
  (from, to) = (opening.chapter.number, closing.chapter.number)
  entered = @chapters.count((_, placed) => from < placed.chapter.number <= to)
  if entered != to - from or closing.position(last) < opening.position(first) { return none }
  Span { first: opening.position(first), last: closing.position(last) }
}

pub fn Line.whole_chapters(self, stretches: [Span]) -> Int {
  @chapters.count((_, placed) => placed.is_whole_in(stretches))
}

pub fn Line.chapter_at(self, position: Int) -> Placed? {
  for _, placed in @chapters {
    if placed.span().has(position) { return placed }
  }

  none
}

pub fn Line.place(self, position: Position) -> Place {
  claim @is_at(result, position)

  placed = @chapter_at(position) else panic("a stretch begins and ends at a verse")
  Place {
    chapter_id: placed.id,
    chapter_name: placed.chapter.name,
    verse: placed.verse_at(position),
  }
}

pub spec fn Line.is_at(self, place: Place, position: Int) -> Bool {
  any _, placed in @chapters {
    placed.id == place.chapter_id
      and placed.chapter.name == place.chapter_name
      and place.verse <= placed.chapter.verse_count
      and placed.offset + place.verse == position
  }
}

pub fn Line.cite(self, span: Span) -> Citation {
  Citation { from: @place(span.first), to: @place(span.last) }
}
