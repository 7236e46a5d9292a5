// The *chain* is the chapters laid end to end, so that neighboring verses have neighboring
// positions, within a chapter or between two. A number that hasn't been entered leaves a hole as
// wide as a chapter can be. Adding or correcting a chapter shifts positions, so none is ever saved.
import ./citations { Citation, Place }
import ./quran { Chapter, Verse, max_verses }
import ./stretches { Position, Span, are_in_order, last_position, one_has }

pub type Offset = Int where 0 <= it <= last_position - max_verses

// `offset` is how many positions come before its first verse.
pub data Placed { key id: Text, chapter: Chapter, offset: Offset }

pub fn Placed.position(self, verse: Verse) -> Position { @offset + verse }

pub fn Placed.verse_at(self, position: Int) -> Int { position - @offset }

pub fn Placed.place(self, verse: Verse) -> Place {
  Place { chapter_id: @id, chapter_name: @chapter.name, verse }
}

pub fn Placed.span(self) -> Span {
  Span { first: @position(1), last: @position(@chapter.verse_count) }
}

// The part of each stretch that's in this chapter.
pub fn Placed.parts_of(self, stretches: [Span]) -> List<Span> {
  claim every from: Int, to: Int {
    if from <= to {
      one_has(result, from, to)
        == (one_has(stretches, from, to)
          and @offset < from
          and to <= @offset + @chapter.verse_count)
    }
  }

  claim if are_in_order(stretches) { are_in_order(result) }

  whole = @span()
  stretches
    .filter(it => it.overlaps(whole))
    .map(it => Span { first: max(it.first, whole.first), last: min(it.last, whole.last) })
}

pub fn Placed.is_whole_in(self, stretches: [Span]) -> Bool {
  // A single stretch has every verse from the first to the last.
  claim result == one_has(stretches, @offset + 1, @offset + @chapter.verse_count)

  whole = @span()
  stretches.any(stretch => stretch.includes(whole))
}

// `chapters` is by id, in the Quran's order.
pub data Chain { chapters: Map<Text, Placed> }

// Whether positions follow the chapters' numbers, with nothing between one chapter and the next
// number's, and a wide hole wherever a number is missing.
pub spec fn Chain.is_laid_out(self) -> Bool {
  every id, a in @chapters {
    a.id == id and every other_id, b in @chapters {
      (from, to) = (a.chapter.number, b.chapter.number)
      between = b.offset - a.offset - a.chapter.verse_count
      (from != to or id == other_id)
        and (from >= to or between >= 0)
        and (from + 1 != to or between == 0)
        and every number in from + 1..to { between >= max_verses or @has_number(number) }
    }
  }
}

pub spec fn Chain.has_number(self, number: Int) -> Bool {
  any _, placed in @chapters { placed.chapter.number == number }
}

// `entered` has each chapter once, with its id, in the Quran's order.
pub fn lay_out(entered: [(Text, Chapter)]) -> Chain {
  proved require every j in 0..entered.size {
    every i in 0..j {
      entered[i].1.number < entered[j].1.number and entered[i].0 != entered[j].0
    }
  }

  claim result.is_laid_out()
  claim result.chapters.values().map(it => (it.id, it.chapter)) == entered
  claim every (id, chapter) in entered { result.chapters.get(id)?.chapter == chapter }
  claim every id, placed in result.chapters { entered.has((id, placed.chapter)) }

  var chain = Chain { chapters: Map() }, offset = 0, previous = 0
  for done, (id, chapter) in entered {
    invariant chain.is_laid_out()
    invariant previous == if done == 0 { 0 } else { entered[done - 1].1.number }
    invariant 0 <= offset <= previous * max_verses
    invariant chain.chapters.values().map(it => (it.id, it.chapter)) == entered[..done]
    invariant every i in 0..done { chain.chapters.get(entered[i].0)?.chapter == entered[i].1 }
    invariant every key, placed in chain.chapters { entered[..done].has((key, placed.chapter)) }
    invariant every _, placed in chain.chapters {
      after = offset - placed.offset - placed.chapter.verse_count
      placed.chapter.number <= previous
        and after >= 0
        and (placed.chapter.number != previous or after == 0)
        and every number in placed.chapter.number + 1..=previous {
          after >= max_verses or chain.has_number(number)
        }
    }

    offset += (chapter.number - previous - 1) * max_verses
    chain.chapters[id] = Placed { id, chapter, offset }
    offset += chapter.verse_count
    previous = chapter.number
  }

  chain
}

// Returns none unless these verses can be recorded as one entry.
pub fn Chain.recitation(self, first_id: Str, first: Verse, last_id: Str, last: Verse) -> Span? {
  (opening, closing) = (try @chapters.get(first_id), try @chapters.get(last_id))
  if first > opening.chapter.verse_count or last > closing.chapter.verse_count { return none }
  (from, to) = (opening.chapter.number, closing.chapter.number)
  entered = @chapters.count((_, placed) => from < placed.chapter.number <= to)
  if entered != to - from or closing.position(last) < opening.position(first) { return none }
  Span { first: opening.position(first), last: closing.position(last) }
}

pub fn Chain.whole_chapters(self, stretches: [Span]) -> Int {
  @chapters.count((_, placed) => placed.is_whole_in(stretches))
}

pub fn Chain.chapter_at(self, position: Int) -> Placed? {
  for _, placed in @chapters {
    if placed.span().has(position) { return placed }
  }

  none
}

pub fn Chain.place(self, position: Position) -> Place {
  claim @is_at(result, position)

  placed = @chapter_at(position) else panic("a stretch begins and ends at a verse")
  placed.place(placed.verse_at(position))
}

pub spec fn Chain.is_at(self, place: Place, position: Int) -> Bool {
  any _, placed in @chapters {
    placed.id == place.chapter_id
      and placed.chapter.name == place.chapter_name
      and place.verse <= placed.chapter.verse_count
      and placed.offset + place.verse == position
  }
}

pub fn Chain.cite(self, span: Span) -> Citation {
  claim @is_at(result.from, span.first) and @is_at(result.to, span.last)

  Citation { from: @place(span.first), to: @place(span.last) }
}
