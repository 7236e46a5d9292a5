// The joins between a student's stretches, and which of them to recite next.
import ./citations { Citation, Place }
import ./quran { Chapter, max_verses }
import ./stretches { Span, are_in_order, lengths_add_up, one_has, stretches_of, verses_up_to }

// What has been heard from one student in one chapter.
pub data Progress { key chapter_id: Text, chapter: Chapter, stretches: List<Span> }

pub fn Progress.verses_heard(self) -> Int {
  // Each verse that has been heard counts once.
  claim if are_in_order(@stretches) { result == verses_up_to(@stretches, max_verses) }

  proof if are_in_order(@stretches) { lengths_add_up(@stretches, @stretches.size, max_verses) }
  @stretches.sum(stretch => stretch.length())
}

pub fn Progress.is_whole(self) -> Bool {
  // A single stretch has every verse from the first to the last.
  claim if @stretches.all(stretch => stretch.last <= @chapter.verse_count) {
    result == one_has(@stretches, 1, @chapter.verse_count)
  }

  @stretches.any(stretch => stretch.length() == @chapter.verse_count)
}

// A stretch and the next one in its chapter.
pub data Join { chapter_id: Text, chapter: Chapter, before: Span, after: Span }
  where before.last < after.first

// The number of unheard verses between the two, which is 0 if they touch.
pub fn Join.gap(self) -> Int { @after.first - @before.last - 1 }

// The shortest recitation that would unite the two.
pub fn Join.bridge(self) -> Span { Span { first: @before.last, last: @after.first } }

pub fn Join.citation(self) -> Citation {
  from = Place { chapter_id: @chapter_id, chapter_name: @chapter.name, verse: @before.last }
  Citation { from, to: Place { ..from, verse: @after.first } }
}

pub fn Join.united(self) -> Span { Span { first: @before.first, last: @after.last } }

// To cross a wider gap is to learn a new passage, which isn't a short recitation.
const widest_gap = 3

fn Progress.neighbors(self) -> List<Join> {
  claim every join in result {
    join.chapter_id == @chapter_id
      and join.chapter == @chapter
      and join.gap() <= widest_gap
      and any i in 1..@stretches.size {
        join.before == @stretches[i - 1] and join.after == @stretches[i]
      }
  }

  claim every i in 1..@stretches.size {
    if 0 <= @stretches[i].first - @stretches[i - 1].last - 1 <= widest_gap {
      any join in result {
        join.before == @stretches[i - 1] and join.after == @stretches[i]
      }
    }
  }

  claim if are_in_order(@stretches) {
    every j in 0..result.size {
      every i in 0..j { result[i].before.last < result[j].before.last }
    }
  }

  var joins = List<Join>()
  for at in 1..@stretches.size {
    (before, after) = (@stretches[at - 1], @stretches[at])
    if 0 <= after.first - before.last - 1 <= widest_gap {
      joins.push(Join { chapter_id: @chapter_id, chapter: @chapter, before, after })
    }
  }

  joins
}

// The joins that nobody has heard yet.
pub fn Progress.open_joins(self) -> List<Join> {
  // There's one exactly where two neighboring verses have both been heard, but aren't joined.
  claim if are_in_order(@stretches) {
    every verse: Int {
      (any join in result { join.before.last == verse })
        == (one_has(@stretches, verse, verse)
          and one_has(@stretches, verse + 1, verse + 1)
          and not one_has(@stretches, verse, verse + 1))
    }
  }

  claim every join in result {
    join.after.first == join.before.last + 1 and join.chapter_id == @chapter_id
  }

  // None is listed twice.
  claim if are_in_order(@stretches) {
    every j in 0..result.size {
      every i in 0..j { result[i].before.last < result[j].before.last }
    }
  }

  @neighbors().filter(join => join.gap() == 0)
}

// Returns the join to recite next.
pub fn suggest(record: [Progress]) -> Join? {
  claim is_the_suggestion(result, record)

  // The verses in a gap haven't been heard, so they make neither stretch longer.
  record.flat_map(progress => progress.neighbors()).max_by(join => {
    heard = join.before.length() + join.after.length()
    (join.gap() == 0, heard, -join.chapter.number, -join.before.first)
  })
}

pub spec fn is_the_suggestion(suggestion: Join?, record: [Progress]) -> Bool {
  // It's between a stretch of the student's and the next one, and takes at most five verses.
  is_theirs = if suggestion is some(join) {
    join.after.first - join.before.last < 5 and any progress in record {
      progress.chapter_id == join.chapter_id
        and progress.chapter == join.chapter
        and any i in 1..progress.stretches.size {
          join.before == progress.stretches[i - 1] and join.after == progress.stretches[i]
        }
    }
  }

  // If five verses would unite any two neighbors, there's a suggestion that's at least as good.
  is_theirs and every progress in record {
    every i in 1..progress.stretches.size {
      (before, after) = (progress.stretches[i - 1], progress.stretches[i])
      if 0 < after.first - before.last < 5 {
        suggestion is some(join) and is_as_good(join, progress.chapter, before, after)
      }
    }
  }
}

// Stretches that touch come first, then the longest two, then the earlier chapter and verse.
spec fn is_as_good(join: Join, chapter: Chapter, before: Span, after: Span) -> Bool {
  touches = join.before.last + 1 == join.after.first
  if touches != (before.last + 1 == after.first) { return touches }
  lead = verses_in_both(join.before, join.after) - verses_in_both(before, after)
  if lead != 0 { return lead > 0 }
  if join.chapter.number != chapter.number { return join.chapter.number < chapter.number }
  join.before.first <= before.first
}

spec fn verses_in_both(before: Span, after: Span) -> Int {
  (before.last - before.first + 1) + (after.last - after.first + 1)
}

// One more recitation unites two neighboring stretches exactly if it includes their bridge. So the
// suggestion works, and nothing shorter would.
pub proof fn only_the_bridge_unites(
  recited: [Span],
  join: Join,
  at: Size,
  next: Span,
  with_next: [Span],
) {
  require with_next == recited + [next]
  require stretches_of(recited).get(at) == join.before
  require stretches_of(recited).get(at + 1) == join.after
  claim (next.first <= join.bridge().first and join.bridge().last <= next.last)
    == (every verse in join.before.first..join.after.last {
      one_has(stretches_of(with_next), verse, verse + 1)
    })

  (earlier, edge) = (stretches_of(recited), join.before.last)
  prove every verse: Int {
    one_has(stretches_of(with_next), verse, verse + 1)
      == (one_has(earlier, verse, verse + 1) or next.first <= verse < next.last)
  }

  prove every verse in join.before.first..join.after.last {
    one_has(earlier, verse, verse + 1) == (verse < edge or verse >= join.after.first)
  }

  prove one_has(stretches_of(with_next), edge, edge + 1) == (next.first <= edge < next.last)
  prove one_has(stretches_of(with_next), join.after.first - 1, join.after.first)
    == (next.first < join.after.first <= next.last)
}
