// The joins between a student's stretches, and which of them to recite next.
// Stretches are on the chain of all the chapters, so a join between two is like any other.
import ./stretches {
  Span, are_in_order, last_position, lengths_add_up, one_has, stretches_of, verses_up_to,
}

pub fn verses_heard(stretches: [Span]) -> Int {
  // Each verse that has been heard counts once.
  claim if are_in_order(stretches) { result == verses_up_to(stretches, last_position) }

  proof if are_in_order(stretches) { lengths_add_up(stretches, stretches.size, last_position) }
  stretches.sum(stretch => stretch.length())
}

// A stretch and the next one.
pub data Join { before: Span, after: Span } where before.last < after.first

// The number of unheard verses between the two, which is 0 if they touch.
pub fn Join.gap(self) -> Int { @after.first - @before.last - 1 }

// The shortest recitation that would unite the two.
pub fn Join.bridge(self) -> Span { Span { first: @before.last, last: @after.first } }

pub fn Join.united(self) -> Span { Span { first: @before.first, last: @after.last } }

// To cross a wider gap is to learn a new passage, which isn't a short recitation.
const widest_gap = 3

fn neighbors(stretches: [Span]) -> List<Join> {
  claim every join in result {
    join.gap() <= widest_gap and any i in 1..stretches.size {
      join.before == stretches[i - 1] and join.after == stretches[i]
    }
  }

  claim every i in 1..stretches.size {
    if 0 <= stretches[i].first - stretches[i - 1].last - 1 <= widest_gap {
      any join in result {
        join.before == stretches[i - 1] and join.after == stretches[i]
      }
    }
  }

  claim if are_in_order(stretches) {
    every j in 0..result.size {
      every i in 0..j { result[i].before.last < result[j].before.last }
    }
  }

  var joins = List<Join>()
  for at in 1..stretches.size {
    (before, after) = (stretches[at - 1], stretches[at])
    if 0 <= after.first - before.last - 1 <= widest_gap { joins.push(Join { before, after }) }
  }

  joins
}

// The joins that nobody has heard yet.
pub fn open_joins(stretches: [Span]) -> List<Join> {
  // There's one exactly where two neighboring positions have both been heard, but aren't joined.
  claim if are_in_order(stretches) {
    every position: Int {
      (any join in result { join.before.last == position })
        == (one_has(stretches, position, position)
          and one_has(stretches, position + 1, position + 1)
          and not one_has(stretches, position, position + 1))
    }
  }

  claim every join in result { join.after.first == join.before.last + 1 }

  // None is listed twice.
  claim if are_in_order(stretches) {
    every j in 0..result.size {
      every i in 0..j { result[i].before.last < result[j].before.last }
    }
  }

  neighbors(stretches).filter(join => join.gap() == 0)
}

// Returns the join to recite next.
pub fn suggest(stretches: [Span]) -> Join? {
  claim is_the_suggestion(result, stretches)

  // The verses in a gap haven't been heard, so they make neither stretch longer.
  neighbors(stretches).max_by(join => {
    (join.gap() == 0, join.before.length() + join.after.length(), -join.before.first)
  })
}

pub spec fn is_the_suggestion(suggestion: Join?, stretches: [Span]) -> Bool {
  // It's between a stretch of the student's and the next one, and takes at most five verses.
  is_theirs = if suggestion is some(join) {
    join.after.first - join.before.last < 5 and any i in 1..stretches.size {
      join.before == stretches[i - 1] and join.after == stretches[i]
    }
  }

  // If five verses would unite any two neighbors, there's a suggestion that's at least as good.
  is_theirs and every i in 1..stretches.size {
    (before, after) = (stretches[i - 1], stretches[i])
    if 0 < after.first - before.last < 5 {
      suggestion is some(join) and is_as_good(join, before, after)
    }
  }
}

// Stretches that touch come first, then the longest two, then the earlier.
spec fn is_as_good(join: Join, before: Span, after: Span) -> Bool {
  touches = join.before.last + 1 == join.after.first
  if touches != (before.last + 1 == after.first) { return touches }
  lead = verses_in_both(join.before, join.after) - verses_in_both(before, after)
  if lead != 0 { return lead > 0 }
  join.before.first <= before.first
}

spec fn verses_in_both(before: Span, after: Span) -> Int {
  (before.last - before.first + 1) + (after.last - after.first + 1)
}

// One more recitation unites two neighboring stretches exactly if it includes their bridge. So the
// suggestion works, and nothing shorter would.
pub proof fn only_the_bridge_unites(
  recited: [Span],
  join: Join,
  at: Size,
  next: Span,
  with_next: [Span],
) {
  require with_next == recited + [next]
  require stretches_of(recited).get(at) == join.before
  require stretches_of(recited).get(at + 1) == join.after
  claim (next.first <= join.bridge().first and join.bridge().last <= next.last)
    == (every position in join.before.first..join.after.last {
      one_has(stretches_of(with_next), position, position + 1)
    })

  (earlier, edge) = (stretches_of(recited), join.before.last)
  prove every position: Int {
    one_has(stretches_of(with_next), position, position + 1)
      == (one_has(earlier, position, position + 1) or next.first <= position < next.last)
  }

  prove every position in join.before.first..join.after.last {
    one_has(earlier, position, position + 1) == (position < edge or position >= join.after.first)
  }

  prove one_has(stretches_of(with_next), edge, edge + 1) == (next.first <= edge < next.last)
  prove one_has(stretches_of(with_next), join.after.first - 1, join.after.first)
    == (next.first < join.after.first <= next.last)
}
