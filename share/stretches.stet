// How a student's recitations add up to unbroken stretches.
import ./quran { max_verses }

pub const last_position = 114 * max_verses

// A verse's place on the chain of all the chapters (chain.stet), and not its number in its chapter.
pub type Position = Int where 1 <= it <= last_position

// A run of positions, which includes both of its ends.
pub data Span { first: Position, last: Position } where first <= last

pub fn Span.length(self) -> Int { @last - @first + 1 }

pub fn Span.has(self, position: Int) -> Bool { @first <= position <= @last }

pub fn Span.includes(self, other: Span) -> Bool { @first <= other.first and other.last <= @last }

pub fn Span.overlaps(self, other: Span) -> Bool { @first <= other.last and other.first <= @last }

// Whether a single one of the spans has all of the positions from `from` to `to`.
pub spec fn one_has(spans: [Span], from: Int, to: Int) -> Bool {
  any span in spans { span.first <= from and to <= span.last }
}

pub spec fn are_in_order(spans: [Span]) -> Bool {
  every j in 0..spans.size {
    every i in 0..j { spans[i].last < spans[j].first }
  }
}

pub fn stretches_of(recited: [Span]) -> List<Span> {
  // A position is in a stretch exactly if it has been recited.
  claim every position: Int {
    one_has(result, position, position) == one_has(recited, position, position)
  }

  // A position is joined to the next exactly if a single recitation had both.
  claim every position: Int {
    one_has(result, position, position + 1) == one_has(recited, position, position + 1)
  }

  // No position is in two stretches, so none is counted twice.
  claim are_in_order(result)

  by_start = recited.sorted_by(span => span.first)
  var stretches = List<Span>()
  for done, span in by_start {
    invariant are_in_order(stretches)
    invariant every stretch in stretches { done > 0 and stretch.first <= by_start[done - 1].first }
    invariant every position: Int {
      one_has(stretches, position, position) == one_has(by_start[..done], position, position)
    }

    invariant every position: Int {
      one_has(stretches, position, position + 1)
        == one_has(by_start[..done], position, position + 1)
    }

    add_at_end(edit stretches, span)
  }

  stretches
}

// A recitation continues the latest stretch only if they share a position.
fn add_at_end(edit stretches: List<Span>, span: Span) {
  proved require are_in_order(stretches)
  proved require every stretch in stretches { stretch.first <= span.first }
  claim are_in_order(stretches)
  claim every stretch in stretches { stretch.first <= span.first }
  claim every position: Int {
    one_has(stretches, position, position)
      == (one_has(old stretches, position, position) or span.first <= position <= span.last)
  }

  claim every position: Int {
    one_has(stretches, position, position + 1)
      == (one_has(old stretches, position, position + 1) or span.first <= position < span.last)
  }

  if stretches.last() is some(latest) and span.first <= latest.last {
    stretches[stretches.size - 1] = Span { first: latest.first, last: max(latest.last, span.last) }
  } else {
    stretches.push(span)
  }
}

// How many of the positions from 1 to `last` are in any of the spans.
pub spec fn verses_up_to(spans: [Span], last: Int) -> Int {
  if last < 1 {
    0
  } else {
    verses_up_to(spans, last - 1) + Int(one_has(spans, last, last))
  }
}

// If `count` stretches have begun by a position, the verses heard up to it are their lengths, less
// the part of the last one that lies beyond it.
pub proof fn lengths_add_up(stretches: [Span], count: Int, position: Int) {
  decreases position
  require are_in_order(stretches) and 0 <= count <= stretches.size and position >= 0
  require count == 0 or stretches[count - 1].first <= position
  require count == stretches.size or position < stretches[count].first
  claim verses_up_to(stretches, position)
    == stretches[..count].sum(stretch => stretch.length())
      - if count == 0 { 0 } else { max(stretches[count - 1].last - position, 0) }

  if position > 0 {
    begins_here = count > 0 and stretches[count - 1].first == position
    lengths_add_up(stretches, count - Int(begins_here), position - 1)
  }
}
