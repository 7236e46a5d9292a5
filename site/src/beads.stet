// A chapter as a string of beads. Each verse is a bead, and a thread runs between two that are
// joined.
import ../../share/chain { Placed }
import ../../share/citations { Citation }
import ../../share/quran { Verse }
import ../../share/stretches { Span }
import ./threads { is_heard, thread_after }

// A listener picks a range by pressing its two ends, in either order.
pub view Beads(placed: Placed, stretches: [Span], may_pick: Bool, on.pick: Citation) {
  // A thread may also lead in from the chapter before, or out to the next.
  live near =
    stretches.filter(it => it.last >= placed.offset and it.first <= placed.span().last + 1)
  var start: Verse? = none

  fn press(verse: Verse) {
    if @start is some(other) {
      @start = none
      on.pick(Citation {
        from: placed.place(min(verse, other)),
        to: placed.place(max(verse, other)),
      })
    } else {
      @start = verse
    }
  }

  if may_pick {
    <p class="muted" role="status">
      if @start is some(verse) {
        "From verse {verse}. Now press the last one. "
        <button class="link" on.click={@start = none}>"Start again"</button>
      } else {
        "To record, press the first verse and then the last."
      }
    </p>
  }
  <ol class="beads">
    for verse in 1..=placed.chapter.verse_count {
      at = placed.position(verse)
      heard = is_heard(@near, at)
      <li class="in-{thread_after(@near, at - 1).name} out-{thread_after(@near, at).name}">
        if may_pick {
          // The form has fields for the keyboard, which spares it a stop at every verse.
          <button
            class="plain bead"
            class.heard={heard}
            tabindex="-1"
            aria-label="Verse {verse}"
            aria-pressed={@start == verse}
            on.click={press(verse)}
          >
            "{verse}"
          </button>
        } else {
          <span class="bead" class.heard={heard}>"{verse}"</span>
        }
      </li>
    }
  </ol>
  <Legend/>
}

view Legend() {
  <div class="row muted legend">
    <span><i class="dot heard"></i>"Heard"</span>
    <span><i class="dot"></i>"Not yet"</span>
    <span><i class="thread"></i>"Joined"</span>
    <span><i class="thread open"></i>"Unheard join"</span>
  </div>
}
