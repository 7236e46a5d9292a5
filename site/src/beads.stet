// A chapter as a string of beads. Each verse is a bead, and a thread runs between two that are
// joined.
import ../../share/joins { Progress }
import ../../share/quran { Verse }
import ../../share/stretches { Span }

// What lies between a verse and the next.
type Thread = joined | open | missing

fn is_heard(progress: Progress, verse: Int) -> Bool { progress.stretches.any(it => it.has(verse)) }

fn thread_after(progress: Progress, verse: Int) -> Thread {
  if progress.stretches.any(it => it.has(verse) and it.has(verse + 1)) { return :joined }
  if is_heard(progress, verse) and is_heard(progress, verse + 1) { :open } else { :missing }
}

// A listener picks a range by pressing its two ends, in either order.
pub view Beads(progress: Progress, may_pick: Bool, on.pick: Span) {
  var start: Verse? = none

  fn press(verse: Verse) {
    if @start is some(other) {
      @start = none
      on.pick(Span { first: min(verse, other), last: max(verse, other) })
    } else {
      @start = verse
    }
  }

  if may_pick {
    <p class="muted" role="status">
      if @start is some(verse) {
        "From verse {verse}. Now press the last one. "
        <button class="link" on.click={@start = none}>"Start again"</button>
      } else {
        "To record, press the first verse and then the last."
      }
    </p>
  }
  <ol class="beads">
    for verse in 1..=progress.chapter.verse_count {
      heard = is_heard(progress, verse)
      <li class="in-{thread_after(progress, verse - 1).name} out-{thread_after(progress, verse).name}">
        if may_pick {
          // The form has fields for the keyboard, which spares it a stop at every verse.
          <button
            class="plain bead"
            class.heard={heard}
            tabindex="-1"
            aria-label="Verse {verse}"
            aria-pressed={@start == verse}
            on.click={press(verse)}
          >
            "{verse}"
          </button>
        } else {
          <span class="bead" class.heard={heard}>"{verse}"</span>
        }
      </li>
    }
  </ol>
  <Legend/>
}

view Legend() {
  <div class="row muted legend">
    <span><i class="dot heard"></i>"Heard"</span>
    <span><i class="dot"></i>"Not yet"</span>
    <span><i class="line"></i>"Joined"</span>
    <span><i class="line open"></i>"Unheard join"</span>
  </div>
}
