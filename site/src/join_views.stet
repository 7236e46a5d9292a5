// The join that's suggested, and the list of those that nobody has heard.
import icons { Icon }
import ../../share/joins { Join }
import ./wording { Passage, range }

pub view Suggestion(join: Join, may_record: Bool, on.record: Join) {
  <aside class="suggestion" aria-label="Recite next">
    <div class="stack">
      <hgroup>
        <p class="eyebrow">"Recite next"</p>
        <h2><Passage citation={join.citation()}/></h2>
      </hgroup>
      <p class="why">
        "These {wording.verses(join.bridge().length())}, in one clean recitation, would "
        if join.united().length() == join.chapter.verse_count {
          "make the whole chapter one stretch."
        } else {
          "make one stretch of {wording.verses(join.united().length())}."
        }
        if join.gap() > 0 {
          " That takes learning {join.gap().with_noun("new verse", "new verses")}."
        }
      </p>
      if may_record {
        <div><button on.click={on.record(join)}>"I heard this"</button></div>
      }
    </div>
    <Bridge join={join}/>
  </aside>
}

// The two stretches, and between them a bead for each verse to recite.
view Bridge(join: Join) {
  <div
    class="bridge"
    role="img"
    aria-label="It unites {range(join.before)} and {range(join.after)}"
  >
    <span class="bank">{range(join.before)}</span>
    <span class="crossing">
      for verse in join.before.last..=join.after.first {
        <span class="stone" class.new={join.before.last < verse < join.after.first}>"{verse}"</span>
      }
    </span>
    <span class="bank">{range(join.after)}</span>
  </div>
}

const joins_at_first = 8

// Those that would unite the most come first.
pub view OpenJoins(joins: [Join], may_record: Bool, on.record: Join) {
  live in_order = joins.sorted_by(join => -join.united().length())
  var shows_all = false
  live shown = if @shows_all { joins.size } else { min(joins.size, joins_at_first) }

  <h2>"Joins nobody has heard"</h2>
  if joins.is_empty() { <p class="empty">"No join is waiting to be heard."</p> }
  <ul class="list open-joins">
    for join in @in_order[..@shown] key "{join.chapter_id} {join.before.last}" {
      <li>
        <div>
          <strong>
            <bdi>{join.chapter.name}</bdi> " {join.before.last} into {join.after.first}"
          </strong>
          <small>"Unites {range(join.before)} and {range(join.after)}"</small>
        </div>
        if may_record {
          <button
            class="small"
            aria-label="Record {join.citation().text()}"
            on.click={on.record(join)}
          >
            <Icon name={icons.ear}/>
            "Record"
          </button>
        }
      </li>
    }
  </ul>
  if @shown < joins.size {
    <button on.click={@shows_all = true}>"Show all {joins.size}"</button>
  }
}
