// The join that's suggested, and the list of those that nobody has heard.
import icons { Icon }
import ../../share/chain { Chain }
import ../../share/joins { Join }
import ../../share/stretches { Span }
import ./short_list { ShortList }
import ./wording { Passage, only_chapter, part }

pub view Suggestion(chain: Chain, join: Join, may_record: Bool, on.record: Join) {
  <aside class="suggestion" aria-label="Recite next">
    <div class="stack">
      <hgroup>
        <p class="eyebrow">"Recite next"</p>
        <h2><Passage citation={chain.cite(join.bridge())}/></h2>
      </hgroup>
      <p class="why">
        "These {wording.verses(join.bridge().length())}, in one clean recitation, would "
        if only_chapter(chain, join.united())?.span() == join.united() {
          "make the whole chapter one stretch."
        } else {
          "make one stretch of {wording.verses(join.united().length())}."
        }
        if join.gap() > 0 {
          " That takes learning {join.gap().with_noun("new verse", "new verses")}."
        }
      </p>
      if may_record {
        <div><button on.click={on.record(join)}>"I heard this"</button></div>
      }
    </div>
    <Bridge chain={chain} join={join}/>
  </aside>
}

// The two stretches, and between them a bead for each verse to recite.
view Bridge(chain: Chain, join: Join) {
  (before, after) =
    (part(chain, join.before, join.united()), part(chain, join.after, join.united()))

  <div class="bridge" role="img" aria-label="It unites {before} and {after}">
    <span class="bank">{before}</span>
    <span class="crossing">
      for at in join.before.last..=join.after.first {
        <span class="stone" class.new={join.before.last < at < join.after.first}>
          "{chain.place(at).verse}"
        </span>
      }
    </span>
    <span class="bank">{after}</span>
  </div>
}

// Those that would unite the most come first.
pub view OpenJoins(chain: Chain, joins: [Join], may_record: Bool, on.record: Join) {
  live in_order = joins.sorted_by(join => -join.united().length())

  <h2>"Joins nobody has heard"</h2>
  if joins.is_empty() { <p class="empty">"No join is waiting to be heard."</p> }
  <ShortList items={@in_order} show_all="Show all {joins.size}">
    view list(shown) {
      <ul class="list open-joins">
        for join in shown key join.before.last {
          <OpenJoin chain={chain} join={join} may_record={may_record} on.record={on.record(join)}/>
        }
      </ul>
    }
  </ShortList>
}

view OpenJoin(chain: Chain, join: Join, may_record: Bool, on.record) {
  bridge = chain.cite(join.bridge())

  <li>
    <div>
      <strong>
        if bridge.runs_on() {
          <Passage citation={bridge} between="into"/>
        } else {
          <bdi>{bridge.from.chapter_name}</bdi> " {bridge.from.verse} into {bridge.to.verse}"
        }
      </strong>
      <small>
        "Unites " <Side chain={chain} span={join.before} whole={join.united()}/>
        " and " <Side chain={chain} span={join.after} whole={join.united()}/>
      </small>
    </div>
    if may_record {
      <button class="small" aria-label="Record {bridge.text()}" on.click={on.record()}>
        <Icon name={icons.ear}/>
        "Record"
      </button>
    }
  </li>
}

// One of the stretches that a join would unite. Each chapter's name stays with its verses.
view Side(chain: Chain, span: Span, whole: Span) {
  if only_chapter(chain, span) is none {
    <Passage citation={chain.cite(span)}/>
  } else {
    <span class="place" dir="ltr">{part(chain, span, whole)}</span>
  }
}
