// A chapter drawn to scale, with a bar for each stretch and a mark at each unheard join.
import ../../share/chain { Placed }
import ../../share/joins { Join, verses_heard }
import ../../src/students { Record }
import ./threads { Neighbors }
import ./wording

// `open_joins` is all of the record's.
pub view ChapterStrip(record: Record, placed: Placed, open_joins: [Join]) {
  live chapter = placed.chapter
  live parts = placed.parts_of(record.stretches)
  live joins = open_joins.filter(it => it.bridge().overlaps(placed.span()))

  <a class="chapter" href="/students/{record.student_id}/{placed.id}">
    <div class="row">
      <h3><span class="muted">"{@chapter.number} "</span><bdi>{@chapter.name}</bdi></h3>
      <small class="muted end">
        "{verses_heard(@parts)} of {wording.verses(@chapter.verse_count)}"
      </small>
    </div>
    <div class="strip" aria-hidden="true">
      for part in @parts key part.first {
        <span
          class="bar"
          style.left="{percent(placed.verse_at(part.first) - 1, placed)}%"
          style.width="{percent(part.length(), placed)}%"
        ></span>
      }
      for join in @joins key join.before.last {
        <span
          class="mark"
          style.left="{percent(placed.verse_at(join.before.last), placed)}%"
        ></span>
      }
    </div>
    <small class="muted ranges">{@parts.map(it => wording.range(placed, it)).join(" · ")}</small>
    <div class="row neighbors"><Neighbors record={record} placed={placed}/></div>
  </a>
}

fn percent(verses: Int, placed: Placed) -> F64 {
  F64(verses) * 100.0 / F64(placed.chapter.verse_count)
}
