// A chapter drawn to scale, with a bar for each stretch and a mark at each unheard join.
import ../../share/joins { Progress }
import ./wording

pub view ChapterStrip(student_id: Str, progress: Progress) {
  live chapter = progress.chapter

  <a class="chapter" href="/students/{student_id}/{progress.chapter_id}">
    <div class="row">
      <h3><span class="muted">"{@chapter.number} "</span><bdi>{@chapter.name}</bdi></h3>
      <small class="muted end">
        "{progress.verses_heard()} of {wording.verses(@chapter.verse_count)}"
      </small>
    </div>
    <div class="strip" aria-hidden="true">
      for stretch in progress.stretches key stretch.first {
        <span
          class="bar"
          style.left="{percent(stretch.first - 1, progress)}%"
          style.width="{percent(stretch.length(), progress)}%"
        ></span>
      }
      for join in progress.open_joins() key join.before.last {
        <span class="mark" style.left="{percent(join.before.last, progress)}%"></span>
      }
    </div>
    <small class="muted ranges">{progress.stretches.map(wording.range).join(" · ")}</small>
  </a>
}

fn percent(verses: Int, progress: Progress) -> F64 {
  F64(verses) * 100.0 / F64(progress.chapter.verse_count)
}
