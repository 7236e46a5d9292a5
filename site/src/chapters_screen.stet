// The chapters that the school is learning.
import ../../src/chapters
import ./layout { Shell }

view ChaptersScreen() at "/" in Shell {
  live listed = await Server.chapters.list()

  <header>
    <h1>"Chapters"</h1>
  </header>
  <ul class="list">
    for row in @listed { <li>"{row.chapter.number}. {row.chapter.name}"</li> }
  </ul>
}
