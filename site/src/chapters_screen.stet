// The chapters that the school is learning.
import ../../src/chapters
import ./layout { Layout }

view ChaptersScreen() at "/" in Layout {
  live listed = await Server.chapters.list()

  <header>
    <h1>"Chapters"</h1>
    <button on.click={Server.sign_out("/")}>"Sign out"</button>
  </header>
  <ul class="list">
    for row in @listed { <li>"{row.chapter.number}. {row.chapter.name}"</li> }
  </ul>
}
