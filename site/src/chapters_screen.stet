// Where teachers enter the chapters that the school is learning.
import calls
import icons { Icon }
import extra/data_table { DataTable }
import widgets/dialog
import widgets/menus
import ../../share/standard_chapters { Portion }
import ../../src/account
import ../../src/chapters { ListedChapter }
import ./chapter_dialogs { EditChapterDialog, NewChapterDialog }
import ./layout { Shell }

view ChaptersScreen() at "/chapters" in Shell {
  live listed = await Server.chapters.list()
  live me = await Server.account.me()
  live is_teacher = @me.role is :teacher
  live columns = [
    data_table.column("chapter.name", "Chapter"),
    data_table.column("chapter.number", "Number"),
    data_table.column("chapter.verse_count", "Verses"),
    data_table.actions_column("Change"),
  ]
  live table = data_table.table(@listed, row => row.id, @columns, default_sort: "chapter.number")
  var is_adding = false
  var editing_id: Text? = none

  <title>"Chapters"</title>
  <header>
    <hgroup>
      <h1>"Chapters"</h1>
      verse_count = @listed.sum(row => row.chapter.verse_count)
      <p>
        "{@listed.size.with_noun("chapter", "chapters")}, with {verse_count.with_noun("verse", "verses")}"
      </p>
    </hgroup>
    if @is_teacher {
      <PortionMenu/>
      <button class="primary" on.click={@is_adding = true}>
        <Icon name={icons.plus}/>"Add a chapter"
      </button>
    }
  </header>
  <DataTable
    table={@table}
    label="Chapters"
    empty="Add the chapters that your students are learning."
  >
    view cell(row, field) {
      if field != "actions" {
        "{@table.cell_text(row, field)}"
      } else if @is_teacher {
        <ChapterMenu listed={row} on.edit={@editing_id = row.id}/>
      }
    }
  </DataTable>

  if @is_adding { <NewChapterDialog on.close={@is_adding = false}/> }
  if @listed.first_where(row => row.id == @editing_id) is some(row) {
    <EditChapterDialog listed={row} on.close={@editing_id = none}/>
  }
}

view PortionMenu() {
  <menus.Menu>
    view label() { "Add several" <Icon name={icons.chevron_down}/> }
    for portion in Portion.all {
      <menus.MenuItem on.click={Server.chapters.add_portion(portion)}>
        {portion.title}
      </menus.MenuItem>
    }
  </menus.Menu>
}

view ChapterMenu(listed: ListedChapter, on.edit) {
  live name = listed.chapter.name
  live decision = calls.deciding_on(listed)

  action remove() {
    skip if running

    if await dialog.confirm("Remove {@name}?", accept: "Remove it", is_destructive: true) {
      await Server.chapters.remove(@decision.seen)
    }
  }

  <menus.Menu class="ghost icon" aria-label="Change {@name}">
    view label() { <Icon name={icons.ellipsis}/> }
    <menus.MenuItem on.click={on.edit()}>"Edit"</menus.MenuItem>
    <menus.MenuItem on.click={remove()}>"Remove"</menus.MenuItem>
  </menus.Menu>
}
