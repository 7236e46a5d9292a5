// The first screen. Listeners get the list of students, and a student goes on to their own record.
import icons { Icon }
import router
import extra/data_table { DataTable }
import widgets/relative_time { RelativeTime }
import ../../src/account
import ../../src/chapters
import ../../src/roster { Summary }
import ./layout { Shell }
import ./wording { Passage }

view HomeScreen() at "/" in Shell {
  live me = await Server.account.me()
  live all_chapters = await Server.chapters.list()

  task open_own_record {
    run while @me.role is :student

    router.replace("/students/{@me.id}")
  }

  if @me.role is not :student {
    <Roster is_teacher={@me.role is :teacher} has_chapters={not @all_chapters.is_empty()}/>
  }
}

view Roster(is_teacher: Bool, has_chapters: Bool) {
  live ids = Server.roster.student_ids()

  <title>"Students"</title>
  <header>
    <hgroup>
      <h1>"Students"</h1>
      <p>"Choose whoever is reciting to you."</p>
    </hgroup>
  </header>
  if @ids is some(ids) {
    if is_teacher and (ids.is_empty() or not has_chapters) {
      <FirstSteps has_chapters={has_chapters} has_students={not ids.is_empty()}/>
    }
    if not ids.is_empty() { <StudentTable ids={ids}/> }
  }
}

view FirstSteps(has_chapters: Bool, has_students: Bool) {
  <div class="card stack">
    <h2>"Before the first recitation"</h2>
    <ul class="list">
      <Step
        title="Enter the chapters"
        detail="One at a time, or a whole juz at once."
        href="/chapters"
        is_done={has_chapters}
      />
      <Step
        title="Add your students"
        detail="Each gets a slip to sign in with. You can set your own name there too."
        href="/people"
        is_done={has_students}
      />
    </ul>
  </div>
}

view Step(title: Str, detail: Str, href: Href, is_done: Bool) {
  <li>
    <div><a href={href}>{title}</a><small>{detail}</small></div>
    if is_done {
      <span class="badge success"><Icon name={icons.check}/>"Done"</span>
    }
  </li>
}

view StudentTable(ids: Set<Text>) {
  live summaries = Server.roster.summaries(ids)
  live columns = [
    data_table.column("name", "Student"),
    data_table.column("next", "Recite next", has_data: false),
    data_table.column("last_heard", "Last heard", searchable: false),
    data_table.column("open_joins", "Unheard joins", searchable: false),
    data_table.column("verses_heard", "Verses heard", cell_class: "wide-only", searchable: false),
    data_table.column(
      "whole_chapters",
      "Whole chapters",
      cell_class: "wide-only",
      searchable: false,
    ),
  ]
  live table = data_table.table(@summaries, student => student.id, @columns, default_sort: "name")

  <DataTable table={@table} label="Students">
    view cell(student, field) {
      match field {
        "name" => <a class="row-link" href="/students/{student.id}">{student.name}</a>
        "next" => if student.suggestion is some(citation) {
          <span class="badge warning">
            <Passage citation={citation}/>
          </span>
        } else {
          <span class="muted">"Nothing to join"</span>
        }
        "last_heard" => if student.last_heard is some(at) {
          <RelativeTime at={at} is_past={true}/>
        } else {
          <span class="muted">"Not yet"</span>
        }
        else => "{@table.cell_text(student, field)}"
      }
    }
  </DataTable>
}
